// Plays the page at random beside a plain list of the games that Undo and Redo can get to.
import json
import random
import test_tabs { BrowserTab, css }
import ./helpers { go_to_level, notice, open_game, square, tally }
import ./rules/grid { Square, name_of }
import ./rules/levels { levels }
import ./rules/model { Week, every_square }
import ./rules/scores { Scores }

with test_tabs

type Step = dry_any | dry_toward_peace | undo | redo | start_over | next_level | reload

// Each game is its moves, and `at` is the one that's showing. `kept` has the moves that each level
// was left at.
data Session {
  level: Int = 0,
  games: List<List<Square>> = [[]],
  at: Int = 0,
  best: Map<Text, Int> = Map(),
  kept: Map<Int, List<Square>> = Map(),
}

fn Session.moves(self) -> List<Square> { @games[@at] }

fn Session.week(self) -> Week {
  var week = Week.of(levels[@level].start)
  for move in @moves() {
    :next(next) = week.dry(move) else panic("this move has been played")
    week = next
  }

  week
}

fn Session.go_on_to(edit self, take moves: List<Square>) {
  @games.truncate(@at + 1)
  @games.push(moves)
  @at += 1
  if @week().is_won() {
    name = copy levels[@level].name
    @best[name] = min(@moves().size, @best.get(name) else 99)
  }
}

fn Session.is_half_played(self) -> Bool { not @moves().is_empty() and not @week().is_won() }

fn Session.open(edit self, level: Int) {
  @kept[@level] = if @is_half_played() { @moves() } else { [] }
  moves = copy @kept.get(level) else []
  games = List.filled_by(moves.size + 1, week => moves[..week].list())
  self = Session { level, games, at: moves.size, best: @best, kept: @kept }
}

// Points at a square and then clicks it, and expects what's reported to be what was forecast.
fn Session.choose(edit self, tab: BrowserTab, choice: Square) {
  name = name_of(choice)
  tab.hover(css("h1"))
  tab.hover(square(name))
  forecast = notice(tab)
  tab.click(square(name))
  if @week().is_won() or @week().dry(choice) is :refused(_) {
    expect notice(tab) == forecast and not forecast.starts_with("If ")
    return
  }

  @go_on_to(@moves() + [choice])
  changes = forecast.strip_prefix("If {name} dries, ") else panic("{name} had no forecast")
  if @week().is_won() {
    expect notice(tab) == "Peace in {@moves().size.with_noun("week", "weeks")}"
  } else {
    joint = if changes.contains(" and ") { ", " } else { " and " }
    expect notice(tab) == "Week {@moves().size}: {name} dries{joint}{changes}"
  }
}

fn Session.take_step(edit self, tab: BrowserTab, step: Step, pick: Int) {
  week = @week()
  water = every_square().filter(it => week.ground[it].is_water)
  match step {
    :dry_any => @choose(tab, water[pick % water.size])
    :dry_toward_peace =>
      @choose(tab, levels[@level].way.first_where(it => water.has(it)) else water[0])
    :undo => {
      tab.press("z")
      @at = max(@at - 1, 0)
    }
    :redo => {
      tab.press("y")
      @at = min(@at + 1, @games.size - 1)
    }
    :start_over => {
      tab.press("r")
      if not @moves().is_empty() { @go_on_to([]) }
    }
    :next_level => {
      @open((@level + 1) % 4)
      go_to_level(tab, @level + 1)
    }
    :reload => {
      tab.reload()
      first_to_win = levels.find_where(it => not @best.has(it.name)) else 0
      @open(if @is_half_played() { @level } else { first_to_win })
    }
  }
}

fn label_in(week: Week, place: Square) -> Text {
  var label = "{name_of(place)}, {week.ground[place].label}"
  for animal in week.animals {
    if animal.square == place {
      label.add(", {animal.species.name} facing {animal.facing.name}")
    }
  }

  fish = week.fish.count(it => it == place)
  if fish > 0 { "{label}, {fish} fish" } else { label }
}

fn Session.expect_shown(self, tab: BrowserTab) {
  (level, week) = (levels[@level], @week())

  // One selector asks about all the squares at once, which is much quicker than one at a time.
  labels = every_square().map(it => "#square-{name_of(it)}[aria-label='{label_in(week, it)}']")
  expect tab.texts(css(".squares button:not({labels.join(", ")})")).is_empty()
  expect tab.count(css(".squares button")) == 88

  best = @best.get(level.name).map(it => "{it}") else "–"
  expect tally(tab) == ["{@moves().size}", "{level.par()}", best]
  expect tab.is_visible(css(".victory")) == week.is_won()
  expect tab.is_enabled("Undo") == (@at > 0) and tab.is_enabled("Redo") == (@at < @games.size - 1)

  saved = tab.stored(:local, "scores").map(it => json.decode<Scores>(it)) else Scores()
  expect saved.best.size == @best.size and @best.all((name, weeks) => saved.best.get(name) == weeks)
}

fn play_out(steps: [Step], seed: u32) -> Session {
  tab = open_game()
  var session = Session {}, rng = random.new(seed)
  for step in steps {
    session.take_step(tab, step, rng.below(1000))
    session.expect_shown(tab)
  }

  session
}

test "in any session, the board, the weeks and what's saved are those of the plain list" {
  set_time_limit(3m)
  seed: u32 = each(1, 2, 3, 4)
  odds: List<Step> = [
    :dry_any, :dry_any, :dry_any, :dry_toward_peace, :dry_toward_peace, :dry_toward_peace,
    :undo, :undo, :undo, :redo, :redo, :start_over, :next_level, :reload,
  ]
  var rng = random.new(seed)
  session = play_out(List.filled_by(60, _ => odds[rng.below(odds.size)]), seed)
  expect not session.best.is_empty()
}
