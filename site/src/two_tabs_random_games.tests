// Two tabs play at random while storage fills and empties, beside a plain record of what's kept.
import random
import test_tabs { BrowserTab, css }
import ./helpers { from_list, go_to_level, link_with, open_game, square, title }
import ./rules/design { Design }
import ./rules/flipping { flip_design }
import ./rules/grid { Square, name_of, squares_at }
import ./rules/levels { levels }
import ./rules/plan { twin_pools }
import ./rules/play { Play }
import ./rules/pools { is_peaceful }
import ./rules/terrain { is_edge, squares_where }

with test_tabs

table Place | title: Str             | way: Str {
  level     | "The Narrow Neck"      | "F4"
  twin      | "Twin Pools"           | "E4 E5"
  mirror    | "Twin Pools (flipped)" | "G4 G5"
}

fn Place.start(self) -> Play {
  design = Design.of("Twin Pools", twin_pools()) catch _ { panic("it's fit to play") }
  Play(match self {
    :level => levels[0].start
    :twin => design.start
    :mirror => flip_design(design).start
  })
}

// Asks for the oasis in one of the ways that lead to it.
fn Place.ask_for(self, tab: BrowserTab, pick: Int) {
  match (self, pick % 3) {
    (:level, _) => go_to_level(tab, 1)
    (:twin, 0) => tab.visit(link_with("E4 E5"))
    (:twin, 1) => from_list(tab, "Flip Twin Pools (flipped)")
    (:mirror, 0 | 1) => from_list(tab, "Flip Twin Pools")
    else => from_list(tab, "Play {@title}")
  }
}

// `games` are those that Undo and Redo can get to, and `at` is the one that's showing.
data Player {
  tab: BrowserTab,
  place: Place,
  games: List<Play>,
  at: Int = 0,
  unsaved: Map<Place, Play> = Map(),
}

fn Player.game(self) -> Play { @games[@at] }

fn Player.expect_shown(self) {
  expect title(@tab) == @place.title
  mud = ".squares button[aria-label*='dried mud']"
  expect @tab.count(css(mud)) == @game().weeks()
  for dried in @game().dried { expect @tab.count(css("{mud}#square-{name_of(dried)}")) == 1 }
  expect @tab.is_enabled("Undo") == (@at > 0) and @tab.is_enabled("Redo") == (@at < @games.size - 1)
}

data Browser { players: List<Player>, kept: Map<Place, Play> = Map(), is_full: Bool = false }

// The last save wins, and a game that couldn't be saved lasts in its own tab until there's another.
fn Browser.save(edit self, who: Int) {
  (place, game) = (@players[who].place, copy @players[who].game())
  before = copy @kept.get(place)
  if game.weeks() == 0 or is_peaceful(game.oasis) {
    _ = @kept.swap_remove(place)
  } else if @is_full and before != some(game) {
    @players[who].unsaved[place] = game
    return
  } else {
    @kept[place] = game
  }

  for index in 0..@players.size {
    if index == who or @kept.get(place) != before { _ = @players[index].unsaved.swap_remove(place) }
  }
}

fn Browser.ask(edit self, who: Int, place: Place, pick: Int) {
  edit player = @players[who]
  place.ask_for(player.tab, pick)
  kept = copy player.unsaved.get(place).map(it => some(it)) else @kept.get(place)
  if place == player.place and (kept is none or kept == some(player.game())) { return }
  game = kept else place.start()
  player = Player { ..player, place, games: game.earlier_weeks() + [game], at: game.weeks() }
}

fn Browser.dry(edit self, who: Int, choice: Square) {
  edit player = @players[who]
  var game = player.game()
  if is_peaceful(game.oasis) or game.dry(choice) is not none { return }
  player.tab.click(square(name_of(choice)))
  player.games.truncate(player.at + 1)
  player.games.push(game)
  player.at += 1
  @save(who)
}

fn Browser.step_through(edit self, who: Int, key: Str, weeks: Int) {
  edit player = @players[who]
  player.tab.press(key)
  if not (0 <= player.at + weeks < player.games.size) { return }
  player.at += weeks
  @save(who)
}

type Step = dry_any | dry_toward_peace | undo | redo | ask | look_elsewhere

fn Browser.take_step(edit self, who: Int, step: Step, favorite: Place, pick: Int) {
  (place, oasis) = (@players[who].place, @players[who].game().oasis)
  shore = squares_where(it => is_edge(oasis.terrain, it))
  match step {
    :dry_any => @dry(who, shore[pick % shore.size])
    :dry_toward_peace =>
      @dry(who, squares_at(place.way).first_where(it => shore.has(it)) else shore[0])
    :undo => @step_through(who, "z", -1)
    :redo => @step_through(who, "y", 1)
    :ask => @ask(who, favorite, pick)
    :look_elsewhere => @ask(who, Place.all[(Int(favorite) + 1) % 3], pick)
  }
}

// The tabs keep mostly to one oasis, so that their games often clash.
test "asking for an oasis shows its kept game, and otherwise leaves the tab's own as it is" {
  set_time_limit(5m)
  favorite = Place.all[each(0..3)]
  first = open_game(address: link_with("E4 E5"))
  from_list(first, "Flip Twin Pools")
  var rng = random.new(1 + u32(Int(favorite)))
  var browser = Browser {
    players: [
      Player { tab: first, place: :mirror, games: [Place.mirror.start()] },
      Player { tab: open_game(), place: :level, games: [Place.level.start()] },
    ],
  }

  odds: List<Step> = [
    :dry_any, :dry_any, :dry_any, :dry_toward_peace, :dry_toward_peace, :undo, :undo, :redo,
    :ask, :ask, :ask, :ask, :ask, :look_elsewhere,
  ]
  for _ in 0..60 {
    who = rng.below(2)
    browser.is_full = rng.below(3) == 0
    browser.players[who].tab.set_storage_full(browser.is_full)
    browser.take_step(who, odds[rng.below(odds.size)], favorite, rng.below(1000))
    browser.players[who].expect_shown()
  }
}
