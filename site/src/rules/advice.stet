// What to tell a player who asks for a hint.
import ./grid { Square }
import ./levels { Level }
import ./oasis { Oasis }
import ./play { Play }
import ./solver { Search }
import ./ways { can_win_within, is_way, leads_to, leads_through, wins_by_way_of }

// `weeks` counts this one. `go_back` has the week to return to, which is 0 for the start.
pub type Advice = dry(square: Square, weeks: Int) | go_back(week: Int)

// Off the level's own way, a hint searches this many weeks ahead.
pub const foresight = 4

// The next move of the level's own way, if the player has got to one of its weeks by any route.
pub fn on_the_way(level: Level, play: Play) -> Advice? {
  claim (result is not none) == is_on_the_way(level, play.oasis, play.dried.size)
  claim if result is some(advice) {
    advice is :dry(square, weeks)
      and brings_peace(play.oasis, square, weeks)
      and (can_win_within(level.start, level.way.size - 1)
        or not can_win_within(play.oasis, weeks - 1))
  }

  week = play.weeks()
  square = try level.way.get(week)
  model = try Play.after(level.start, level.way[..week])
  if model.oasis != play.oasis { return none }
  prove every end: Oasis {
    if leads_to(level.start, level.way, end) { leads_to(play.oasis, level.way[week..], end) }
  } by {
    leads_through(level.start, level.way, end, week)
  }

  proof wins_by_way_of(level.start, level.way[..week], play.oasis, level.way.size - week - 1)
  :dry(square, level.par() - week)
}

// The advice for a player who's off the level's own way, which is worked out a little at a time.
pub type Inquiry { pub readonly level: Level, pub readonly play: Play, search: Search }
  claim @search.start == @play.oasis and @search.max_weeks == 4

pub fn Inquiry.new(level: Level, play: Play) -> Inquiry {
  claim result.level == level and result.play == play

  Inquiry { level, play, search: Search(play.oasis, foresight) }
}

// Looks at up to `count` more positions, and returns none if there are more to look at.
pub fn Inquiry.run(edit self, count: Int) -> Advice? {
  claim @level == old @level and @play == old @play
  claim match result {
    some(:dry(square, weeks)) =>
      brings_peace(@play.oasis, square, weeks) and not can_win_within(@play.oasis, weeks - 1)
    some(:go_back(week)) =>
      not can_win_within(@play.oasis, 4) and is_last_on_the_way(@level, @play, week)
    none => true
  }

  match @search.run(count) {
    :way(moves) => :dry(moves[0], moves.size)
    :no_way => :go_back(last_week_on_the_way(@level, @play))
    :unfinished => none
  }
}

// The latest week in which the player was still on the level's own way.
fn last_week_on_the_way(level: Level, play: Play) -> Int {
  claim is_last_on_the_way(level, play, result)

  for week in reverse 1..play.weeks() + 1 {
    then = Play.after(play.start, play.dried[..week]) else panic("these weeks have been played")
    if on_the_way(level, then) is not none { return week }
  }

  0
}

// The square can dry, and there's a way on from there that makes `weeks` in all.
spec fn brings_peace(oasis: Oasis, square: Square, weeks: Int) -> Bool {
  any moves: List<Square> {
    is_way(oasis, moves) and moves[0] == square and moves.size == weeks
  }
}

spec fn is_on_the_way(level: Level, oasis: Oasis, week: Int) -> Bool {
  0 <= week < level.way.size and leads_to(level.start, level.way[..week], oasis)
}

spec fn was_on_the_way(level: Level, play: Play, week: Int) -> Bool {
  0 <= week <= play.dried.size and any then: Oasis {
    leads_to(play.start, play.dried[..week], then) and is_on_the_way(level, then, week)
  }
}

spec fn is_last_on_the_way(level: Level, play: Play, week: Int) -> Bool {
  (week == 0 or was_on_the_way(level, play, week))
    and every later in week + 1..=play.dried.size { not was_on_the_way(level, play, later) }
}
