// What to tell a player who asks for a hint.
import ./challenge { Challenge }
import ./grid { Square }
import ./levels { Level }
import ./oasis { Oasis }
import ./play { Play }
import ./solver { Search }
import ./ways { can_win_within, is_way, leads_to, leads_through, leads_to_one, wins_by_way_of }

// What's known of an oasis without a search. One of the twelve has every way to par, one from My
// oases has one way, and a try has none.
pub type Guide = level(Level) | known_way(Challenge) | no_guide

// Where the player left the guide. It's the latest week that was on course, which is 0 for the
// start, or else the week in which the known way parts from the player's.
pub type Landmark = last_on_course(week: Int) | parting(week: Int)

// In `dry`, `weeks` counts this one. `no_way` rules out all the weeks of `foresight`, and
// `out_of_time` only the first few.
pub type Advice =
  | dry(square: Square, weeks: Int)
  | no_way(landmark: Landmark?)
  | out_of_time(weeks: Int, landmark: Landmark?)

// Where the guide has no next step, a hint searches this many weeks ahead.
pub const foresight = 4

pub fn Guide.is_for(self, start: Oasis) -> Bool {
  match self {
    :level(level) => start == level.start
    :known_way(known) => start == known.design.start
    :no_guide => true
  }
}

// The advice that takes no search, for a player who is still on one of the guide's ways.
pub fn Guide.next_step(self, play: Play) -> Advice? {
  require @is_for(play.start)
  claim if result is some(advice) {
    advice is :dry(square, weeks) and brings_peace(play.oasis, square, weeks)
  }

  claim match self {
    :level(level) => if result is some(:dry(_, weeks)) {
      not can_win_within(play.oasis, weeks - 1)
        or (is_on_course(level, play.dried) and can_win_within(level.start, level.par() - 1))
    }
    :known_way(known) => if is_partway(known.way, play.dried) {
      result == some(:dry(known.way[play.dried.size], known.way.size - play.dried.size))
    } else {
      result is none
    }
    :no_guide => result is none
  }

  // A player who can still make par is kept on course.
  claim if self is :level(level) and level.has_every_par_way() and is_on_course(level, play.dried) {
    result is some(:dry(square, weeks))
      and weeks == level.par() - play.dried.size
      and (weeks == 1 or is_on_course(level, play.dried + [square]))
  }

  match self {
    :level(level) => {
      square = try next_toward_par(level, play.dried)
      weeks = level.par() - play.weeks()
      prove every way in level.par_ways {
        if way.starts_with(play.dried) and way.get(play.dried.size) == some(square) {
          brings_peace(play.oasis, square, weeks)
        }
      } by {
        goes_on_to_peace(play, way)
      }

      proof wins_by_way_of(level.start, play.dried, play.oasis, weeks - 1)
      :dry(square, weeks)
    }
    :known_way(known) if is_partway(known.way, play.dried) => {
      proof goes_on_to_peace(play, known.way)
      :dry(known.way[play.weeks()], known.par() - play.weeks())
    }
    else => none
  }
}

fn Guide.landmark(self, moves: [Square]) -> Landmark? {
  claim is_true_landmark(self, moves, result)

  match self {
    :level(level) => :last_on_course(last_week_on_course(level, moves))
    :known_way(known) => :parting(weeks_in_common(known.way, moves) + 1)
    :no_guide => none
  }
}

// A search for advice, which is run a little at a time.
pub type Inquiry { pub readonly guide: Guide, pub readonly play: Play, search: Search }
  claim @guide.is_for(@play.start)
  claim @search.start == @play.oasis and @search.max_weeks == 4
  // The guide comes first, so no search can send back a player who can still make par.
  claim @guide.next_step(@play) is none

pub fn Inquiry.new(guide: Guide, play: Play) -> Inquiry {
  require guide.is_for(play.start)
  proved require guide.next_step(play) is none
  claim result.guide == guide and result.play == play

  Inquiry { guide, play, search: Search(play.oasis, foresight) }
}

// Looks at up to `count` more positions, and returns none if there are more to look at.
pub fn Inquiry.run(edit self, count: Int) -> Advice? {
  claim @guide == old @guide and @play == old @play
  claim if result is some(advice) {
    advice is :dry(_, _) | :no_way(_) and is_true_finding(@guide, @play, advice)
  }

  match @search.run(count) {
    :way(moves) => :dry(moves[0], moves.size)
    :no_way => :no_way(@guide.landmark(@play.dried))
    :unfinished => none
  }
}

// What can be said of a search that there's no more time for. The twelve's are never stopped.
pub fn Inquiry.so_far(self) -> Advice {
  proved require @guide is not :level(_)
  claim result is :no_way(_) | :out_of_time(_, _) and is_true_finding(@guide, @play, result)

  // Time may run out just as the last position has been looked at.
  (weeks, landmark) = (@search.weeks_ruled_out(), @guide.landmark(@play.dried))
  if weeks == foresight { :no_way(landmark) } else { :out_of_time(weeks, landmark) }
}

// A way that a search finds is a shortest one, and the weeks that it rules out have none.
spec fn is_true_finding(guide: Guide, play: Play, advice: Advice) -> Bool {
  match advice {
    :dry(square, weeks) => brings_peace(play.oasis, square, weeks)
      and weeks <= 4
      and not can_win_within(play.oasis, weeks - 1)
    :no_way(landmark) =>
      not can_win_within(play.oasis, 4) and is_true_landmark(guide, play.dried, landmark)
    :out_of_time(weeks, landmark) => weeks < 4
      and not can_win_within(play.oasis, weeks)
      and is_true_landmark(guide, play.dried, landmark)
  }
}

// Only a level sends a player back, and never past a week that was on course.
spec fn is_true_landmark(guide: Guide, moves: [Square], landmark: Landmark?) -> Bool {
  match guide {
    :level(level) => landmark is some(:last_on_course(week))
      and 0 <= week <= moves.size
      and is_on_course(level, moves[..week])
      and if level.has_every_par_way() {
        every later in week + 1..=moves.size { not is_on_course(level, moves[..later]) }
      }
    :known_way(known) => landmark == some(:parting(weeks_in_common(known.way, moves) + 1))
    :no_guide => landmark is none
  }
}

// Par can still be made after these moves.
spec fn is_on_course(level: Level, moves: [Square]) -> Bool {
  any way: List<Square> {
    is_way(level.start, way) and moves.size < way.size <= level.par() and way.starts_with(moves)
  }
}

// The next move of the first way to par that begins with these moves.
fn next_toward_par(level: Level, moves: [Square]) -> Square? {
  claim if level.has_every_par_way() and is_on_course(level, moves) { result is not none }
  claim if result is some(square) {
    any way in level.par_ways {
      way.starts_with(moves) and way.get(moves.size) == some(square)
    }
  }

  level.par_ways.first_where(way => way.starts_with(moves))?.get(moves.size)
}

fn last_week_on_course(level: Level, moves: [Square]) -> Int {
  claim 0 <= result <= moves.size and is_on_course(level, moves[..result])
  claim if level.has_every_par_way() {
    every later in result + 1..=moves.size { not is_on_course(level, moves[..later]) }
  }

  for week in reverse 1..moves.size + 1 {
    if next_toward_par(level, moves[..week]) is not none { return week }
  }

  0
}

fn is_partway(way: [Square], moves: [Square]) -> Bool {
  way.starts_with(moves) and moves.size < way.size
}

fn weeks_in_common(way: [Square], moves: [Square]) -> Int {
  claim 0 <= result <= min(way.size, moves.size) and way[..result] == moves[..result]
  claim result == min(way.size, moves.size) or way[result] != moves[result]

  weeks = min(way.size, moves.size)
  for week in 0..weeks {
    if way[week] != moves[week] { return week }
  }

  weeks
}

// The square can dry, and there's a way on from there that makes `weeks` in all.
spec fn brings_peace(oasis: Oasis, square: Square, weeks: Int) -> Bool {
  any moves: List<Square> {
    is_way(oasis, moves) and moves[0] == square and moves.size == weeks
  }
}

// The rest of a way that begins with a game's moves is a way on from that game.
proof fn goes_on_to_peace(play: Play, way: [Square]) {
  require is_way(play.start, way) and way.starts_with(play.dried) and play.dried.size < way.size
  claim brings_peace(play.oasis, way[play.dried.size], way.size - play.dried.size)

  spec week = play.dried.size
  prove every end: Oasis {
    if leads_to(play.start, way, end) { leads_to(play.oasis, way[week..], end) }
  } by {
    leads_through(play.start, way, end, week)
    leads_to_one(play.start, play.dried, play.oasis)
  }
}
