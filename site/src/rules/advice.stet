// What to tell a player who asks for a hint.
import ./challenge { Challenge }
import ./grid { Square }
import ./levels { Level }
import ./oasis { Oasis }
import ./play { Play }
import ./solver { Search }
import ./ways { can_win_within, is_way, leads_to, leads_through, leads_to_one, wins_by_way_of }

// `weeks` counts this one. `go_back` has the week to return to, which is 0 for the start.
// `no_way` has the weeks that are ruled out, and the week in which the known way parts from the
// player's, if one is known.
pub type Advice =
  | dry(square: Square, weeks: Int)
  | go_back(week: Int)
  | no_way(weeks: Int, parting: Int?)

// Off course, a hint searches this many weeks ahead.
pub const foresight = 4

// Par can still be made after these moves.
spec fn is_on_course(level: Level, moves: [Square]) -> Bool {
  any way: List<Square> {
    is_way(level.start, way) and moves.size < way.size <= level.par() and way.starts_with(moves)
  }
}

// The next move of the first way to par that begins with these moves.
fn next_toward_par(level: Level, moves: [Square]) -> Square? {
  claim if level.has_every_par_way() and is_on_course(level, moves) { result is not none }
  claim if result is some(square) {
    any way in level.par_ways {
      way.starts_with(moves) and way.get(moves.size) == some(square)
    }
  }

  level.par_ways.first_where(way => way.starts_with(moves))?.get(moves.size)
}

// The advice for one week of a game, which is worked out a little at a time.
pub type Inquiry { pub readonly level: Level, pub readonly play: Play, search: Search }
  claim @play.start == @level.start
  claim @search.start == @play.oasis and @search.max_weeks == 4

pub fn Inquiry.new(level: Level, play: Play) -> Inquiry {
  require play.start == level.start
  claim result.level == level and result.play == play

  Inquiry { level, play, search: Search(play.oasis, foresight) }
}

// Looks at up to `count` more positions, and returns none if there are more to look at. On course,
// there are none to look at.
pub fn Inquiry.run(edit self, count: Int) -> Advice? {
  claim @level == old @level and @play == old @play
  claim match result {
    some(:dry(square, weeks)) => brings_peace(@play.oasis, square, weeks)
      and (not can_win_within(@play.oasis, weeks - 1)
        or (is_on_course(@level, @play.dried) and can_win_within(@level.start, @level.par() - 1)))
    some(:go_back(week)) => not can_win_within(@play.oasis, 4)
      and 0 <= week <= @play.dried.size
      and is_on_course(@level, @play.dried[..week])
    some(:no_way(_, _)) => false
    none => true
  }

  // A player who can still make par is kept on course, and nobody is sent past a week that was.
  claim if @level.has_every_par_way() and is_on_course(@level, @play.dried) {
    result is some(:dry(square, weeks))
      and weeks == @level.par() - @play.dried.size
      and (weeks == 1 or is_on_course(@level, @play.dried + [square]))
  }

  claim if @level.has_every_par_way() and result is some(:go_back(week)) {
    every later in week + 1..=@play.dried.size { not is_on_course(@level, @play.dried[..later]) }
  }

  if next_toward_par(@level, @play.dried) is some(square) {
    weeks = @level.par() - @play.weeks()
    prove every way in @level.par_ways {
      if way.starts_with(@play.dried) and way.get(@play.dried.size) == some(square) {
        brings_peace(@play.oasis, square, weeks)
      }
    } by {
      goes_on_to_peace(@play, way)
    }

    proof wins_by_way_of(@level.start, @play.dried, @play.oasis, weeks - 1)
    return :dry(square, weeks)
  }

  match @search.run(count) {
    :way(moves) => :dry(moves[0], moves.size)
    :no_way => :go_back(last_week_on_course(@level, @play.dried))
    :unfinished => none
  }
}

fn last_week_on_course(level: Level, moves: [Square]) -> Int {
  claim 0 <= result <= moves.size and is_on_course(level, moves[..result])
  claim if level.has_every_par_way() {
    every later in result + 1..=moves.size { not is_on_course(level, moves[..later]) }
  }

  for week in reverse 1..moves.size + 1 {
    if next_toward_par(level, moves[..week]) is not none { return week }
  }

  0
}

// The same for an oasis of the player's own, of which one way is known, or in a try none.
pub type OwnInquiry { pub readonly known: Challenge?, pub readonly play: Play, search: Search }
  claim if @known is some(known) { @play.start == known.design.start }
  claim @search.start == @play.oasis and @search.max_weeks == 4

pub fn OwnInquiry.new(known: Challenge?, play: Play) -> OwnInquiry {
  require if known is some(challenge) { play.start == challenge.design.start }
  claim result.known == known and result.play == play

  OwnInquiry { known, play, search: Search(play.oasis, foresight) }
}

pub fn OwnInquiry.run(edit self, count: Int) -> Advice? {
  claim @known == old @known and @play == old @play
  claim if result is some(:dry(square, weeks)) { brings_peace(@play.oasis, square, weeks) }
  claim if @known is some(known) and is_partway(known.way, @play.dried) {
    result == some(:dry(known.way[@play.dried.size], known.way.size - @play.dried.size))
  } else {
    match result {
      some(:dry(_, weeks)) => weeks <= 4 and not can_win_within(@play.oasis, weeks - 1)
      some(:go_back(_)) => false
      some(:no_way(weeks, parting)) => weeks == 4
        and not can_win_within(@play.oasis, 4)
        and parting == @known.map(it => weeks_in_common(it.way, @play.dried) + 1)
      none => true
    }
  }

  if @known is some(known) and is_partway(known.way, @play.dried) {
    proof goes_on_to_peace(@play, known.way)
    return :dry(known.way[@play.weeks()], known.par() - @play.weeks())
  }

  match @search.run(count) {
    :way(moves) => :dry(moves[0], moves.size)
    :no_way => :no_way(foresight, @parting())
    :unfinished => none
  }
}

// What can be said of a search that there's no time to finish.
pub fn OwnInquiry.so_far(self) -> Advice {
  claim result is :no_way(weeks, parting)
    and weeks <= 4
    and not can_win_within(@play.oasis, weeks)
    and parting == @known.map(it => weeks_in_common(it.way, @play.dried) + 1)

  :no_way(@search.weeks_ruled_out(), @parting())
}

fn OwnInquiry.parting(self) -> Int? { @known.map(it => weeks_in_common(it.way, @play.dried) + 1) }

fn is_partway(way: [Square], moves: [Square]) -> Bool {
  way.starts_with(moves) and moves.size < way.size
}

fn weeks_in_common(way: [Square], moves: [Square]) -> Int {
  claim 0 <= result <= min(way.size, moves.size) and way[..result] == moves[..result]
  claim result == min(way.size, moves.size) or way[result] != moves[result]

  weeks = min(way.size, moves.size)
  for week in 0..weeks {
    if way[week] != moves[week] { return week }
  }

  weeks
}

// The square can dry, and there's a way on from there that makes `weeks` in all.
spec fn brings_peace(oasis: Oasis, square: Square, weeks: Int) -> Bool {
  any moves: List<Square> {
    is_way(oasis, moves) and moves[0] == square and moves.size == weeks
  }
}

// The rest of a way that begins with a game's moves is a way on from that game.
proof fn goes_on_to_peace(play: Play, way: [Square]) {
  require is_way(play.start, way) and way.starts_with(play.dried) and play.dried.size < way.size
  claim brings_peace(play.oasis, way[play.dried.size], way.size - play.dried.size)

  spec week = play.dried.size
  prove every end: Oasis {
    if leads_to(play.start, way, end) { leads_to(play.oasis, way[week..], end) }
  } by {
    leads_through(play.start, way, end, week)
    leads_to_one(play.start, play.dried, play.oasis)
  }
}
