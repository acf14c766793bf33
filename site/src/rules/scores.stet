// The player's best result at each level, and the stars that it earns.
import json { Json }
import ./levels { Level }
import ./play { Play }
import ./pools { is_at_peace, is_peaceful }
import ./ways { is_way }

pub type Weeks = Int where it >= 1

// A result is kept under its level's name.
pub type Scores { pub readonly best: Map<Text, Weeks> = Map() }
pub Scores is Json

pub fn Scores.new() -> Scores {
  claim result.best.is_empty()

  Scores {}
}

// Keeps the weeks of a game that has won this level, unless there's a better result already.
pub fn Scores.record(edit self, level: Level, play: Play) {
  spec is_win = play.start == level.start and not play.dried.is_empty() and is_at_peace(play.oasis)
  spec weeks = play.dried.size
  claim if is_win {
    @best.get(level.name) == some(min(weeks, (old @best).get(level.name) else weeks))
  } else {
    identical(self, old self)
  }

  claim every other: Text {
    other == level.name or @best.get(other) == (old @best).get(other)
  }

  // Nobody is given a result that they haven't played for.
  claim identical(self, old self)
    or (is_way(level.start, play.dried) and @best.get(level.name) == some(weeks))

  if play.start != level.start or play.weeks() == 0 or not is_peaceful(play.oasis) { return }
  if @best.get(level.name) is some(best) and best <= play.weeks() { return }
  @best[level.name] = play.weeks()
}

// Each level has the better of its two results, or the only one.
pub fn Scores.merged_with(self, other: Scores) -> Scores {
  claim every name: Text {
    result.best.get(name) == match (@best.get(name), other.best.get(name)) {
      (some(a), some(b)) => some(min(a, b))
      (only, none) | (none, only) => only
    }
  }

  var best = @best
  for name, weeks in other.best { best[name] = min(weeks, best.get(name) else weeks) }
  Scores { best }
}

pub const most_stars = 3

// How many weeks over par still earn two stars.
pub const leeway = 2

pub fn stars_for(weeks: Int, par: Int) -> Int {
  claim (result == 3) == (weeks <= par)
  claim (result == 2) == (par < weeks <= par + 2)
  claim (result == 1) == (weeks > par + 2)

  if weeks <= par { most_stars } else if weeks <= par + leeway { 2 } else { 1 }
}
