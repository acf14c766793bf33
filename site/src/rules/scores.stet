// The player's best result at each level, and the stars that it earns.
import json { Json }

pub type Weeks = Int where it >= 1

// A result is kept under its level's name.
pub type Scores { pub readonly best: Map<Text, Weeks> = Map() }
pub Scores is Json

pub fn Scores.new() -> Scores {
  claim result.best.is_empty()

  Scores {}
}

pub fn Scores.record(edit self, level: Str, weeks: Weeks) {
  claim @best.get(level) == some(min(weeks, (old @best).get(level) else weeks))
  claim every other: Text { other == level or @best.get(other) == (old @best).get(other) }

  if @best.get(level) is some(best) and best <= weeks { return }
  @best[level] = weeks
}

pub const most_stars = 3

// How many weeks over par still earn two stars.
pub const leeway = 2

pub fn stars_for(weeks: Int, par: Int) -> Int {
  claim (result == 3) == (weeks <= par)
  claim (result == 2) == (par < weeks <= par + 2)
  claim (result == 1) == (weeks > par + 2)

  if weeks <= par { most_stars } else if weeks <= par + leeway { 2 } else { 1 }
}
