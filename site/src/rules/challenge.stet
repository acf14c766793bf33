// An oasis of the player's own, with the shortest way that's known to win it.
import ./design { Design }
import ./grid { Square }
import ./play { Play }
import ./pools { is_peaceful }
import ./ways { is_way, quarrels_until_last }

pub type Challenge { pub readonly design: Design, pub readonly way: List<Square> }
  // However it was come by, it can be won in its par.
  claim is_way(@design.start, @way) and quarrels_until_last(@design.start, @way)

// Returns none unless the way first brings peace at its last move.
pub fn Challenge.of(design: Design, way: [Square]) -> Challenge? {
  claim (result is not none)
    == (is_way(design.start, way) and quarrels_until_last(design.start, way))
  claim if result is some(challenge) { challenge.design == design and challenge.way == way }

  play = try Play.after(design.start, way)
  if not is_peaceful(play.oasis) or play.has_passed_peace() { return none }
  Challenge { design, way: play.dried }
}

pub fn Challenge.par(self) -> Int { @way.size }

// The same oasis under the same name, with the other's way if that's shorter.
pub fn Challenge.improved_by(self, other: Challenge) -> Challenge {
  require other.design.plan == @design.plan

  Challenge { design: @design, way: if other.par() < @par() { other.way } else { @way } }
}
