import ./grid { at }
import ./maps { oasis_of }

// The game after the named squares have dried in turn.
pub fn played(start: Oasis, names: Str) -> Play {
  var play = Play(start)
  for name in names.words() { expect play.dry(at(name)) is none }
  play
}

pub fn after(start: Oasis, names: Str) -> Oasis { played(start, names).oasis }

test "a week passes for each square that dries, and none for a refusal" {
  var play = Play(oasis_of("Z> ~ ~ = L<"))
  expect play.dry(at("C1")) is none
  expect play.dry(at("C1")) == some(:not_water)
  expect play.weeks() == 1 and play.dried == [at("C1")]
}

test "a game's earlier weeks run from its start to the week before its last" {
  start = oasis_of("Z> ~ ~ ~ = L<")
  expect played(start, "C1 D1").earlier_weeks() == [Play(start), played(start, "C1")]
  expect Play(start).earlier_weeks().is_empty()
}
