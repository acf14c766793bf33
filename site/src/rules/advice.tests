import ./grid { at }
import ./levels { levels }

// The way of Heavyweights is I7 G3 G4 H6.
fn heavyweights() -> Level { levels[5] }

fn played(names: Str) -> Play {
  var play = Play(heavyweights().start)
  for name in names.words() { expect play.dry(at(name)) is none }
  play
}

test "on the level's own way, the advice is its next move" {
  expect on_the_way(heavyweights(), played("")) == some(:dry(at("I7"), 4))
  expect on_the_way(heavyweights(), played(each("I7 G3", "G3 I7"))) == some(:dry(at("G4"), 2))
  expect on_the_way(heavyweights(), played(each("D2", "I7 D2", "D2 E2 F2 C3 C4"))) is none
}

test "the week to go back to is the last that was on the way" {
  expect last_week_on_the_way(heavyweights(), played("D2 I7")) == 0
  expect last_week_on_the_way(heavyweights(), played("G3 I7 D2 E2")) == 2
}
