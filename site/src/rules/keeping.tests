import ./maps { oasis_of }
import ./model { Week }
import ./play { played }
import ./terrain { squares_where }

test "a game is kept as the names of its squares, unless it's at its start or won" {
  start = levels[4].start
  expect text_to_keep(played(start, "I5 F4")) == some("I5 F4")
  expect text_to_keep(played(start, each("", "I5 F4 G4"))) is none
  expect bring_back(start, "I5 F4") == some(played(start, "I5 F4"))
}

test "a game is dropped if it can't be read, can't be played, or has been won" {
  text =
    each("", " ", "I5 F", "I5,F4", "i5", "[48]", "I5 I5", "A1", "I4", "I5 F4 G4", "I5 F4 G4 B2")
  expect bring_back(levels[4].start, text) is none
}

test "a game is dropped if it went on past a win, though its rivals quarrel again" {
  start = oasis_of("""
    .  .  .  .  .
    Z> ~  ~  ~  L<
    """)
  expect is_peaceful(played(start, "C2").oasis) and not is_peaceful(played(start, "C2 B2").oasis)
  expect bring_back(start, "C2 B2") is none
}

test "every week of any game comes back as the model plays it" (number: u8, picks: List<u8>) {
  start = levels[Int(number) % levels.size].start
  var play = Play(start), week = Week.of(start)
  for pick in picks {
    water = squares_where(it => play.oasis.terrain[it].is_water)
    square = water[Int(pick) % water.size]
    :next(next) = week.dry(square) else continue
    week = next
    expect play.dry(square) is none
    text = text_to_keep(play) else break
    expect bring_back(start, text) is some(back) and back == play and Week.of(back.oasis) == week
  }

  expect (text_to_keep(play) is none) == (play.weeks() == 0 or week.is_won())
}
