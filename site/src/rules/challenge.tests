import ./grid { squares_at }
import ./plan { Plan, plan_of, twin_pools }
import ./play { after }

pub fn challenge_of(name: Str, plan: Plan, way: Str) -> Challenge {
  Challenge.of(Design.of(name, plan), squares_at(way)) else panic("{way} doesn't win")
}

test "a way has to be playable, and end at peace" {
  design = Design.of("Twin Pools", twin_pools())
  expect Challenge.of(design, squares_at("E4 E5"))?.par() == some(2)
  expect Challenge.of(design, squares_at(each("", "E4", "E4 E4 E5", "A1 E4 E5", "E4 E5 G4")))
    is none
}

test "a way can't go on past peace, even if the quarrel comes back and ends again" {
  design = Design.of("Twice", plan_of("""
    .  .  .  .  .  .  .
    Z> ~  ~  ~  ~  ~  L<
    """))
  peace = ["C2", "C2 B2", "C2 B2 E2"].map(names => is_peaceful(after(design.start, names)))
  expect peace == [true, false, true]
  expect Challenge.of(design, squares_at("C2 B2 E2")) is none
}
