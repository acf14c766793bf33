import ./levels { levels }
import ./plan { twin_pools }
import ./tools { drawn }

test "a thirsty animal comes before a stranded fish, and that before a lack of rivals" {
  peaceful = drawn(twin_pools(), :remove, "B4")
  stranded = drawn(drawn(peaceful, :shallow, "A8 K1"), :fish, "A8 K1")
  thirsty = drawn(drawn(stranded, :turn, "H5"), :animal(:elephant), "A6")
  expect Design.of("", thirsty) fails Flaw.thirsty(Animal {
    species: :lion,
    square: 51,
    facing: :north,
  })

  expect Design.of("", stranded) fails Flaw.stranded(10)
  expect Design.of("", each(peaceful, Plan())) fails Flaw.no_quarrel
}

test "rivals that start at separate pools are no puzzle" {
  expect Design.of("Apart", drawn(twin_pools(), :rock, "E4 E5")) fails Flaw.no_quarrel
}

test "a name has 1 to 30 characters, however many bytes they take" {
  name = each("x", "🦓".repeat(30))
  expect Design.of(name, twin_pools()).name == name
  expect Design.of(each("", "x".repeat(31)), twin_pools()) fails Flaw.bad_name
}

test "a copy of each level is fit to play, and starts as that does" {
  level = levels[each(0..levels.size)]
  expect Design.of(level.name, Plan.copied_from(level.start)).start == level.start
}
