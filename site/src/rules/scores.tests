import ./levels { levels }
import ./play { played }

expect [3, 4, 5, 6, 40].map(weeks => stars_for(weeks, 3)) == [3, 2, 2, 1, 1]

test "only a better result replaces the best" {
  var scores = Scores()
  for names in ["H2 I2 J3 J4 F4", "H2 I2 F4", "H2 I2 J3 F4"] {
    scores.record(levels[0], played(levels[0].start, names))
  }

  scores.record(levels[1], played(levels[1].start, "D5 D4"))
  expect scores.best.map((name, weeks) => "{name}: {weeks}")
    == ["The Narrow Neck: 3", "A Turn of the Head: 2"]
}

test "there's no result for a game that isn't won, or for a win of another level" {
  var scores = Scores()
  scores.record(levels[0], played(levels[0].start, each("", "H2")))
  scores.record(levels[1], played(levels[0].start, "F4"))
  expect scores.best.is_empty()
}

test "merged scores have each level's better result, whichever had it" {
  var ours = Scores(), theirs = Scores()
  ours.record(levels[0], played(levels[0].start, "H2 F4"))
  ours.record(levels[1], played(levels[1].start, "D5 D4"))
  theirs.record(levels[0], played(levels[0].start, "F4"))
  expect each(ours.merged_with(theirs), theirs.merged_with(ours)).best
      .map((name, weeks) => "{name}: {weeks}")
    == ["The Narrow Neck: 1", "A Turn of the Head: 2"]
}
