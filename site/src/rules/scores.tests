expect [3, 4, 5, 6, 40].map(weeks => stars_for(weeks, 3)) == [3, 2, 2, 1, 1]

test "only a better result replaces the best" {
  var scores = Scores()
  for weeks in [5, 3, 4] { scores.record("The Gorge", weeks) }
  scores.record("The Island", 9)
  expect scores.best.get("The Gorge") == some(3) and scores.best.get("The Island") == some(9)
  expect scores.best.size == 2
}
