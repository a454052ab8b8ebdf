expect [2, 3, 4, 6, 7, 50].map(shots => stars(shots, 3)) == [3, 3, 2, 2, 1, 1]

test "only a better round replaces a level's best" {
  var progress = Progress {}
  for shots in [5, 3, 4] { progress.record("Siesta", shots) }
  progress.record("High Noon", 9)
  expect progress.best.get("Siesta") == 3 and progress.best.get("High Noon") == 9
}
