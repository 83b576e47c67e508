expect [0, 1, 25, 26, 27, 701, 702].map(number => symbol(number)).join(" ") == "A B Z AA AB ZZ AAA"

test "symbols are given in order of first use, and used again" {
  day_sets: List<List<Bool>> = [
    [true, true],
    [false, true],
    [true, true],
    [false, false],
    [false, true],
  ]
  expect assign(day_sets.map(days => Train { name: "", days })).join(" ") == "A B A C B"
}
