test "a plan that's built in code is the same as one that's read" {
  low = Level { name: "low", target: Target { mean: 5, sd: 0.2 } }
  pattern = Pattern.shift(Shift { count: 1, window: 1, limit: 3 })
  built = Plan.new("glucose", [low], [Rule { name: "1-3s", severity: :reject, pattern }])
  expect parse_plans("assay glucose\nlevel low mean 5 sd 0.2\nreject 1-3s") == [built]
}
