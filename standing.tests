// The library's own functions. The stories in tests/ try each of its subjects through them.
import ./src/helpers { new_lab, standing_of, story_log }

test "a plan that's built in code is the same as one that's read" {
  low = Level { name: "low", target: Target { mean: 5, sd: 0.2 } }
  pattern = Pattern.shift(Shift { count: 1, window: 1, limit: 3 })
  built = Plan.new("glucose", [low], [Rule { name: "1-3s", severity: :reject, pattern }])
  expect parse_plans("assay glucose\nlevel low mean 5 sd 0.2\nreject 1-3s") == [built]
}

test "a log that's cut off in its last event keeps the lines before it, and releases nothing" {
  var bench = new_lab()
  log = story_log("good, S1, high 15.0") + "control glucose low " + each("5.", "5.8")
  expect replay(edit bench, log) fails LineError { number: 5, .. }
  expect bench.assays["glucose"].controls.size == 3
  expect standing_of(bench.assays["glucose"], "S1") == :waiting
}
