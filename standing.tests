import ./src/helpers { story_log, story_plan }

test "a plan that's built in code is the same as one that's read" {
  low = Level { name: "low", target: Target { mean: 5, sd: 0.2 } }
  pattern = Pattern.shift(Shift { count: 1, window: 1, limit: 3 })
  built = Plan.new("glucose", [low], [Rule { name: "1-3s", severity: :reject, pattern }])
  expect parse_plans("assay glucose\nlevel low mean 5 sd 0.2\nreject 1-3s") == [built]
}

fn after(story: Str) -> Assay {
  var bench = Lab.new(parse_plans(story_plan))
  replay(edit bench, story_log(story))
  bench.assays["glucose"]
}

test "going back to the lot that failed doesn't restart the assay" {
  glucose = after("lot A, good, fail, lot B, lot A, good, S1, good")
  expect glucose.sample("S1")?.standing == :rerun(:measured_while_stopped)
  expect glucose.status() == :stopped
}

test "naming the first lot late doesn't correct a failure" {
  glucose = after("good, fail, lot A, good, S1, good")
  expect glucose.sample("S1")?.standing == :rerun(:measured_while_stopped)
  expect glucose.status() == :stopped
}
