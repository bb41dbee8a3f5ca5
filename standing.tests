import ./src/helpers { story_log, story_plan }

test "a plan that's built in code is the same as one that's read" {
  low = Level { name: "low", target: Target { mean: 5, sd: 0.2 } }
  pattern = Pattern.shift(Shift { count: 1, window: 1, limit: 3 })
  built = Plan.new("glucose", [low], [Rule { name: "1-3s", severity: :reject, pattern }])
  expect parse_plans("assay glucose\nlevel low mean 5 sd 0.2\nreject 1-3s") == [built]
}

fn after(story: Str) -> Assay {
  var bench = Lab.new(parse_plans(story_plan))
  replay(edit bench, story_log(story))
  bench.assays["glucose"]
}

test "going back to the lot that failed doesn't restart the assay" {
  glucose = after("lot A, good, fail, lot B, lot A, good, S1, good")
  expect glucose.sample("S1")?.standing == :rerun(:measured_while_stopped)
  expect glucose.status() == :stopped
}

test "naming the first lot late doesn't correct a failure" {
  glucose = after("good, fail, lot A, good, S1, good")
  expect glucose.sample("S1")?.standing == :rerun(:measured_while_stopped)
  expect glucose.status() == :stopped
}

// Each of these is followed by good controls, a sample and more good controls.
table Turn      | story: Str {
  failure       | "fail"
  recalibrate   | "recalibrate"
  lot_a         | "lot A"
  lot_a_retyped | "lot a"
  lot_b         | "lot B"
  lot_c         | "lot C"
}

test "a result is released just when its lot hasn't failed since the last recalibration" (
  turns: List<Turn>,
) {
  var bench = Lab.new(parse_plans(story_plan))
  var lot = turns.first_where(turn => turn.story.starts_with("lot"))?.story else "no lot"
  var failed = Set<Text>()
  for number, turn in turns {
    replay(edit bench, story_log(turn.story)) catch error {
      expect turn.story.equals_no_case_ascii(lot) and error.message.ends_with("already in use")
    }

    if turn.story.starts_with("lot") { lot = turn.story }
    if turn == :failure { failed.add(lot.lower_ascii()) }
    if turn == :recalibrate { failed.clear() }

    replay(edit bench, story_log("good, S{number}, good"))
    expect (bench.assays["glucose"].sample("S{number}")?.standing == :released)
      == not failed.has(lot.lower_ascii())
  }
}
