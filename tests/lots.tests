// Failed lots, and what corrects a failure.
import standing { next_steps, replay }
import /src/helpers { assay_after, judgments, needs_correction, new_lab, standing_of, story_log }

// The last test follows each of these with good controls, a sample and more good controls.
table Turn      | story: Str {
  failure       | "fail"
  recalibrate   | "recalibrate"
  lot_a         | "lot A"
  lot_a_retyped | "lot a"
  lot_b         | "lot B"
  lot_c         | "lot C"
}

test "going back to the lot that failed doesn't restart the assay" {
  glucose = assay_after("lot A, good, fail, lot B, lot A, good, S1, good")
  expect glucose.sample("S1")?.standing == :rerun(:measured_while_stopped)
  expect glucose.status() == :stopped
}

test "naming the first lot late doesn't correct a failure" {
  glucose = assay_after("good, fail, lot A, good, S1, good")
  expect glucose.sample("S1")?.standing == :rerun(:measured_while_stopped)
  expect glucose.status() == :stopped
}

test "a failure before any lot is named is corrected by naming the old lot and then a new one" {
  expect needs_correction(assay_after("good, fail"))

  story = "good, fail, lot A, lot B, good, S1, good"
  changed = assay_after(story)
  expect changed.status() == :trusted and changed.lot == "B"
  expect standing_of(changed, "S1") == :released

  returned = assay_after("{story}, lot a, good")
  expect needs_correction(returned) and standing_of(returned, "S1") == :released
}

test "a failure that was corrected doesn't count against the first lot" {
  expect standing_of(assay_after("fail, recalibrate, lot A, good, S1, good"), "S1") == :released
}

test "a lot that was used before, and never failed, corrects a failure" {
  glucose = assay_after("lot A, good, lot B, fail, lot A, good, S1, good")
  expect glucose.status() == :trusted and glucose.lot == "A"
  expect standing_of(glucose, "S1") == :released
}

test "a failed lot stops an assay that was trusted meanwhile, until it's recalibrated" {
  story = "lot A, fail, lot B, good, S1, good, S2, lot A, good, S3"
  returned = assay_after(story)
  expect needs_correction(returned)
  expect ["S1", "S2", "S3"].map(name => standing_of(returned, name))
    == [:released, :rerun(:setup_changed), :rerun(:measured_while_stopped)]

  resumed = assay_after("{story}, recalibrate, good, S2, S3, good")
  expect resumed.status() == :trusted and resumed.lot == "A"
  expect resumed.lists().released.map(sample => sample.name) == ["S1", "S2", "S3"]
  expect judgments(resumed)[0] == "rejected 1-2s 1-3s"
}

test "one failed lot doesn't correct another" {
  story = "lot A, fail, lot B, fail, lot A, good"
  expect needs_correction(assay_after(story))
  expect judgments(assay_after(story))[..2] == ["rejected 1-2s 1-3s", "rejected 1-2s 1-3s"]
  expect assay_after("{story}, lot C, good").status() == :trusted
}

test "a recalibration on another lot clears a failed one" {
  glucose = assay_after("lot A, fail, lot B, recalibrate, lot A, good")
  expect glucose.status() == :trusted and glucose.lot == "A" and next_steps(glucose).is_empty()
}

test "going to a failed lot and away again wipes out no pattern" {
  glucose =
    assay_after("lot A, fail, lot B, warn, lot A, {each("lot B", "recalibrate, lot B")}, warn")
  expect glucose.status() == :stopped and glucose.lot == "B"
  expect judgments(glucose)[1..] == ["warned 1-2s", "rejected 1-2s 2-2s"]
}

test "a change to a failed lot doesn't start the rules afresh, but the next correction does" {
  story = each("fail, lot A", "lot A, fail, lot B, fail, lot A")
  expect judgments(assay_after("{story}, warn")).last() == "rejected 1-2s 2-2s"
  expect judgments(assay_after("{story}, {each("lot C", "recalibrate")}, warn")).last()
    == "warned 1-2s"
}

test "any lot line sends waiting results for a rerun, even the first" {
  expect standing_of(assay_after("good, S1, lot A"), "S1") == :rerun(:setup_changed)
}

test "a result is released just when its lot hasn't failed since the last recalibration" (
  turns: List<Turn>,
) {
  var bench = new_lab()
  var lot = turns.first_where(turn => turn.story.starts_with("lot"))?.story else "no lot"
  var failed = Set<Text>()
  for number, turn in turns {
    replay(edit bench, story_log(turn.story)) catch error {
      expect turn.story.equals_no_case_ascii(lot) and error.message.ends_with("already in use")
    }

    if turn.story.starts_with("lot") { lot = turn.story }
    if turn == :failure { failed.add(lot.lower_ascii()) }
    if turn == :recalibrate { failed.clear() }

    replay(edit bench, story_log("good, S{number}, good"))
    expect (bench.assays["glucose"].sample("S{number}")?.standing == :released)
      == not failed.has(lot.lower_ascii())
  }
}
