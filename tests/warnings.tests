// Results that wait under a warning, and the order of the steps after one.
import standing { next_steps, replay }
import /src/helpers { assay_after, lab_after, pass_high, pass_low, standing_of, story_log }

test "a result that's measured under a warning is released by the next accepted controls" {
  expect standing_of(assay_after("good, warn, S1"), "S1") == :waiting
  expect standing_of(assay_after("good, warn, S1, good"), "S1") == :released
}

test "the steps after a warning don't hide a failure across levels" {
  var bench = lab_after("good, S1, low 5.5")
  for step in next_steps(bench.assays["glucose"]) {
    replay(
      edit bench,
      story_log(if step == pass_low { "low 5.0" } else { "high 16.25, high 15.0" }),
    )
  }

  expect standing_of(bench.assays["glucose"], "S1") == :rerun(:control_failed)
}

test "the steps after a warning release the waiting result, if the controls are good" {
  story = "good, S1, low 5.5, high 15.0"
  expect next_steps(assay_after(story)) == [pass_low]

  finished = assay_after("{story}, low 5.0")
  expect standing_of(finished, "S1") == :released and next_steps(finished).is_empty()
}

test "a warned level comes last among the controls that are due" {
  expect next_steps(assay_after("low 5.5")) == [pass_high, pass_low]
  expect next_steps(assay_after("good, low 5.5")) == [pass_low]
  expect next_steps(assay_after("good, S1, S2, flag S2 clot, low 5.5"))
    == [pass_high, pass_low, :rerun(["S2"]), pass_low, pass_high]
}

test "a change ends a warning's place in the order, but a trial or an adoption doesn't" {
  change = each("recalibrate", "lot A", "target high mean 15 sd 0.5")
  expect next_steps(assay_after("good, S1, low 5.5, {change}"))
    == [pass_low, pass_high, :rerun(["S1"]), pass_low, pass_high]
  expect next_steps(assay_after("good, twenty, good, S1, low 5.5, trial low L3 5, adopt low L2"))
    == [pass_high, pass_low]
}

test "the steps keep the plan's order while a correction is needed" {
  expect next_steps(assay_after("good, low 5.8, high 15.0, good, low 5.5"))
    == [:correct, pass_low, pass_high]
}

test "several warned levels keep the plan's order" {
  three_levels = """
    assay glucose
      level low   mean 5.0   sd 0.2
      level mid   mean 10    sd 0.4
      level high  mean 15.0  sd 0.5
      warn 1-2s
      reject 1-3s
    """
  bench = lab_after("low 5.0, mid 10, high 15.0, S1, mid 11, low 5.5", three_levels)
  expect next_steps(bench.assays["glucose"]) == [pass_high, pass_low, :pass_control("mid")]
}
