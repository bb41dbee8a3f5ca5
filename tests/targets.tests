// Targets that the lab supplies.
import standing { Target, TargetChange, render }
import /src/helpers { assay_after, judgments, lab_after, needs_correction, standing_of, story_plan }

test "a supplied target stops the assay, even if its numbers are unchanged" {
  story = "good, S1, good, S2, target low mean 5 sd 0.2"
  glucose = assay_after("{story}, {each("low 5", "high 15")}")
  expect glucose.status() == :stopped
  expect standing_of(glucose, "S1") == :released
  expect standing_of(glucose, "S2") == :rerun(:target_supplied)
  expect assay_after("{story}, good").status() == :trusted
}

test "a supplied target judges only the later controls of its own level" {
  glucose = assay_after("low 5.5, good, target low mean 6 sd 0.25, low 6, high 15, low 5")
  expect judgments(glucose)
    == ["warned 1-2s", "accepted", "accepted", "accepted", "accepted", "rejected 1-2s 1-3s"]

  target = Target { mean: 6, sd: 0.25 }
  expect glucose.target_changes
    == [TargetChange { first_control: 4, level: "low", target, source: :supplied }]
  expect glucose.target("low") == target and glucose.target("high") == Target { mean: 15, sd: 0.5 }
  expect glucose.target("mid") is none
}

test "a supplied target doesn't correct a failure" {
  story = "lot A, low 5.8, target low mean 5.8 sd 0.2, low 5.8, high 15.0"
  expect needs_correction(assay_after(story))
  expect judgments(assay_after(story)) == ["rejected 1-2s 1-3s", "accepted", "accepted"]
  expect render(lab_after(story)).contains("control 1  low  5.8  +4.00 SD")
}

test "a supplied target clears no failed lot" {
  expect needs_correction(assay_after("lot A, fail, lot B, target low mean 5 sd 0.2, lot A, good"))
}

test "after a failure and a supplied target, it's the correction that starts the rules afresh" {
  story = "fail, target low mean 5 sd 0.2"
  expect judgments(assay_after("{story}, warn")).last() == "rejected 1-2s 2-2s"
  expect judgments(assay_after("{story}, recalibrate, warn")).last() == "warned 1-2s"
}

test "a trend carries on across a supplied target" {
  trend_plan = story_plan.replace("warn 1-2s", "warn 3T")
  rising = lab_after("low 5.0, low 5.1, target low mean 3 sd 0.1, low 3.1", trend_plan)
  expect render(rising)
    .contains("  Warnings\n    control 3  low  3.1  +1.00 SD  broke 3T\n  Target")

  tied = lab_after("low 5.0, low 5.1, target low mean 6 sd 0.1, low 6.05", trend_plan)
  expect judgments(tied.assays["glucose"]) == ["accepted", "accepted", "accepted"]
}

test "the changes of target are reported in order" {
  story = "target high mean 100.50 sd 10.0, low 5, target low mean -0.5 sd 0.000001"
  expect render(lab_after(story)).lines()[1..4] == [
    "  Target changes",
    "    from control 1  high  mean 100.5  sd 10        supplied",
    "    from control 2  low   mean -0.5   sd 0.000001  supplied",
  ]
}
