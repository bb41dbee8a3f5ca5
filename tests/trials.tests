// Trials of new control material, and adopting a target from them.
import standing { Refusal, Target, TargetChange, TrialCounts, next_steps, render, replay }
import /src/helpers {
  assay_after, judgments, lab_after, needs_correction, new_lab, standing_of, story_log,
  trial_counts_after, twenty_trials,
}

// The message for the first line that's refused.
fn problem(story: Str) -> Text {
  var bench = new_lab()
  replay(edit bench, story_log(story)) catch error { return error.message }
  "none"
}

test "a trial is counted, waiting or lost as a sample in its place would be" {
  expect trial_counts_after("good, twenty, good") == (20, 0, 0)
  expect trial_counts_after("good, twenty, {each("low 5", "warn, high 15")}") == (0, 20, 0)
  expect trial_counts_after("low 5, twenty, good, good") == (0, 0, 20)
}

test "counted and lost trials stay that way" {
  interruption = each("fail", "recalibrate", "lot B", "target high mean 15 sd 0.5")
  expect trial_counts_after(
    "good, twenty, good, trial low L2 9, {interruption}, recalibrate, good, good"
  ) == (20, 0, 1)
}

test "a trial is never judged, joins no pattern and releases nothing" {
  glucose = assay_after("good, S1, warn, trial low L2 99, trial high H2 15, trial low L2 5")
  expect glucose.status() == :warned and glucose.controls.size == 3
  expect standing_of(glucose, "S1") == :waiting
  expect judgments(assay_after("warn, trial low L2 5, warn")).last() == "rejected 1-2s 2-2s"
}

test "a trial that's waiting or lost adds no step" {
  expect next_steps(assay_after("trial low L2 5, good, trial low L2 5")).is_empty()
}

test "materials are told apart by level and not by case, and listed as they first came" {
  story = "trial high m1 1, good, trial low M2 1, trial low M1 1, trial high M1 1, trial low m2 1"
  expect render(lab_after(story)).lines()[1..] == [
    "  Trials",
    "    high  m1  0 counted  1 waiting  1 lost",
    "    low   M2  0 counted  2 waiting  0 lost",
    "    low   M1  0 counted  1 waiting  0 lost",
  ]
}

test "an adoption needs twenty counted trials of that level, and uses them up" {
  none_counted = "material L2 has 0 counted trials, and needs 20"
  expect problem("good, twenty, good, adopt low L2") == "none"
  expect problem("good, twenty, good, adopt low L2, adopt low L2") == none_counted
  expect problem("good, twenty, good, adopt high L2") == none_counted

  nineteen = twenty_trials("5.4", "5.6").trim_prefix("trial low L2 5.4, ")
  expect problem("trial low L2 5.4, good, {nineteen}, good, trial low L2 5.4, adopt low L2")
    == "material L2 has 19 counted trials, and needs 20"
}

test "an adoption is refused if the SD rounds to 0 or is too large" {
  steady = twenty_trials("5.5", "5.5") + each("", ", trial low L2 5.500001")
  expect problem("good, {steady}, good, adopt low L2")
    == "the SD of material L2's counted trials rounds to 0"
  expect problem("good, {twenty_trials("9000000000000", "-9000000000000")}, good, adopt low L2")
    == "the SD of material L2's counted trials is too large for a plan"
}

test "a refused adoption changes nothing" {
  var bench = lab_after("good, {twenty_trials("5.5", "5.5")}, {each("low 5", "good")}")
  before = render(bench)
  expect bench.record("glucose", :adoption("low", "L2")) fails Refusal
  expect render(bench) == before
  expect bench.assays["glucose"].target("low") == Target { mean: 5, sd: 0.2 }
}

test "an adopted target is exact to six places, at any size" {
  (first, second, printed) = each(
    ("-1", "-1.000001", "mean -1.000001  sd 0.000001"),
    ("9000000000000", "8000000000000", "mean 8500000000000  sd 512989176042.577048"),
  )
  expect render(lab_after("good, {twenty_trials(first, second)}, good, adopt low L2")).lines()[1..]
    == ["  Target changes", "    from control 5  low  {printed}  20 trials of L2"]
}

test "an adoption takes every counted trial, and no waiting one" {
  glucose =
    assay_after("good, twenty, good, lot B, good, twenty, good, trial low L2 9, adopt low L2, good")
  target = Target { mean: 5.5, sd: 0.101274 }
  expect glucose.target_changes
    == [TargetChange { first_control: 9, level: "low", target, source: :trials(40, "L2") }]
  expect glucose.target("low") == target and glucose.trials().is_empty()
}

test "an adoption leaves out lost trials, and doesn't correct a failure" {
  story = "lot A, good, twenty, good, trial low L2 9, low 5.8, trial low L2 9"
  expect assay_after(story).status() == :stopped
  expect render(lab_after(story)).contains("  Trials\n    low  L2  20 counted  0 waiting  2 lost\n")

  adopted = lab_after("{story}, adopt low L2, low 5.5, high 15.0")
  expect needs_correction(adopted.assays["glucose"])
  expect render(adopted).lines()[1..6] == [
    "  Failed controls",
    "    control 5  low  5.8  +4.00 SD  broke 1-2s, 1-3s",
    "  Target changes",
    "    from control 6  low  mean 5.5  sd 0.102598  20 trials of L2",
    "  Next steps",
  ]
}

test "a warning and its pattern carry on across an adoption" {
  story = "good, twenty, good, low 5.5, adopt low L2"
  expect assay_after(story).status() == :warned
    and next_steps(assay_after(story)) == [:pass_control("low")]
  expect render(lab_after("{story}, low 5.75")).lines()[..5] == [
    "glucose: stopped",
    "  Failed controls",
    "    control 6  low  5.75  +2.44 SD  broke 1-2s, 2-2s",
    "  Warnings",
    "    control 5  low  5.5  +2.50 SD  broke 1-2s",
  ]
}

test "a result waits through an adoption, and is released under the new target" {
  story = "good, twenty, good, S1, high 15, adopt low L2"
  expect standing_of(assay_after(story), "S1") == :waiting
  expect standing_of(assay_after("{story}, low 5.5"), "S1") == :released
}

test "after an adoption, other materials keep their order and a new count goes last" {
  others = "trial low B 1, trial high L2 1, trial low A 1"
  glucose =
    assay_after("trial low l2 1, good, twenty, {others}, good, adopt low L2, trial low L2 5")
  expect glucose.target_changes[0].source == :trials(20, "l2")
  expect glucose.trials() == [
    TrialCounts { level: "low", material: "B", counted: 1, waiting: 0, lost: 0 },
    TrialCounts { level: "high", material: "L2", counted: 1, waiting: 0, lost: 0 },
    TrialCounts { level: "low", material: "A", counted: 1, waiting: 0, lost: 0 },
    TrialCounts { level: "low", material: "L2", counted: 0, waiting: 1, lost: 0 },
  ]
}
