// The limits that README.md lists, each with the answer that the program gives.
import standing { next_steps, render }
import /src/helpers {
  assay_after, judgments, lab_after, needs_correction, pass_high, pass_low, standing_of, story_plan,
}

test "an adoption takes a wild trial too, and then a wild control is only a warning" {
  expect render(lab_after("good, twenty, trial low L2 55, good, adopt low L2, low 30")) == """
    glucose: warned
      Warnings
        control 5  low  30  +2.05 SD  broke 1-2s
      Target changes
        from control 5  low  mean 7.857143  sd 10.802248  21 trials of L2
      Next steps
        1. Pass the low control with no warning.

    """
}

test "a good control on a failed lot hides a pattern on another lot" {
  start = "lot A, low 5.8, lot B, low 5.5, lot A"
  hidden = assay_after("{start}, low 5.0, lot B, low 5.5")
  expect judgments(hidden) == ["rejected 1-2s 1-3s", "warned 1-2s", "accepted", "warned 1-2s"]
  expect hidden.status() == :stopped and next_steps(hidden) == [pass_high, pass_low]

  seen = assay_after("{start}, lot B, low 5.5")
  expect judgments(seen).last() == "rejected 1-2s 2-2s"
  expect next_steps(seen) == [:correct, pass_low, pass_high]
}

test "a pattern that spans two lots fails only the second" {
  story = "lot A, good, S1, low 5.5, lot B, low 5.5, lot A, low 5.5, good, S1, good"
  on_first = assay_after(story)
  expect on_first.status() == :trusted and on_first.lot == "A"
  expect standing_of(on_first, "S1") == :released
  expect judgments(on_first)[2..5] == ["warned 1-2s", "rejected 1-2s 2-2s", "warned 1-2s"]
  expect judgments(on_first).count(judgment => judgment != "accepted") == 3

  on_second = assay_after("{story}, lot B")
  expect needs_correction(on_second) and standing_of(on_second, "S1") == :released
}

test "a plan with no rule for a single control accepts one that's any distance out" {
  plan_text = story_plan.replace("warn 1-2s", "").replace("1-3s ", "")
  expect render(lab_after("good, S1, low 5.0, high 99", plan_text))
    == "glucose: trusted\n  Released\n    S1  5.4\n"
}

test "using the name of a sample that's to be rerun replaces it, and leaves no trace" {
  expect render(lab_after("good, low 5.8, S1, S1 9.9")).lines()[..4] == [
    "glucose: stopped",
    "  To be rerun",
    "    S1  9.9  measured while the assay was stopped",
    "  Failed controls",
  ]
}

test "a failed lot passes for a new one by a character that looks alike, or by Turkish case" {
  (failed, retyped) = each(("G-101", "G\u{2013}101"), ("k\u{131}t1", "KIT1"))
  glucose = assay_after("lot {failed}, low 5.8, lot {retyped}, good, S1, good")
  expect glucose.status() == :trusted and standing_of(glucose, "S1") == :released
}

test "a log respells more than accents, and in a value too" {
  expect render(lab_after("good, S1 10k\u{2126}")).lines()[2] == "    S1  10k\u{3a9}"
}
