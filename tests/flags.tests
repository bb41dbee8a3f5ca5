// Flags on spoiled samples.
import standing { Refusal, Sample, next_steps, render }
import /src/helpers {
  assay_after, flagged, lab_after, needs_correction, standing_of, trial_counts_after,
}

test "a flag doesn't carry over to a rerun, which can be flagged in its turn" {
  story = "good, S1, flag S1 clot, S1 6.1"
  expect assay_after(story).sample("S1") == Sample { name: "S1", value: "6.1", standing: :waiting }

  again = lab_after("{story}, flag S1 Over-range, flag S1 clot")
  expect standing_of(again.assays["glucose"], "S1") == flagged("Over-range")
  expect render(again).lines()[..4]
    == ["glucose: trusted", "  To be rerun", "    S1  6.1  flagged: Over-range", "  Next steps"]
}

test "a sample that's to be rerun keeps its first reason" {
  bench = lab_after("good, S1, S2, flag S2 clot, low 5.8, flag S1 bubble")
  expect needs_correction(bench.assays["glucose"])
  expect render(bench).lines()[..5] == [
    "glucose: stopped",
    "  To be rerun",
    "    S1  5.4  a control failed while it was waiting",
    "    S2  5.4  flagged: clot",
    "  Failed controls",
  ]
}

test "a flag under a warning leaves other samples and trials to their controls" {
  story = "good, S1, trial low L2 5.4, S2, low 5.5, flag S1 clot"
  warned = assay_after(story)
  expect warned.status() == :warned and trial_counts_after(story) == (0, 1, 0)
  expect ["S1", "S2"].map(name => standing_of(warned, name)) == [flagged("clot"), :waiting]

  trusted = assay_after("{story}, good")
  expect trusted.status() == :trusted and trial_counts_after("{story}, good") == (1, 0, 0)
  expect ["S1", "S2"].map(name => standing_of(trusted, name)) == [flagged("clot"), :released]
}

test "no control is due for a flagged sample until it's rerun" {
  story = "good, S1, low 5.0, S2, flag S2 clot"
  expect standing_of(assay_after(story), "S1") == :waiting
  expect next_steps(assay_after(story))
    == [:pass_control("high"), :rerun(["S2"]), :pass_control("low"), :pass_control("high")]
  expect standing_of(assay_after("{story}, high 15.0"), "S1") == :released
}

test "a flagged sample isn't taken for released once the rest of its batch is" {
  story = "good, S1, flag S1 clot, good, flag S1 bubble"
  expect standing_of(assay_after(story), "S1") == flagged("clot")
  expect standing_of(assay_after("{story}, S1"), "S1") == :waiting
}

test "a flag is refused for a sample that's released or unknown, and changes nothing" {
  var bench = lab_after("good, S1, good, S2" + each("", ", warn", ", fail"))
  before = render(bench)
  expect bench.record("glucose", :flag("S1", "clot")) fails Refusal(:already_released("S1"))
  expect bench.record("glucose", :flag("s2", "clot")) fails Refusal(:unknown_sample("s2"))
  expect render(bench) == before
}
