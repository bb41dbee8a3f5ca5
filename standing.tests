import ./src/helpers { lab_after, new_lab, story_log, story_plan, twenty_trials }

test "a plan that's built in code is the same as one that's read" {
  low = Level { name: "low", target: Target { mean: 5, sd: 0.2 } }
  pattern = Pattern.shift(Shift { count: 1, window: 1, limit: 3 })
  built = Plan.new("glucose", [low], [Rule { name: "1-3s", severity: :reject, pattern }])
  expect parse_plans("assay glucose\nlevel low mean 5 sd 0.2\nreject 1-3s") == [built]
}

fn after(story: Str) -> Assay { lab_after(story).assays["glucose"] }

test "going back to the lot that failed doesn't restart the assay" {
  glucose = after("lot A, good, fail, lot B, lot A, good, S1, good")
  expect glucose.sample("S1")?.standing == :rerun(:measured_while_stopped)
  expect glucose.status() == :stopped
}

test "naming the first lot late doesn't correct a failure" {
  glucose = after("good, fail, lot A, good, S1, good")
  expect glucose.sample("S1")?.standing == :rerun(:measured_while_stopped)
  expect glucose.status() == :stopped
}

// Each of these is followed by good controls, a sample and more good controls.
table Turn      | story: Str {
  failure       | "fail"
  recalibrate   | "recalibrate"
  lot_a         | "lot A"
  lot_a_retyped | "lot a"
  lot_b         | "lot B"
  lot_c         | "lot C"
}

test "a result is released just when its lot hasn't failed since the last recalibration" (
  turns: List<Turn>,
) {
  var bench = new_lab()
  var lot = turns.first_where(turn => turn.story.starts_with("lot"))?.story else "no lot"
  var failed = Set<Text>()
  for number, turn in turns {
    replay(edit bench, story_log(turn.story)) catch error {
      expect turn.story.equals_no_case_ascii(lot) and error.message.ends_with("already in use")
    }

    if turn.story.starts_with("lot") { lot = turn.story }
    if turn == :failure { failed.add(lot.lower_ascii()) }
    if turn == :recalibrate { failed.clear() }

    replay(edit bench, story_log("good, S{number}, good"))
    expect (bench.assays["glucose"].sample("S{number}")?.standing == :released)
      == not failed.has(lot.lower_ascii())
  }
}

fn standing_of(glucose: Assay, name: Str) -> Standing? { glucose.sample(name)?.standing }

fn needs_correction(glucose: Assay) -> Bool {
  glucose.status() == :stopped and next_steps(glucose).first() == :correct
}

// Each control's verdict, and the rules that it broke.
fn judgments(glucose: Assay) -> List<Text> {
  glucose.controls.map(control => {
    broken = control.judgment.broken.map(rule => " {rule.name}")
    "{control.judgment.verdict.name}{broken.join("")}"
  })
}

test "a failure before any lot is named is corrected by naming the old lot and then a new one" {
  expect needs_correction(after("good, fail"))

  story = "good, fail, lot A, lot B, good, S1, good"
  changed = after(story)
  expect changed.status() == :trusted and changed.lot == "B"
  expect standing_of(changed, "S1") == :released

  returned = after("{story}, lot a, good")
  expect needs_correction(returned) and standing_of(returned, "S1") == :released
}

test "a failure that was corrected doesn't count against the first lot" {
  expect standing_of(after("fail, recalibrate, lot A, good, S1, good"), "S1") == :released
}

test "a lot that was used before, and never failed, corrects a failure" {
  glucose = after("lot A, good, lot B, fail, lot A, good, S1, good")
  expect glucose.status() == :trusted and glucose.lot == "A"
  expect standing_of(glucose, "S1") == :released
}

test "a failed lot stops an assay that was trusted meanwhile, until it's recalibrated" {
  story = "lot A, fail, lot B, good, S1, good, S2, lot A, good, S3"
  returned = after(story)
  expect needs_correction(returned)
  expect ["S1", "S2", "S3"].map(name => standing_of(returned, name))
    == [:released, :rerun(:setup_changed), :rerun(:measured_while_stopped)]

  resumed = after("{story}, recalibrate, good, S2, S3, good")
  expect resumed.status() == :trusted and resumed.lot == "A"
  expect resumed.lists().released.map(sample => sample.name) == ["S1", "S2", "S3"]
  expect judgments(resumed)[0] == "rejected 1-2s 1-3s"
}

test "one failed lot doesn't correct another" {
  story = "lot A, fail, lot B, fail, lot A, good"
  expect needs_correction(after(story))
  expect judgments(after(story))[..2] == ["rejected 1-2s 1-3s", "rejected 1-2s 1-3s"]
  expect after("{story}, lot C, good").status() == :trusted
}

test "a recalibration on another lot clears a failed one" {
  glucose = after("lot A, fail, lot B, recalibrate, lot A, good")
  expect glucose.status() == :trusted and glucose.lot == "A" and next_steps(glucose).is_empty()
}

test "going to a failed lot and away again wipes out no pattern" {
  glucose = after("lot A, fail, lot B, warn, lot A, {each("lot B", "recalibrate, lot B")}, warn")
  expect glucose.status() == :stopped and glucose.lot == "B"
  expect judgments(glucose)[1..] == ["warned 1-2s", "rejected 1-2s 2-2s"]
}

test "a change to a failed lot doesn't start the rules afresh, but the next correction does" {
  story = each("fail, lot A", "lot A, fail, lot B, fail, lot A")
  expect judgments(after("{story}, warn")).last() == "rejected 1-2s 2-2s"
  expect judgments(after("{story}, {each("lot C", "recalibrate")}, warn")).last() == "warned 1-2s"
}

test "any lot line sends waiting results for a rerun, even the first" {
  expect standing_of(after("good, S1, lot A"), "S1") == :rerun(:setup_changed)
}

test "a result that's measured under a warning is released by the next accepted controls" {
  expect standing_of(after("good, warn, S1"), "S1") == :waiting
  expect standing_of(after("good, warn, S1, good"), "S1") == :released
}

const pass_low: Step = :pass_control("low")
const pass_high: Step = :pass_control("high")

test "the steps after a warning don't hide a failure across levels" {
  var bench = lab_after("good, S1, low 5.5")
  for step in next_steps(bench.assays["glucose"]) {
    replay(
      edit bench,
      story_log(if step == pass_low { "low 5.0" } else { "high 16.25, high 15.0" }),
    )
  }

  expect standing_of(bench.assays["glucose"], "S1") == :rerun(:control_failed)
}

test "the steps after a warning release the waiting result, if the controls are good" {
  story = "good, S1, low 5.5, high 15.0"
  expect next_steps(after(story)) == [pass_low]

  finished = after("{story}, low 5.0")
  expect standing_of(finished, "S1") == :released and next_steps(finished).is_empty()
}

test "a warned level comes last among the controls that are due" {
  expect next_steps(after("low 5.5")) == [pass_high, pass_low]
  expect next_steps(after("good, low 5.5")) == [pass_low]
  expect next_steps(after("good, S1, S2, flag S2 clot, low 5.5"))
    == [pass_high, pass_low, :rerun(["S2"]), pass_low, pass_high]
}

test "a change ends a warning's place in the order, but a trial or an adoption doesn't" {
  change = each("recalibrate", "lot A", "target high mean 15 sd 0.5")
  expect next_steps(after("good, S1, low 5.5, {change}"))
    == [pass_low, pass_high, :rerun(["S1"]), pass_low, pass_high]
  expect next_steps(after("good, twenty, good, S1, low 5.5, trial low L3 5, adopt low L2"))
    == [pass_high, pass_low]
}

test "the steps keep the plan's order while a correction is needed" {
  expect next_steps(after("good, low 5.8, high 15.0, good, low 5.5"))
    == [:correct, pass_low, pass_high]
}

test "several warned levels keep the plan's order" {
  three_levels = """
    assay glucose
      level low   mean 5.0   sd 0.2
      level mid   mean 10    sd 0.4
      level high  mean 15.0  sd 0.5
      warn 1-2s
      reject 1-3s
    """
  bench = lab_after("low 5.0, mid 10, high 15.0, S1, mid 11, low 5.5", three_levels)
  expect next_steps(bench.assays["glucose"]) == [pass_high, pass_low, :pass_control("mid")]
}

test "a supplied target stops the assay, even if its numbers are unchanged" {
  story = "good, S1, good, S2, target low mean 5 sd 0.2"
  glucose = after("{story}, {each("low 5", "high 15")}")
  expect glucose.status() == :stopped
  expect standing_of(glucose, "S1") == :released
  expect standing_of(glucose, "S2") == :rerun(:target_supplied)
  expect after("{story}, good").status() == :trusted
}

test "a supplied target judges only the later controls of its own level" {
  glucose = after("low 5.5, good, target low mean 6 sd 0.25, low 6, high 15, low 5")
  expect judgments(glucose)
    == ["warned 1-2s", "accepted", "accepted", "accepted", "accepted", "rejected 1-2s 1-3s"]

  target = Target { mean: 6, sd: 0.25 }
  expect glucose.target_changes
    == [TargetChange { first_control: 4, level: "low", target, source: :supplied }]
  expect glucose.target("low") == target and glucose.target("high") == Target { mean: 15, sd: 0.5 }
  expect glucose.target("mid") is none
}

test "a supplied target doesn't correct a failure" {
  story = "lot A, low 5.8, target low mean 5.8 sd 0.2, low 5.8, high 15.0"
  expect needs_correction(after(story))
  expect judgments(after(story)) == ["rejected 1-2s 1-3s", "accepted", "accepted"]
  expect render(lab_after(story)).contains("control 1  low  5.8  +4.00 SD")
}

test "a supplied target clears no failed lot" {
  expect needs_correction(after("lot A, fail, lot B, target low mean 5 sd 0.2, lot A, good"))
}

test "after a failure and a supplied target, it's the correction that starts the rules afresh" {
  story = "fail, target low mean 5 sd 0.2"
  expect judgments(after("{story}, warn")).last() == "rejected 1-2s 2-2s"
  expect judgments(after("{story}, recalibrate, warn")).last() == "warned 1-2s"
}

test "a trend carries on across a supplied target" {
  trend_plan = story_plan.replace("warn 1-2s", "warn 3T")
  rising = lab_after("low 5.0, low 5.1, target low mean 3 sd 0.1, low 3.1", trend_plan)
  expect render(rising)
    .contains("  Warnings\n    control 3  low  3.1  +1.00 SD  broke 3T\n  Target")

  tied = lab_after("low 5.0, low 5.1, target low mean 6 sd 0.1, low 6.05", trend_plan)
  expect judgments(tied.assays["glucose"]) == ["accepted", "accepted", "accepted"]
}

test "the changes of target are reported in order" {
  story = "target high mean 100.50 sd 10.0, low 5, target low mean -0.5 sd 0.000001"
  expect render(lab_after(story)).lines()[1..4] == [
    "  Target changes",
    "    from control 1  high  mean 100.5  sd 10        supplied",
    "    from control 2  low   mean -0.5   sd 0.000001  supplied",
  ]
}

// The numbers of counted, waiting and lost trials of the first material.
fn tally(story: Str) -> (Int, Int, Int) {
  counts = after(story).trials()[0]
  (counts.counted, counts.waiting, counts.lost)
}

test "a trial is counted, waiting or lost as a sample in its place would be" {
  expect tally("good, twenty, good") == (20, 0, 0)
  expect tally("good, twenty, {each("low 5", "warn, high 15")}") == (0, 20, 0)
  expect tally("low 5, twenty, good, good") == (0, 0, 20)
}

test "counted and lost trials stay that way" {
  interruption = each("fail", "recalibrate", "lot B", "target high mean 15 sd 0.5")
  expect tally("good, twenty, good, trial low L2 9, {interruption}, recalibrate, good, good")
    == (20, 0, 1)
}

test "a trial is never judged, joins no pattern and releases nothing" {
  glucose = after("good, S1, warn, trial low L2 99, trial high H2 15, trial low L2 5")
  expect glucose.status() == :warned and glucose.controls.size == 3
  expect standing_of(glucose, "S1") == :waiting
  expect judgments(after("warn, trial low L2 5, warn")).last() == "rejected 1-2s 2-2s"
}

test "a trial that's waiting or lost adds no step" {
  expect next_steps(after("trial low L2 5, good, trial low L2 5")).is_empty()
}

test "materials are told apart by level and not by case, and listed as they first came" {
  story = "trial high m1 1, good, trial low M2 1, trial low M1 1, trial high M1 1, trial low m2 1"
  expect render(lab_after(story)).lines()[1..] == [
    "  Trials",
    "    high  m1  0 counted  1 waiting  1 lost",
    "    low   M2  0 counted  2 waiting  0 lost",
    "    low   M1  0 counted  1 waiting  0 lost",
  ]
}

fn problem(story: Str) -> Text {
  var bench = new_lab()
  replay(edit bench, story_log(story)) catch error { return error.message }
  "none"
}

test "an adoption needs twenty counted trials of that level, and uses them up" {
  none_counted = "material L2 has 0 counted trials, and needs 20"
  expect problem("good, twenty, good, adopt low L2") == "none"
  expect problem("good, twenty, good, adopt low L2, adopt low L2") == none_counted
  expect problem("good, twenty, good, adopt high L2") == none_counted

  nineteen = twenty_trials("5.4", "5.6").trim_prefix("trial low L2 5.4, ")
  expect problem("trial low L2 5.4, good, {nineteen}, good, trial low L2 5.4, adopt low L2")
    == "material L2 has 19 counted trials, and needs 20"
}

test "an adoption is refused if the SD rounds to 0 or is too large" {
  steady = twenty_trials("5.5", "5.5") + each("", ", trial low L2 5.500001")
  expect problem("good, {steady}, good, adopt low L2")
    == "the SD of material L2's counted trials rounds to 0"
  expect problem("good, {twenty_trials("9000000000000", "-9000000000000")}, good, adopt low L2")
    == "the SD of material L2's counted trials is too large for a plan"
}

test "a refused adoption changes nothing" {
  var bench = lab_after("good, {twenty_trials("5.5", "5.5")}, {each("low 5", "good")}")
  before = render(bench)
  expect bench.record("glucose", :adoption("low", "L2")) fails Refusal
  expect render(bench) == before
  expect bench.assays["glucose"].target("low") == Target { mean: 5, sd: 0.2 }
}

test "an adopted target is exact to six places, at any size" {
  (first, second, printed) = each(
    ("-1", "-1.000001", "mean -1.000001  sd 0.000001"),
    ("9000000000000", "8000000000000", "mean 8500000000000  sd 512989176042.577048"),
  )
  expect render(lab_after("good, {twenty_trials(first, second)}, good, adopt low L2")).lines()[1..]
    == ["  Target changes", "    from control 5  low  {printed}  20 trials of L2"]
}

test "an adoption takes every counted trial, and no waiting one" {
  glucose =
    after("good, twenty, good, lot B, good, twenty, good, trial low L2 9, adopt low L2, good")
  target = Target { mean: 5.5, sd: 0.101274 }
  expect glucose.target_changes
    == [TargetChange { first_control: 9, level: "low", target, source: :trials(40, "L2") }]
  expect glucose.target("low") == target and glucose.trials().is_empty()
}

test "an adoption leaves out lost trials, and doesn't correct a failure" {
  story = "lot A, good, twenty, good, trial low L2 9, low 5.8, trial low L2 9"
  expect after(story).status() == :stopped
  expect render(lab_after(story)).contains("  Trials\n    low  L2  20 counted  0 waiting  2 lost\n")

  adopted = lab_after("{story}, adopt low L2, low 5.5, high 15.0")
  expect needs_correction(adopted.assays["glucose"])
  expect render(adopted).lines()[1..6] == [
    "  Failed controls",
    "    control 5  low  5.8  +4.00 SD  broke 1-2s, 1-3s",
    "  Target changes",
    "    from control 6  low  mean 5.5  sd 0.102598  20 trials of L2",
    "  Next steps",
  ]
}

test "a warning and its pattern carry on across an adoption" {
  story = "good, twenty, good, low 5.5, adopt low L2"
  expect after(story).status() == :warned and next_steps(after(story)) == [:pass_control("low")]
  expect render(lab_after("{story}, low 5.75")).lines()[..5] == [
    "glucose: stopped",
    "  Failed controls",
    "    control 6  low  5.75  +2.44 SD  broke 1-2s, 2-2s",
    "  Warnings",
    "    control 5  low  5.5  +2.50 SD  broke 1-2s",
  ]
}

test "a result waits through an adoption, and is released under the new target" {
  story = "good, twenty, good, S1, high 15, adopt low L2"
  expect standing_of(after(story), "S1") == :waiting
  expect standing_of(after("{story}, low 5.5"), "S1") == :released
}

test "after an adoption, other materials keep their order and a new count goes last" {
  others = "trial low B 1, trial high L2 1, trial low A 1"
  glucose = after("trial low l2 1, good, twenty, {others}, good, adopt low L2, trial low L2 5")
  expect glucose.target_changes[0].source == :trials(20, "l2")
  expect glucose.trials() == [
    TrialCounts { level: "low", material: "B", counted: 1, waiting: 0, lost: 0 },
    TrialCounts { level: "high", material: "L2", counted: 1, waiting: 0, lost: 0 },
    TrialCounts { level: "low", material: "A", counted: 1, waiting: 0, lost: 0 },
    TrialCounts { level: "low", material: "L2", counted: 0, waiting: 1, lost: 0 },
  ]
}

fn flagged(reason: Str) -> Standing { :rerun(:flagged(reason)) }

test "a flag doesn't carry over to a rerun, which can be flagged in its turn" {
  story = "good, S1, flag S1 clot, S1 6.1"
  expect after(story).sample("S1") == Sample { name: "S1", value: "6.1", standing: :waiting }

  again = lab_after("{story}, flag S1 Over-range, flag S1 clot")
  expect standing_of(again.assays["glucose"], "S1") == flagged("Over-range")
  expect render(again).lines()[..4]
    == ["glucose: trusted", "  To be rerun", "    S1  6.1  flagged: Over-range", "  Next steps"]
}

test "a sample that's to be rerun keeps its first reason" {
  bench = lab_after("good, S1, S2, flag S2 clot, low 5.8, flag S1 bubble")
  expect needs_correction(bench.assays["glucose"])
  expect render(bench).lines()[..5] == [
    "glucose: stopped",
    "  To be rerun",
    "    S1  5.4  a control failed while it was waiting",
    "    S2  5.4  flagged: clot",
    "  Failed controls",
  ]
}

test "a flag under a warning leaves other samples and trials to their controls" {
  story = "good, S1, trial low L2 5.4, S2, low 5.5, flag S1 clot"
  warned = after(story)
  expect warned.status() == :warned and tally(story) == (0, 1, 0)
  expect ["S1", "S2"].map(name => standing_of(warned, name)) == [flagged("clot"), :waiting]

  trusted = after("{story}, good")
  expect trusted.status() == :trusted and tally("{story}, good") == (1, 0, 0)
  expect ["S1", "S2"].map(name => standing_of(trusted, name)) == [flagged("clot"), :released]
}

test "no control is due for a flagged sample until it's rerun" {
  story = "good, S1, low 5.0, S2, flag S2 clot"
  expect standing_of(after(story), "S1") == :waiting
  expect next_steps(after(story))
    == [:pass_control("high"), :rerun(["S2"]), :pass_control("low"), :pass_control("high")]
  expect standing_of(after("{story}, high 15.0"), "S1") == :released
}

test "a flagged sample isn't taken for released once the rest of its batch is" {
  story = "good, S1, flag S1 clot, good, flag S1 bubble"
  expect standing_of(after(story), "S1") == flagged("clot")
  expect standing_of(after("{story}, S1"), "S1") == :waiting
}

test "a flag is refused for a sample that's released or unknown, and changes nothing" {
  var bench = lab_after("good, S1, good, S2" + each("", ", warn", ", fail"))
  before = render(bench)
  expect bench.record("glucose", :flag("S1", "clot")) fails Refusal(:already_released("S1"))
  expect bench.record("glucose", :flag("s2", "clot")) fails Refusal(:unknown_sample("s2"))
  expect render(bench) == before
}

test "a log that's cut off in its last event keeps the lines before it, and releases nothing" {
  var bench = new_lab()
  log = story_log("good, S1, high 15.0") + "control glucose low " + each("5.", "5.8")
  expect replay(edit bench, log) fails LineError { number: 5, .. }
  expect bench.assays["glucose"].controls.size == 3
  expect standing_of(bench.assays["glucose"], "S1") == :waiting
}

table Move    | story: Str {
  good        | "good"
  low         | "low 5.1"
  high        | "high 15.1"
  warning     | "warn"
  failure     | "fail"
  measure     | "S"
  recalibrate | "recalibrate"
  lot_a       | "lot A"
  lot_b       | "lot B"
  supply      | "target low mean 5.1 sd 0.2"
  low_trial   | "trial low L2 5"
  wild_trial  | "trial low L2 99"
  high_trial  | "trial high H2 15"
  flag        | "flag"
}

// Each sample gets a name of its own, a flag goes on the oldest that's waiting, and a lot that's
// already in use is passed over.
fn play(edit bench: Lab, move: Move, number: Int) {
  story = match move {
    :measure => "S{number}"
    :flag => {
      [oldest, ..] = bench.assays["glucose"].lists().waiting else return
      "flag {oldest.name} clot"
    }
    else => "{move.story}"
  }

  replay(edit bench, story_log(story)) catch error {
    expect error.message.ends_with("already in use")
  }
}

fn without_trials(printed: Str) -> List<Str> {
  var kept = List<Str>(), is_inside = false
  for line in printed.lines() {
    if not line.starts_with("    ") { is_inside = line == "  Trials" }
    if not is_inside { kept.push(line) }
  }

  kept
}

test "taking out the trials loses only the Trials section" (moves: List<Move>) {
  var full = lab_after("good"), stripped = lab_after("good")
  for number, move in moves {
    play(edit full, move, number)
    if not move.story.starts_with("trial") { play(edit stripped, move, number) }
    expect without_trials(render(full)) == render(stripped).lines()
  }
}

test "adopting the target that's in use changes nothing that follows" (
  before: List<Move>,
  later: List<Move>,
) {
  measured = twenty_trials("4.8", "5.2").replace("L2", "M")
  var adopted = lab_after("good, {measured}, good", story_plan.replace("sd 0.2", "sd 0.205196"))
  for number, move in before {
    if move != :supply { play(edit adopted, move, number) }
  }

  var kept = copy adopted
  adopted.record("glucose", :adoption("low", "M"))
  for number, move in later {
    play(edit adopted, move, before.size + number)
    play(edit kept, move, before.size + number)
  }

  (one, other) = (adopted.assays["glucose"], kept.assays["glucose"])
  expect one.controls == other.controls and one.lists() == other.lists()
  expect one.status() == other.status() and next_steps(one) == next_steps(other)
}

test "flagged samples stay flagged, and taking out the flags changes nothing else" (
  moves: List<Move>,
) {
  var full = lab_after("good, sample A 1, sample B 1, flag A clot")
  var stripped = lab_after("good, sample A 1, sample B 1")
  var flagged_names = Set<Text>.of(["A"])
  for number, move in moves {
    if move == :flag and full.assays["glucose"].lists().waiting is [oldest, ..] {
      flagged_names.add(oldest.name)
    }

    play(edit full, move, number)
    if move != :flag { play(edit stripped, move, number) }

    (one, other) = (full.assays["glucose"], stripped.assays["glucose"])
    expect one.status() == other.status() and one.controls == other.controls
    expect one.trials() == other.trials()
    lists = other.lists()
    for sample in lists.released + lists.waiting + lists.rerun {
      standing = if flagged_names.has(sample.name) { flagged("clot") } else { sample.standing }
      expect one.sample(sample.name) == Sample { ..sample, standing }
    }
  }
}

test "an adoption takes a wild trial too, and then a wild control is only a warning" {
  expect render(lab_after("good, twenty, trial low L2 55, good, adopt low L2, low 30")) == """
    glucose: warned
      Warnings
        control 5  low  30  +2.05 SD  broke 1-2s
      Target changes
        from control 5  low  mean 7.857143  sd 10.802248  21 trials of L2
      Next steps
        1. Pass the low control with no warning.

    """
}

test "a good control on a failed lot hides a pattern on another lot" {
  start = "lot A, low 5.8, lot B, low 5.5, lot A"
  hidden = after("{start}, low 5.0, lot B, low 5.5")
  expect judgments(hidden) == ["rejected 1-2s 1-3s", "warned 1-2s", "accepted", "warned 1-2s"]
  expect hidden.status() == :stopped and next_steps(hidden) == [pass_high, pass_low]

  seen = after("{start}, lot B, low 5.5")
  expect judgments(seen).last() == "rejected 1-2s 2-2s"
  expect next_steps(seen) == [:correct, pass_low, pass_high]
}

test "a pattern that spans two lots fails only the second" {
  story = "lot A, good, S1, low 5.5, lot B, low 5.5, lot A, low 5.5, good, S1, good"
  on_first = after(story)
  expect on_first.status() == :trusted and on_first.lot == "A"
  expect standing_of(on_first, "S1") == :released
  expect judgments(on_first)[2..5] == ["warned 1-2s", "rejected 1-2s 2-2s", "warned 1-2s"]
  expect judgments(on_first).count(judgment => judgment != "accepted") == 3

  on_second = after("{story}, lot B")
  expect needs_correction(on_second) and standing_of(on_second, "S1") == :released
}

test "a plan with no rule for a single control accepts one that's any distance out" {
  plan_text = story_plan.replace("warn 1-2s", "").replace("1-3s ", "")
  expect render(lab_after("good, S1, low 5.0, high 99", plan_text))
    == "glucose: trusted\n  Released\n    S1  5.4\n"
}

test "using the name of a sample that's to be rerun replaces it, and leaves no trace" {
  expect render(lab_after("good, low 5.8, S1, S1 9.9")).lines()[..4] == [
    "glucose: stopped",
    "  To be rerun",
    "    S1  9.9  measured while the assay was stopped",
    "  Failed controls",
  ]
}

test "a failed lot passes for a new one by a character that looks alike, or by Turkish case" {
  (failed, retyped) = each(("G-101", "G\u{2013}101"), ("k\u{131}t1", "KIT1"))
  glucose = after("lot {failed}, low 5.8, lot {retyped}, good, S1, good")
  expect glucose.status() == :trusted and standing_of(glucose, "S1") == :released
}

test "a log respells more than accents, and in a value too" {
  expect render(lab_after("good, S1 10k\u{2126}")).lines()[2] == "    S1  10k\u{3a9}"
}
