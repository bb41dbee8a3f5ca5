import ./helpers { assay_with, high, low, sample, story_plan }

fn broken_by_last(events: [Event], plan_text: Str = story_plan) -> List<Text> {
  controls = assay_with(events, plan_text).controls
  controls[controls.size - 1].judgment.broken.map(rule => rule.name)
}

test "the worst rule that a control breaks decides the status" {
  expect assay_with([low(), high(), low(5.4)]).status() == :trusted
  expect assay_with([low(), high(), low(5.6)]).status() == :warned
  expect assay_with([low(), high(), low(5.61)]).status() == :stopped
  expect broken_by_last([low(5.61)]) == ["1-2s", "1-3s"]
}

test "two high controls in a row fail, across levels or within one" {
  expect broken_by_last([low(5.5), high(16.1)]) == ["1-2s", "2-2s"]
  expect broken_by_last([low(5.5), high(), low(5.5)]) == ["1-2s", "2-2s"]
}

test "a good repeat of a warned control takes its place in a pattern" {
  (value, rule) = each((rules.Amount(13.75), "R-4s"), (rules.Amount(16.25), "2-2s"))
  expect broken_by_last([low(5.5), high(value)]) == ["1-2s", rule]
  expect broken_by_last([low(5.5), low(), high(value)]) == ["1-2s"]
}

test "a failure stays on record after repeats and a correction" {
  var assay = assay_with([:lot_change("A"), low(), high(), low(9), low(), high()])
  expect assay.status() == :stopped

  correction = each(Event.recalibration, Event.lot_change("B"))
  for event in [correction, low(), high()] { assay.record(event) }
  expect assay.status() == :trusted
  expect assay.controls[2].judgment.verdict == :rejected
}

test "a run on one side carries on through a routine recalibration or lot change" {
  change = each(Event.recalibration, Event.lot_change("B"))
  events = [low(5.1), high(15.1), change, low(5.1), high(15.1)]
  expect broken_by_last(events, story_plan.replace("10x", "4x")) == ["4x"]
}

test "readings from before a correction aren't held against the assay" {
  correction = each(Event.recalibration, Event.lot_change("B"))
  expect broken_by_last([:lot_change("A"), low(9), correction, low(5.5)]) == ["1-2s"]
  expect broken_by_last([:lot_change("A"), low(9), correction, low(5.5), :recalibration, low(5.5)])
    == ["1-2s", "2-2s"]
}

test "the lot in use isn't a correction" {
  var assay = assay_with([:lot_change("A"), low(9)])
  expect assay.record(:lot_change("A")) fails :same_lot("A")
  expect assay.timeline.needs_correction
}

test "the lot in use is known in either case, and with spaces around it" (lot: Text) {
  var assay = assay_with([])
  assay.record(:lot_change(lot)) catch :illegible_name(_) {
    claim not names.is_legible(lot)
    return
  }

  assay.record(low(9))
  retyped = each(lot.lower_ascii(), lot.upper_ascii(), " {lot}\u{a0}")
  expect assay.record(:lot_change(retyped)) fails :same_lot(_)
  expect assay.lot == lot and assay.timeline.needs_correction

  assay.record(:lot_change("{lot}2"))
  expect not assay.timeline.needs_correction
}

test "the lot in use is remembered through a recalibration" {
  var assay = assay_with([:lot_change("A"), each(low(), low(9)), :recalibration, low(9)])
  expect assay.record(:lot_change("A")) fails :same_lot("A")
  expect assay.lot == "A" and assay.timeline.needs_correction
}

test "a second lot takes the place of the first" {
  var assay = assay_with([:lot_change("A"), :lot_change("B"), low(9)])
  expect assay.record(:lot_change("B")) fails :same_lot("B")
  expect assay.lot == "B" and assay.timeline.needs_correction

  assay.record(:lot_change("A"))
  expect assay.lot == "A" and not assay.timeline.needs_correction
}

test "an unknown level is refused" {
  var assay = assay_with([])
  expect assay.record(:control("mid", 5)) fails :unknown_level("mid")
}

test "samples are sorted into the three lists" {
  lists = assay_with([sample("a"), low(), high(), sample("b"), low(), sample("c"), high()]).lists()
  expect lists == Lists {
    released: [Sample { name: "b", value: "1", standing: :released }],
    waiting: [Sample { name: "c", value: "1", standing: :waiting }],
    rerun: [Sample { name: "a", value: "1", standing: :rerun(:measured_while_stopped) }],
  }
}

test "a rerun releases the new value, and never the suspect one" {
  var assay = assay_with([low(), high(), sample("a", "9.9"), low(9), :recalibration, low(), high()])
  expect assay.sample("a") == Sample { name: "a", value: "9.9", standing: :rerun(:control_failed) }

  assay.record(sample("a", "5.0"))
  expect assay.sample("a") == Sample { name: "a", value: "5.0", standing: :waiting }

  for event in [low(), high()] { assay.record(event) }
  rerun = Sample { name: "a", value: "5.0", standing: :released }
  expect assay.lists() == Lists { released: [rerun], waiting: [], rerun: [] }
}

test "a released or waiting sample can't be measured again" {
  var assay = assay_with([low(), high(), sample("a"), low(), high(), sample("b")])
  name = each("a", "b")
  expect assay.record(sample(name, "2")) fails :already_measured(_)
  expect assay.sample(name)?.value == "1"
}
