// One assay's record: its controls and their targets, its reagent lot, its samples and its trials.
import unicode
import ./chart { Chart, Judgment }
import ./names { NameProblem }
import ./plan { Level, Plan }
import ./printing { on_one_line }
import ./rules { Amount, Deviation, Limit, Reading, Target }
import ./statistics
import ./timeline { Mark, Standing, Status, Timeline }
import ./trials { Material, MaterialKey, Trial, TrialCounts, key_of }

// A sample's value is only passed on, so it can be any text, such as "5.40", "<0.1" or "positive".
pub type Event =
  | control(level: Text, value: Amount)
  | sample(name: Text, value: Text)
  | lot_change(lot: Text)
  | recalibration
  | trial(level: Text, material: Text, value: Amount)
  | adoption(level: Text, material: Text)
  | supplied_target(level: Text, target: Target)
  | flag(sample: Text, reason: Text)

// Lots and materials are left as they're typed, since they're compared by their keys.
fn Event.with_composed_names(self) -> Event {
  claim result.level_or_sample() == @level_or_sample().map(name => names.composed(name))
  claim if result.level_or_sample() == @level_or_sample() { result == self }

  match self {
    :control(level, value) => :control(names.composed(level), value)
    :sample(name, value) => :sample(names.composed(name), value)
    :lot_change(_) | :recalibration => self
    :trial(level, material, value) => :trial(names.composed(level), material, value)
    :adoption(level, material) => :adoption(names.composed(level), material)
    :supplied_target(level, target) => :supplied_target(names.composed(level), target)
    :flag(name, reason) => :flag(names.composed(name), reason)
  }
}

spec fn Event.level_or_sample(self) -> Text? {
  match self {
    :control(name, _) | :trial(name, _, _) | :adoption(name, _) | :supplied_target(name, _) => name
    :sample(name, _) | :flag(name, _) => name
    :lot_change(_) | :recalibration => none
  }
}

spec fn Event.has_legible_name(self) -> Bool {
  match self {
    :lot_change(name) | :sample(name, _) | :flag(name, _) => names.is_legible(name)
    :trial(_, material, _) | :adoption(_, material) => names.is_legible(material)
    :control(_, _) | :recalibration | :supplied_target(_, _) => true
  }
}

const trials_needed = 20

pub type Refusal =
  | unknown_level(Text)
  | same_lot(Text)
  | already_measured(Text)
  | too_few_trials(material: Text, counted: Int)
  | zero_sd(material: Text)
  | sd_too_large(material: Text)
  | unknown_sample(Text)
  | already_released(Text)
  | illegible_name(NameProblem)

pub Refusal is Shown {
  fn text(self) -> Text {
    on_one_line(match self {
      :unknown_level(level) => "the assay has no control level named {level}"
      :same_lot(lot) => "lot {lot} is already in use"
      :already_measured(name) =>
        "sample {name} isn't due for a rerun, so a second measurement needs a name of its own"
      :too_few_trials(material, counted) => "material {material} has {counted} counted {if counted == 1 { "trial" } else { "trials" }}, and needs {trials_needed}"
      :zero_sd(material) => "the SD of material {material}'s counted trials rounds to 0"
      :sd_too_large(material) =>
        "the SD of material {material}'s counted trials is too large for a plan"
      :unknown_sample(name) => "the assay hasn't measured a sample named {name}"
      :already_released(name) => "sample {name} is already released, and a release is final"
      :illegible_name(problem) => problem.text()
    })
  }
}

pub data Control { level: Text, reading: Reading, judgment: Judgment }

pub type TargetSource = supplied | trials(count: Int, material: Text)

// `first_control` is the number that the assay's next control took, counting from 1.
pub data TargetChange { first_control: Int, level: Text, target: Target, source: TargetSource }

// A sample's latest measurement, its position on the timeline and the reason for any flag on it.
pub data Measurement { value: Text, position: Size, flag: Text? = none }

pub data Sample { name: Text, value: Text, standing: Standing }

// Each list is in the order in which its samples were first measured.
pub data Lists { released: List<Sample>, waiting: List<Sample>, rerun: List<Sample> }

pub type Assay {
  pub readonly plan: Plan,  // This keeps the targets that the assay started with.
  pub readonly lot: Text? = none,
  pub readonly controls: List<Control> = [],
  pub readonly target_changes: List<TargetChange> = [],
  internal readonly targets: List<Target>,  // Each level's present one, in the plan's order.
  internal readonly measurements: Map<Text, Measurement> = Map(),
  internal readonly materials: Map<MaterialKey, Material> = Map(),
  internal readonly timeline: Timeline,
  internal readonly chart: Chart,
}
  claim @timeline.checks.size == @plan.levels.size and @chart.by_level.size == @plan.levels.size
  claim @timeline.lot == @lot.map(lot => unicode.name_key(lot))
  claim every _, measurement in @measurements {
    @timeline.marks.get(measurement.position) == :sample
  }

  // No sample is on record under two spellings of its name.
  claim every name, _ in @measurements { names.is_composed(name) }

  // No lot, sample or material has a name that's blank, or that hides a character.
  claim if @lot is some(name) { names.is_legible(name) }
  claim every name, _ in @measurements { names.is_legible(name) }
  claim every _, material in @materials { names.is_legible(material.name) }

  // A level's target is the one that it last changed to, or else the plan's.
  claim @targets.size == @plan.levels.size and every index, level in @plan.levels {
    @targets[index] == latest_target(@target_changes, level)
  }

  // The rules look back over every control since a new failure was last corrected, and no others.
  claim @controls.size == timeline.control_count(@timeline.marks)
  claim is_chart_of(@chart, since_correction(@controls, @timeline.marks), @plan.levels)

spec fn latest_target(changes: [TargetChange], level: Level) -> Target {
  last = changes.last() else return level.target
  if last.level == level.name {
    last.target
  } else {
    latest_target(changes[..changes.size - 1], level)
  }
}

spec fn since_correction(controls: [Control], marks: [Mark]) -> [Control] {
  controls[min(timeline.controls_before_correction(marks), controls.size)..]
}

spec fn is_chart_of(actual: Chart, controls: [Control], levels: [Level]) -> Bool {
  actual.all_levels == readings(controls) and every index, level in levels {
    actual.by_level.get(index) is some(series)
      and series == readings(of_level(controls, level.name))
  }
}

spec fn readings(controls: [Control]) -> [Reading] { controls.map(control => control.reading) }

spec fn of_level(controls: [Control], name: Str) -> [Control] {
  controls.filter(control => control.level == name)
}

pub fn Assay.new(take assay_plan: Plan) -> Assay {
  claim result.is_new(old assay_plan)

  level_count = assay_plan.levels.size
  targets = assay_plan.levels.map(level => level.target)
  Assay {
    plan: assay_plan,
    targets,
    timeline: Timeline.new(level_count),
    chart: Chart.new(level_count),
  }
}

// The assay has this plan, and nothing has happened to it yet.
pub spec fn Assay.is_new(self, assay_plan: Plan) -> Bool {
  identical(@plan, assay_plan)
    and @lot is none
    and @controls.is_empty()
    and @target_changes.is_empty()
    and @measurements.is_empty()
    and @materials.is_empty()
    and @timeline.marks.is_empty()
}

pub fn Assay.status(self) -> Status {
  claim result == timeline.status_after(@timeline.marks, @plan.levels.size)

  @timeline.status()
}

// Returns the target by which the level's next control will be judged, or none for an unknown
// level.
pub fn Assay.target(self, name: Str) -> Target? {
  claim (result is none) == not @has_level(names.composed(name))
  claim every level in @plan.levels {
    if level.name == names.composed(name) { result == latest_target(@target_changes, level) }
  }

  @targets[@level_named(names.composed(name)) catch _ { return none }]
}

spec fn Assay.has_level(self, name: Str) -> Bool { @plan.levels.any(level => level.name == name) }

fn Assay.level_named(self, name: Str) -> Size fails Refusal {
  @plan.levels.find_where(known => known.name == name) else fail :unknown_level(name)
}

// Returns none if the sample hasn't been measured.
pub fn Assay.sample(self, name: Str) -> Sample? {
  spec key = names.composed(name)

  claim (result is none) == not @measurements.has(key)
  claim if @measurements.get(key) is some(latest) {
    result == Sample { name: key, value: latest.value, standing: @expected_standing(latest) }
  }

  // No caller is told that a flagged measurement is released, or that it may yet be.
  claim if @measurements.get(key)?.flag is not none { result?.standing is some(:rerun(_)) }

  // No caller is told that a result is released unless accepted controls lie on both sides of it.
  claim if result?.standing == :released and @measurements.get(key) is some(latest) {
    every level in 0..@plan.levels.size {
      timeline.is_accepted_before(@timeline.marks, level, latest.position)
        and timeline.is_accepted_after(@timeline.marks, level, latest.position)
    }
  }

  // Nor if it was measured on a lot that had failed since the last recalibration.
  claim if result?.standing == :released and @measurements.get(key) is some(latest) {
    not timeline.follows_failure_on_its_lot(@timeline.marks, latest.position)
  }

  kept = names.composed(name)
  @describe(kept, try @measurements.get(kept))
}

internal spec fn Assay.expected_standing(self, latest: Measurement) -> Standing {
  match latest.flag {
    some(reason) => :rerun(:flagged(reason))
    none => @timeline.standing(latest.position)
  }
}

fn Assay.describe(self, name: Str, measurement: Measurement) -> Sample {
  Sample { name, value: measurement.value, standing: @standing(measurement) }
}

// A flag stands, whatever the controls go on to say about the measurement's position.
fn Assay.standing(self, measurement: Measurement) -> Standing {
  reason = measurement.flag else return @timeline.standing(measurement.position)
  :rerun(:flagged(reason))
}

pub fn Assay.lists(self) -> Lists {
  // Every sample is in exactly one list, once, and nothing else is in any.
  claim every name: Text {
    times_listed(result.released, name)
        + times_listed(result.waiting, name)
        + times_listed(result.rerun, name)
      == if @measurements.has(name) { 1 } else { 0 }
  }

  // It's listed under its own standing, with its latest value.
  claim every listed in result.released {
    @sample(listed.name) == listed and listed.standing == :released
  }

  claim every listed in result.waiting {
    @sample(listed.name) == listed and listed.standing == :waiting
  }

  claim every listed in result.rerun {
    @sample(listed.name) == listed and listed.standing is :rerun(_)
  }

  // The next steps rely on these to show that nothing is asked for without cause.
  claim every listed in result.waiting {
    @measurements.get(listed.name) is some(latest) and @expected_standing(latest) == :waiting
  }

  claim every listed in result.rerun {
    @measurements.get(listed.name) is some(latest) and @expected_standing(latest) == listed.standing
  }

  // No sample is missing from the list for its standing.
  claim every name, measurement in @measurements {
    match @expected_standing(measurement) {
      :released => result.released.any(listed => listed.name == name)
      :waiting => result.waiting.any(listed => listed.name == name)
      :rerun(_) => result.rerun.any(listed => listed.name == name)
    }
  }

  var lists = Lists { released: [], waiting: [], rerun: [] }
  for name, measurement in @measurements {
    sample = @describe(name, measurement)
    match sample.standing {
      :released => lists.released.push(sample)
      :waiting => lists.waiting.push(sample)
      :rerun(_) => lists.rerun.push(sample)
    }
  }

  lists
}

spec fn times_listed(list: [Sample], name: Str) -> Int { list.count(sample => sample.name == name) }

// Returns a row for each material with trials that aren't used up, ordered by the first of those.
pub fn Assay.trials(self) -> List<TrialCounts> {
  // The map doesn't keep its order once an adoption has removed a material.
  @materials
    .map((_, material) => (material.first_position, material.counts(@timeline)))
    .sorted_by(((position, _)) => position)
    .map(((_, counts)) => counts)
}

// Records the next thing that happened.
pub fn Assay.record(edit self, event: Event) fails Refusal {
  spec kept = event.with_composed_names()

  claim identical(@plan, old @plan)
  claim if fails { identical(self, old self) }
  claim fails
    == (not kept.has_legible_name() or match kept {
      :control(name, _) | :trial(name, _, _) | :supplied_target(name, _) => not @has_level(name)
      :sample(name, _) =>
        (old self).sample(name) is some(earlier) and earlier.standing is :released | :waiting
      :lot_change(lot) =>
        old @lot is some(in_use) and unicode.name_key(in_use) == unicode.name_key(lot)
      :recalibration => false
      :adoption(level, material) => not (old self).can_adopt(level, material)
      :flag(name, _) => (old self).sample(name)?.standing is none | some(:released)
    })

  // No control is ever struck from the record, or judged again.
  claim @controls.starts_with(old @controls)
  claim @controls.size == old @controls.size + Int(succeeds and kept is :control(_, _))

  // A control that completes a run, such as two high in a row or ten on one side, is never
  // accepted. If that breaks a rejection rule, the assay stops until it's corrected.
  claim if succeeds and kept is :control(level, _) and @controls.last() is some(control) {
    every rule in @plan.rules {
      if rule.pattern is :shift(shift) and @has_run(level, shift.count, shift.limit) {
        control.judgment.verdict != :accepted
          and (rule.severity == :warn or @timeline.needs_correction)
      }
    }
  }

  // Nothing but a recalibration or a lot change corrects a failure.
  claim if old @timeline.needs_correction and kept is not :recalibration | :lot_change(_) {
    @timeline.needs_correction and @status() == :stopped
  }

  // The lot in use is the last one that was named.
  claim @lot == if succeeds and kept is :lot_change(lot) { lot } else { old @lot }

  // A failure is never corrected while the calibration and the lot both stay as they were, and
  // naming the first lot doesn't show that it has changed.
  claim if old @timeline.needs_correction and not @timeline.needs_correction {
    kept == :recalibration or (old @lot is not none and @lot != old @lot)
  }

  // No sample is lost. A released one never changes, and a suspect one only by being rerun.
  claim every name: Text {
    if (old self).sample(name) is some(before) {
      match before.standing {
        :released => @sample(name) == before
        :waiting => @sample(name)?.value == before.value
        :rerun(_) => @sample(name) == before or (kept is :sample(rerun, _) and rerun == before.name)
      }
    }
  }

  // A new measurement takes the newest position, so earlier controls can't release it. It has no
  // flag.
  claim if succeeds and kept is :sample(name, value) {
    @measurements.get(name) == Measurement { value, position: old @timeline.marks.size, flag: none }
  }

  // No other sample appears, gains or loses a flag, or moves to another place among the controls.
  claim every name: Text {
    (kept is :sample(named, _) | :flag(named, _) and named == name)
      or @measurements.get(name) == (old @measurements).get(name)
  }

  // A flag sends a waiting sample for a rerun, with its value and this reason.
  claim if kept is :flag(name, reason) and (old self).sample(name) is some(before) {
    if before.standing == :waiting {
      @sample(name) == Sample { ..before, standing: :rerun(:flagged(reason)) }
    }
  }

  // It changes no other sample, and no trial, verdict or status. Nor does it move its own.
  claim if kept is :flag(name, _) {
    @has_only_flagged(old self, name) and @status() == (old self).status() and every other: Text {
      names.composed(other) == name or @sample(other) == (old self).sample(other)
    }
  }

  // A change of target is listed as it happened, and nothing else alters that list.
  claim if succeeds {
    match kept {
      :supplied_target(level, target) => @has_changed(old @target_changes, level, target, :supplied)
      :adoption(level, material) => @has_adopted(old self, level, material)
      else => @target_changes == old @target_changes
    }
  }

  // No adopted target owes anything to a trial that accepted controls don't lie on both sides of.
  claim if succeeds and kept is :adoption(name, material) {
    every trial in (old self).counted_trials(name, material) {
      every level in 0..@plan.levels.size {
        timeline.is_accepted_before(@timeline.marks, level, trial.position)
          and timeline.is_accepted_after(@timeline.marks, level, trial.position)
      }
    }
  }

  // A trial joins its own material at the newest position, and an adoption uses up its material.
  claim if succeeds and kept is :trial(level, name, value) {
    @has_added(old self, level, name, value)
  }

  claim if succeeds and kept is :adoption(level, name) { not @materials.has(key_of(level, name)) }
  claim every key: MaterialKey {
    (kept is :trial(level, name, _) | :adoption(level, name) and key == key_of(level, name))
      or @materials.get(key) == (old @materials).get(key)
  }

  // What was released or counted stays so, and so does what was lost.
  claim @timeline.settled.starts_with(old @timeline.settled)

  // No trial or change of target corrects a failure or wipes out a pattern.
  claim if kept is :trial(_, _, _) | :adoption(_, _) | :supplied_target(_, _) {
    identical(@chart, old @chart) and @timeline.needs_correction == old @timeline.needs_correction
  }

  // A trial or an adoption changes no status and no sample, and a supplied target stops the assay.
  claim if kept is :trial(_, _, _) | :adoption(_, _) {
    @status() == (old self).status()
      and every name: Text { @sample(name) == (old self).sample(name) }
  }

  claim if succeeds and kept is :supplied_target(_, _) { @status() == :stopped }

  // The timeline is told exactly what happened, so its claims hold of the real events.
  claim if succeeds and kept is not :adoption(_, _) | :flag(_, _) {
    @timeline.marks.last() is some(mark)
      and @timeline.marks == old @timeline.marks + [mark]
      and @is_mark_of(kept, mark)
  }

  // An adoption leaves the timeline alone, so it changes no status and no standing.
  claim if kept is :adoption(_, _) { identical(@timeline, old @timeline) }

  match event.with_composed_names() {
    :control(level, value) => @measure_control(level, value)
    :sample(name, value) => @measure_sample(legible(name), value)
    :lot_change(lot) => {
      _ = legible(lot)

      // Otherwise naming the lot again would pass for correcting a failure.
      if @lot is some(in_use) and unicode.name_key(in_use) == unicode.name_key(lot) {
        fail :same_lot(in_use)
      }

      @change_setup(new_lot: lot)
    }
    :recalibration => @change_setup(new_lot: none)
    :trial(level, material, value) => @measure_trial(level, legible(material), value)
    :adoption(level, material) => @adopt(level, legible(material))
    :supplied_target(level, target) => {
      @change_target(@level_named(level), target, :supplied)
      @timeline.record(:supplied_target)
    }
    :flag(name, reason) => @flag_sample(legible(name), reason)
  }
}

// Returns the name, unless it's blank or hides something.
fn legible(name: Str) -> Str fails Refusal {
  if names.problem_with(name) is some(problem) { fail :illegible_name(problem) }
  name
}

// There's been just this change of target since the earlier ones, and no control since it.
spec fn Assay.has_changed(
  self,
  earlier: [TargetChange],
  level: Str,
  target: Target,
  source: TargetSource,
) -> Bool {
  @target_changes.last() is some(change)
    and @target_changes == earlier + [change]
    and change.first_control == @controls.size + 1
    and change.level == level
    and change.target == target
    and change.source == source
}

// Apart from the other measurements, all that can differ is the flag on this one.
spec fn Assay.has_only_flagged(self, before: Assay, name: Str) -> Bool {
  identical(self, Assay { ..before, measurements: @measurements })
    and @measurements.get(name)?.position == before.measurements.get(name)?.position
}

spec fn Assay.unused_trials(self, level: Str, name: Str) -> [Trial] {
  material = @materials.get(key_of(level, name)) else return []
  material.trials
}

spec fn Assay.has_added(self, before: Assay, level: Str, name: Str, value: Amount) -> Bool {
  opaque

  @unused_trials(level, name)
    == before.unused_trials(level, name) + [Trial { value, position: before.timeline.marks.size }]
}

// Those in whose place a sample would have been released.
spec fn Assay.counted_trials(self, level: Str, name: Str) -> [Trial] {
  @unused_trials(level, name).filter(trial => @timeline.standing(trial.position) == :released)
}

spec fn Assay.counted_values(self, level: Str, name: Str) -> [Amount] {
  @counted_trials(level, name).map(trial => trial.value)
}

spec fn Assay.can_adopt(self, level: Str, name: Str) -> Bool {
  opaque

  values = @counted_values(level, name)
  @has_level(level)
    and values.size >= 20
    and statistics.sd_is_at_least(values, 1)
    and not statistics.sd_is_at_least(values, Int.max_value() + 1)
}

// The level's new target is the mean and SD of the trials that were counted before.
spec fn Assay.has_adopted(self, before: Assay, level: Str, name: Str) -> Bool {
  opaque

  values = before.counted_values(level, name)
  @target_changes.last() is some(change)
    and @has_changed(before.target_changes, level, change.target, change.source)
    and statistics.is_mean_of(values, change.target.mean)
    and statistics.is_sd_of(values, change.target.sd)
    and change.source is :trials(count, spelling)
    and count == values.size
    and before.materials.get(key_of(level, name))?.name == spelling
}

spec fn Assay.is_mark_of(self, event: Event, mark: Mark) -> Bool {
  match event {
    :control(name, value) => mark is :control(level, verdict)
      and @plan.levels.get(level) is some(known)
      and known.name == name
      and @controls.last() is some(control)
      and control.level == name
      and control.judgment.verdict == verdict
      and control.reading == Reading { value, target: latest_target(@target_changes, known) }
      and @chart.all_levels.last() == control.reading
      and @chart.is_right(control.judgment, level, @plan.rules)
    :sample(_, _) | :trial(_, _, _) => mark == :sample
    :lot_change(lot) => mark is :lot_change(key) and key == unicode.name_key(lot)
    :recalibration => mark == :recalibration
    :adoption(_, _) | :flag(_, _) => false
    :supplied_target(_, _) => mark == :supplied_target
  }
}

// Since the last correction, the controls end in a run, either across all levels or within this
// one.
spec fn Assay.has_run(self, level: Str, count: Int, limit: Limit) -> Bool {
  recent = since_correction(@controls, @timeline.marks)
  rules.ends_in_run(readings(recent), count, limit)
    or rules.ends_in_run(readings(of_level(recent, level)), count, limit)
}

spec fn is_past(reading: Reading, limit: Limit) -> Bool {
  offset = reading.value.units - reading.target.mean.units
  max(offset, -offset) * 100 > limit.units * reading.target.sd.units
}

fn Assay.measure_control(edit self, name: Str, value: Amount) fails Refusal {
  // A control that's past a single-control limit, such as 1-3s, is never accepted, whatever came
  // before it. If that's a rejection limit, the assay stops.
  claim if succeeds and @controls.last() is some(control) {
    every rule in @plan.rules {
      if rule.pattern is :shift(shift)
          and shift.count == 1
          and is_past(control.reading, shift.limit) {
        control.judgment.verdict != :accepted and (rule.severity == :warn or @status() == :stopped)
      }
    }
  }

  claim if succeeds and @controls.last() is some(control) {
    every rule in @plan.rules {
      if rule.pattern is :shift(shift) and @has_run(name, shift.count, shift.limit) {
        control.judgment.verdict != :accepted
          and (rule.severity == :warn or @timeline.needs_correction)
      }
    }
  }

  claim if succeeds {
    @timeline.marks.last() is some(mark)
      and @timeline.marks == old @timeline.marks + [mark]
      and @is_mark_of(:control(name, value), mark)
  }

  claim if old @timeline.needs_correction { @timeline.needs_correction }

  level = @level_named(name)
  reading = Reading { value, target: @targets[level] }
  judgment = @chart.add(level, reading, @plan.rules)
  prove every rule in @plan.rules {
    if rule.pattern is :shift(shift) and shift.count == 1 and is_past(reading, shift.limit) {
      @chart.breaks(rule, level)
    }
  }

  @timeline.record(:control(level, judgment.verdict))
  @controls.push(Control { level: name, reading, judgment })
}

fn Assay.measure_sample(edit self, name: Str, value: Str) fails Refusal {
  proved require names.is_composed(name) and names.is_legible(name)

  claim every other: Text {
    other == name or @measurements.get(other) == (old @measurements).get(other)
  }

  // Otherwise a mistyped name would silently replace another sample's good result.
  if @measurements.get(name) is some(earlier) and @standing(earlier) is not :rerun(_) {
    fail :already_measured(name)
  }

  @measurements[name] = Measurement { value, position: @timeline.marks.size }
  @timeline.record(:sample)
}

fn Assay.flag_sample(edit self, name: Str, reason: Str) fails Refusal {
  measurement = @measurements.get(name) else fail :unknown_sample(name)
  match @standing(measurement) {
    :released => fail :already_released(name)
    :waiting => @measurements[name] = Measurement { ..measurement, flag: reason }
    :rerun(_) => {}
  }
}

fn Assay.measure_trial(edit self, level: Str, name: Str, value: Amount) fails Refusal {
  proved require names.is_legible(name)

  claim if succeeds { @has_added(old self, level, name, value) }
  claim every key: MaterialKey {
    key == key_of(level, name) or @materials.get(key) == (old @materials).get(key)
  }

  claim @status() == (old self).status()
  claim every other: Text { @sample(other) == (old self).sample(other) }

  _ = @level_named(level)
  position = @timeline.marks.size
  @timeline.record(:sample)
  @materials.get_or_insert(key_of(level, name), Material {
    level,
    name,
    first_position: position,
  }).trials.push(Trial { value, position })
}

fn Assay.adopt(edit self, level_name: Str, name: Str) fails Refusal {
  claim fails == not (old self).can_adopt(level_name, name)
  claim if succeeds {
    @has_adopted(old self, level_name, name) and not @materials.has(key_of(level_name, name))
  }

  claim every key: MaterialKey {
    key == key_of(level_name, name) or @materials.get(key) == (old @materials).get(key)
  }

  level = @level_named(level_name)
  material = @materials.get(key_of(level_name, name)) else fail :too_few_trials(name, 0)
  values = material.counted_values(@timeline)
  prove values == @counted_values(level_name, name)
  if values.size < trials_needed { fail :too_few_trials(material.name, values.size) }

  sd = statistics.sd(values) else fail :sd_too_large(material.name)
  deviation = Deviation.of(sd) else fail :zero_sd(material.name)
  target = Target { mean: statistics.mean(values), sd: deviation }
  @change_target(level, target, :trials(values.size, material.name))
  @materials.swap_remove(key_of(level_name, name))
}

// A change with no new lot is a recalibration.
fn Assay.change_setup(edit self, new_lot: Text?) {
  proved require if new_lot is some(name) { names.is_legible(name) }

  claim if old @timeline.needs_correction and new_lot is not none and old @lot is none {
    @timeline.needs_correction
  }

  had_new_failure = @timeline.has_new_failure
  if new_lot is some(lot) {
    @lot = lot
    @timeline.record(:lot_change(unicode.name_key(lot)))
  } else {
    @timeline.record(:recalibration)
  }

  // Only the first correction after a failed control starts a new chart. If every change did, a lab
  // that recalibrates each morning would never see a long run on one side.
  if had_new_failure and not @timeline.has_new_failure { @chart = Chart.new(@plan.levels.size) }
}

// The chart is left alone. Each reading keeps its own target, so patterns carry on across this.
fn Assay.change_target(edit self, level: Size, target: Target, source: TargetSource) {
  require level < @plan.levels.size

  name = @plan.levels[level].name
  @targets[level] = target
  @target_changes.push(TargetChange {
    first_control: @controls.size + 1,
    level: name,
    target,
    source,
  })
}
