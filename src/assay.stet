// One assay's record. Each subject has its types, its code and its rules in a part of its own.
part assay/events, assay/refusals
part assay/controls, assay/lots, assay/samples, assay/targets, assay/trials

import unicode
import ./chart { Chart, Judgment }
import ./names { NameProblem }
import ./plan { Level, Plan }
import ./printing { on_one_line }
import ./rules { Amount, Deviation, Limit, Reading, Target }
import ./statistics
import ./timeline { Mark, Standing, Status, Timeline }

pub type Assay {
  pub readonly plan: Plan,  // This keeps the targets that the assay started with.
  pub readonly lot: Text? = none,
  pub readonly controls: List<Control> = [],
  pub readonly target_changes: List<TargetChange> = [],
  internal readonly targets: List<Target>,  // Each level's present one, in the plan's order.
  internal readonly measurements: Map<Text, Measurement> = Map(),
  internal readonly materials: Map<MaterialKey, Material> = Map(),
  internal readonly timeline: Timeline,
  internal readonly chart: Chart,
}
  claim @timeline.checks.size == @plan.levels.size and @chart.by_level.size == @plan.levels.size
  claim @timeline.lot == @lot.map(lot => unicode.name_key(lot))
  claim every _, measurement in @measurements {
    @timeline.marks.get(measurement.position) == :sample
  }

  // No sample is on record under two spellings of its name.
  claim every name, _ in @measurements { names.is_composed(name) }

  // No lot, sample or material has a name that's blank, or that hides a character.
  claim if @lot is some(name) { names.is_legible(name) }
  claim every name, _ in @measurements { names.is_legible(name) }
  claim every _, material in @materials { names.is_legible(material.name) }

  // A level's target is the one that it last changed to, or else the plan's.
  claim @targets.size == @plan.levels.size and every index, level in @plan.levels {
    @targets[index] == latest_target(@target_changes, level)
  }

  // The rules look back over every control since a new failure was last corrected, and no others.
  claim @controls.size == timeline.control_count(@timeline.marks)
  claim is_chart_of(@chart, since_correction(@controls, @timeline.marks), @plan.levels)

pub fn Assay.new(take assay_plan: Plan) -> Assay {
  claim result.is_new(old assay_plan)

  level_count = assay_plan.levels.size
  targets = assay_plan.levels.map(level => level.target)
  Assay {
    plan: assay_plan,
    targets,
    timeline: Timeline.new(level_count),
    chart: Chart.new(level_count),
  }
}

// The assay has this plan, and nothing has happened to it yet.
pub spec fn Assay.is_new(self, assay_plan: Plan) -> Bool {
  identical(@plan, assay_plan)
    and @lot is none
    and @controls.is_empty()
    and @target_changes.is_empty()
    and @measurements.is_empty()
    and @materials.is_empty()
    and @timeline.marks.is_empty()
}

pub fn Assay.status(self) -> Status {
  claim result == timeline.status_after(@timeline.marks, @plan.levels.size)

  @timeline.status()
}

spec fn Assay.has_level(self, name: Str) -> Bool { @plan.levels.any(level => level.name == name) }

fn Assay.level_named(self, name: Str) -> Size fails Refusal {
  @plan.levels.find_where(known => known.name == name) else fail :unknown_level(name)
}

// Records the next thing that happened.
pub fn Assay.record(edit self, event: Event) fails Refusal {
  spec kept = event.with_composed_names()

  claim identical(@plan, old @plan)
  claim if fails { identical(self, old self) }
  claim fails
    == (not kept.has_legible_name() or match kept {
      :control(name, _) | :trial(name, _, _) | :supplied_target(name, _) => not @has_level(name)
      :sample(name, _) =>
        (old self).sample(name) is some(earlier) and earlier.standing is :released | :waiting
      :lot_change(lot) =>
        old @lot is some(in_use) and unicode.name_key(in_use) == unicode.name_key(lot)
      :recalibration => false
      :adoption(level, material) => not (old self).can_adopt(level, material)
      :flag(name, _) => (old self).sample(name)?.standing is none | some(:released)
    })

  // No control is ever struck from the record, or judged again.
  claim @controls.starts_with(old @controls)
  claim @controls.size == old @controls.size + Int(succeeds and kept is :control(_, _))

  // A control that completes a run, such as two high in a row or ten on one side, is never
  // accepted. If that breaks a rejection rule, the assay stops until it's corrected.
  claim if succeeds and kept is :control(level, _) and @controls.last() is some(control) {
    every rule in @plan.rules {
      if rule.pattern is :shift(shift) and @has_run(level, shift.count, shift.limit) {
        control.judgment.verdict != :accepted
          and (rule.severity == :warn or @timeline.needs_correction)
      }
    }
  }

  // Nothing but a recalibration or a lot change corrects a failure.
  claim if old @timeline.needs_correction and kept is not :recalibration | :lot_change(_) {
    @timeline.needs_correction and @status() == :stopped
  }

  // The lot in use is the last one that was named.
  claim @lot == if succeeds and kept is :lot_change(lot) { lot } else { old @lot }

  // A failure is never corrected while the calibration and the lot both stay as they were, and
  // naming the first lot doesn't show that it has changed.
  claim if old @timeline.needs_correction and not @timeline.needs_correction {
    kept == :recalibration or (old @lot is not none and @lot != old @lot)
  }

  // No sample is lost. A released one never changes, and a suspect one only by being rerun.
  claim every name: Text {
    if (old self).sample(name) is some(before) {
      match before.standing {
        :released => @sample(name) == before
        :waiting => @sample(name)?.value == before.value
        :rerun(_) => @sample(name) == before or (kept is :sample(rerun, _) and rerun == before.name)
      }
    }
  }

  // A new measurement takes the newest position, so earlier controls can't release it. It has no
  // flag.
  claim if succeeds and kept is :sample(name, value) {
    @measurements.get(name) == Measurement { value, position: old @timeline.marks.size, flag: none }
  }

  // No other sample appears, gains or loses a flag, or moves to another place among the controls.
  claim every name: Text {
    (kept is :sample(named, _) | :flag(named, _) and named == name)
      or @measurements.get(name) == (old @measurements).get(name)
  }

  // A flag sends a waiting sample for a rerun, with its value and this reason.
  claim if kept is :flag(name, reason) and (old self).sample(name) is some(before) {
    if before.standing == :waiting {
      @sample(name) == Sample { ..before, standing: :rerun(:flagged(reason)) }
    }
  }

  // It changes no other sample, and no trial, verdict or status. Nor does it move its own.
  claim if kept is :flag(name, _) {
    @has_only_flagged(old self, name) and @status() == (old self).status() and every other: Text {
      names.composed(other) == name or @sample(other) == (old self).sample(other)
    }
  }

  // A change of target is listed as it happened, and nothing else alters that list.
  claim if succeeds {
    match kept {
      :supplied_target(level, target) => @has_changed(old @target_changes, level, target, :supplied)
      :adoption(level, material) => @has_adopted(old self, level, material)
      else => @target_changes == old @target_changes
    }
  }

  // No adopted target owes anything to a trial that accepted controls don't lie on both sides of.
  claim if succeeds and kept is :adoption(name, material) {
    every trial in (old self).counted_trials(name, material) {
      every level in 0..@plan.levels.size {
        timeline.is_accepted_before(@timeline.marks, level, trial.position)
          and timeline.is_accepted_after(@timeline.marks, level, trial.position)
      }
    }
  }

  // A trial joins its own material at the newest position, and an adoption uses up its material.
  claim if succeeds and kept is :trial(level, name, value) {
    @has_added(old self, level, name, value)
  }

  claim if succeeds and kept is :adoption(level, name) { not @materials.has(key_of(level, name)) }
  claim every key: MaterialKey {
    (kept is :trial(level, name, _) | :adoption(level, name) and key == key_of(level, name))
      or @materials.get(key) == (old @materials).get(key)
  }

  // What was released or counted stays so, and so does what was lost.
  claim @timeline.settled.starts_with(old @timeline.settled)

  // No trial or change of target corrects a failure or wipes out a pattern.
  claim if kept is :trial(_, _, _) | :adoption(_, _) | :supplied_target(_, _) {
    identical(@chart, old @chart) and @timeline.needs_correction == old @timeline.needs_correction
  }

  // A trial or an adoption changes no status and no sample, and a supplied target stops the assay.
  claim if kept is :trial(_, _, _) | :adoption(_, _) {
    @status() == (old self).status()
      and every name: Text { @sample(name) == (old self).sample(name) }
  }

  claim if succeeds and kept is :supplied_target(_, _) { @status() == :stopped }

  // The timeline is told exactly what happened, so its claims hold of the real events.
  claim if succeeds and kept is not :adoption(_, _) | :flag(_, _) {
    @timeline.marks.last() is some(mark)
      and @timeline.marks == old @timeline.marks + [mark]
      and @is_mark_of(kept, mark)
  }

  // An adoption leaves the timeline alone, so it changes no status and no standing.
  claim if kept is :adoption(_, _) { identical(@timeline, old @timeline) }

  match event.with_composed_names() {
    :control(level, value) => @measure_control(level, value)
    :sample(name, value) => @measure_sample(legible(name), value)
    :lot_change(lot) => @change_lot(legible(lot))
    :recalibration => @recalibrate()
    :trial(level, material, value) => @measure_trial(level, legible(material), value)
    :adoption(level, material) => @adopt(level, legible(material))
    :supplied_target(level, target) => @supply_target(level, target)
    :flag(name, reason) => @flag_sample(legible(name), reason)
  }
}

spec fn Assay.is_mark_of(self, event: Event, mark: Mark) -> Bool {
  match event {
    :control(name, value) => mark is :control(level, verdict)
      and @plan.levels.get(level) is some(known)
      and known.name == name
      and @controls.last() is some(control)
      and control.level == name
      and control.judgment.verdict == verdict
      and control.reading == Reading { value, target: latest_target(@target_changes, known) }
      and @chart.all_levels.last() == control.reading
      and @chart.is_right(control.judgment, level, @plan.rules)
    :sample(_, _) | :trial(_, _, _) => mark == :sample
    :lot_change(lot) => mark is :lot_change(key) and key == unicode.name_key(lot)
    :recalibration => mark == :recalibration
    :adoption(_, _) | :flag(_, _) => false
    :supplied_target(_, _) => mark == :supplied_target
  }
}
