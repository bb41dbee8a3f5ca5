// One assay's record. Each subject has its types, its code and its rules in a part of its own.
part assay/events, assay/refusals
part assay/controls, assay/lots, assay/samples, assay/targets, assay/trials

import unicode
import ./chart { Chart, Judgment }
import ./names { NameProblem, composed }
import ./plan { Level, Plan }
import ./printing { on_one_line }
import ./rules { Amount, Deviation, Limit, Reading, Target }
import ./statistics
import ./timeline { Mark, Outcome, Status, Timeline }

pub type Assay {
  pub readonly plan: Plan,  // This keeps the targets that the assay started with.
  pub readonly lot: Text? = none,
  pub readonly controls: List<Control> = [],
  pub readonly target_changes: List<TargetChange> = [],
  internal readonly targets: List<Target>,  // Each level's present one, in the plan's order.
  internal readonly measurements: Map<Text, Measurement> = Map(),
  internal readonly materials: Map<MaterialKey, Material> = Map(),
  internal readonly timeline: Timeline,
  internal readonly chart: Chart,
}
  claim @timeline.checks.size == @plan.levels.size and @chart.by_level.size == @plan.levels.size
  claim @timeline.lot == if @lot is some(name) { names.expected_key(name) } else { none }
  claim every _, measurement in @measurements {
    @timeline.marks.get(measurement.position) == :sample_or_trial
  }

  // No sample is on record under two spellings of its name.
  claim every name, _ in @measurements { names.is_composed(name) }

  // No lot, sample or material has a name that's blank, or that hides a character.
  claim if @lot is some(name) { names.is_legible(name) }
  claim every name, _ in @measurements { names.is_legible(name) }
  claim every _, material in @materials { names.is_legible(material.name) }

  // A level's target is the one that it last changed to, or else the plan's.
  claim @targets.size == @plan.levels.size and every index, level in @plan.levels {
    @targets[index] == latest_target(@target_changes, level)
  }

  // The rules look back over every control since a new failure was last corrected, and no others.
  claim @controls.size == timeline.control_count(@timeline.marks)
  claim is_chart_of(@chart, since_correction(@controls, @timeline.marks), @plan.levels)

pub fn Assay.new(take assay_plan: Plan) -> Assay {
  claim result.is_new(old assay_plan)

  level_count = assay_plan.levels.size
  targets = assay_plan.levels.map(level => level.target)
  Assay {
    plan: assay_plan,
    targets,
    timeline: Timeline.new(level_count),
    chart: Chart.new(level_count),
  }
}

// The assay has this plan, and nothing has happened to it yet.
pub spec fn Assay.is_new(self, assay_plan: Plan) -> Bool {
  identical(@plan, assay_plan)
    and @lot is none
    and @controls.is_empty()
    and @target_changes.is_empty()
    and @measurements.is_empty()
    and @materials.is_empty()
    and @timeline.marks.is_empty()
}

pub fn Assay.status(self) -> Status {
  claim result == timeline.status_after(@timeline.marks, @plan.levels.size)

  @timeline.status()
}

spec fn Assay.has_level(self, name: Str) -> Bool { @plan.levels.any(level => level.name == name) }

fn Assay.level_named(self, name: Str) -> Size fails Refusal {
  @plan.levels.find_where(known => known.name == name) else fail :unknown_level(name)
}
