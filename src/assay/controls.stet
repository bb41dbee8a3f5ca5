// An assay's controls, and the chart of those that its rules look back over.
part of assay

pub data Control { level: Text, reading: Reading, judgment: Judgment }

fn Assay.measure_control(edit self, name: Str, value: Amount) fails Refusal {
  claim succeeds == @has_level(name)
  claim if succeeds { @has_judged(old self, name, value) }
  claim if old @timeline.needs_correction { @timeline.needs_correction }

  // A control that's past a single-control limit, such as 1-3s, is never accepted, whatever came
  // before it. If that's a rejection limit, the assay stops.
  claim if succeeds and @controls.last() is some(control) {
    every rule in @plan.rules {
      if rule.pattern is :shift(shift)
          and shift.count == 1
          and is_past(control.reading, shift.limit) {
        control.judgment.verdict != :accepted and (rule.severity == :warn or @status() == :stopped)
      }
    }
  }

  level = @level_named(name)
  reading = Reading { value, target: @targets[level] }
  judgment = @chart.add(level, reading, @plan.rules)
  prove every rule in @plan.rules {
    if rule.pattern is :shift(shift) and shift.count == 1 and is_past(reading, shift.limit) {
      @chart.breaks(rule, level)
    }
  }

  @timeline.record(:control(level, judgment.verdict))
  @controls.push(Control { level: name, reading, judgment })
}

// The control is on record, and was judged by the plan's rules against its level's latest target.
spec fn Assay.has_judged(self, before: Assay, name: Str, value: Amount) -> Bool {
  control = @controls.last() else return false
  some(:control(level, verdict)) = @timeline.marks.last() else return false
  known = @plan.levels.get(level) else return false

  identical(self, Assay { ..before, controls: @controls, chart: @chart, timeline: @timeline })
    and @controls == before.controls + [control]
    and @has_marked(before, :control(level, verdict))
    and known.name == name
    and control.level == name
    and control.reading == Reading { value, target: latest_target(@target_changes, known) }
    and control.judgment.verdict == verdict
    and @chart.all_levels.last() == control.reading
    and @chart.is_right(control.judgment, level, @plan.rules)
    and @heeds_runs(control)
}

// A control that completes a run, such as two high in a row or ten on one side, is never accepted.
// If that breaks a rejection rule, the assay stops until it's corrected.
spec fn Assay.heeds_runs(self, latest: Control) -> Bool {
  every rule in @plan.rules {
    if rule.pattern is :shift(shift) and @has_run(latest.level, shift.count, shift.limit) {
      latest.judgment.verdict != :accepted
        and (rule.severity == :warn or @timeline.needs_correction)
    }
  }
}

spec fn since_correction(controls: [Control], marks: [Mark]) -> [Control] {
  controls[min(timeline.controls_before_correction(marks), controls.size)..]
}

spec fn is_chart_of(actual: Chart, controls: [Control], levels: [Level]) -> Bool {
  actual.all_levels == readings(controls) and every index, level in levels {
    actual.by_level.get(index) is some(series)
      and series == readings(of_level(controls, level.name))
  }
}

spec fn readings(controls: [Control]) -> [Reading] { controls.map(control => control.reading) }

spec fn of_level(controls: [Control], name: Str) -> [Control] {
  controls.filter(control => control.level == name)
}

// Since the last correction, the controls end in a run, either across all levels or within this
// one.
spec fn Assay.has_run(self, level: Str, count: Int, limit: Limit) -> Bool {
  recent = since_correction(@controls, @timeline.marks)
  rules.ends_in_run(readings(recent), count, limit)
    or rules.ends_in_run(readings(of_level(recent, level)), count, limit)
}

spec fn is_past(reading: Reading, limit: Limit) -> Bool {
  offset = reading.value.units - reading.target.mean.units
  max(offset, -offset) * 100 > limit.units * reading.target.sd.units
}
