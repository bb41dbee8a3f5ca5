// An assay's controls, and the chart of those that its rules look back over.
part of assay

pub data Control { level: Text, reading: Reading, judgment: Judgment }

fn Assay.measure_control(edit self, name: Str, value: Amount) fails Refusal {
  // A control that's past a single-control limit, such as 1-3s, is never accepted, whatever came
  // before it. If that's a rejection limit, the assay stops.
  claim if succeeds and @controls.last() is some(control) {
    every rule in @plan.rules {
      if rule.pattern is :shift(shift)
          and shift.count == 1
          and is_past(control.reading, shift.limit) {
        control.judgment.verdict != :accepted and (rule.severity == :warn or @status() == :stopped)
      }
    }
  }

  claim if succeeds and @controls.last() is some(control) {
    every rule in @plan.rules {
      if rule.pattern is :shift(shift) and @has_run(name, shift.count, shift.limit) {
        control.judgment.verdict != :accepted
          and (rule.severity == :warn or @timeline.needs_correction)
      }
    }
  }

  claim if succeeds {
    @timeline.marks.last() is some(mark)
      and @timeline.marks == old @timeline.marks + [mark]
      and @is_mark_of(:control(name, value), mark)
  }

  claim if old @timeline.needs_correction { @timeline.needs_correction }

  level = @level_named(name)
  reading = Reading { value, target: @targets[level] }
  judgment = @chart.add(level, reading, @plan.rules)
  prove every rule in @plan.rules {
    if rule.pattern is :shift(shift) and shift.count == 1 and is_past(reading, shift.limit) {
      @chart.breaks(rule, level)
    }
  }

  @timeline.record(:control(level, judgment.verdict))
  @controls.push(Control { level: name, reading, judgment })
}

spec fn since_correction(controls: [Control], marks: [Mark]) -> [Control] {
  controls[min(timeline.controls_before_correction(marks), controls.size)..]
}

spec fn is_chart_of(actual: Chart, controls: [Control], levels: [Level]) -> Bool {
  actual.all_levels == readings(controls) and every index, level in levels {
    actual.by_level.get(index) is some(series)
      and series == readings(of_level(controls, level.name))
  }
}

spec fn readings(controls: [Control]) -> [Reading] { controls.map(control => control.reading) }

spec fn of_level(controls: [Control], name: Str) -> [Control] {
  controls.filter(control => control.level == name)
}

// Since the last correction, the controls end in a run, either across all levels or within this
// one.
spec fn Assay.has_run(self, level: Str, count: Int, limit: Limit) -> Bool {
  recent = since_correction(@controls, @timeline.marks)
  rules.ends_in_run(readings(recent), count, limit)
    or rules.ends_in_run(readings(of_level(recent, level)), count, limit)
}

spec fn is_past(reading: Reading, limit: Limit) -> Bool {
  offset = reading.value.units - reading.target.mean.units
  max(offset, -offset) * 100 > limit.units * reading.target.sd.units
}
