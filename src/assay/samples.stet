// An assay's samples: measuring them, flagging them and sorting them into the three lists.
part of assay

// A sample's latest measurement, its position on the timeline and the reason for any flag on it.
pub data Measurement { value: Text, position: Size, flag: Text? = none }

pub type RerunReason =
  | measured_while_stopped
  | control_failed
  | setup_changed
  | target_supplied
  | flagged(reason: Text)

pub type Standing = released | waiting | rerun(RerunReason)

pub data Sample { name: Text, value: Text, standing: Standing }

// Each list is in the order in which its samples were first measured.
pub data Lists { released: List<Sample>, waiting: List<Sample>, rerun: List<Sample> }

// Returns none if the sample hasn't been measured.
pub fn Assay.sample(self, name: Str) -> Sample? {
  spec key = composed(name)

  claim (result is none) == not @measurements.has(key)
  claim if @measurements.get(key) is some(latest) {
    result == Sample { name: key, value: latest.value, standing: @expected_standing(latest) }
  }

  // No caller is told that a flagged measurement is released, or that it may yet be.
  claim if @measurements.get(key)?.flag is not none { result?.standing is some(:rerun(_)) }

  // No caller is told that a result is released unless accepted controls lie on both sides of it.
  claim if result?.standing == :released and @measurements.get(key) is some(latest) {
    every level in 0..@plan.levels.size {
      timeline.is_accepted_before(@timeline.marks, level, latest.position)
        and timeline.is_accepted_after(@timeline.marks, level, latest.position)
    }
  }

  // Nor if it was measured on a lot that had failed since the last recalibration.
  claim if result?.standing == :released and @measurements.get(key) is some(latest) {
    not timeline.follows_failure_on_its_lot(@timeline.marks, latest.position)
  }

  kept = composed(name)
  @describe(kept, try @measurements.get(kept))
}

internal spec fn Assay.expected_standing(self, latest: Measurement) -> Standing {
  if latest.flag is some(reason) { return :rerun(:flagged(reason)) }
  match @timeline.outcome(latest.position) {
    :released => :released
    :waiting => :waiting
    :suspect(:measured_while_stopped) => :rerun(:measured_while_stopped)
    :suspect(:control_failed) => :rerun(:control_failed)
    :suspect(:setup_changed) => :rerun(:setup_changed)
    :suspect(:target_supplied) => :rerun(:target_supplied)
  }
}

fn Assay.describe(self, name: Str, measurement: Measurement) -> Sample {
  Sample { name, value: measurement.value, standing: @standing(measurement) }
}

// A flag stands, whatever the controls go on to say about the measurement's position.
fn Assay.standing(self, measurement: Measurement) -> Standing {
  reason = measurement.flag else return unflagged_standing(@timeline.outcome(measurement.position))
  :rerun(:flagged(reason))
}

table unflagged_standing(outcome: Outcome) -> Standing {
  :released                         => :released
  :waiting                          => :waiting
  :suspect(:measured_while_stopped) => :rerun(:measured_while_stopped)
  :suspect(:control_failed)         => :rerun(:control_failed)
  :suspect(:setup_changed)          => :rerun(:setup_changed)
  :suspect(:target_supplied)        => :rerun(:target_supplied)
}

pub fn Assay.lists(self) -> Lists {
  // Every sample is in exactly one list, once, and nothing else is in any.
  claim every name: Text {
    times_listed(result.released, name)
        + times_listed(result.waiting, name)
        + times_listed(result.rerun, name)
      == if @measurements.has(name) { 1 } else { 0 }
  }

  // It's listed under its own standing, with its latest value.
  claim every listed in result.released {
    @sample(listed.name) == listed and listed.standing == :released
  }

  claim every listed in result.waiting {
    @sample(listed.name) == listed and listed.standing == :waiting
  }

  claim every listed in result.rerun {
    @sample(listed.name) == listed and listed.standing is :rerun(_)
  }

  // The next steps rely on these to show that nothing is asked for without cause.
  claim every listed in result.waiting {
    @measurements.get(listed.name) is some(latest) and @expected_standing(latest) == :waiting
  }

  claim every listed in result.rerun {
    @measurements.get(listed.name) is some(latest) and @expected_standing(latest) == listed.standing
  }

  // No sample is missing from the list for its standing.
  claim every name, measurement in @measurements {
    match @expected_standing(measurement) {
      :released => result.released.any(listed => listed.name == name)
      :waiting => result.waiting.any(listed => listed.name == name)
      :rerun(_) => result.rerun.any(listed => listed.name == name)
    }
  }

  var lists = Lists { released: [], waiting: [], rerun: [] }
  for name, measurement in @measurements {
    sample = @describe(name, measurement)
    match sample.standing {
      :released => lists.released.push(sample)
      :waiting => lists.waiting.push(sample)
      :rerun(_) => lists.rerun.push(sample)
    }
  }

  lists
}

spec fn times_listed(list: [Sample], name: Str) -> Int { list.count(sample => sample.name == name) }

fn Assay.measure_sample(edit self, name: Str, value: Str) fails Refusal {
  proved require names.is_composed(name)

  claim succeeds == (old self).can_measure(name)
  claim if succeeds { @has_measured(old self, name, value) }

  check_legible(name)

  // Otherwise a mistyped name would silently replace another sample's good result.
  if @measurements.get(name) is some(earlier) and @standing(earlier) is not :rerun(_) {
    fail :already_measured(name)
  }

  @measurements[name] = Measurement { value, position: @timeline.marks.size }
  @timeline.record(:sample_or_trial)
}

spec fn Assay.can_measure(self, name: Str) -> Bool {
  is_taken =
    @measurements.get(name) is some(earlier) and @expected_standing(earlier) is :released | :waiting
  names.is_legible(name) and not is_taken
}

// A new measurement takes the newest position, so earlier controls can't release it. It has no
// flag.
spec fn Assay.has_measured(self, before: Assay, name: Str, value: Str) -> Bool {
  identical(self, Assay { ..before, measurements: @measurements, timeline: @timeline })
    and @keeps_other_measurements(before, name)
    and @measurements.get(name)
      == Measurement { value, position: before.timeline.marks.size, flag: none }
    and @has_marked(before, :sample_or_trial)
}

fn Assay.flag_sample(edit self, name: Str, reason: Str) fails Refusal {
  claim succeeds == (old self).can_flag(name)
  claim if succeeds { @has_flagged(old self, name, reason) }

  check_legible(name)
  measurement = @measurements.get(name) else fail :unknown_sample(name)
  match @standing(measurement) {
    :released => fail :already_released(name)
    :waiting => @measurements[name] = Measurement { ..measurement, flag: reason }
    :rerun(_) => {}
  }
}

spec fn Assay.can_flag(self, name: Str) -> Bool {
  names.is_legible(name)
    and @measurements.get(name) is some(latest)
    and @expected_standing(latest) != :released
}

// A waiting sample gains the flag, and keeps its value and its position. Nothing else changes, so
// no other sample does, and no trial, verdict or status.
spec fn Assay.has_flagged(self, before: Assay, name: Str, reason: Str) -> Bool {
  earlier = before.measurements.get(name) else return false
  was_waiting = before.expected_standing(earlier) == :waiting

  identical(self, Assay { ..before, measurements: @measurements })
    and @keeps_other_measurements(before, name)
    and @measurements.get(name)
      == if was_waiting { Measurement { ..earlier, flag: reason } } else { earlier }
}

// No other sample appears, gains or loses a flag, or moves to another place among the controls.
spec fn Assay.keeps_other_measurements(self, before: Assay, name: Str) -> Bool {
  every other: Text {
    other == name or @measurements.get(other) == before.measurements.get(other)
  }
}

// No sample is lost. A released one never changes, and a suspect one only by being rerun.
spec fn Assay.keeps_samples(self, before: Assay, event: Event) -> Bool {
  every name, earlier in before.measurements {
    @measurements.get(name) is some(latest) and match before.expected_standing(earlier) {
      :released => latest == earlier and @expected_standing(latest) == :released
      :waiting => latest.value == earlier.value
      :rerun(reason) => (latest == earlier and @expected_standing(latest) == :rerun(reason))
        or (event is :sample(given, _) and unicode.nfc_spec(given) == name)
    }
  }
}
