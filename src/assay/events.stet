// The things that can happen to an assay, and the one way to record them.
part of assay

// A sample's value is only passed on, so it can be any text, such as "5.40", "<0.1" or "positive".
pub type Event =
  | control(level: Text, value: Amount)
  | sample(name: Text, value: Text)
  | lot_change(lot: Text)
  | recalibration
  | trial(level: Text, material: Text, value: Amount)
  | adoption(level: Text, material: Text)
  | supplied_target(level: Text, target: Target)
  | flag(sample: Text, reason: Text)

// Records the next thing that happened. A level's or a sample's name is composed first. Lots and
// materials are left as they're typed, since they're compared by their keys.
//
// Each term in these claims is defined beside the method that it describes.
pub fn Assay.record(edit self, event: Event) fails Refusal {
  spec before = old self

  // An event is refused only for cause, and then it changes nothing.
  claim succeeds == match event {
    :control(level, _) | :supplied_target(level, _) => before.has_level(composed(level))
    :sample(name, _) => before.can_measure(composed(name))
    :flag(name, _) => before.can_flag(composed(name))
    :lot_change(lot) => before.can_change_lot(lot)
    :recalibration => true
    :trial(level, material, _) => before.can_trial(composed(level), material)
    :adoption(level, material) => before.can_adopt(composed(level), material)
  }

  claim if fails { identical(self, before) }

  // Otherwise it's recorded just as the caller gave it, apart from the spelling of that one name.
  claim if succeeds {
    match event {
      :control(level, value) => @has_judged(before, composed(level), value)
      :sample(name, value) => @has_measured(before, composed(name), value)
      :flag(name, reason) => @has_flagged(before, composed(name), reason)
      :lot_change(lot) => @has_changed_lot(before, lot)
      :recalibration => @has_recalibrated(before)
      :trial(level, material, value) => @has_added_trial(before, composed(level), material, value)
      :adoption(level, material) => @has_adopted(before, composed(level), material)
      :supplied_target(level, target) => @has_supplied(before, composed(level), target)
    }
  }

  // No control is ever struck from the record, or judged again.
  claim @controls.starts_with(before.controls)

  // What was released or counted stays so, and so does what was lost.
  claim @timeline.settled.starts_with(before.timeline.settled)

  // No event loses a sample, or lets a failure off without a correction.
  claim @keeps_samples(before, event)
  claim @keeps_failure(before, event)

  match event {
    :control(level, value) => @measure_control(composed(level), value)
    :sample(name, value) => @measure_sample(composed(name), value)
    :flag(name, reason) => @flag_sample(composed(name), reason)
    :lot_change(lot) => @change_lot(lot)
    :recalibration => @recalibrate()
    :trial(level, material, value) => @measure_trial(composed(level), material, value)
    :adoption(level, material) => @adopt(composed(level), material)
    :supplied_target(level, target) => @supply_target(composed(level), target)
  }
}

// The timeline was told just this, so its claims hold of the real events.
spec fn Assay.has_marked(self, before: Assay, mark: Mark) -> Bool {
  @timeline.marks == before.timeline.marks + [mark]
}
