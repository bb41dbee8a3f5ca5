// The things that can happen to an assay.
part of assay

// A sample's value is only passed on, so it can be any text, such as "5.40", "<0.1" or "positive".
pub type Event =
  | control(level: Text, value: Amount)
  | sample(name: Text, value: Text)
  | lot_change(lot: Text)
  | recalibration
  | trial(level: Text, material: Text, value: Amount)
  | adoption(level: Text, material: Text)
  | supplied_target(level: Text, target: Target)
  | flag(sample: Text, reason: Text)

// Lots and materials are left as they're typed, since they're compared by their keys.
fn Event.with_composed_names(self) -> Event {
  claim result.level_or_sample() == @level_or_sample().map(name => names.composed(name))
  claim if result.level_or_sample() == @level_or_sample() { result == self }

  match self {
    :control(level, value) => :control(names.composed(level), value)
    :sample(name, value) => :sample(names.composed(name), value)
    :lot_change(_) | :recalibration => self
    :trial(level, material, value) => :trial(names.composed(level), material, value)
    :adoption(level, material) => :adoption(names.composed(level), material)
    :supplied_target(level, target) => :supplied_target(names.composed(level), target)
    :flag(name, reason) => :flag(names.composed(name), reason)
  }
}

spec fn Event.level_or_sample(self) -> Text? {
  match self {
    :control(name, _) | :trial(name, _, _) | :adoption(name, _) | :supplied_target(name, _) => name
    :sample(name, _) | :flag(name, _) => name
    :lot_change(_) | :recalibration => none
  }
}

spec fn Event.has_legible_name(self) -> Bool {
  match self {
    :lot_change(name) | :sample(name, _) | :flag(name, _) => names.is_legible(name)
    :trial(_, material, _) | :adoption(_, material) => names.is_legible(material)
    :control(_, _) | :recalibration | :supplied_target(_, _) => true
  }
}

// Returns the name, unless it's blank or hides something.
fn legible(name: Str) -> Str fails Refusal {
  if names.problem_with(name) is some(problem) { fail :illegible_name(problem) }
  name
}
