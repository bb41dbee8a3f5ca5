// What the lab supplies for each assay: its controls' targets, and its rules.
import unicode
import ./names
import ./printing { on_one_line }
import ./rules { Rule, Target }

// One control material, such as the low or the high one.
pub data Level { name: Text, target: Target }

pub type Plan {
  pub readonly name: Text,
  pub readonly levels: List<Level>,
  pub readonly rules: List<Rule>,
} where levels.size > 0
  claim has_distinct_names(@levels)
  claim names.is_composed(@name) and every level in @levels { names.is_composed(level.name) }
  claim @rules.any(rule => rule.severity == :reject)

spec fn has_distinct_names(levels: [Level]) -> Bool {
  every later in 0..levels.size {
    every earlier in 0..later { levels[earlier].name != levels[later].name }
  }
}

pub type PlanError = no_levels | repeated_level(Text) | no_rejection_rule

pub PlanError is Shown {
  fn text(self) -> Text {
    match self {
      :no_levels => "an assay needs at least one control level"
      :repeated_level(name) => "the assay has two levels named {on_one_line(name)}"
      :no_rejection_rule => "an assay needs at least one rejection rule"
    }
  }
}

// Refuses a plan under which no control could ever fail, or whose levels can't be told apart.
pub fn Plan.new(name: Str, take levels: List<Level>, take rules: List<Rule>) -> Plan
    fails PlanError {
  claim succeeds
    == (old levels.size > 0
      and has_distinct_names(with_composed_names(old levels))
      and (old rules).any(rule => rule.severity == :reject))
  claim if succeeds {
    result.name == names.composed(name)
      and result.levels == with_composed_names(old levels)
      and result.rules == old rules
  }

  if levels.is_empty() { fail PlanError.no_levels }

  kept = with_composed_names(levels)
  var taken = Set<Text>()
  for at, level in kept {
    invariant every seen: Text {
      taken.has(seen) == any earlier in 0..at { kept[earlier].name == seen }
    }

    if taken.has(level.name) { fail PlanError.repeated_level(level.name) }
    taken.add(level.name)
  }

  if not rules.any(rule => rule.severity == :reject) { fail PlanError.no_rejection_rule }

  Plan { name: names.composed(name), levels: kept, rules }
}

fn with_composed_names(levels: [Level]) -> List<Level> {
  claim result.size == levels.size and every at, level in levels {
    result[at].name == unicode.nfc_spec(level.name) and result[at].target == level.target
  }

  levels.map(level => Level { ..level, name: names.composed(level.name) })
}
