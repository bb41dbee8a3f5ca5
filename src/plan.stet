// What the lab supplies for each assay: its controls' targets, and its rules.
import ./rules { Rule, Target }

// One control material, such as the low or the high one.
pub data Level { name: Text, target: Target }

pub type Plan {
  pub readonly name: Text,
  pub readonly levels: List<Level>,
  pub readonly rules: List<Rule>,
} where levels.size > 0

pub type PlanError = no_levels | repeated_level(Text) | no_rejection_rule

pub PlanError is Shown {
  fn text(self) -> Text {
    match self {
      :no_levels => "an assay needs at least one control level"
      :repeated_level(name) => "the assay has two levels named {name}"
      :no_rejection_rule => "an assay needs at least one rejection rule"
    }
  }
}

// Refuses a plan under which no control could ever fail, or whose levels can't be told apart.
pub fn Plan.new(name: Str, take levels: List<Level>, take rules: List<Rule>) -> Plan {
  if levels.is_empty() { fail PlanError.no_levels }

  var names = Set<Text>()
  for level in levels {
    if names.has(level.name) { fail PlanError.repeated_level(level.name) }
    names.add(level.name)
  }

  if not rules.any(rule => rule.severity == :reject) { fail PlanError.no_rejection_rule }

  Plan { name, levels, rules }
}
