// The targets by which an assay's controls are judged, and the changes to them.
part of assay

pub type TargetSource = supplied | trials(count: Int, material: Text)

// `first_control` is the number that the assay's next control took, counting from 1.
pub data TargetChange { first_control: Int, level: Text, target: Target, source: TargetSource }

// Returns the target by which the level's next control will be judged, or none for an unknown
// level.
pub fn Assay.target(self, name: Str) -> Target? {
  claim (result is none) == not @has_level(composed(name))
  claim every level in @plan.levels {
    if level.name == composed(name) { result == latest_target(@target_changes, level) }
  }

  @targets[@level_named(composed(name)) catch _ { return none }]
}

fn Assay.supply_target(edit self, level: Str, target: Target) fails Refusal {
  claim succeeds == @has_level(level)
  claim if succeeds { @has_supplied(old self, level, target) }

  @change_target(@level_named(level), target, :supplied)
  @timeline.record(:supplied_target)
}

// A supplied target stops the assay. It corrects no failure, and wipes out no pattern.
spec fn Assay.has_supplied(self, before: Assay, level: Str, target: Target) -> Bool {
  identical(self, Assay {
    ..before,
    targets: @targets,
    target_changes: @target_changes,
    timeline: @timeline,
  })
    and @has_changed_target(before, level, target, :supplied)
    and @has_marked(before, :supplied_target)
    and @status() == :stopped
    and @timeline.needs_correction == before.timeline.needs_correction
}

// The chart is left alone. Each reading keeps its own target, so patterns carry on across this.
fn Assay.change_target(edit self, level: Size, target: Target, source: TargetSource) {
  require level < @plan.levels.size

  name = @plan.levels[level].name
  @targets[level] = target
  @target_changes.push(TargetChange {
    first_control: @controls.size + 1,
    level: name,
    target,
    source,
  })
}

spec fn latest_target(changes: [TargetChange], level: Level) -> Target {
  last = changes.last() else return level.target
  if last.level == level.name {
    last.target
  } else {
    latest_target(changes[..changes.size - 1], level)
  }
}

// There's been just this one change of target, and no control since it.
spec fn Assay.has_changed_target(
  self,
  before: Assay,
  level: Str,
  target: Target,
  source: TargetSource,
) -> Bool {
  @target_changes.last() is some(change)
    and @target_changes == before.target_changes + [change]
    and change.first_control == @controls.size + 1
    and change.level == level
    and change.target == target
    and change.source == source
}
