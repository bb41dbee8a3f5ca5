// Measurements of new control material. Each takes a place on the timeline as a sample does, and
// its outcome there says whether it's counted, waiting or lost.
part of assay

const trials_needed = 20

pub data Trial { value: Amount, position: Size }

// Two materials are the same if their keys are equal.
pub data MaterialKey { level: Text, material: Text }

fn material_key(level: Str, material: Str) -> MaterialKey {
  MaterialKey { level, material: names.key(material) }
}

// A material's trials that aren't used up. It has the spelling and the position of the first.
pub data Material { level: Text, name: Text, first_position: Size, trials: List<Trial> = [] }

pub data TrialCounts { level: Text, material: Text, counted: Int, waiting: Int, lost: Int }

fn Material.counted_values(self, history: Timeline) -> List<Amount> {
  @trials.filter(trial => history.outcome(trial.position) == :released).map(trial => trial.value)
}

fn Material.counts(self, history: Timeline) -> TrialCounts {
  TrialCounts {
    level: @level,
    material: @name,
    counted: @trials.count(trial => history.outcome(trial.position) == :released),
    waiting: @trials.count(trial => history.outcome(trial.position) == :waiting),
    lost: @trials.count(trial => history.outcome(trial.position) is :suspect(_)),
  }
}

// Returns a row for each material with trials that aren't used up, ordered by the first of those.
pub fn Assay.trials(self) -> List<TrialCounts> {
  // The map doesn't keep its order once an adoption has removed a material.
  @materials
    .map((_, material) => (material.first_position, material.counts(@timeline)))
    .sorted_by(((position, _)) => position)
    .map(((_, counts)) => counts)
}

fn Assay.measure_trial(edit self, level: Str, name: Str, value: Amount) fails Refusal {
  claim succeeds == (old self).can_trial(level, name)
  claim if succeeds { @has_added_trial(old self, level, name, value) }

  check_legible(name)
  _ = @level_named(level)
  position = @timeline.marks.size
  @timeline.record(:sample_or_trial)
  @materials.get_or_insert(material_key(level, name), Material {
    level,
    name,
    first_position: position,
  }).trials.push(Trial { value, position })
}

spec fn Assay.can_trial(self, level: Str, name: Str) -> Bool {
  names.is_legible(name) and @has_level(level)
}

// The trial joins its own material at the newest position. It changes no status and no sample,
// corrects no failure and joins no pattern.
spec fn Assay.has_added_trial(self, before: Assay, level: Str, name: Str, value: Amount) -> Bool {
  key = material_key(level, name)
  trial = Trial { value, position: before.timeline.marks.size }

  identical(self, Assay { ..before, materials: @materials, timeline: @timeline })
    and @keeps_other_materials(before, key)
    and @unused_trials(level, name) == before.unused_trials(level, name) + [trial]
    and @materials.get(key)?.name == (before.materials.get(key)?.name else name)
    and @has_marked(before, :sample_or_trial)
    and @status() == before.status()
    and @timeline.needs_correction == before.timeline.needs_correction
    and every _, latest in @measurements {
      @expected_standing(latest) == before.expected_standing(latest)
    }
}

fn Assay.adopt(edit self, level_name: Str, name: Str) fails Refusal {
  claim succeeds == (old self).can_adopt(level_name, name)
  claim if succeeds { @has_adopted(old self, level_name, name) }

  check_legible(name)
  level = @level_named(level_name)
  material = @materials.get(material_key(level_name, name)) else fail :too_few_trials(name, 0)
  values = material.counted_values(@timeline)
  prove values == @counted_values(level_name, name)
  if values.size < trials_needed { fail :too_few_trials(material.name, values.size) }

  sd = statistics.sd(values) else fail :sd_too_large(material.name)
  deviation = Deviation.of(sd) else fail :zero_sd(material.name)
  target = Target { mean: statistics.mean(values), sd: deviation }
  @change_target(level, target, :trials(values.size, material.name))
  @materials.swap_remove(material_key(level_name, name))
}

spec fn Assay.can_adopt(self, level: Str, name: Str) -> Bool {
  opaque

  values = @counted_values(level, name)
  names.is_legible(name)
    and @has_level(level)
    and values.size >= 20
    and statistics.sd_is_at_least(values, 1)
    and not statistics.sd_is_at_least(values, Int.max_value() + 1)
}

// An adoption sets a target, and uses up its own material. It leaves the timeline and the chart
// alone, so it changes no status and no sample, corrects no failure and wipes out no pattern.
spec fn Assay.has_adopted(self, before: Assay, level: Str, name: Str) -> Bool {
  key = material_key(level, name)

  identical(self, Assay {
    ..before,
    targets: @targets,
    target_changes: @target_changes,
    materials: @materials,
  })
    and @keeps_other_materials(before, key)
    and not @materials.has(key)
    and @has_target_from_trials(before, level, name)
    and before.has_controls_around(before.counted_trials(level, name))
}

// The level's new target is the mean and SD of the trials that were counted before.
spec fn Assay.has_target_from_trials(self, before: Assay, level: Str, name: Str) -> Bool {
  opaque

  values = before.counted_values(level, name)
  @target_changes.last() is some(change)
    and @has_changed_target(before, level, change.target, change.source)
    and statistics.is_mean_of(values, change.target.mean)
    and statistics.is_sd_of(values, change.target.sd)
    and change.source is :trials(count, spelling)
    and count == values.size
    and before.materials.get(material_key(level, name))?.name == spelling
}

// Accepted controls of every level lie on both sides of each of these trials.
spec fn Assay.has_controls_around(self, used: [Trial]) -> Bool {
  every trial in used {
    every level in 0..@plan.levels.size {
      timeline.is_accepted_before(@timeline.marks, level, trial.position)
        and timeline.is_accepted_after(@timeline.marks, level, trial.position)
    }
  }
}

spec fn Assay.keeps_other_materials(self, before: Assay, key: MaterialKey) -> Bool {
  every other: MaterialKey {
    other == key or @materials.get(other) == before.materials.get(other)
  }
}

spec fn Assay.unused_trials(self, level: Str, name: Str) -> [Trial] {
  material = @materials.get(material_key(level, name)) else return []
  material.trials
}

// Those in whose place a sample would have been released.
spec fn Assay.counted_trials(self, level: Str, name: Str) -> [Trial] {
  @unused_trials(level, name).filter(trial => @timeline.outcome(trial.position) == :released)
}

spec fn Assay.counted_values(self, level: Str, name: Str) -> [Amount] {
  @counted_trials(level, name).map(trial => trial.value)
}
