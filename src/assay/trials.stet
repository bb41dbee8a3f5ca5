// Measurements of new control material. Each takes a place on the timeline as a sample does, and
// its standing there says whether it's counted, waiting or lost.
part of assay

const trials_needed = 20

pub data Trial { value: Amount, position: Size }

// Two materials are the same if their keys are equal.
pub data MaterialKey { level: Text, material: Text }

fn key_of(level: Str, material: Str) -> MaterialKey {
  MaterialKey { level, material: unicode.name_key(material) }
}

// A material's trials that aren't used up. It has the spelling and the position of the first.
pub data Material { level: Text, name: Text, first_position: Size, trials: List<Trial> = [] }

pub data TrialCounts { level: Text, material: Text, counted: Int, waiting: Int, lost: Int }

fn Material.counted_values(self, history: Timeline) -> List<Amount> {
  @trials.filter(trial => history.standing(trial.position) == :released).map(trial => trial.value)
}

fn Material.counts(self, history: Timeline) -> TrialCounts {
  TrialCounts {
    level: @level,
    material: @name,
    counted: @trials.count(trial => history.standing(trial.position) == :released),
    waiting: @trials.count(trial => history.standing(trial.position) == :waiting),
    lost: @trials.count(trial => history.standing(trial.position) is :rerun(_)),
  }
}

// Returns a row for each material with trials that aren't used up, ordered by the first of those.
pub fn Assay.trials(self) -> List<TrialCounts> {
  // The map doesn't keep its order once an adoption has removed a material.
  @materials
    .map((_, material) => (material.first_position, material.counts(@timeline)))
    .sorted_by(((position, _)) => position)
    .map(((_, counts)) => counts)
}

fn Assay.measure_trial(edit self, level: Str, name: Str, value: Amount) fails Refusal {
  proved require names.is_legible(name)

  claim if succeeds { @has_added(old self, level, name, value) }
  claim every key: MaterialKey {
    key == key_of(level, name) or @materials.get(key) == (old @materials).get(key)
  }

  claim @status() == (old self).status()
  claim every other: Text { @sample(other) == (old self).sample(other) }

  _ = @level_named(level)
  position = @timeline.marks.size
  @timeline.record(:sample)
  @materials.get_or_insert(key_of(level, name), Material {
    level,
    name,
    first_position: position,
  }).trials.push(Trial { value, position })
}

fn Assay.adopt(edit self, level_name: Str, name: Str) fails Refusal {
  claim fails == not (old self).can_adopt(level_name, name)
  claim if succeeds {
    @has_adopted(old self, level_name, name) and not @materials.has(key_of(level_name, name))
  }

  claim every key: MaterialKey {
    key == key_of(level_name, name) or @materials.get(key) == (old @materials).get(key)
  }

  level = @level_named(level_name)
  material = @materials.get(key_of(level_name, name)) else fail :too_few_trials(name, 0)
  values = material.counted_values(@timeline)
  prove values == @counted_values(level_name, name)
  if values.size < trials_needed { fail :too_few_trials(material.name, values.size) }

  sd = statistics.sd(values) else fail :sd_too_large(material.name)
  deviation = Deviation.of(sd) else fail :zero_sd(material.name)
  target = Target { mean: statistics.mean(values), sd: deviation }
  @change_target(level, target, :trials(values.size, material.name))
  @materials.swap_remove(key_of(level_name, name))
}

spec fn Assay.unused_trials(self, level: Str, name: Str) -> [Trial] {
  material = @materials.get(key_of(level, name)) else return []
  material.trials
}

spec fn Assay.has_added(self, before: Assay, level: Str, name: Str, value: Amount) -> Bool {
  opaque

  @unused_trials(level, name)
    == before.unused_trials(level, name) + [Trial { value, position: before.timeline.marks.size }]
}

// Those in whose place a sample would have been released.
spec fn Assay.counted_trials(self, level: Str, name: Str) -> [Trial] {
  @unused_trials(level, name).filter(trial => @timeline.standing(trial.position) == :released)
}

spec fn Assay.counted_values(self, level: Str, name: Str) -> [Amount] {
  @counted_trials(level, name).map(trial => trial.value)
}

spec fn Assay.can_adopt(self, level: Str, name: Str) -> Bool {
  opaque

  values = @counted_values(level, name)
  @has_level(level)
    and values.size >= 20
    and statistics.sd_is_at_least(values, 1)
    and not statistics.sd_is_at_least(values, Int.max_value() + 1)
}

// The level's new target is the mean and SD of the trials that were counted before.
spec fn Assay.has_adopted(self, before: Assay, level: Str, name: Str) -> Bool {
  opaque

  values = before.counted_values(level, name)
  @target_changes.last() is some(change)
    and @has_changed(before.target_changes, level, change.target, change.source)
    and statistics.is_mean_of(values, change.target.mean)
    and statistics.is_sd_of(values, change.target.sd)
    and change.source is :trials(count, spelling)
    and count == values.size
    and before.materials.get(key_of(level, name))?.name == spelling
}
