// Measurements of new control material. Each takes a place on the timeline as a sample does, and
// its standing there says whether it's counted, waiting or lost.
import unicode
import ./rules { Amount }
import ./timeline { Timeline }

pub data Trial { value: Amount, position: Size }

// Two materials are the same if their keys are equal.
pub data MaterialKey { level: Text, material: Text }

pub fn key_of(level: Str, material: Str) -> MaterialKey {
  MaterialKey { level, material: unicode.name_key(material) }
}

// A material's trials that aren't used up. It has the spelling and the position of the first.
pub data Material { level: Text, name: Text, first_position: Size, trials: List<Trial> = [] }

pub data TrialCounts { level: Text, material: Text, counted: Int, waiting: Int, lost: Int }

pub fn Material.counted_values(self, history: Timeline) -> List<Amount> {
  @trials.filter(trial => history.standing(trial.position) == :released).map(trial => trial.value)
}

pub fn Material.counts(self, history: Timeline) -> TrialCounts {
  TrialCounts {
    level: @level,
    material: @name,
    counted: @trials.count(trial => history.standing(trial.position) == :released),
    waiting: @trials.count(trial => history.standing(trial.position) == :waiting),
    lost: @trials.count(trial => history.standing(trial.position) is :rerun(_)),
  }
}
