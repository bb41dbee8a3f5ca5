// Why an assay refuses an event, and how that's worded.
part of assay

pub type Refusal =
  | unknown_level(Text)
  | same_lot(Text)
  | already_measured(Text)
  | too_few_trials(material: Text, counted: Int)
  | zero_sd(material: Text)
  | sd_too_large(material: Text)
  | unknown_sample(Text)
  | already_released(Text)
  | illegible_name(NameProblem)

pub Refusal is Shown {
  fn text(self) -> Text {
    on_one_line(match self {
      :unknown_level(level) => "the assay has no control level named {level}"
      :same_lot(lot) => "lot {lot} is already in use"
      :already_measured(name) =>
        "sample {name} isn't due for a rerun, so a second measurement needs a name of its own"
      :too_few_trials(material, counted) => {
        noun = if counted == 1 { "trial" } else { "trials" }
        "material {material} has {counted} counted {noun}, and needs {trials_needed}"
      }
      :zero_sd(material) => "the SD of material {material}'s counted trials rounds to 0"
      :sd_too_large(material) =>
        "the SD of material {material}'s counted trials is too large for a plan"
      :unknown_sample(name) => "the assay hasn't measured a sample named {name}"
      :already_released(name) => "sample {name} is already released, and a release is final"
      :illegible_name(problem) => problem.text()
    })
  }
}

fn check_legible(name: Str) fails Refusal {
  if names.problem_with(name) is some(problem) { fail :illegible_name(problem) }
}
