// What has to be done for an assay to be trusted, with all of its results released.
import ./assay { Assay }
import ./timeline { Check }

pub type Step =
  | correct  // Recalibrate, or change the reagent lot.
  | pass_control(level: Text)
  | rerun(samples: List<Text>)

// Returns the steps in the order in which to take them. There are none if all is well.
pub fn next_steps(subject: Assay) -> List<Step> {
  var steps = List<Step>()
  if subject.timeline.needs_correction { steps.push(:correct) }

  lists = subject.lists()
  newest_waiting = lists.waiting.map(sample => subject.measurements[sample.name].position).max()
  for index, level in subject.plan.levels {
    if is_due(subject.timeline.checks[index], newest_waiting) {
      steps.push(:pass_control(level.name))
    }
  }

  if not lists.rerun.is_empty() {
    steps.push(:rerun(lists.rerun.map(sample => sample.name)))
    for level in subject.plan.levels { steps.push(:pass_control(level.name)) }
  }

  steps
}

// A level is due unless its latest control was accepted, and came after every waiting result.
fn is_due(check: Check, newest_waiting: Size?) -> Bool {
  :accepted(position) = check else return true
  newest_waiting is some(waiting) and waiting > position
}
