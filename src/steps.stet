// What has to be done for an assay to be trusted, with all of its results released.
import ./assay { Assay }
import ./timeline { Check }

pub type Step =
  // Recalibrate, or change to a reagent lot that hasn't failed. If the assay has no lot named yet,
  // the one in use has to be named before it can be changed.
  | correct
  | pass_control(level: Text)
  | rerun(samples: List<Text>)

// Returns the steps in the order in which to take them. There are none if all is well.
pub fn next_steps(subject: Assay) -> List<Step> {
  // Any correction comes first, then the controls that are due, with the warned levels last, and
  // then any reruns.
  claim result
    == correction(subject)
      + due_controls(subject, subject.plan.levels.size, warned: false)
      + due_controls(subject, subject.plan.levels.size, warned: true)
      + reruns(subject)

  // A lab is told that there's nothing to do only if that's so, and otherwise always has a step.
  claim result.is_empty()
    == (subject.status() == :trusted and every _, latest in subject.measurements {
      subject.expected_standing(latest) == :released
    })

  var steps = List<Step>()
  if subject.timeline.needs_correction { steps.push(:correct) }

  lists = subject.lists()
  newest_waiting = lists.waiting.map(sample => subject.measurements[sample.name].position).max()
  prove every level, check in subject.timeline.checks {
    is_due(check, newest_waiting) == holds_up(subject, level)
  }

  // A good repeat of a warned level could break up a pattern that the other levels would complete.
  var warned = List<Step>()
  for index, level in subject.plan.levels {
    invariant steps == correction(subject) + due_controls(subject, index, warned: false)
    invariant warned == due_controls(subject, index, warned: true)

    check = subject.timeline.checks[index]
    if not is_due(check, newest_waiting) { continue }
    if check is :warned(_) {
      warned.push(:pass_control(level.name))
    } else {
      steps.push(:pass_control(level.name))
    }
  }

  steps.append(warned)
  if not lists.rerun.is_empty() {
    prove subject.measurements.get(lists.rerun[0].name) is some(latest)
      and subject.expected_standing(latest) != :released
    steps.push(:rerun(lists.rerun.map(sample => sample.name)))
    steps.extend(subject.plan.levels.map(level => Step.pass_control(level.name)))
  }

  steps
}

// A level is due unless its latest control was accepted, and came after every waiting result.
fn is_due(check: Check, newest_waiting: Size?) -> Bool {
  :accepted(position) = check else return true
  newest_waiting is some(waiting) and waiting > position
}

spec fn correction(subject: Assay) -> [Step] {
  if subject.timeline.needs_correction { [:correct] } else { [] }
}

// A step for each of the first `count` levels that's holding something up, among either the warned
// levels or the others.
spec fn due_controls(subject: Assay, count: Int, warned: Bool) -> [Step] {
  claim if count <= subject.plan.levels.size {
    result.is_empty() == every index in 0..count {
      not holds_up(subject, index) or is_warned(subject, index) != warned
    }
  }

  level = subject.plan.levels.get(count - 1) else return []
  is_listed = holds_up(subject, count - 1) and is_warned(subject, count - 1) == warned
  due_controls(subject, count - 1, warned)
    + if is_listed { [:pass_control(level.name)] } else { [] }
}

// While a correction is needed, a warning doesn't count, since the correction will clear it.
spec fn is_warned(subject: Assay, level: Int) -> Bool {
  not subject.timeline.needs_correction and timeline.is_under_warning(subject.timeline.marks, level)
}

// The level keeps the assay from being trusted, or a waiting result from being released.
spec fn holds_up(subject: Assay, level: Int) -> Bool {
  some(:accepted(at)) = subject.timeline.checks.get(level) else return true
  any _, latest in subject.measurements {
    latest.flag is none
      and subject.timeline.outcome(latest.position) == :waiting
      and latest.position > at
  }
}

spec fn reruns(subject: Assay) -> [Step] {
  suspects = subject.lists().rerun
  if suspects.is_empty() { return [] }
  [Step.rerun(suspects.map(sample => sample.name))]
    + subject.plan.levels.map(level => Step.pass_control(level.name))
}
