import ./assay { Event }
import ./helpers { assay_with, high, low, pass_high, pass_low, sample }
import ./rules { Amount, Target }

test "a new assay needs each level, and then nothing" {
  expect next_steps(assay_with([])) == [pass_low, pass_high]
  expect next_steps(assay_with([low()])) == [pass_high]
  expect next_steps(assay_with([low(), high()])).is_empty()
}

test "a warning needs only its own level" {
  expect next_steps(assay_with([low(), high(), low(5.5)])) == [pass_low]
}

test "a waiting result needs the levels that haven't followed it" {
  expect next_steps(assay_with([low(), high(), sample("a"), low()])) == [pass_high]
}

test "a failure needs a correction first, however often the control was repeated" {
  expect next_steps(assay_with([low(), high(), sample("a"), low(9), low(), high(), sample("b")]))
    == [:correct, pass_low, pass_high, :rerun(["a", "b"]), pass_low, pass_high]
}

// An assay whose levels are named 0, 1 and so on. Each has a mean of 0 and an SD of 1.
fn with_levels(count: Int, events: [Event]) -> Assay {
  var text = "assay glucose\nwarn 1-2s\nreject 1-3s 2-2s R-4s 4x\n"
  for level in 0..count { text.add("level {level} mean 0 sd 1\n") }
  assay_with(events, text)
}

fn good_round(count: Size) -> List<Event> {
  List.filled_by(count, level => Event.control("{level}", 0))
}

fn pass_round(count: Size) -> List<Step> {
  List.filled_by(count, level => Step.pass_control("{level}"))
}

test "however many levels there are, each is due until it has been passed" {
  count = each(1..6)
  passed = each(0..count + 1)
  start = if each(false, true) { good_round(count) + [sample("a")] } else { List<Event>() }
  expect next_steps(with_levels(count, start + good_round(passed))) == pass_round(count)[passed..]
}

test "a warning on any level needs just that level" {
  count = each(1..6)
  level = "{each(0..count)}"
  expect next_steps(with_levels(count, good_round(count) + [:control(level, 2.5)]))
    == [:pass_control(level)]
}

test "a rerun needs every level on both sides of it" {
  count = each(1..6)
  expect next_steps(with_levels(count, good_round(count) + [sample("a"), :control("0", 9)]))
    == [Step.correct] + pass_round(count) + [Step.rerun(["a"])] + pass_round(count)
}

type LevelCount = Int where 1 <= it <= 4

// A number picks a level, one of three lots that may be used again, or a waiting sample.
type Action =
  | good_round
  | good(u8)
  | warning(u8)
  | failure(u8)
  | measure
  | recalibrate
  | new_lot
  | lot(u8)
  | trial(u8)
  | adopt(u8)
  | supply(u8)
  | flag(u8)

fn events_for(action: Action, name: Str, count: LevelCount, subject: Assay) -> List<Event> {
  match action {
    :good_round => good_round(count)
    :good(level) => [:control("{level % count}", 0)]
    :warning(level) => [:control("{level % count}", 2.5)]
    :failure(level) => [:control("{level % count}", 10)]
    :measure => [sample(name)]
    :recalibrate => [:recalibration]
    :new_lot => [:lot_change(name)]
    :lot(number) => [:lot_change("L{number % 3}")]
    :trial(level) => [:trial("{level % count}", name, 1)]
    :adopt(level) => {
      measured = List.filled_by(20, at => Event.trial("{level % count}", name, Amount(at % 3 - 1)))
      measured + good_round(count) + [Event.adoption("{level % count}", name)]
    }
    :supply(level) => [:supplied_target("{level % count}", Target { mean: 1, sd: 2 })]
    :flag(number) => {
      waiting = subject.lists().waiting
      if waiting.is_empty() { return [] }
      [:flag(waiting[Int(number) % waiting.size].name, "clot")]
    }
  }
}

fn followed(start: Assay, steps: [Step], by_recalibrating: Bool) -> Assay {
  var subject = start
  for step in steps {
    match step {
      :correct if by_recalibrating => subject.record(:recalibration)
      :correct => {
        if subject.lot is none { subject.record(:lot_change("in use")) }
        subject.record(:lot_change("unused"))
      }
      :pass_control(level) =>
        subject.record(:control(level, subject.target(level)?.mean else panic("it's a level")))
      :rerun(names) => for name in names { subject.record(sample(name)) }
    }
  }

  subject
}

test "from anywhere, following the steps releases every sample" (
  count: LevelCount,
  actions: List<Action>,
) {
  var start = with_levels(count, [])
  for index, action in actions {
    for event in events_for(action, "{index}", count, start) {
      start.record(event) catch refusal { expect refusal is :same_lot(_) | :too_few_trials(_, _) }
    }
  }

  end = followed(start, next_steps(start), by_recalibrating: each(true, false))
  expect end.status() == :trusted
  expect end.lists().released.size == actions.count(action => action == :measure)
  expect next_steps(end).is_empty()
}
