import ./assay { Event }
import ./helpers { high, low, replay, sample }

const pass_low: Step = :pass_control("low")
const pass_high: Step = :pass_control("high")

test "a new assay needs each level, and then nothing" {
  expect next_steps(replay([])) == [pass_low, pass_high]
  expect next_steps(replay([low()])) == [pass_high]
  expect next_steps(replay([low(), high()])).is_empty()
}

test "a warning needs only its own level" {
  expect next_steps(replay([low(), high(), low(5.5)])) == [pass_low]
}

test "a waiting result needs the levels that haven't followed it" {
  expect next_steps(replay([low(), high(), sample("a"), low()])) == [pass_high]
}

test "a failure needs a correction first, however often the control was repeated" {
  expect next_steps(replay([low(), high(), sample("a"), low(9), low(), high(), sample("b")]))
    == [:correct, pass_low, pass_high, :rerun(["a", "b"]), pass_low, pass_high]
}

type Action = good_round | good_low | good_high | warning | failure | measure | recalibrate

fn events_for(action: Action, name: Str) -> List<Event> {
  match action {
    :good_round => [low(), high()]
    :good_low => [low()]
    :good_high => [high()]
    :warning => [low(5.5)]
    :failure => [high(20)]
    :measure => [sample(name)]
    :recalibrate => [:recalibration]
  }
}

test "from anywhere, following the steps releases every sample" (actions: List<Action>) {
  var glucose = replay([])
  for index, action in actions {
    for event in events_for(action, "{index}") { glucose.record(event) }
  }

  for step in next_steps(glucose) {
    match step {
      :correct => glucose.record(:recalibration)
      :pass_control(level) => glucose.record(if level == "low" { low() } else { high() })
      :rerun(names) => for name in names { glucose.record(sample(name)) }
    }
  }

  expect glucose.status() == :trusted
  expect glucose.lists().released.size == actions.count(action => action == :measure)
  expect next_steps(glucose).is_empty()
}
