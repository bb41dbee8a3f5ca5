// Tries names through each way into the library: files, plans that are built in code, and events.
import ./assay { Event, Sample }
import ./helpers { high, low, story_log, story_plan }
import ./lab { Lab, RepeatedAssay }
import ./log_file
import ./plan { Level, Plan }
import ./plan_file
import ./report
import ./rules { Rule, Target }

const in_parts = "Re\u{301}my"
const whole = "R\u{e9}my"

fn spelled() -> Str { each(in_parts, whole) }

fn lab_after(story: Str) -> Lab {
  var bench = Lab.new(plan_file.parse(story_plan))
  log_file.replay(edit bench, story_log(story))
  bench
}

test "a sample that a log measured is flagged and rerun by events, however it's spelled" {
  var bench = lab_after("good, {spelled()} 5.4")
  for event in [Event.flag(spelled(), "clot"), Event.sample(spelled(), "6.1"), low(), high()] {
    bench.record("glucose", event)
  }

  expect report.render(bench) == "glucose: trusted\n  Released\n    {whole}  6.1\n"
  expect bench.assays["glucose"].sample(spelled())
    == Sample { name: whole, value: "6.1", standing: :released }
}

test "a sample that an event measured is flagged and rerun by a log, however it's spelled" {
  var bench = Lab.new(plan_file.parse(story_plan))
  for event in [low(), high(), Event.sample(spelled(), "5.4")] { bench.record("glucose", event) }
  log_file.replay(edit bench, story_log("flag {spelled()} clot, {spelled()} 6.1, good"))
  expect report.render(bench) == "glucose: trusted\n  Released\n    {whole}  6.1\n"
}

const unit = Target { mean: 0, sd: 1 }

fn built_plan(name: Str, levels: [Text]) -> Plan {
  rule = Rule { name: "7T", severity: :reject, pattern: :trend(7) }
  Plan.new(name, levels.map(level => Level { name: level, target: unit }), [rule])
}

test "an assay and a level take an event, however they and the plan spell their names" {
  (name, level) = (spelled(), spelled())
  read = plan_file.parse("assay {name}\nlevel {level} mean 0 sd 1\nreject 7T")[0]
  var bench = Lab.new([each(read, built_plan(name, [level]))])
  bench.record(spelled(), :control(spelled(), 0))
  expect report.render(bench) == "{whole}: trusted\n"
  expect bench.assays[whole].target(spelled()) == unit
}

test "two spellings don't make two levels or two assays" {
  expect built_plan("a", [whole, in_parts]) fails :repeated_level(_)
  expect Lab.new([built_plan(whole, ["x"]), built_plan(in_parts, ["x"])]) fails RepeatedAssay { .. }
}

test "case, spaces and the accent itself still tell samples apart" {
  var bench = lab_after("good, {whole}")
  bench.record("glucose", :sample(each("re\u{301}my", "{in_parts} ", "Remy", "Re\u{300}my"), "1"))
  expect bench.assays["glucose"].lists().waiting.size == 2
}

test "an event's value and reason keep their own spelling" {
  var bench = lab_after("good")
  bench.record("glucose", :sample("S1", in_parts))
  bench.record("glucose", :flag("S1", in_parts))
  expect bench.assays["glucose"].sample("S1")
    == Sample { name: "S1", value: in_parts, standing: :rerun(:flagged(in_parts)) }
}
