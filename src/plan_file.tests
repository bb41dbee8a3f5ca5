import ./rules { Shift, Target }

fn problem(file: Str) -> Text {
  _ = parse(file) catch error { return error.text() }
  "none"
}

const level = "level low mean 5 sd 0.2\n"

test "each assay gets its own levels and rules" {
  plans = parse(
    "assay a\n{level}warn 1-2s\nreject 1-3s 10x\nassay b\nreject 7T\n"
      + "level x mean -1 sd 1\nlevel y mean 2 sd 1"
  )
  expect plans.map(each_plan => each_plan.name) == ["a", "b"]
  expect plans[0].levels == [Level { name: "low", target: Target { mean: 5, sd: 0.2 } }]
  expect plans[0].rules.map(rule => "{rule.severity.name} {rule.name}")
    == ["warn 1-2s", "reject 1-3s", "reject 10x"]
  expect plans[1].levels.map(each_level => each_level.name) == ["x", "y"]
  expect plans[1].rules == [Rule { name: "7T", severity: :reject, pattern: :trend(7) }]
}

type PlanLine = next_assay | new_level(Target) | new_rules(Severity, extra: u8)

// Adds a line of rules to the file, each with a length of its own, and returns what it should mean.
fn write_rules(edit file: Text, severity: Severity, count: Int) -> List<Rule> {
  var written = List<Rule>()
  file.add(severity.name)
  for _ in 0..count {
    length = file.size + 1
    pattern = rules.Pattern.shift(Shift { count: length, window: length, limit: 0 })
    written.push(Rule { name: "{length}x", severity, pattern })
    file.add(" {length}x")
  }

  file.add("\n")
  written
}

fn write_level(edit file: Text, target: Target) -> Level {
  name = "L{file.size}"
  file.add("level {name} mean {target.mean} sd {target.sd}\n")
  Level { name, target }
}

test "every level and rule is read as written, in any order and number of lines" (
  plan_lines: List<PlanLine>,
) {
  var file = "", expected = List<Plan>()
  for own_lines in plan_lines.split_where(line => line == :next_assay) {
    name = "A{expected.size}"
    file.add("assay {name}\n")

    var levels = List<Level>(), lab_rules = write_rules(edit file, :reject, 1)
    for line in own_lines {
      if line is :new_level(target) { levels.push(write_level(edit file, target)) }
      if line is :new_rules(severity, extra) {
        lab_rules.extend(write_rules(edit file, severity, 1 + Int(extra)))
      }
    }

    levels.push(write_level(edit file, Target { mean: 0, sd: 1 }))
    expected.push(Plan.new(name, levels, lab_rules))
  }

  expect parse(file) == expected
}

test "a plan under which nothing could fail is refused" {
  expect problem("assay a\nreject 1-3s") == "line 1: an assay needs at least one control level"
  expect problem("\nassay a\n{level}warn 1-2s")
    == "line 2: an assay needs at least one rejection rule"
}

test "a name can't be used twice" {
  expect problem("assay a\n{level}{level}") == "line 1: the assay has two levels named low"
  expect problem("assay a\nassay a") == "line 2: there's already an assay named a"
}

test "a mistake is reported with its line" {
  expect problem(each("", level)) == "line 1: expected: assay NAME"
  expect problem("assay a\nassay b c") == "line 2: expected: assay NAME"
  expect problem("assay a\nlevel low 5 0.2") == "line 2: expected: level NAME mean NUMBER sd NUMBER"
  expect problem("assay a\nlevel low mean 5 sd {each(0, -1)}") == "line 2: the sd must be above 0"
  expect problem("assay a\nreject 1-3s 13s")
    == "line 2: 13s isn't a rule such as 1-3s, 2of3-2s, R-4s, 10x or 7T"
  expect problem("assay a\n{each("reject", "rejct 1-3s")}")
    == "line 2: expected assay, level, warn RULE... or reject RULE..."
}
