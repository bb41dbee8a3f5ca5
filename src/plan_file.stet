// Reads the lab's plans from a file such as:
//
//     assay glucose
//       level low mean 5.0 sd 0.2
//       warn 1-2s
//       reject 1-3s 2-2s 10x
import ./lines { Line, LineError }
import ./notation
import ./plan { Level, Plan }
import ./rules { Rule, Severity }

// An assay whose lines are still being read.
type Draft { line_number: Int, levels: List<Level> = [], rules: List<Rule> = [] }

pub fn parse(file: [u8]) -> List<Plan> fails LineError {
  var drafts = Map<Text, Draft>()
  lines.each_line(file, line => {
    if line.words is ["assay", name] {
      if drafts.has(name) { fail line.error("there's already an assay named {name}") }
      drafts[name] = Draft { line_number: line.number }
    } else if drafts.is_empty() {
      fail line.error("expected: assay NAME")
    } else {
      drafts.value_at(drafts.size - 1).add(line)
    }
  })

  if drafts.is_empty() {
    fail LineError { number: 1, message: "expected: assay NAME" }
  }

  drafts.map((name, draft) => Plan.new(name, draft.levels, draft.rules) catch problem {
    fail LineError { number: draft.line_number, message: problem.text() }
  })
}

fn Draft.add(edit self, line: Line) {
  match line.words {
    ["level", name, "mean", mean, "sd", sd] =>
      @levels.push(Level { name, target: line.target(mean, sd) })
    ["warn", _, ..] => @add_rules(:warn, line)
    ["reject", _, ..] => @add_rules(:reject, line)
    ["assay", ..] => fail line.error("expected: assay NAME")
    ["level", ..] => fail line.error("expected: level NAME mean NUMBER sd NUMBER")
    else => fail line.error("expected assay, level, warn RULE... or reject RULE...")
  }
}

fn Draft.add_rules(edit self, severity: Severity, line: Line) {
  for name in line.words[1..] {
    pattern = notation.parse_pattern(name)
      else fail line.error("{name} isn't a rule such as 1-3s, 2of3-2s, R-4s, 10x or 7T")
    @rules.push(Rule { name, severity, pattern })
  }
}
