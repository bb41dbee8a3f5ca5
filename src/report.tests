import ./assay { Event }
import ./helpers { high, lab_after_log, lab_with, low }
import ./plan { Level, Plan }
import ./plan_file
import ./rules { Rule }

const one_level = "assay a\nlevel low mean 0 sd 1\nreject 1-3s\n"

test "one very long value doesn't stretch the other rows" {
  printed = render(lab_after_log(one_level, "sample a S1 {"ACGT".repeat(50)}\nsample a S2 7"))
  expect printed.lines()[2..4] == [
    "    S1  {"ACGT".repeat(50)}  measured while the assay was stopped",
    "    S2  7  measured while the assay was stopped",
  ]
}

test "a long word in any column costs the report little more than its own size" {
  long = "x".repeat(each(1_000, 10_000))
  plan_text = one_level + "level {long} mean 0 sd 1"
  var log = "control a {long} 0\ncontrol a low 0\n"
  for number in 0..100 { log.add("sample a S{number} 1\n") }

  // These leave the samples waiting, released and to be rerun.
  ending = each("", "control a {long} 0\ncontrol a low 0\n", "control a low 9\n".repeat(100))
  extra = each("sample a {long} 1\n", "sample a T {long}\n", "control a {long} 9\n")
  expect render(lab_after_log(plan_text, log + extra + ending)).size
    <= render(lab_after_log(plan_text, log + ending)).size + 10 * long.size
}

test "with no warning rule, what the first of two high controls released stays released" {
  log = "control a low 0\nsample a S1 7\ncontrol a low 2.5\ncontrol a low 2.5"
  expect render(lab_after_log(one_level + "reject 2-2s", log)).lines()[..3]
    == ["a: stopped", "  Released", "    S1  7"]
}

test "every step is printed, with every sample that's to be rerun" {
  levels = List.filled_by(each(1..6), number => "L{number}")
  samples = List.filled_by(each(1, 3, 200), number => "S{number}")
  plan_text = "assay a\nreject 1-3s\n" + levels.map(name => "level {name} mean 0 sd 1").join("\n")
  log = "control a L0 9\n" + samples.map(name => "sample a {name} 1").join("\n")

  round = levels.map(name => "Pass the {name} control with no warning.")
  var expected: List<Text> = [
    "Recalibrate, or name the lot in use and then change it. Repeating the control isn't enough.",
  ]
  expected += round + ["Rerun {samples.join(", ")}."] + round

  (_, printed) = render(lab_after_log(plan_text, log)).cut_text("  Next steps\n")
  expect printed == List.filled_by(expected.size, at => "    {at + 1}. {expected[at]}\n").join("")
}

const letters: Text = "x".repeat(80)
const forged_row: Text = "{letters}\nS7  1.0"

test "a line break in a long value adds no row, and the value itself is kept" {
  bench = lab_with([low(), high(), :sample("S1", forged_row), low(), high()])
  expect render(bench) == "glucose: trusted\n  Released\n    S1  {letters}\u{fffd}S7  1.0\n"
  expect bench.assays["glucose"].sample("S1")?.value == forged_row
}

test "a line break in a flag's long reason adds no row" {
  bench = lab_with([low(), high(), :sample("S1", "5.4"), :flag("S1", forged_row)])
  expect render(bench).lines()[1..4]
    == ["  To be rerun", "    S1  5.4  flagged: {letters}\u{fffd}S7  1.0", "  Next steps"]
}

test "a direction mark in a value is left out, and a tab shows as U+FFFD" {
  bench = lab_with([low(), high(), :sample("S1", "a\u{200e}b\tc")])
  expect render(bench).lines()[2] == "    S1  ab\u{fffd}c"
}

test "a line break in an assay's name stays in its heading" {
  read = plan_file.parse(one_level)[0]
  bench = Lab.new([Plan.new(forged_row, read.levels, read.rules)])
  expect render(bench).lines()[..2] == ["{letters}\u{fffd}S7  1.0: stopped", "  Next steps"]
}

// Everything that's printed when a caller gives this text wherever it's accepted: a report with
// every section that can show it, and the messages that repeat it.
fn printed_with(text: Str) -> Text {
  read = plan_file.parse(one_level + "warn 1-2s")[0]
  level = Level { ..read.levels[0], name: text }
  var bench =
    Lab.new([Plan.new(text, [level], read.rules.map(rule => Rule { ..rule, name: text }))])
  good = Event.control(text, 0)
  var events: List<Event> = [:supplied_target(text, level.target), good, :sample("S1", text), good]
  events += [:sample("S2", text), :flag("S2", text), :trial(text, "M", 0)]
  events += [:control(text, 2.5), :control(text, 9)]
  for event in events { bench.record(text, event) }

  var printed = render(bench)
  bench.record("no {text}", good) catch error { printed.add("{error}\n") }
  bench.record(text, :control("no {text}", 0)) catch error { printed.add("{error}\n") }
  _ = Plan.new(text, [level, level], read.rules) catch error { return printed + "{error}\n" }
  panic("two levels can't have one name")
}

const line_breaks = "\n\r\u{b}\u{c}\u{85}\u{2028}\u{2029}"

test "a line break is printed just as U+FFFD would be, wherever it is and in text of any length" {
  before = "x".repeat(each(0, 1, 40, 69, 70, 71, 78, 79, 80, 81, 1_000))
  line_break = "{each(line_breaks.char_list())}"
  count = each(1, 2, 100)
  after = each("", "S7  1.0")
  expect printed_with(before + line_break.repeat(count) + after)
    == printed_with(before + "\u{fffd}".repeat(count) + after)
}

test "no text of a caller's adds a line, or reaches a terminal unsafely" (text: Text, padding: u8) {
  printed = printed_with(text + "x".repeat(Int(padding)))
  expect printed.count("\n") == printed_with("x").count("\n")
  expect printed.chars.all(char => char == '\n' or not char.is_unsafe_to_print())
}
