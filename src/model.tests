// Compares the library with a slow model that's written from the rules in README.md. The model
// keeps no state, and answers each question by searching the whole history.
import random
import ./lab { Lab }
import ./lines { LineError }
import ./log_file
import ./plan_file
import ./report

fn plan_text(levels: Int) -> Text {
  var text = "assay a\nwarn 1-2s 3T 2of3-1s\nreject 1-3s 2-2s R-4s 5x\n"
  for level in 0..levels {
    text.add("level {level} mean {100 * (level + 1)} sd {2 * (level + 1)}\n")
  }

  text
}

// `halves` is the distance from the target, in halves of an SD. A change with no lot is a
// recalibration.
type Entry =
  | control(level: Int, halves: Int, broken: List<Text>)
  | sample(name: Text)
  | change(lot: Text?)

fn is_failure(entry: Entry) -> Bool {
  entry is :control(_, _, broken) and broken.any(rule => rule is "1-3s" | "2-2s" | "R-4s" | "5x")
}

fn is_accepted(entry: Entry, level: Int) -> Bool {
  entry is :control(measured, _, broken) and measured == level and broken.is_empty()
}

fn is_break(entry: Entry) -> Bool { entry is :change(_) or is_failure(entry) }

fn since_last(history: [Entry], is_wanted: fn(Entry) -> Bool) -> [Entry] {
  history[(history.find_last_where(is_wanted) else -1) + 1..]
}

// The lot that was in use at this position. Before any is named, it's the first that is.
fn lot_at(history: [Entry], position: Int) -> Text? {
  if lot_in_use(history[..position]) is some(lot) { return lot.upper_ascii() }

  for entry in history {
    if entry is :change(some(lot)) { return lot.upper_ascii() }
  }

  none
}

fn is_on_failed_lot(history: [Entry]) -> Bool {
  for at, entry in reverse history {
    if entry is :change(none) { return false }
    if is_failure(entry) and lot_at(history, at) == lot_at(history, history.size) { return true }
  }

  false
}

// What has happened since the rules last started afresh, at the first correction after a failure.
fn since_correction(history: [Entry]) -> [Entry] {
  for failure, entry in reverse history {
    if not is_failure(entry) { continue }

    for at in failure..history.size {
      if history[at] is :change(_) and not is_on_failed_lot(history[..at + 1]) {
        return history[at + 1..]
      }
    }
  }

  history
}

fn ends_out(series: [Int], count: Int, window: Int, halves: Int) -> Bool {
  [1, -1].any(
    sign => series[series.size - 1] * sign > halves
      and series.last_items(window).count(value => value * sign > halves) >= count
  )
}

fn broken_by(history: [Entry], levels: Int, level: Int, halves: Int) -> List<Text> {
  var both = List<Int>(), own = List<Int>()
  for entry in since_correction(history) {
    :control(measured, value, _) = entry else continue
    both.push(value)
    if measured == level { own.push(value) }
  }

  both.push(halves)
  own.push(halves)

  var broken = List<Text>()
  if halves.abs() > 4 { broken.push("1-2s") }
  if own.last_items(3) is [a, b, c] and (a < b < c or a > b > c) { broken.push("3T") }
  if ends_out(both, 2, 3, 2) or ends_out(own, 2, 3, 2) { broken.push("2of3-1s") }
  if halves.abs() > 6 { broken.push("1-3s") }
  if ends_out(both, 2, 2, 4) or ends_out(own, 2, 2, 4) { broken.push("2-2s") }
  if both.last_items(max(levels, 2))
      .any(other => min(other, halves) < -4 and max(other, halves) > 4) {
    broken.push("R-4s")
  }

  if ends_out(both, 5, 5, 0) or ends_out(own, 5, 5, 0) { broken.push("5x") }
  broken
}

fn numbers_below(count: Int) -> List<Int> { List.filled_by(count, number => number) }

fn status(history: [Entry], levels: Int) -> Text {
  if is_on_failed_lot(history) { return "stopped" }

  run = since_last(history, is_break)
  if not numbers_below(levels).all(level => run.any(entry => is_accepted(entry, level))) {
    return "stopped"
  }

  if ends_accepted(run, levels) { "trusted" } else { "warned" }
}

fn ends_accepted(run: [Entry], levels: Int) -> Bool {
  numbers_below(levels).all(level => {
    latest = run.last_where(entry => entry is :control(measured, _, _) and measured == level)
    latest is some(entry) and is_accepted(entry, level)
  })
}

fn list_of(history: [Entry], levels: Int, position: Int) -> Text {
  if status(history[..position], levels) == "stopped" { return "rerun" }

  for end in position + 1..history.size {
    if is_break(history[end]) { return "rerun" }
    if ends_accepted(history[position..end + 1], levels) { return "released" }
  }

  "waiting"
}

// A sample's value is the position at which it was measured, so a stale one would be noticed.
fn listed(history: [Entry], levels: Int, list: Str) -> List<(Text, Text)> {
  var latest = Map<Text, Int>()
  for position, entry in history {
    if entry is :sample(name) { latest[name] = position }
  }

  latest.filter((_, at) => list_of(history, levels, at) == list).map((name, at) => (name, "{at}"))
}

fn lot_in_use(history: [Entry]) -> Text? {
  for entry in reverse history {
    if entry is :change(some(lot)) { return lot }
  }

  none
}

// Says why the entry has to be refused, if it does.
fn refusal(history: [Entry], levels: Int, entry: Entry) -> Text? {
  if entry is :change(some(lot)) and lot_in_use(history)?.upper_ascii() == lot.upper_ascii() {
    return "same lot"
  }

  :sample(_) = entry else return none
  list = list_of(history, levels, try history.find_last_where(past => past == entry))
  if list == "rerun" { none } else { "already {list}" }
}

// Most controls are good and most failures are soon corrected, or little would ever be released.
fn next_entry(edit rng: random.Rng, history: [Entry], levels: Int) -> Entry {
  if rng.below(if is_on_failed_lot(history) { 4 } else { 20 }) == 0 {
    letter = if rng.below(2) == 0 { "L" } else { "l" }
    return :change(if rng.below(3) == 0 { none } else { "{letter}{rng.below(3)}" })
  }

  // This name may be that of a sample in any list.
  if rng.below(12) == 0 { return :sample("S{rng.below(history.size + 1)}") }
  if rng.below(10) == 0 and listed(history, levels, "rerun").first() is some((name, _)) {
    return :sample(name)
  }

  if rng.below(4) == 0 { return :sample("S{history.size}") }

  level = rng.below(levels)
  halves = if rng.below(4) == 0 { rng.below(15) - 7 } else { rng.below(5) - 2 }
  :control(level, halves, broken_by(history, levels, level, halves))
}

fn log_line(entry: Entry, position: Int) -> Text {
  match entry {
    :control(level, halves, _) => "control a {level} {(100 + halves) * (level + 1)}"
    :sample(name) => "sample a {name} {position}"
    :change(none) => "recalibrate a"
    :change(some(lot)) => "lot a {lot}"
  }
}

// The words of each row in one section of a report.
fn rows_under(printed: Str, title: Str) -> List<List<Str>> {
  var rows = List<List<Str>>(), is_inside = false
  for line in printed.lines() {
    if not line.starts_with("    ") {
      is_inside = line == "  {title}"
    } else if is_inside {
      rows.push(line.words().list())
    }
  }

  rows
}

// What the report should say of each failed control, or else of each one that drew a warning.
fn control_rows(history: [Entry], has_failed: Bool) -> List<Text> {
  var rows = List<Text>()
  for index, entry in history.filter(past => past is :control(_, _, _)) {
    :control(level, halves, broken) = entry else continue
    if broken.is_empty() or is_failure(entry) != has_failed { continue }

    value = (100 + halves) * (level + 1)
    distance = "{if halves < 0 { "-" } else { "+" }}{(F64(halves.abs()) / 2.0).to_fixed(2)}"
    rows.push("control {index + 1} {level} {value} {distance} SD broke {broken.join(", ")}")
  }

  rows
}

fn check_report(printed: Str, history: [Entry], levels: Int) {
  lot = if lot_in_use(history) is some(name) { " (lot {name})" } else { "" }
  expect printed.lines()[0] == "a{lot}: {status(history, levels)}"
  for (title, list) in [
    ("Released", "released"),
    ("Waiting", "waiting"),
    ("To be rerun", "rerun"),
  ] {
    expect rows_under(printed, title).map(row => row[..2].join(" "))
      == listed(history, levels, list).map(((name, value)) => "{name} {value}")
  }

  for (title, has_failed) in [("Failed controls", true), ("Warnings", false)] {
    expect rows_under(printed, title).map(row => row.join(" ")) == control_rows(history, has_failed)
  }
}

// Compares the two after each event, and returns the rules, statuses, lists and refusals that came
// up.
fn compare(seed: u64, levels: Int) -> Set<Text> {
  var rng = random.new(seed), history = List<Entry>(), seen = Set<Text>()
  var bench = Lab.new(plan_file.parse(plan_text(levels)))
  while history.size < 60 {
    entry = next_entry(edit rng, history, levels)
    line = log_line(entry, history.size)
    if refusal(history, levels, entry) is some(reason) {
      expect log_file.replay(edit bench, line) fails LineError { .. }
      seen.add(reason)
    } else {
      log_file.replay(edit bench, line)
      history.push(entry)
    }

    actual = bench.assays["a"]
    expect actual.lot == lot_in_use(history)
    expect actual.status().name == status(history, levels)
    seen.add(status(history, levels))
    if entry is :control(_, _, broken) {
      expect actual.controls[actual.controls.size - 1].judgment.broken.map(rule => rule.name)
        == broken
      seen.extend(broken)
    }

    lists = actual.lists()
    for (list, samples) in [
      ("released", lists.released),
      ("waiting", lists.waiting),
      ("rerun", lists.rerun),
    ] {
      expect samples.map(sample => (sample.name, sample.value)) == listed(history, levels, list)
      if not samples.is_empty() { seen.add(list) }
    }
  }

  check_report(report.render(bench), history, levels)
  seen
}

test "the library agrees with the model" (seed: u64) { _ = compare(seed, each(1..5)) }

test "the model's logs reach all 7 rules, 3 statuses, 3 lists and 3 refusals" {
  levels = each(1..5)
  var seen = Set<Text>()
  for seed in 0..100 { seen.add_all(compare(u64(seed), levels)) }
  expect seen.size == 7 + 3 + 3 + 3
}
