// Compares the library with a slow model that's written from the rules in README.md. The model
// keeps no state, and answers each question by searching the whole history.
import random
import ./lab { Lab }
import ./log_file
import ./plan_file

const plan_text = """
  assay a
  level 0 mean 100 sd 2
  level 1 mean 200 sd 4
  warn 1-2s 3T 2of3-1s
  reject 1-3s 2-2s R-4s 5x
  """

// `halves` is the distance from the target, in halves of an SD.
type Entry = control(level: Int, halves: Int, broken: List<Text>) | sample(name: Text) | change

fn is_failure(entry: Entry) -> Bool {
  entry is :control(_, _, broken) and broken.any(rule => rule is "1-3s" | "2-2s" | "R-4s" | "5x")
}

fn is_accepted(entry: Entry, level: Int) -> Bool {
  entry is :control(measured, _, broken) and measured == level and broken.is_empty()
}

fn is_break(entry: Entry) -> Bool { entry is :change or is_failure(entry) }

fn since_last(history: [Entry], is_wanted: fn(Entry) -> Bool) -> [Entry] {
  history[(history.find_last_where(is_wanted) else -1) + 1..]
}

fn since_correction(history: [Entry]) -> [Entry] {
  for at, entry in reverse history {
    if entry is :change and since_last(history[..at], past => past is :change).any(is_failure) {
      return history[at + 1..]
    }
  }

  history
}

fn ends_out(series: [Int], count: Int, window: Int, halves: Int) -> Bool {
  [1, -1].any(
    sign => series[series.size - 1] * sign > halves
      and series.last_items(window).count(value => value * sign > halves) >= count
  )
}

fn broken_by(history: [Entry], level: Int, halves: Int) -> List<Text> {
  var both = List<Int>(), own = List<Int>()
  for entry in since_correction(history) {
    :control(measured, value, _) = entry else continue
    both.push(value)
    if measured == level { own.push(value) }
  }

  both.push(halves)
  own.push(halves)

  var broken = List<Text>()
  if halves.abs() > 4 { broken.push("1-2s") }
  if own.last_items(3) is [a, b, c] and (a < b < c or a > b > c) { broken.push("3T") }
  if ends_out(both, 2, 3, 2) or ends_out(own, 2, 3, 2) { broken.push("2of3-1s") }
  if halves.abs() > 6 { broken.push("1-3s") }
  if ends_out(both, 2, 2, 4) or ends_out(own, 2, 2, 4) { broken.push("2-2s") }
  if both.last_items(2) is [a, b] and min(a, b) < -4 and max(a, b) > 4 { broken.push("R-4s") }
  if ends_out(both, 5, 5, 0) or ends_out(own, 5, 5, 0) { broken.push("5x") }
  broken
}

fn status(history: [Entry]) -> Text {
  if since_last(history, entry => entry is :change).any(is_failure) { return "stopped" }

  run = since_last(history, is_break)
  if not [0, 1].all(level => run.any(entry => is_accepted(entry, level))) { return "stopped" }
  if ends_accepted(run) { "trusted" } else { "warned" }
}

fn ends_accepted(run: [Entry]) -> Bool {
  [0, 1].all(level => {
    latest = run.last_where(entry => entry is :control(measured, _, _) and measured == level)
    latest is some(entry) and is_accepted(entry, level)
  })
}

fn list_of(history: [Entry], position: Int) -> Text {
  if status(history[..position]) == "stopped" { return "rerun" }

  for end in position + 1..history.size {
    if is_break(history[end]) { return "rerun" }
    if ends_accepted(history[position..end + 1]) { return "released" }
  }

  "waiting"
}

// A sample's value is the position at which it was measured, so a stale one would be noticed.
fn listed(history: [Entry], list: Str) -> List<(Text, Text)> {
  var latest = Map<Text, Int>()
  for position, entry in history {
    if entry is :sample(name) { latest[name] = position }
  }

  latest.filter((_, at) => list_of(history, at) == list).map((name, at) => (name, "{at}"))
}

// Most controls are good and most failures are soon corrected, or little would ever be released.
fn next_entry(edit rng: random.Rng, history: [Entry]) -> Entry {
  has_failed = since_last(history, entry => entry is :change).any(is_failure)
  if rng.below(if has_failed { 5 } else { 25 }) == 0 { return :change }
  if rng.below(10) == 0 and listed(history, "rerun").first() is some((name, _)) {
    return :sample(name)
  }

  if rng.below(4) == 0 { return :sample("S{history.size}") }

  level = rng.below(2)
  halves = if rng.below(4) == 0 { rng.below(15) - 7 } else { rng.below(5) - 2 }
  :control(level, halves, broken_by(history, level, halves))
}

fn log_line(entry: Entry, position: Int) -> Text {
  match entry {
    :control(level, halves, _) => "control a {level} {(100 + halves) * (level + 1)}"
    :sample(name) => "sample a {name} {position}"
    :change => if position % 2 == 0 { "recalibrate a" } else { "lot a L{position}" }
  }
}

// Compares the two after each event, and returns the rules, statuses and lists that came up.
fn compare(seed: u64) -> Set<Text> {
  var rng = random.new(seed), history = List<Entry>(), seen = Set<Text>()
  var bench = Lab.new(plan_file.parse(plan_text))
  for position in 0..60 {
    entry = next_entry(edit rng, history)
    history.push(entry)
    log_file.replay(edit bench, log_line(entry, position))

    actual = bench.assays["a"]
    expect actual.status().name == status(history)
    seen.add(status(history))
    if entry is :control(_, _, broken) {
      expect actual.controls[actual.controls.size - 1].judgment.broken.map(rule => rule.name)
        == broken
      seen.extend(broken)
    }

    lists = actual.lists()
    for (list, samples) in [
      ("released", lists.released),
      ("waiting", lists.waiting),
      ("rerun", lists.rerun),
    ] {
      expect samples.map(sample => (sample.name, sample.value)) == listed(history, list)
      if not samples.is_empty() { seen.add(list) }
    }
  }

  seen
}

test "the library agrees with the model" (seed: u64) { _ = compare(seed) }

test "the model's logs reach all 7 rules, 3 statuses and 3 lists" {
  var seen = Set<Text>()
  for seed in 0..100 { seen.add_all(compare(u64(seed))) }
  expect seen.size == 7 + 3 + 3
}
