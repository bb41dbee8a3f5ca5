// Compares the library with a slow model that's written from the rules in README.md. The model
// keeps no state, and answers each question by searching the whole history.
import random
import ./assay { Assay }
import ./lab { Lab }
import ./lines { LineError }
import ./log_file
import ./plan_file
import ./report
import ./rules { Amount }
import ./steps { Step, next_steps }

fn plan_text(levels: Int) -> Text {
  var text = "assay a\nwarn 1-2s 3T 2of3-1s\nreject 1-3s 2-2s R-4s 5x\n"
  for level in 0..levels {
    text.add("level {level} mean {100 * (level + 1)} sd {2 * (level + 1)}\n")
  }

  text
}

// The model's amounts are in millionths.
const one = 1_000_000

fn written(amount: Int) -> Text { Amount.units(amount).text().without_trailing_zeros() }

data Aim { mean: Int, sd: Int }

// A control's value, and the target that its level had then.
data Point { value: Int, aim: Aim }

fn Point.offset(self) -> Int { @value - @aim.mean }

// Says whether it's more than this many SD above its mean, or below if `sign` is -1.
fn Point.is_out(self, sign: Int, limit: Int) -> Bool { @offset() * sign > limit * @aim.sd }

fn Point.is_under(self, other: Point) -> Bool {
  @offset() * other.aim.sd < other.offset() * @aim.sd
}

// A change with no lot is a recalibration. Trials come several in a row, so that a short history
// can have enough of them.
type Entry =
  | control(level: Int, point: Point, broken: List<Text>)
  | sample(name: Text)
  | change(lot: Text?)
  | trials(level: Int, material: Text, values: List<Int>)
  | adopt(level: Int, material: Text)
  | supply(level: Int, aim: Aim)
  | flag(name: Text, reason: Text)

// The model has its own words for these, so that it shares nothing with the library.
type Status = trusted | warned | stopped
type Listing = released | waiting | rerun

type Refusal =
  | same_lot
  | too_few_trials
  | no_spread
  | flag_on_no_sample
  | flag_after_release
  | already(Listing)

fn is_failure(entry: Entry) -> Bool {
  entry is :control(_, _, broken) and broken.any(rule => rule is "1-3s" | "2-2s" | "R-4s" | "5x")
}

fn is_accepted(entry: Entry, level: Int) -> Bool {
  entry is :control(measured, _, broken) and measured == level and broken.is_empty()
}

fn is_break(entry: Entry) -> Bool { entry is :change(_) | :supply(_, _) or is_failure(entry) }

fn since_last(history: [Entry], is_wanted: fn(Entry) -> Bool) -> [Entry] {
  history[(history.find_last_where(is_wanted) else -1) + 1..]
}

// The lot that was in use at this position. Before any is named, it's the first that is.
fn lot_at(history: [Entry], position: Int) -> Text? {
  if lot_in_use(history[..position]) is some(lot) { return lot.upper_ascii() }

  for entry in history {
    if entry is :change(some(lot)) { return lot.upper_ascii() }
  }

  none
}

fn is_on_failed_lot(history: [Entry]) -> Bool {
  for at, entry in reverse history {
    if entry is :change(none) { return false }
    if is_failure(entry) and lot_at(history, at) == lot_at(history, history.size) { return true }
  }

  false
}

// What has happened since the rules last started afresh, at the first correction after a failure.
fn since_correction(history: [Entry]) -> [Entry] {
  for failure, entry in reverse history {
    if not is_failure(entry) { continue }

    for at in failure..history.size {
      if history[at] is :change(_) and not is_on_failed_lot(history[..at + 1]) {
        return history[at + 1..]
      }
    }
  }

  history
}

fn ends_out(series: [Point], count: Int, window: Int, limit: Int) -> Bool {
  [1, -1].any(
    sign => series[series.size - 1].is_out(sign, limit)
      and series.last_items(window).count(point => point.is_out(sign, limit)) >= count
  )
}

fn broken_by(history: [Entry], levels: Int, level: Int, point: Point) -> List<Text> {
  var both = List<Point>(), own = List<Point>()
  for entry in since_correction(history) {
    :control(measured, earlier, _) = entry else continue
    both.push(earlier)
    if measured == level { own.push(earlier) }
  }

  both.push(point)
  own.push(point)

  var broken = List<Text>()
  if ends_out(own, 1, 1, 2) { broken.push("1-2s") }
  if own.last_items(3) is [a, b, c]
      and ((a.is_under(b) and b.is_under(c)) or (c.is_under(b) and b.is_under(a))) {
    broken.push("3T")
  }

  if ends_out(both, 2, 3, 1) or ends_out(own, 2, 3, 1) { broken.push("2of3-1s") }
  if ends_out(own, 1, 1, 3) { broken.push("1-3s") }
  if ends_out(both, 2, 2, 2) or ends_out(own, 2, 2, 2) { broken.push("2-2s") }
  if both.last_items(max(levels, 2))
      .any(other => [1, -1].any(sign => point.is_out(sign, 2) and other.is_out(-sign, 2))) {
    broken.push("R-4s")
  }

  if ends_out(both, 5, 5, 0) or ends_out(own, 5, 5, 0) { broken.push("5x") }
  broken
}

fn numbers_below(count: Int) -> List<Int> { List.filled_by(count, number => number) }

fn status(history: [Entry], levels: Int) -> Status {
  if is_on_failed_lot(history) { return :stopped }

  run = since_last(history, is_break)
  if not numbers_below(levels).all(level => run.any(entry => is_accepted(entry, level))) {
    return :stopped
  }

  if ends_accepted(run, levels) { :trusted } else { :warned }
}

fn ends_accepted(run: [Entry], levels: Int) -> Bool {
  numbers_below(levels).all(level => {
    latest = run.last_where(entry => entry is :control(measured, _, _) and measured == level)
    latest is some(entry) and is_accepted(entry, level)
  })
}

fn list_of(history: [Entry], levels: Int, position: Int) -> Listing {
  if status(history[..position], levels) == :stopped { return :rerun }

  for end in position + 1..history.size {
    if is_break(history[end]) { return :rerun }
    if ends_accepted(history[position..end + 1], levels) { return :released }
  }

  :waiting
}

// The reason of the flag that took the sample at this position out of waiting, if one did.
fn flag_on(history: [Entry], levels: Int, position: Int) -> Text? {
  for at in position + 1..history.size {
    if history[at] is :flag(name, reason) and history[position] == :sample(name) {
      return if list_of(history[..at], levels, position) == :waiting { reason } else { none }
    }
  }

  none
}

fn sample_list(history: [Entry], levels: Int, position: Int) -> Listing {
  if flag_on(history, levels, position) is none {
    list_of(history, levels, position)
  } else {
    :rerun
  }
}

fn last_measured(history: [Entry], name: Str) -> Int? {
  history.find_last_where(past => past == :sample(name))
}

// A sample's value is the position at which it was measured, so a stale one would be noticed.
fn listed(history: [Entry], levels: Int, list: Listing) -> List<(Text, Text)> {
  var latest = Map<Text, Int>()
  for position, entry in history {
    if entry is :sample(name) { latest[name] = position }
  }

  latest
    .filter((_, at) => sample_list(history, levels, at) == list)
    .map((name, at) => (name, "{at}"))
}

fn steps_after(history: [Entry], levels: Int) -> List<Step> {
  round = numbers_below(levels).map(level => Step.pass_control("{level}"))
  suspects = listed(history, levels, :rerun).map(((name, _)) => name)
  reruns = if suspects.is_empty() { List<Step>() } else { [Step.rerun(suspects)] + round }
  if is_on_failed_lot(history) { return [Step.correct] + round + reruns }

  waiting = listed(history, levels, :waiting).map(((name, _)) => Entry.sample(name))
  run = since_last(history, is_break)
  var others = List<Step>(), warned = List<Step>()
  for level, step in round {
    match run.find_last_where(entry => entry is :control(measured, _, _) and measured == level) {
      none => others.push(step)
      some(at) if not is_accepted(run[at], level) => warned.push(step)
      some(at) => if run[at..].any(entry => waiting.has(entry)) { others.push(step) }
    }
  }

  others + warned + reruns
}

fn lot_in_use(history: [Entry]) -> Text? {
  for entry in reverse history {
    if entry is :change(some(lot)) { return lot }
  }

  none
}

// The positions of the material's trials since it was last adopted.
fn unused_trials(history: [Entry], level: Int, material: Str) -> List<Int> {
  var positions = List<Int>()
  for position, entry in history {
    match entry {
      :trials(of, name, _) if of == level and name.equals_no_case_ascii(material) =>
        positions.push(position)
      :adopt(of, name) if of == level and name.equals_no_case_ascii(material) => positions.clear()
      else => {}
    }
  }

  positions
}

// The values of those trials in whose place a sample would be in this list.
fn trial_values(
  history: [Entry],
  levels: Int,
  level: Int,
  material: Str,
  list: Listing,
) -> List<Int> {
  var found = List<Int>()
  for position in unused_trials(history, level, material) {
    :trials(_, _, values) = history[position] else continue
    if list_of(history, levels, position) == list { found.extend(values) }
  }

  found
}

fn nearest(amount: F64) -> Int {
  amount.round().to_int() else panic("the model's amounts are small")
}

// The level and the target that the entry at this position sets, if it does.
fn change_at(history: [Entry], levels: Int, position: Int) -> (Int, Aim)? {
  if history[position] is :supply(level, aim) { return (level, aim) }

  :adopt(level, material) = history[position] else return none
  values =
    trial_values(history[..position], levels, level, material, :released).map(value => F64(value))
  mean = values.sum() / F64(values.size)
  variance = values.sum(value => (value - mean).powi(2)) / F64(values.size - 1)
  (level, Aim { mean: nearest(mean), sd: nearest(variance.sqrt()) })
}

fn aim_of(history: [Entry], levels: Int, level: Int) -> Aim {
  for position in reverse 0..history.size {
    if change_at(history, levels, position) is some((changed, aim)) and changed == level {
      return aim
    }
  }

  Aim { mean: 100 * (level + 1) * one, sd: 2 * (level + 1) * one }
}

// Says why the entry has to be refused, if it does.
fn refusal(history: [Entry], levels: Int, entry: Entry) -> Refusal? {
  if entry is :change(some(lot)) and lot_in_use(history)?.upper_ascii() == lot.upper_ascii() {
    return :same_lot
  }

  if entry is :adopt(level, material) {
    values = trial_values(history, levels, level, material, :released)
    if values.size < 20 { return :too_few_trials }
    if values.min() == values.max() { return :no_spread }
  }

  if entry is :flag(name, _) {
    position = last_measured(history, name) else return :flag_on_no_sample
    if sample_list(history, levels, position) == :released { return :flag_after_release }
  }

  :sample(name) = entry else return none
  list = sample_list(history, levels, try last_measured(history, name))
  if list == :rerun { none } else { :already(list) }
}

// Most controls are good and most failures are soon corrected, or little would ever be released.
fn next_routine_entry(edit rng: random.Rng, history: [Entry], levels: Int) -> Entry {
  if rng.below(if is_on_failed_lot(history) { 4 } else { 20 }) == 0 {
    letter = if rng.below(2) == 0 { "L" } else { "l" }
    return :change(if rng.below(3) == 0 { none } else { "{letter}{rng.below(3)}" })
  }

  // This name may be that of a sample in any list.
  if rng.below(12) == 0 { return :sample("S{rng.below(history.size + 1)}") }
  if rng.below(10) == 0 and listed(history, levels, :rerun).first() is some((name, _)) {
    return :sample(name)
  }

  if rng.below(4) == 0 { return :sample("S{history.size}") }

  level = rng.below(levels)
  halves = if rng.below(4) == 0 { rng.below(15) - 7 } else { rng.below(5) - 2 }
  aim = aim_of(history, levels, level)
  point = Point { value: aim.mean + halves * aim.sd / 2, aim }
  :control(level, point, broken_by(history, levels, level, point))
}

fn next_material_entry(edit rng: random.Rng, history: [Entry], levels: Int) -> Entry {
  // Good controls of each level in turn let enough trials be counted.
  if rng.below(2) == 0 {
    due = history.count(entry => entry is :control(_, _, _)) % levels
    aim = aim_of(history, levels, due)
    point = Point { value: aim.mean, aim }
    return :control(due, point, broken_by(history, levels, due, point))
  }

  level = rng.below(min(levels, 2))
  material = ["M", "m", "N", "steady"][rng.below(4)]
  match rng.below(10) {
    0 => :supply(rng.below(levels), Aim {
      mean: (rng.below(200) - 50) * one,
      sd: (rng.below(4) + 1) * one,
    })
    1..=4 => :adopt(level, material)
    else => {
      spread = if material == "steady" { 1 } else { 9 }
      :trials(level, material, List.filled_by(rng.below(30) + 1, _ => -rng.below(spread) * one))
    }
  }
}

// Most flags are on a sample from one of the three lists.
fn next_flag(edit rng: random.Rng, history: [Entry], levels: Int) -> Entry {
  samples = listed(history, levels, [Listing.waiting, :waiting, :released, :rerun][rng.below(4)])
  name = if rng.choice(samples) is some((known, _)) {
    known
  } else {
    "S{rng.below(history.size + 1)}"
  }

  :flag(name, "reason-{history.size}")
}

// How often a log has each kind of entry, compared with the others.
table Mix           | routine: Int | new_material: Int | flags: Int {
  routine_only      | 1            | 0                 | 0
  with_new_material | 1            | 2                 | 0
  with_flags        | 4            | 0                 | 1
  with_both         | 4            | 8                 | 3
}

fn next_entry(edit rng: random.Rng, history: [Entry], levels: Int, mix: Mix) -> Entry {
  drawn = rng.below(mix.routine + mix.new_material + mix.flags)
  if drawn < mix.routine {
    next_routine_entry(edit rng, history, levels)
  } else if drawn < mix.routine + mix.new_material {
    next_material_entry(edit rng, history, levels)
  } else {
    next_flag(edit rng, history, levels)
  }
}

// An entry that's refused is in the log, but doesn't join the history.
data Attempt { entry: Entry, refusal: Refusal? }

fn random_log(seed: u64, levels: Int, mix: Mix) -> List<Attempt> {
  var rng = random.new(seed), history = List<Entry>(), log = List<Attempt>()
  while history.size < 60 {
    entry = next_entry(edit rng, history, levels, mix)
    attempt = Attempt { entry, refusal: refusal(history, levels, entry) }
    if attempt.refusal is none { history.push(entry) }
    log.push(attempt)
  }

  log
}

fn log_lines(entry: Entry, position: Int) -> Text {
  match entry {
    :control(level, point, _) => "control a {level} {written(point.value)}"
    :sample(name) => "sample a {name} {position}"
    :change(none) => "recalibrate a"
    :change(some(lot)) => "lot a {lot}"
    :trials(level, material, values) =>
      values.map(value => "trial a {level} {material} {written(value)}").join("\n")
    :adopt(level, material) => "adopt a {level} {material}"
    :supply(level, aim) => "target a {level} mean {written(aim.mean)} sd {written(aim.sd)}"
    :flag(name, reason) => "flag a {name} {reason}"
  }
}

// The words of each row in one section of a report.
fn rows_under(printed: Str, title: Str) -> List<List<Str>> {
  var rows = List<List<Str>>(), is_inside = false
  for line in printed.lines() {
    if not line.starts_with("    ") {
      is_inside = line == "  {title}"
    } else if is_inside {
      rows.push(line.words().list())
    }
  }

  rows
}

// What the report should say of each failed control, or else of each one that drew a warning.
fn control_rows(history: [Entry], has_failed: Bool) -> List<Text> {
  var rows = List<Text>()
  for index, entry in history.filter(past => past is :control(_, _, _)) {
    :control(level, point, broken) = entry else continue
    if broken.is_empty() or is_failure(entry) != has_failed { continue }

    value = written(point.value)
    hundredths = (point.offset().abs() * 100).ceil_div(point.aim.sd)
    distance = "{if point.offset() < 0 { "-" } else { "+" }}{(F64(hundredths) / 100.0).to_fixed(2)}"
    rows.push("control {index + 1} {level} {value} {distance} SD broke {broken.join(", ")}")
  }

  rows
}

fn trial_rows(history: [Entry], levels: Int) -> List<Text> {
  var rows = List<Text>()
  for position, entry in history {
    :trials(level, material, _) = entry else continue
    if unused_trials(history, level, material).first() != position { continue }

    counts = [
      (Listing.released, "counted"),
      (Listing.waiting, "waiting"),
      (Listing.rerun, "lost"),
    ].map(((list, word)) => "{trial_values(history, levels, level, material, list).size} {word}")
    rows.push("{level} {material} {counts.join(" ")}")
  }

  rows
}

fn change_rows(history: [Entry], levels: Int) -> List<Text> {
  var rows = List<Text>()
  for position, entry in history {
    (level, aim) = change_at(history, levels, position) else continue
    earlier = history[..position]
    var source = "supplied"
    if entry is :adopt(_, material)
        and earlier[unused_trials(earlier, level, material)[0]] is :trials(_, first, _) {
      source = "{trial_values(earlier, levels, level, material, :released).size} trials of {first}"
    }

    number = earlier.count(past => past is :control(_, _, _)) + 1
    rows.push(
      "from control {number} {level} mean {written(aim.mean)} sd {written(aim.sd)} {source}"
    )
  }

  rows
}

fn flagged_rows(history: [Entry], levels: Int) -> List<Text> {
  listed(history, levels, :rerun).filter_map(((name, value)) => {
    reason = try flag_on(history, levels, try last_measured(history, name))
    "{name} {value} flagged: {reason}"
  })
}

fn check_report(printed: Str, history: [Entry], levels: Int) {
  lot = if lot_in_use(history) is some(name) { " (lot {name})" } else { "" }
  expect printed.lines()[0] == "a{lot}: {status(history, levels)}"
  for (title, list) in [
    ("Released", Listing.released),
    ("Waiting", Listing.waiting),
    ("To be rerun", Listing.rerun),
  ] {
    expect rows_under(printed, title).map(row => row[..2].join(" "))
      == listed(history, levels, list).map(((name, value)) => "{name} {value}")
  }

  expect rows_under(printed, "To be rerun")
      .filter(row => row[2] == "flagged:")
      .map(row => row.join(" "))
    == flagged_rows(history, levels)

  for (title, has_failed) in [("Failed controls", true), ("Warnings", false)] {
    expect rows_under(printed, title).map(row => row.join(" ")) == control_rows(history, has_failed)
  }

  expect rows_under(printed, "Trials").map(row => row.join(" ")) == trial_rows(history, levels)
  expect rows_under(printed, "Target changes").map(row => row.join(" "))
    == change_rows(history, levels)
}

fn check_assay(actual: Assay, history: [Entry], levels: Int) {
  expect actual.lot == lot_in_use(history)
  expect actual.status().name == status(history, levels).name
  expect next_steps(actual) == steps_after(history, levels)
  if history.last() is some(:control(_, _, broken)) {
    expect actual.controls[actual.controls.size - 1].judgment.broken.map(rule => rule.name)
      == broken
  }

  lists = actual.lists()
  for (list, samples) in [
    (Listing.released, lists.released),
    (Listing.waiting, lists.waiting),
    (Listing.rerun, lists.rerun),
  ] {
    expect samples.map(sample => (sample.name, sample.value)) == listed(history, levels, list)
  }
}

// Compares the library with the model after each entry, and then compares their reports.
fn compare(log: [Attempt], levels: Int) {
  var bench = Lab.new(plan_file.parse(plan_text(levels))), history = List<Entry>()
  for attempt in log {
    line = "{log_lines(attempt.entry, history.size)}\n"
    if attempt.refusal is none {
      log_file.replay(edit bench, line)
      history.push(attempt.entry)
    } else {
      expect log_file.replay(edit bench, line) fails LineError { .. }
    }

    check_assay(bench.assays["a"], history, levels)
  }

  check_report(report.render(bench), history, levels)
}

// Something that has to come up in the random logs, or comparing them would say nothing of it.
type Case =
  | broken(rule: Text)
  | status(Status)
  | listed(Listing)
  | refused(Refusal)
  | adoption
  | first_flag(of: Listing)
  | second_flag
  | rerun_after_flag

// The cases that an entry brings up by being accepted after this history.
fn cases_of(entry: Entry, history: [Entry], levels: Int) -> List<Case> {
  match entry {
    :control(_, _, broken) => broken.map(rule => Case.broken(rule))
    :adopt(_, _) => [:adoption]
    :flag(name, _) | :sample(name) => {
      at = last_measured(history, name) else return []
      was_flagged = flag_on(history, levels, at) is not none
      if entry is :sample(_) {
        return if was_flagged { [:rerun_after_flag] } else { [] }
      }

      [if was_flagged { :second_flag } else { :first_flag(list_of(history, levels, at)) }]
    }
    :change(_) | :trials(_, _, _) | :supply(_, _) => []
  }
}

fn cases_in(log: [Attempt], levels: Int) -> Set<Case> {
  var cases = Set<Case>(), history = List<Entry>()
  for attempt in log {
    if attempt.refusal is some(reason) {
      cases.add(:refused(reason))
      continue
    }

    cases.extend(cases_of(attempt.entry, history, levels))
    history.push(attempt.entry)
    cases.add(:status(status(history, levels)))
    for list in Listing.all {
      if not listed(history, levels, list).is_empty() { cases.add(:listed(list)) }
    }
  }

  cases
}

// The same logs every time, so that what comes up in them doesn't depend on luck.
fn fixed_logs(levels: Int, mix: Mix) -> List<List<Attempt>> {
  List.filled_by(100, seed => random_log(u64(seed), levels, mix))
}

fn cases_in_fixed_logs(levels: Int, mix: Mix) -> Set<Case> {
  var cases = Set<Case>()
  for log in fixed_logs(levels, mix) { cases.add_all(cases_in(log, levels)) }
  cases
}

test "the library agrees with the model" (seed: u64) {
  levels = each(1..5)
  compare(random_log(seed, levels, :routine_only), levels)
}

test "the library agrees with the model on trials and changes of target" (seed: u64) {
  levels = each(1..5)
  compare(random_log(seed, levels, :with_new_material), levels)
}

test "the library agrees with the model on flags" (seed: u64) {
  levels = each(1..5)
  compare(random_log(seed, levels, each(Mix.with_flags, Mix.with_both)), levels)
}

test "the library agrees with the model on the fixed logs" {
  levels = each(1..5)
  for log in fixed_logs(levels, each(Mix.routine_only, Mix.with_new_material, Mix.with_flags)) {
    compare(log, levels)
  }
}

test "the fixed logs reach every rule, status and list, and the routine refusals" {
  rule_names = "1-2s 3T 2of3-1s 1-3s 2-2s R-4s 5x".words().list()
  wanted = rule_names.map(name => Case.broken(name))
    + Status.all.map(each_status => Case.status(each_status))
    + Listing.all.map(list => Case.listed(list))
    + [Case.refused(:same_lot), :refused(:already(:released)), :refused(:already(:waiting))]
  expect cases_in_fixed_logs(each(1..5), :routine_only) == Set.of(wanted)
}

test "the fixed logs reach adoptions, and their refusals for too few trials and no spread" {
  cases = cases_in_fixed_logs(each(1..5), :with_new_material)
  expect cases.has(:adoption)
  expect cases.has(:refused(:too_few_trials)) and cases.has(:refused(:no_spread))
}

test "the fixed logs flag samples of every standing, and rerun flagged ones" {
  cases = cases_in_fixed_logs(each(1..5), :with_flags)
  expect cases.has(:first_flag(:waiting)) and cases.has(:first_flag(:rerun))
  expect cases.has(:refused(:flag_after_release)) and cases.has(:refused(:flag_on_no_sample))
  expect cases.has(:second_flag) and cases.has(:rerun_after_flag)
}
