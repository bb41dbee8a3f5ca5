// A slow model that's written from the rules in README.md. It keeps no state, and answers each
// question by searching the whole history.
import ../rules { Amount }
import ../steps { Step }

pub fn plan_text(levels: Int) -> Text {
  var text = "assay a\nwarn 1-2s 3T 2of3-1s\nreject 1-3s 2-2s R-4s 5x\n"
  for level in 0..levels {
    text.add("level {level} mean {100 * (level + 1)} sd {2 * (level + 1)}\n")
  }

  text
}

// The model's amounts are in millionths.
pub const one = 1_000_000

fn written(amount: Int) -> Text { Amount.units(amount).text().without_trailing_zeros() }

pub data Aim { mean: Int, sd: Int }

// A control's value, and the target that its level had then.
pub data Point { value: Int, aim: Aim }

fn Point.offset(self) -> Int { @value - @aim.mean }

// Says whether it's more than this many SD above its mean, or below if `sign` is -1.
fn Point.is_out(self, sign: Int, limit: Int) -> Bool { @offset() * sign > limit * @aim.sd }

fn Point.is_under(self, other: Point) -> Bool {
  @offset() * other.aim.sd < other.offset() * @aim.sd
}

// A change with no lot is a recalibration. Trials come several in a row, so that a short history
// can have enough of them.
pub type Entry =
  | control(level: Int, point: Point, broken: List<Text>)
  | sample(name: Text)
  | change(lot: Text?)
  | trials(level: Int, material: Text, values: List<Int>)
  | adopt(level: Int, material: Text)
  | supply(level: Int, aim: Aim)
  | flag(name: Text, reason: Text)

// The model has its own words for these, so that it shares nothing with the library.
pub type Status = trusted | warned | stopped
pub type Listing = released | waiting | rerun

pub type Refusal =
  | same_lot
  | too_few_trials
  | no_spread
  | flag_on_no_sample
  | flag_after_release
  | already(Listing)

fn is_failure(entry: Entry) -> Bool {
  entry is :control(_, _, broken) and broken.any(rule => rule is "1-3s" | "2-2s" | "R-4s" | "5x")
}

fn is_accepted(entry: Entry, level: Int) -> Bool {
  entry is :control(measured, _, broken) and measured == level and broken.is_empty()
}

fn is_break(entry: Entry) -> Bool { entry is :change(_) | :supply(_, _) or is_failure(entry) }

fn since_last(history: [Entry], is_wanted: fn(Entry) -> Bool) -> [Entry] {
  history[(history.find_last_where(is_wanted) else -1) + 1..]
}

// The lot that was in use at this position. Before any is named, it's the first that is.
fn lot_at(history: [Entry], position: Int) -> Text? {
  if lot_in_use(history[..position]) is some(lot) { return lot.upper_ascii() }

  for entry in history {
    if entry is :change(some(lot)) { return lot.upper_ascii() }
  }

  none
}

pub fn is_on_failed_lot(history: [Entry]) -> Bool {
  for at, entry in reverse history {
    if entry is :change(none) { return false }
    if is_failure(entry) and lot_at(history, at) == lot_at(history, history.size) { return true }
  }

  false
}

// What has happened since the rules last started afresh, at the first correction after a failure.
fn since_correction(history: [Entry]) -> [Entry] {
  for failure, entry in reverse history {
    if not is_failure(entry) { continue }

    for at in failure..history.size {
      if history[at] is :change(_) and not is_on_failed_lot(history[..at + 1]) {
        return history[at + 1..]
      }
    }
  }

  history
}

fn ends_out(series: [Point], count: Int, window: Int, limit: Int) -> Bool {
  [1, -1].any(
    sign => series[series.size - 1].is_out(sign, limit)
      and series.last_items(window).count(point => point.is_out(sign, limit)) >= count
  )
}

pub fn broken_by(history: [Entry], levels: Int, level: Int, point: Point) -> List<Text> {
  var both = List<Point>(), own = List<Point>()
  for entry in since_correction(history) {
    :control(measured, earlier, _) = entry else continue
    both.push(earlier)
    if measured == level { own.push(earlier) }
  }

  both.push(point)
  own.push(point)

  var broken = List<Text>()
  if ends_out(own, 1, 1, 2) { broken.push("1-2s") }
  if own.last_items(3) is [a, b, c]
      and ((a.is_under(b) and b.is_under(c)) or (c.is_under(b) and b.is_under(a))) {
    broken.push("3T")
  }

  if ends_out(both, 2, 3, 1) or ends_out(own, 2, 3, 1) { broken.push("2of3-1s") }
  if ends_out(own, 1, 1, 3) { broken.push("1-3s") }
  if ends_out(both, 2, 2, 2) or ends_out(own, 2, 2, 2) { broken.push("2-2s") }
  if both.last_items(max(levels, 2))
      .any(other => [1, -1].any(sign => point.is_out(sign, 2) and other.is_out(-sign, 2))) {
    broken.push("R-4s")
  }

  if ends_out(both, 5, 5, 0) or ends_out(own, 5, 5, 0) { broken.push("5x") }
  broken
}

fn numbers_below(count: Int) -> List<Int> { List.filled_by(count, number => number) }

pub fn status(history: [Entry], levels: Int) -> Status {
  if is_on_failed_lot(history) { return :stopped }

  run = since_last(history, is_break)
  if not numbers_below(levels).all(level => run.any(entry => is_accepted(entry, level))) {
    return :stopped
  }

  if ends_accepted(run, levels) { :trusted } else { :warned }
}

fn ends_accepted(run: [Entry], levels: Int) -> Bool {
  numbers_below(levels).all(level => {
    latest = run.last_where(entry => entry is :control(measured, _, _) and measured == level)
    latest is some(entry) and is_accepted(entry, level)
  })
}

pub fn list_of(history: [Entry], levels: Int, position: Int) -> Listing {
  if status(history[..position], levels) == :stopped { return :rerun }

  for end in position + 1..history.size {
    if is_break(history[end]) { return :rerun }
    if ends_accepted(history[position..end + 1], levels) { return :released }
  }

  :waiting
}

// The reason of the flag that took the sample at this position out of waiting, if one did.
pub fn flag_on(history: [Entry], levels: Int, position: Int) -> Text? {
  for at in position + 1..history.size {
    if history[at] is :flag(name, reason) and history[position] == :sample(name) {
      return if list_of(history[..at], levels, position) == :waiting { reason } else { none }
    }
  }

  none
}

fn sample_list(history: [Entry], levels: Int, position: Int) -> Listing {
  if flag_on(history, levels, position) is none {
    list_of(history, levels, position)
  } else {
    :rerun
  }
}

pub fn last_measured(history: [Entry], name: Str) -> Int? {
  history.find_last_where(past => past == :sample(name))
}

// A sample's value is the position at which it was measured, so a stale one would be noticed.
pub fn listed(history: [Entry], levels: Int, list: Listing) -> List<(Text, Text)> {
  var latest = Map<Text, Int>()
  for position, entry in history {
    if entry is :sample(name) { latest[name] = position }
  }

  latest
    .filter((_, at) => sample_list(history, levels, at) == list)
    .map((name, at) => (name, "{at}"))
}

pub fn steps_after(history: [Entry], levels: Int) -> List<Step> {
  round = numbers_below(levels).map(level => Step.pass_control("{level}"))
  suspects = listed(history, levels, :rerun).map(((name, _)) => name)
  reruns = if suspects.is_empty() { List<Step>() } else { [Step.rerun(suspects)] + round }
  if is_on_failed_lot(history) { return [Step.correct] + round + reruns }

  waiting = listed(history, levels, :waiting).map(((name, _)) => Entry.sample(name))
  run = since_last(history, is_break)
  var others = List<Step>(), warned = List<Step>()
  for level, step in round {
    match run.find_last_where(entry => entry is :control(measured, _, _) and measured == level) {
      none => others.push(step)
      some(at) if not is_accepted(run[at], level) => warned.push(step)
      some(at) => if run[at..].any(entry => waiting.has(entry)) { others.push(step) }
    }
  }

  others + warned + reruns
}

pub fn lot_in_use(history: [Entry]) -> Text? {
  for entry in reverse history {
    if entry is :change(some(lot)) { return lot }
  }

  none
}

// The positions of the material's trials since it was last adopted.
fn unused_trials(history: [Entry], level: Int, material: Str) -> List<Int> {
  var positions = List<Int>()
  for position, entry in history {
    match entry {
      :trials(of, name, _) if of == level and name.equals_no_case_ascii(material) =>
        positions.push(position)
      :adopt(of, name) if of == level and name.equals_no_case_ascii(material) => positions.clear()
      else => {}
    }
  }

  positions
}

// The values of those trials in whose place a sample would be in this list.
fn trial_values(
  history: [Entry],
  levels: Int,
  level: Int,
  material: Str,
  list: Listing,
) -> List<Int> {
  var found = List<Int>()
  for position in unused_trials(history, level, material) {
    :trials(_, _, values) = history[position] else continue
    if list_of(history, levels, position) == list { found.extend(values) }
  }

  found
}

fn nearest(amount: F64) -> Int {
  amount.round().to_int() else panic("the model's amounts are small")
}

// The level and the target that the entry at this position sets, if it does.
fn change_at(history: [Entry], levels: Int, position: Int) -> (Int, Aim)? {
  if history[position] is :supply(level, aim) { return (level, aim) }

  :adopt(level, material) = history[position] else return none
  values =
    trial_values(history[..position], levels, level, material, :released).map(value => F64(value))
  mean = values.sum() / F64(values.size)
  variance = values.sum(value => (value - mean).powi(2)) / F64(values.size - 1)
  (level, Aim { mean: nearest(mean), sd: nearest(variance.sqrt()) })
}

pub fn aim_of(history: [Entry], levels: Int, level: Int) -> Aim {
  for position in reverse 0..history.size {
    if change_at(history, levels, position) is some((changed, aim)) and changed == level {
      return aim
    }
  }

  Aim { mean: 100 * (level + 1) * one, sd: 2 * (level + 1) * one }
}

// Says why the entry has to be refused, if it does.
pub fn refusal(history: [Entry], levels: Int, entry: Entry) -> Refusal? {
  if entry is :change(some(lot)) and lot_in_use(history)?.upper_ascii() == lot.upper_ascii() {
    return :same_lot
  }

  if entry is :adopt(level, material) {
    values = trial_values(history, levels, level, material, :released)
    if values.size < 20 { return :too_few_trials }
    if values.min() == values.max() { return :no_spread }
  }

  if entry is :flag(name, _) {
    position = last_measured(history, name) else return :flag_on_no_sample
    if sample_list(history, levels, position) == :released { return :flag_after_release }
  }

  :sample(name) = entry else return none
  list = sample_list(history, levels, try last_measured(history, name))
  if list == :rerun { none } else { :already(list) }
}

// What the report should say of each failed control, or else of each one that drew a warning.
pub fn control_rows(history: [Entry], has_failed: Bool) -> List<Text> {
  var rows = List<Text>()
  for index, entry in history.filter(past => past is :control(_, _, _)) {
    :control(level, point, broken) = entry else continue
    if broken.is_empty() or is_failure(entry) != has_failed { continue }

    value = written(point.value)
    hundredths = (point.offset().abs() * 100).ceil_div(point.aim.sd)
    distance = "{if point.offset() < 0 { "-" } else { "+" }}{(F64(hundredths) / 100.0).to_fixed(2)}"
    rows.push("control {index + 1} {level} {value} {distance} SD broke {broken.join(", ")}")
  }

  rows
}

pub fn trial_rows(history: [Entry], levels: Int) -> List<Text> {
  var rows = List<Text>()
  for position, entry in history {
    :trials(level, material, _) = entry else continue
    if unused_trials(history, level, material).first() != position { continue }

    counts = [
      (Listing.released, "counted"),
      (Listing.waiting, "waiting"),
      (Listing.rerun, "lost"),
    ].map(((list, word)) => "{trial_values(history, levels, level, material, list).size} {word}")
    rows.push("{level} {material} {counts.join(" ")}")
  }

  rows
}

pub fn change_rows(history: [Entry], levels: Int) -> List<Text> {
  var rows = List<Text>()
  for position, entry in history {
    (level, aim) = change_at(history, levels, position) else continue
    earlier = history[..position]
    var source = "supplied"
    if entry is :adopt(_, material)
        and earlier[unused_trials(earlier, level, material)[0]] is :trials(_, first, _) {
      source = "{trial_values(earlier, levels, level, material, :released).size} trials of {first}"
    }

    number = earlier.count(past => past is :control(_, _, _)) + 1
    rows.push(
      "from control {number} {level} mean {written(aim.mean)} sd {written(aim.sd)} {source}"
    )
  }

  rows
}

pub fn flagged_rows(history: [Entry], levels: Int) -> List<Text> {
  listed(history, levels, :rerun).filter_map(((name, value)) => {
    reason = try flag_on(history, levels, try last_measured(history, name))
    "{name} {value} flagged: {reason}"
  })
}

pub fn log_lines(entry: Entry, position: Int) -> Text {
  match entry {
    :control(level, point, _) => "control a {level} {written(point.value)}"
    :sample(name) => "sample a {name} {position}"
    :change(none) => "recalibrate a"
    :change(some(lot)) => "lot a {lot}"
    :trials(level, material, values) =>
      values.map(value => "trial a {level} {material} {written(value)}").join("\n")
    :adopt(level, material) => "adopt a {level} {material}"
    :supply(level, aim) => "target a {level} mean {written(aim.mean)} sd {written(aim.sd)}"
    :flag(name, reason) => "flag a {name} {reason}"
  }
}
