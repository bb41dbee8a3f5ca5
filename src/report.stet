// Writes a lab's standing for people to read.
import unicode
import ./assay { Assay, RerunReason, Sample, TargetChange, TrialCounts }
import ./lab { Lab }
import ./printing { on_one_line }
import ./rules { Amount, Reading }
import ./steps { Step, next_steps }
import ./timeline { Verdict }

pub fn render(subject: Lab) -> Text {
  subject.assays.map((_, each_assay) => render_assay(each_assay)).join("\n")
}

fn render_assay(subject: Assay) -> Text {
  lot = if subject.lot is some(name) { " (lot {name})" } else { "" }
  lists = subject.lists()
  "{on_one_line(subject.plan.name + lot)}: {subject.status().name}\n"
    + section("Released", lists.released.map(sample_row))
    + section("Waiting", lists.waiting.map(sample_row))
    + section("To be rerun", lists.rerun.map(sample_row))
    + section("Failed controls", control_rows(subject, :rejected))
    + section("Warnings", control_rows(subject, :warned))
    + section("Trials", subject.trials().map(trial_row))
    + section("Target changes", subject.target_changes.map(change_row))
    + section("Next steps", step_rows(next_steps(subject), subject.lot))
}

// A section with no rows is left out.
fn section(title: Str, take rows: List<List<Text>>) -> Text {
  if rows.is_empty() { return "" }

  // A table would do this itself, but a section with a wide cell isn't printed as one.
  for edit row in rows {
    for edit cell in row { cell = on_one_line(cell) }
  }

  var text = "  {title}\n"
  for line in in_columns(rows).lines() { text.add("    {line}\n") }
  text
}

const terminal_width = 80

// A cell that's wider than a terminal would pad every row to its size, so then none is padded.
fn in_columns(rows: [List<Text>]) -> Text {
  fits = rows.all(row => row.all(cell => unicode.display_width(cell) <= terminal_width))
  if fits { unicode.format_table(rows, []) } else { rows.map(row => row.join("  ")).join("\n") }
}

fn sample_row(sample: Sample) -> List<Text> {
  var row: List<Text> = [sample.name, sample.value]
  if sample.standing is :rerun(reason) { row.push(explain(reason)) }
  row
}

table explain(reason: RerunReason) -> Text {
  :measured_while_stopped => "measured while the assay was stopped"
  :control_failed         => "a control failed while it was waiting"
  :setup_changed          => "the lot or calibration changed while it was waiting"
  :target_supplied        => "a target was supplied while it was waiting"
  :flagged(word)          => "flagged: {word}"
}

fn control_rows(subject: Assay, verdict: Verdict) -> List<List<Text>> {
  var rows = List<List<Text>>()
  for index, control in subject.controls {
    if control.judgment.verdict != verdict { continue }
    rows.push([
      "control {index + 1}",
      control.level,
      amount_text(control.reading.value),
      distance_text(control.reading),
      "broke {control.judgment.broken.map(rule => rule.name).join(", ")}",
    ])
  }

  rows
}

fn amount_text(amount: Amount) -> Text { amount.text().without_trailing_zeros() }

// This rounds away from zero, so that a control that's just past a limit doesn't seem to be on it.
fn distance_text(reading: Reading) -> Text {
  offset = i128(reading.value.units) - reading.target.mean.units
  sd = reading.target.sd.units
  hundredths = (offset.abs() * 100 + sd - 1) / sd
  sign = if offset < 0 { "-" } else { "+" }
  "{sign}{hundredths / 100}.{Int(hundredths % 100).zero_pad(2)} SD"
}

fn trial_row(counts: TrialCounts) -> List<Text> {
  [
    counts.level,
    counts.material,
    "{counts.counted} counted",
    "{counts.waiting} waiting",
    "{counts.lost} lost",
  ]
}

fn change_row(change: TargetChange) -> List<Text> {
  [
    "from control {change.first_control}",
    change.level,
    "mean {amount_text(change.target.mean)}",
    "sd {amount_text(change.target.sd)}",
    match change.source {
      :supplied => "supplied"
      :trials(count, material) => "{count} trials of {material}"
    },
  ]
}

fn step_rows(pending: [Step], lot: Text?) -> List<List<Text>> {
  var rows = List<List<Text>>()
  for index, step in pending { rows.push(["{index + 1}. {instruction(step, lot)}"]) }
  rows
}

fn instruction(step: Step, lot: Text?) -> Text {
  match step {
    :correct if lot is none =>
      "Recalibrate, or name the lot in use and then change it. Repeating the control isn't enough."
    :correct => "Recalibrate, or change to a reagent lot that hasn't failed. "
      + "Repeating the control isn't enough."
    :pass_control(level) => "Pass the {level} control with no warning."
    :rerun(samples) => "Rerun {samples.join(", ")}."
  }
}

test "a distance is rounded away from the target" {
  target = rules.Target { mean: 5, sd: 0.2 }
  expect distance_text(Reading { value: 5.6, target }) == "+3.00 SD"
  expect distance_text(Reading { value: 5.600001, target }) == "+3.01 SD"
  expect distance_text(Reading { value: 4.999999, target }) == "-0.01 SD"
}

test "any reading has a distance" (reading: Reading) {
  expect distance_text(reading).starts_with("-") == (reading.value < reading.target.mean)
}
