// Compares the library with the model.
import ../assay { Assay }
import ../helpers { new_lab }
import ../lines { LineError }
import ../log_file
import ../report
import ../steps { next_steps }
import ./model {
  Entry, Listing, change_rows, control_rows, flagged_rows, listed, log_lines, lot_in_use, plan_text,
  status, steps_after, trial_rows,
}
import ./random_logs { Attempt, Mix, fixed_logs, random_log }

// The words of each row in one section of a report.
fn rows_under(printed: Str, title: Str) -> List<List<Str>> {
  var rows = List<List<Str>>(), is_inside = false
  for line in printed.lines() {
    if not line.starts_with("    ") {
      is_inside = line == "  {title}"
    } else if is_inside {
      rows.push(line.words().list())
    }
  }

  rows
}

fn check_report(printed: Str, history: [Entry], levels: Int) {
  lot = if lot_in_use(history) is some(name) { " (lot {name})" } else { "" }
  expect printed.lines()[0] == "a{lot}: {status(history, levels)}"
  for (title, list) in [
    ("Released", Listing.released),
    ("Waiting", Listing.waiting),
    ("To be rerun", Listing.rerun),
  ] {
    expect rows_under(printed, title).map(row => row[..2].join(" "))
      == listed(history, levels, list).map(((name, value)) => "{name} {value}")
  }

  expect rows_under(printed, "To be rerun")
      .filter(row => row[2] == "flagged:")
      .map(row => row.join(" "))
    == flagged_rows(history, levels)

  for (title, has_failed) in [("Failed controls", true), ("Warnings", false)] {
    expect rows_under(printed, title).map(row => row.join(" ")) == control_rows(history, has_failed)
  }

  expect rows_under(printed, "Trials").map(row => row.join(" ")) == trial_rows(history, levels)
  expect rows_under(printed, "Target changes").map(row => row.join(" "))
    == change_rows(history, levels)
}

fn check_assay(actual: Assay, history: [Entry], levels: Int) {
  expect actual.lot == lot_in_use(history)
  expect actual.status().name == status(history, levels).name
  expect next_steps(actual) == steps_after(history, levels)
  if history.last() is some(:control(_, _, broken)) {
    expect actual.controls[actual.controls.size - 1].judgment.broken.map(rule => rule.name)
      == broken
  }

  lists = actual.lists()
  for (list, samples) in [
    (Listing.released, lists.released),
    (Listing.waiting, lists.waiting),
    (Listing.rerun, lists.rerun),
  ] {
    expect samples.map(sample => (sample.name, sample.value)) == listed(history, levels, list)
  }
}

// Compares the library with the model after each entry, and then compares their reports.
fn compare(log: [Attempt], levels: Int) {
  var bench = new_lab(plan_text(levels)), history = List<Entry>()
  for attempt in log {
    line = "{log_lines(attempt.entry, history.size)}\n"
    if attempt.refusal is none {
      log_file.replay(edit bench, line)
      history.push(attempt.entry)
    } else {
      expect log_file.replay(edit bench, line) fails LineError { .. }
    }

    check_assay(bench.assays["a"], history, levels)
  }

  check_report(report.render(bench), history, levels)
}

test "the library agrees with the model" (seed: u64) {
  levels = each(1..5)
  compare(random_log(seed, levels, :routine_only), levels)
}

test "the library agrees with the model on trials and changes of target" (seed: u64) {
  levels = each(1..5)
  compare(random_log(seed, levels, :with_new_material), levels)
}

test "the library agrees with the model on flags" (seed: u64) {
  levels = each(1..5)
  compare(random_log(seed, levels, each(Mix.with_flags, Mix.with_both)), levels)
}

test "the library agrees with the model on the fixed logs" {
  levels = each(1..5)
  for log in fixed_logs(levels, each(Mix.routine_only, Mix.with_new_material, Mix.with_flags)) {
    compare(log, levels)
  }
}
