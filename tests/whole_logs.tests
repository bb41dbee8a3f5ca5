// Compares pairs of random logs, which differ only by their trials, an adoption or their flags.
import standing { Lab, Sample, next_steps, render, replay }
import /src/helpers { flagged, lab_after, story_log, story_plan, twenty_trials }

table Move    | story: Str {
  good        | "good"
  low         | "low 5.1"
  high        | "high 15.1"
  warning     | "warn"
  failure     | "fail"
  measure     | "S"
  recalibrate | "recalibrate"
  lot_a       | "lot A"
  lot_b       | "lot B"
  supply      | "target low mean 5.1 sd 0.2"
  low_trial   | "trial low L2 5"
  wild_trial  | "trial low L2 99"
  high_trial  | "trial high H2 15"
  flag        | "flag"
}

// Each sample gets a name of its own, a flag goes on the oldest that's waiting, and a lot that's
// already in use is passed over.
fn play(edit bench: Lab, move: Move, number: Int) {
  story = match move {
    :measure => "S{number}"
    :flag => {
      [oldest, ..] = bench.assays["glucose"].lists().waiting else return
      "flag {oldest.name} clot"
    }
    else => "{move.story}"
  }

  replay(edit bench, story_log(story)) catch error {
    expect error.message.ends_with("already in use")
  }
}

fn without_trials(printed: Str) -> List<Str> {
  var kept = List<Str>(), is_inside = false
  for line in printed.lines() {
    if not line.starts_with("    ") { is_inside = line == "  Trials" }
    if not is_inside { kept.push(line) }
  }

  kept
}

test "taking out the trials loses only the Trials section" (moves: List<Move>) {
  var full = lab_after("good"), stripped = lab_after("good")
  for number, move in moves {
    play(edit full, move, number)
    if not move.story.starts_with("trial") { play(edit stripped, move, number) }
    expect without_trials(render(full)) == render(stripped).lines()
  }
}

test "adopting the target that's in use changes nothing that follows" (
  before: List<Move>,
  later: List<Move>,
) {
  measured = twenty_trials("4.8", "5.2").replace("L2", "M")
  var adopted = lab_after("good, {measured}, good", story_plan.replace("sd 0.2", "sd 0.205196"))
  for number, move in before {
    if move != :supply { play(edit adopted, move, number) }
  }

  var kept = copy adopted
  adopted.record("glucose", :adoption("low", "M"))
  for number, move in later {
    play(edit adopted, move, before.size + number)
    play(edit kept, move, before.size + number)
  }

  (one, other) = (adopted.assays["glucose"], kept.assays["glucose"])
  expect one.controls == other.controls and one.lists() == other.lists()
  expect one.status() == other.status() and next_steps(one) == next_steps(other)
}

test "flagged samples stay flagged, and taking out the flags changes nothing else" (
  moves: List<Move>,
) {
  var full = lab_after("good, sample A 1, sample B 1, flag A clot")
  var stripped = lab_after("good, sample A 1, sample B 1")
  var flagged_names = Set<Text>.of(["A"])
  for number, move in moves {
    if move == :flag and full.assays["glucose"].lists().waiting is [oldest, ..] {
      flagged_names.add(oldest.name)
    }

    play(edit full, move, number)
    if move != :flag { play(edit stripped, move, number) }

    (one, other) = (full.assays["glucose"], stripped.assays["glucose"])
    expect one.status() == other.status() and one.controls == other.controls
    expect one.trials() == other.trials()
    lists = other.lists()
    for sample in lists.released + lists.waiting + lists.rerun {
      standing = if flagged_names.has(sample.name) { flagged("clot") } else { sample.standing }
      expect one.sample(sample.name) == Sample { ..sample, standing }
    }
  }
}
