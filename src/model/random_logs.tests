// Makes up logs for the model. The library plays no part in choosing them.
import random
import ./model {
  Aim, Entry, Listing, Point, Refusal, aim_of, broken_by, is_on_failed_lot, listed, one, refusal,
}

// Most controls are good and most failures are soon corrected, or little would ever be released.
fn next_routine_entry(edit rng: random.Rng, history: [Entry], levels: Int) -> Entry {
  if rng.below(if is_on_failed_lot(history) { 4 } else { 20 }) == 0 {
    letter = if rng.below(2) == 0 { "L" } else { "l" }
    return :change(if rng.below(3) == 0 { none } else { "{letter}{rng.below(3)}" })
  }

  // This name may be that of a sample in any list.
  if rng.below(12) == 0 { return :sample("S{rng.below(history.size + 1)}") }
  if rng.below(10) == 0 and listed(history, levels, :rerun).first() is some((name, _)) {
    return :sample(name)
  }

  if rng.below(4) == 0 { return :sample("S{history.size}") }

  level = rng.below(levels)
  halves = if rng.below(4) == 0 { rng.below(15) - 7 } else { rng.below(5) - 2 }
  aim = aim_of(history, levels, level)
  point = Point { value: aim.mean + halves * aim.sd / 2, aim }
  :control(level, point, broken_by(history, levels, level, point))
}

fn next_material_entry(edit rng: random.Rng, history: [Entry], levels: Int) -> Entry {
  // Good controls of each level in turn let enough trials be counted.
  if rng.below(2) == 0 {
    due = history.count(entry => entry is :control(_, _, _)) % levels
    aim = aim_of(history, levels, due)
    point = Point { value: aim.mean, aim }
    return :control(due, point, broken_by(history, levels, due, point))
  }

  level = rng.below(min(levels, 2))
  material = ["M", "m", "N", "steady"][rng.below(4)]
  match rng.below(10) {
    0 => :supply(rng.below(levels), Aim {
      mean: (rng.below(200) - 50) * one,
      sd: (rng.below(4) + 1) * one,
    })
    1..=4 => :adopt(level, material)
    else => {
      spread = if material == "steady" { 1 } else { 9 }
      :trials(level, material, List.filled_by(rng.below(30) + 1, _ => -rng.below(spread) * one))
    }
  }
}

// Most flags are on a sample from one of the three lists.
fn next_flag(edit rng: random.Rng, history: [Entry], levels: Int) -> Entry {
  samples = listed(history, levels, [Listing.waiting, :waiting, :released, :rerun][rng.below(4)])
  name = if rng.choice(samples) is some((known, _)) {
    known
  } else {
    "S{rng.below(history.size + 1)}"
  }

  :flag(name, "reason-{history.size}")
}

// How often a log has each kind of entry, compared with the others.
pub table Mix       | routine: Int | new_material: Int | flags: Int {
  routine_only      | 1            | 0                 | 0
  with_new_material | 1            | 2                 | 0
  with_flags        | 4            | 0                 | 1
  with_both         | 4            | 8                 | 3
}

fn next_entry(edit rng: random.Rng, history: [Entry], levels: Int, mix: Mix) -> Entry {
  drawn = rng.below(mix.routine + mix.new_material + mix.flags)
  if drawn < mix.routine {
    next_routine_entry(edit rng, history, levels)
  } else if drawn < mix.routine + mix.new_material {
    next_material_entry(edit rng, history, levels)
  } else {
    next_flag(edit rng, history, levels)
  }
}

// An entry that's refused is in the log, but doesn't join the history.
pub data Attempt { entry: Entry, refusal: Refusal? }

pub fn random_log(seed: u64, levels: Int, mix: Mix) -> List<Attempt> {
  var rng = random.new(seed), history = List<Entry>(), log = List<Attempt>()
  while history.size < 60 {
    entry = next_entry(edit rng, history, levels, mix)
    attempt = Attempt { entry, refusal: refusal(history, levels, entry) }
    if attempt.refusal is none { history.push(entry) }
    log.push(attempt)
  }

  log
}

// The same logs every time, so that what comes up in them doesn't depend on luck.
pub fn fixed_logs(levels: Int, mix: Mix) -> List<List<Attempt>> {
  List.filled_by(100, seed => random_log(u64(seed), levels, mix))
}
