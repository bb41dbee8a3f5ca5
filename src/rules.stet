// The patterns that a lab looks for in its control measurements. All arithmetic is exact, so a
// control that lies right on a limit is never pushed over it by rounding.

// A measured amount, in the assay's own unit.
pub type Amount = Decimal(6)
pub type Deviation = Amount where it > 0

// A distance from the target, counted in standard deviations.
pub type Distance = Decimal(2)
pub type Limit = Distance where it >= 0

// What a control should read, and its standard deviation.
pub data Target { mean: Amount, sd: Deviation }
pub data Reading { value: Amount, target: Target }

// At least `count` of the last `window` controls are more than `limit` out, on the same side.
pub data Shift { count: Int, window: Int, limit: Limit } where 1 <= count <= window

pub type TrendLength = Int where it >= 2

pub type Pattern =
  | shift(Shift)
  | range(Limit)        // Two in a round lie beyond opposite edges of a centered band this wide.
  | trend(TrendLength)  // This many controls of one level keep rising, or keep falling.

pub type Severity = warn | reject
pub data Rule { name: Text, severity: Severity, pattern: Pattern }

type Side = above | below

// Returns the side on which the reading is more than `limit / divisor` SD from its target.
fn Reading.side_beyond(self, limit: Limit, divisor: u8 = 1) -> Side? {
  spec hundredths = (@value.units - @target.mean.units) * 100 * divisor
  claim (result == :above) == (hundredths > limit.units * @target.sd.units)
  claim (result == :below) == (-hundredths > limit.units * @target.sd.units)
  claim never panics

  offset = (i128(@value.units) - @target.mean.units) * 100 * divisor
  allowed = i128(limit.units) * @target.sd.units
  if offset > allowed { :above } else if offset < -allowed { :below } else { none }
}

// The latest control has to be one of those that are out, or a good one would take the blame for
// the ones before it.
fn ends_in_shift(series: [Reading], shift: Shift) -> Bool {
  latest = series.last() else return false
  side = latest.side_beyond(shift.limit) else return false
  recent = series.last_items(shift.window)
  recent.count(reading => reading.side_beyond(shift.limit) == side) >= shift.count
}

// This looks back over a whole round of controls, so that a good middle level can't hide a spread
// between the low and the high one.
fn ends_in_range(series: [Reading], width: Limit, level_count: Size) -> Bool {
  latest = series.last() else return false
  side = latest.side_beyond(width, divisor: 2) else return false
  round = series.last_items(max(level_count, 2))
  round.any(reading => reading.side_beyond(width, divisor: 2) is some(other) and other != side)
}

fn ends_in_trend(series: [Reading], length: TrendLength) -> Bool {
  if series.size < length { return false }

  recent = series.last_items(length)
  var rises = true, falls = true
  for at in 1..recent.size {
    if recent[at].value <= recent[at - 1].value { rises = false }
    if recent[at].value >= recent[at - 1].value { falls = false }
  }

  rises or falls
}

// Says whether the latest control completes this pattern. Both series end with that control:
// `all_levels` has the assay's controls in order, and `same_level` just those of its level.
pub fn Pattern.is_completed(
  self,
  all_levels: [Reading],
  same_level: [Reading],
  level_count: Size,
) -> Bool {
  match self {
    :shift(shift) => ends_in_shift(all_levels, shift) or ends_in_shift(same_level, shift)
    :range(width) => ends_in_range(all_levels, width, level_count)
    :trend(length) => ends_in_trend(same_level, length)
  }
}
