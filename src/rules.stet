// The patterns that a lab looks for in its control measurements. All arithmetic is exact, so a
// control that lies right on a limit is never pushed over it by rounding.

// A measured amount, in the assay's own unit.
pub type Amount = Decimal(6)
pub type Deviation = Amount where it > 0

// A distance from the target, counted in standard deviations.
pub type Distance = Decimal(2)
pub type Limit = Distance where it >= 0

// What a control should read, and its standard deviation.
pub data Target { mean: Amount, sd: Deviation }
pub data Reading { value: Amount, target: Target }

// At least `count` of the last `window` controls are more than `limit` out, on the same side.
pub data Shift { count: Int, window: Int, limit: Limit } where 1 <= count <= window

pub type TrendLength = Int where it >= 2

pub type Pattern =
  | shift(Shift)
  | range(Limit)        // Two in a round lie beyond opposite edges of a centered band this wide.
  | trend(TrendLength)  // This many controls of one level keep rising, or keep falling.

pub type Severity = warn | reject
pub data Rule { name: Text, severity: Severity, pattern: Pattern }

type Side = above | below

// How far the reading is from its target, toward this side, in an Amount's smallest units.
spec fn Reading.offset(self, side: Side) -> Int {
  match side {
    :above => @value.units - @target.mean.units
    :below => @target.mean.units - @value.units
  }
}

// The reading is more than `limit` SD from its target, on this side.
spec fn Reading.is_out(self, side: Side, limit: Limit) -> Bool {
  @offset(side) * 100 > limit.units * @target.sd.units
}

// The reading is past this edge of a centered band that's `width` SD wide.
spec fn Reading.is_past_edge(self, side: Side, width: Limit) -> Bool {
  @offset(side) * 200 > width.units * @target.sd.units
}

// Returns the side on which the reading is more than `limit / divisor` SD from its target.
fn Reading.side_beyond(self, limit: Limit, divisor: u8 = 1) -> Side? {
  claim (result == :above) == (@offset(:above) * 100 * divisor > limit.units * @target.sd.units)
  claim (result == :below) == (@offset(:below) * 100 * divisor > limit.units * @target.sd.units)
  claim never panics

  offset = (i128(@value.units) - @target.mean.units) * 100 * divisor
  allowed = i128(limit.units) * @target.sd.units
  if offset > allowed { :above } else if offset < -allowed { :below } else { none }
}

// There are at least `count` readings, and the last `count` are all out on this side.
spec fn is_run(series: [Reading], count: Int, side: Side, limit: Limit) -> Bool {
  series.size >= count
    and every at in series.size - count..series.size { series[at].is_out(side, limit) }
}

// The last `count` readings are all high, or all low.
pub spec fn ends_in_run(series: [Reading], count: Int, limit: Limit) -> Bool {
  is_run(series, count, :above, limit) or is_run(series, count, :below, limit)
}

spec fn is_shift(series: [Reading], shift: Shift, side: Side) -> Bool {
  claim if is_run(series, shift.count, side, shift.limit) { result }

  recent = series[max(series.size - shift.window, 0)..]
  series.last() is some(latest)
    and latest.is_out(side, shift.limit)
    and recent.count(reading => reading.is_out(side, shift.limit)) >= shift.count
}

// The latest control has to be one of those that are out, or a good one would take the blame for
// the ones before it.
fn ends_in_shift(series: [Reading], shift: Shift) -> Bool {
  claim result == (is_shift(series, shift, :above) or is_shift(series, shift, :below))

  // A rule that allows no gaps, such as 2-2s or 10x, means just that many in a row.
  claim if shift.count == shift.window { result == ends_in_run(series, shift.count, shift.limit) }

  latest = series.last() else return false
  side = latest.side_beyond(shift.limit) else return false
  recent = series.last_items(shift.window)
  recent.count(reading => reading.side_beyond(shift.limit) == side) >= shift.count
}

spec fn is_range(series: [Reading], width: Limit, round_size: Int) -> Bool {
  latest = series.last() else return false
  any at in max(series.size - round_size, 0)..series.size - 1 {
    (latest.is_past_edge(:above, width) and series[at].is_past_edge(:below, width))
      or (latest.is_past_edge(:below, width) and series[at].is_past_edge(:above, width))
  }
}

// This looks back over a whole round of controls, so that a good middle level can't hide a spread
// between the low and the high one.
fn ends_in_range(series: [Reading], width: Limit, level_count: Size) -> Bool {
  claim result == is_range(series, width, max(level_count, 2))

  latest = series.last() else return false
  side = latest.side_beyond(width, divisor: 2) else return false
  round = series.last_items(max(level_count, 2))
  round.any(reading => reading.side_beyond(width, divisor: 2) is some(other) and other != side)
}

// The reading is fewer SDs above its own target than the other is above its own.
spec fn Reading.is_below(self, other: Reading) -> Bool {
  @offset(:above) * other.target.sd.units < other.offset(:above) * @target.sd.units
}

// Says whether the next reading is higher than this one, each in SDs from its own target.
fn Reading.rises_to(self, next: Reading) -> Bool {
  claim result == @is_below(next)
  claim never panics

  (i128(@value.units) - @target.mean.units) * next.target.sd.units
    < (i128(next.value.units) - next.target.mean.units) * @target.sd.units
}

spec fn is_trend(series: [Reading], length: Int) -> Bool {
  first = series.size - length
  if first < 0 { return false }

  rises = every at in first..series.size - 1 { series[at].is_below(series[at + 1]) }
  falls = every at in first..series.size - 1 { series[at + 1].is_below(series[at]) }
  rises or falls
}

fn ends_in_trend(series: [Reading], length: TrendLength) -> Bool {
  claim result == is_trend(series, length)

  if series.size < length { return false }

  recent = series.last_items(length)
  var rises = true, falls = true
  for at in 1..recent.size {
    if not recent[at - 1].rises_to(recent[at]) { rises = false }
    if not recent[at].rises_to(recent[at - 1]) { falls = false }
    if not rises and not falls { return false }
  }

  rises or falls
}

// Says whether the latest control completes this pattern. Both series end with that control:
// `all_levels` has the assay's controls in order, and `same_level` just those of its level.
pub fn Pattern.is_completed(
  self,
  all_levels: [Reading],
  same_level: [Reading],
  level_count: Size,
) -> Bool {
  claim result == @is_present(all_levels, same_level, level_count)

  match self {
    :shift(shift) => ends_in_shift(all_levels, shift) or ends_in_shift(same_level, shift)
    :range(width) => ends_in_range(all_levels, width, level_count)
    :trend(length) => ends_in_trend(same_level, length)
  }
}

// What each pattern means, as README.md's table has it.
pub spec fn Pattern.is_present(
  self,
  all_levels: [Reading],
  same_level: [Reading],
  level_count: Int,
) -> Bool {
  match self {
    :shift(shift) => is_shift(all_levels, shift, :above)
      or is_shift(all_levels, shift, :below)
      or is_shift(same_level, shift, :above)
      or is_shift(same_level, shift, :below)
    :range(width) => is_range(all_levels, width, max(level_count, 2))
    :trend(length) => is_trend(same_level, length)
  }
}
