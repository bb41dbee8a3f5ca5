// The mean and SD of some amounts. Each is worked out exactly, and then rounded to an Amount's six
// places, with halves going away from zero.
import big { Integer }
import ./rules { Amount }

// The sum, in an Amount's smallest units.
spec fn sum_of(values: [Amount]) -> Int { values.sum(value => value.units) }

// The mean is within half a unit of the exact one, and a tie went away from zero.
pub spec fn is_mean_of(values: [Amount], rounded: Amount) -> Bool {
  error = rounded.units * values.size - sum_of(values)
  outward = if sum_of(values) < 0 { -error } else { error }
  -values.size < 2 * outward <= values.size
}

// The sum of the squared distances from the exact mean, `total / count`. Each distance is
// multiplied by `count` to make it whole.
spec fn squares_of(values: [Amount], total: Int, count: Int) -> Int {
  values.sum(value => (value.units * count - total) * (value.units * count - total))
}

// The square root of `dividend / divisor` is at least `whole` less a half, so it rounds to `whole`
// or more.
spec fn root_rounds_to_at_least(dividend: Int, divisor: Int, whole: Int) -> Bool {
  whole <= 0 or (2 * whole - 1) * (2 * whole - 1) * divisor <= 4 * dividend
}

// The exact SD, dividing by n - 1, rounds to this many units or more.
pub spec fn sd_is_at_least(values: [Amount], units: Int) -> Bool {
  opaque

  n = values.size
  root_rounds_to_at_least(squares_of(values, sum_of(values), n), n * n * (n - 1), units)
}

pub spec fn is_sd_of(values: [Amount], rounded: Amount) -> Bool {
  sd_is_at_least(values, rounded.units) and not sd_is_at_least(values, rounded.units + 1)
}

fn total_of(values: [Amount]) -> i128 {
  claim result == sum_of(values)

  values.sum(value => i128(value.units))
}

pub fn mean(values: [Amount]) -> Amount {
  require values.size >= 1

  claim is_mean_of(values, result)

  units = total_of(values).div_round(values.size, :half_up) else panic("there are values")
  Amount.units(Int(units))
}

// Returns none if the SD is too large for an Amount.
pub fn sd(values: [Amount]) -> Amount? {
  require values.size >= 2

  claim (result is none) == sd_is_at_least(values, Int.max_value() + 1)
  claim if result is some(rounded) {
    is_sd_of(values, rounded) and (rounded > 0) == sd_is_at_least(values, 1)
  }

  count = values.size
  total = total_of(values)
  var squares = Integer.from_int(0)
  for at, value in values {
    invariant squares.value() == squares_of(values[..at], total, count)

    distance = Integer.from_i128(i128(value.units) * count - total)
    squares = squares.add(distance.mul(distance))
  }

  rounded_root(squares, Integer.from_int(count).mul_int(count).mul_int(count - 1))
    .map(units => Amount.units(units))
}

// Returns the square root of `dividend / divisor`, with a half rounded up, or none if that's too
// large for an Int.
fn rounded_root(dividend: Integer, divisor: Integer) -> Int? {
  require not divisor.negative

  spec top = dividend.value()
  spec bottom = divisor.value()

  claim (result is none) == root_rounds_to_at_least(top, bottom, Int.max_value() + 1)
  claim if result is some(root) { (root > 0) == root_rounds_to_at_least(top, bottom, 1) }
  claim if result is some(root) {
    root_rounds_to_at_least(top, bottom, root)
      and not root_rounds_to_at_least(top, bottom, root + 1)
  }

  // This bisects, since big's own square root isn't proved.
  var reached: i128 = 0, missed = i128(Int.max_value()) + 1
  if root_reaches(dividend, divisor, missed) { return none }

  while missed - reached > 1 {
    invariant root_rounds_to_at_least(top, bottom, reached)
      and not root_rounds_to_at_least(top, bottom, missed)

    middle = (reached + missed) / 2
    if root_reaches(dividend, divisor, middle) { reached = middle } else { missed = middle }
  }

  Int(reached)
}

fn root_reaches(dividend: Integer, divisor: Integer, whole: i128) -> Bool {
  require whole > 0

  claim result == root_rounds_to_at_least(dividend.value(), divisor.value(), whole)

  halves = Integer.from_i128(2 * whole - 1)
  halves.mul(halves).mul(divisor).compare(dividend.mul_int(4)) <= 0
}
