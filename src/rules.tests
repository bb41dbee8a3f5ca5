// Readings against a mean of 0 and an SD of 1, so that each value is its distance from the target.
fn series(values: [Amount]) -> List<Reading> {
  values.map(value => Reading { value, target: Target { mean: 0, sd: 1 } })
}

fn completes(pattern: Pattern, values: [Amount]) -> Bool {
  pattern.is_completed(series(values), series(values), 1)
}

const two_high: Pattern = :shift(Shift { count: 2, window: 2, limit: 2 })

test "a control right on a limit is within it" {
  target = Target { mean: 0.1, sd: 0.1 }
  expect Reading { value: 0.4, target }.side_beyond(3) is none
  expect Reading { value: 0.400001, target }.side_beyond(3) == :above
  expect Reading { value: -0.2, target }.side_beyond(3) is none
  expect Reading { value: -0.200001, target }.side_beyond(3) == :below
}

test "two in a row have to be out on the same side" {
  expect completes(two_high, [0, 2.1, 2.1])
  expect completes(two_high, [-2.1, -2.1])
  expect not completes(two_high, [2.1])
  expect not completes(two_high, [-2.1, 2.1])
  expect not completes(two_high, [2.1, 0, 2.1])
}

test "two of three may have a gap, but must include the latest" {
  pattern: Pattern = :shift(Shift { count: 2, window: 3, limit: 2 })
  expect completes(pattern, [2.1, 0, 2.1])
  expect completes(pattern, [2.1, 2.1])
  expect not completes(pattern, [2.1, 2.1, 0])
  expect not completes(pattern, [2.1, 0, 0, 2.1])
}

test "a control on the mean ends a run on one side" {
  pattern: Pattern = :shift(Shift { count: 3, window: 3, limit: 0 })
  expect completes(pattern, [-1, 0.1, 0.1, 0.1])
  expect not completes(pattern, [0.1, 0.1, 0, 0.1])
}

test "a range needs a control beyond each edge" {
  expect completes(:range(4), [2.1, -2.1])
  expect completes(:range(4), [0, -2.1, 2.1])
  expect not completes(:range(4), [2.9, -2])
  expect not completes(:range(4), [2.1, 2.1])
  expect not completes(:range(4), [2.1, 0, -2.1])
}

test "with three levels, a range may span the middle one" {
  expect Pattern.range(4).is_completed(series([2.1, 0, -2.1]), series([-2.1]), 3)
  expect not Pattern.range(4).is_completed(series([2.1, 0, 0, -2.1]), series([2.1, -2.1]), 3)
}

test "a tie or a turn ends a trend" {
  expect completes(:trend(3), [5, -1, 0, 1])
  expect completes(:trend(3), [1, 0.5, 0.4])
  expect not completes(:trend(3), [0, 1])
  expect not completes(:trend(3), [0, 1, 1])
  expect not completes(:trend(3), [1, 1, 0])
  expect not completes(:trend(3), [0, 1, 0.5])
}

fn reading(value: Amount, mean: Amount, sd: Deviation) -> Reading {
  Reading { value, target: Target { mean, sd } }
}

test "a trend goes by each control's distance from its own target" {
  expect ends_in_trend([reading(5, 5, 0.2), reading(5.1, 5, 0.2), reading(3.1, 3, 0.1)], 3)
  expect not ends_in_trend([reading(5, 5, 0.2), reading(5.1, 5, 0.2), reading(6.05, 6, 0.1)], 3)
}

test "a trend's distances are compared exactly, at any size" {
  third = reading(1, 0, 3)
  expect not ends_in_trend([third, reading(3_000_000_000_000, 0, 9_000_000_000_000)], 2)
  expect third.rises_to(reading(3_000_000_000_000.000001, 0, 9_000_000_000_000))

  least = Amount.units(Int.min_value())
  most = Amount.units(Int.max_value())
  expect reading(least, most, most).rises_to(reading(most, least, most))
}

test "under one target, a trend goes by the values" (first: Amount, next: Amount, target: Target) {
  expect Reading { value: first, target }.rises_to(Reading { value: next, target })
    == (first < next)
}

test "shifts are sought in both series, ranges across levels and trends within one" {
  alone = series([3])
  expect two_high.is_completed(series([3, 3]), alone, 2)
  expect two_high.is_completed(series([3, 0, 3]), series([3, 3]), 2)
  expect Pattern.range(4).is_completed(series([-3, 3]), alone, 2)
  expect not Pattern.range(4).is_completed(series([-3, 0, 3]), series([-3, 3]), 2)
  expect Pattern.trend(3).is_completed(series([1, 2, 0, 3]), series([1, 2, 3]), 2)
  expect not Pattern.trend(3).is_completed(series([1, 2, 3]), alone, 2)
}

test "no controls complete no pattern" (pattern: Pattern) { expect not completes(pattern, []) }
