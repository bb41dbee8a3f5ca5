fn ten_each(first: Amount, second: Amount) -> List<Amount> {
  List.filled(10, first) + List.filled(10, second)
}

const least = Amount.units(Int.min_value())
const most = Amount.units(Int.max_value())

test "the SD divides by one less than the count" {
  expect mean(ten_each(5.4, 5.6)) == 5.5 and sd(ten_each(5.4, 5.6)) == 0.102598
  expect sd([1, 2, 3]) == 1
}

test "a mean that's half way is rounded away from zero" {
  expect mean(ten_each(1, 1.000001)) == 1.000001
  expect mean(ten_each(-1, -1.000001)) == -1.000001
  expect mean([0, 0, -0.000001]) == 0
}

test "an SD that's half way is rounded up" {
  expect sd([0, 0, 0, 0.000001]) == 0.000001
  expect sd([0, 0, 0, 0.000005]) == 0.000003
  expect sd([0, 0, 0, 0, 0.000001]) == 0
}

test "the SD is taken from the exact mean, and not the rounded one" {
  expect sd([0, 0, 0, 0.000001, 0.000001, 0.000001, 0.000001, 0.000001, 0.000001, 0.000001]) == 0
}

test "large values lose no digits" {
  values = ten_each(9_000_000_000_000, 8_000_000_000_000)
  expect mean(values) == 8_500_000_000_000 and sd(values) == 512_989_176_042.577048
  expect mean(ten_each(least, least)) == least and mean(ten_each(most, most)) == most
}

test "the largest SD is the largest amount" {
  expect sd([-most, 0, most]) == most
  expect sd([least, 0, most]) is none  // This is half a unit more.
  expect sd(ten_each(least, most)) is none
}

test "the mean and SD agree with floating point on small values" (
  first: i16,
  second: i16,
  rest: List<i16>,
) {
  units: List<i16> = [first, second] + rest
  count = F64(units.size)
  float_mean = units.sum(each_one => F64(each_one)) / count
  float_sd = (units.sum(each_one => (F64(each_one) - float_mean).powi(2)) / (count - 1.0)).sqrt()

  values = units.map(each_one => Amount.units(each_one))
  expect (F64(mean(values).units) - float_mean).abs() <= 0.500001
  expect sd(values) is some(found) and (F64(found.units) - float_sd).abs() <= 0.500001
}
