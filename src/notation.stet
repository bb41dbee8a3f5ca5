// Reads the Westgard notation in which labs write their rules.
import ./rules { Distance, Limit, Pattern, Shift, TrendLength }

// Reads a pattern such as 1-3s, 2of3-2s, R-4s, 10x or 7T, in either case.
pub fn parse_pattern(name: Str) -> Pattern? {
  lower = name.lower_ascii()
  if lower.strip_suffix("x") is some(counts) { return parse_shift(counts, 0) }
  if lower.strip_suffix("t") is some(length) {
    return :trend(try TrendLength.of(try length.to_int()))
  }

  (counts, some(distance)) = lower.cut('-') else return none
  limit = try Limit.of(try Distance.read(try distance.strip_suffix("s")))
  if counts == "r" { :range(limit) } else { parse_shift(counts, limit) }
}

// Reads "2of3", or "2" for two in a row.
fn parse_shift(counts: Str, limit: Limit) -> Pattern? {
  (count_text, window_text) = counts.cut_text("of")
  count = try count_text.to_int()
  window = try (window_text else count_text).to_int()
  if 1 <= count <= window { :shift(Shift { count, window, limit }) } else { none }
}

test "each kind of pattern is read" {
  expect parse_pattern("1-3s") == :shift(Shift { count: 1, window: 1, limit: 3 })
  expect parse_pattern("2-2.5S") == :shift(Shift { count: 2, window: 2, limit: 2.5 })
  expect parse_pattern("2of3-2s") == :shift(Shift { count: 2, window: 3, limit: 2 })
  expect parse_pattern("10x") == :shift(Shift { count: 10, window: 10, limit: 0 })
  expect parse_pattern("R-4s") == :range(4)
  expect parse_pattern("7T") == :trend(7)
}

test "a pattern keeps whatever numbers it's written with" (first: u16, gaps: u16, limit: Limit) {
  count = Int(first) + 1
  window = count + gaps
  expect parse_pattern("{count}-{limit}s") == :shift(Shift { count, window: count, limit })
  expect parse_pattern("{count}of{window}-{limit}s") == :shift(Shift { count, window, limit })
  expect parse_pattern("{count}x") == :shift(Shift { count, window: count, limit: 0 })
  expect parse_pattern("R-{limit}s") == :range(limit)
  expect parse_pattern("{count + 1}T") == :trend(count + 1)
}

test "a misspelled pattern is refused" {
  expect parse_pattern(each("", "x", "13s", "1-3", "1-s", "R4s", "of3-2s", "1-2.555s")) is none
}

test "a pattern that means nothing is refused" {
  expect parse_pattern(each("0x", "-1x", "1T", "3of2-2s", "1--2s", "99999999999999999999x")) is none
}
