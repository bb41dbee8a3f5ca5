import unicode

fn numbered(file: [u8]) -> List<Text> {
  var found = List<Text>()
  each_line(file, line => found.push("{line.number}:{line.words.join("|")}"))
  found
}

test "blank lines and comments are skipped, but counted" {
  expect numbered("# top\n\n  a\tb  # why\nlot#2") == ["3:a|b", "4:lot#2"]
}

test "a comment starts at the first # word" { expect numbered("# a #b\nc #d e #f") == ["2:c"] }

test "a file from Windows is read" { expect numbered("\u{feff}a\r\nb\r\n") == ["1:a", "2:b"] }

test "text that can't be shown is refused" {
  expect numbered([10, 0xff]) fails LineError { number: 2, .. }
  expect numbered("a\u{1b}[2J") fails LineError { number: 1, .. }
  expect numbered("# note\rcontrol glucose low 9") fails LineError { number: 1, .. }
  expect numbered("\u{ad}5") fails LineError {
    message: "the line has an invisible character, U+00AD",
    ..,
  }
}

test "an amount is never rounded" {
  line = Line { number: 1, words: [] }
  expect line.amount("-999999999999.999999") == -999999999999.999999
  expect line.amount(each("0.0000001", "5,4", "NaN", "10000000000000")) fails LineError { .. }
}

fn chars_where(is_wanted: fn(Char) -> Bool) -> List<Char> {
  var found = List<Char>()
  for code in 0..=0x10ffff {
    if Char.of(u32(code)) is some(char) and is_wanted(char) { found.push(char) }
  }

  found
}

test "every kind of space separates words" {
  for space in chars_where(char => char.is_space() and not char.is_unsafe_to_print()) {
    expect numbered("{space}a{space}b{space}#c") == ["1:a|b"]
  }
}

test "every invisible character is refused in a word, and allowed in a comment" {
  blanks = "\u{2800}\u{fff9}\u{fffa}\u{fffb}".char_list()
  for hidden in chars_where(unicode.is_default_ignorable) + blanks {
    for word in ["{hidden}bc", "b{hidden}c", "bc{hidden}"] {
      expect numbered("a {word}") fails LineError { number: 1, .. }
    }

    if not hidden.is_unsafe_to_print() { expect numbered("a #{hidden}") == ["1:a"] }
  }
}

test "every accented letter is read the same, whether it's typed whole or in parts" {
  for letter in chars_where(unicode.is_letter) {
    parts = unicode.nfd("{letter}")
    if parts != "{letter}" { expect numbered(parts) == numbered("{letter}") }
  }
}
