fn numbered(file: [u8]) -> List<Text> {
  var found = List<Text>()
  each_line(file, line => found.push("{line.number}:{line.words.join("|")}"))
  found
}

test "blank lines and comments are skipped, but counted" {
  expect numbered("# top\n\n  a\tb  # why\nlot#2") == ["3:a|b", "4:lot#2"]
}

test "a file from Windows is read" { expect numbered("\u{feff}a\r\nb\r\n") == ["1:a", "2:b"] }

test "text that can't be shown is refused" {
  expect numbered([10, 0xff]) fails LineError { number: 2, .. }
  expect numbered("a\u{1b}[2J") fails LineError { number: 1, .. }
  expect numbered("# note\rcontrol glucose low 9") fails LineError { number: 1, .. }
}

test "an amount is never rounded" {
  line = Line { number: 1, words: [] }
  expect line.amount("-999999999999.999999") == -999999999999.999999
  expect line.amount(each("0.0000001", "5,4", "NaN", "10000000000000")) fails LineError { .. }
}
