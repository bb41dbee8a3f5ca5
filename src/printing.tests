import unicode

test "every character prints just as it would in a table's cell" {
  for code in 0..=0x10ffff {
    char = Char.of(u32(code)) else continue
    text = "a{char}b"
    expect "{on_one_line(text)}\n" == unicode.format_table([[text]], [])
  }
}
