// Makes a caller's text safe to print, in a report or in a message.
import unicode
import ./names

// Shows a line break or another control character as U+FFFD, just as a table's cell does, so that
// the text can't pass for a line of its own.
pub fn on_one_line(take text: Text) -> Text {
  if names.is_plain(text) or not text.chars.any(char => char.is_unsafe_to_print()) { return text }
  unicode.format_table([[text]], []).trim_suffix("\n")
}
