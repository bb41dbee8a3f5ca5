// Makes a caller's text safe to print, in a report or in a message.
import ./names

// Shows a line break or another control character as U+FFFD, so that the text can't pass for a line
// of its own, and leaves out direction marks. A table does the same to its cells, so text prints
// alike in columns and out of them.
pub fn on_one_line(take text: Text) -> Text {
  if names.is_plain(text) or not text.chars.any(char => char.is_unsafe_to_print()) { return text }

  var shown = ""
  for char in text.chars {
    if is_direction_mark(char) { continue }
    shown.push_char(if char.is_unsafe_to_print() { '\u{fffd}' } else { char })
  }

  shown
}

// These are invisible, and common in Hebrew and Arabic numbers, where U+FFFD would be in the way.
fn is_direction_mark(char: Char) -> Bool { char is '\u{200e}' | '\u{200f}' | '\u{61c}' }
