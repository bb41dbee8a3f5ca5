// What plan files and log files share: lines of words, with comments.
import unicode
import ./names
import ./rules { Amount, Deviation, Target }

// A line that says something. Lines are numbered from 1.
pub data Line { number: Int, words: List<Str> }
pub data LineError { number: Int, message: Text }

pub LineError is Shown {
  fn text(self) -> Text { "line {@number}: {@message}" }
}

pub fn Line.error(self, message: Str) -> LineError { LineError { number: @number, message } }

pub fn Line.amount(self, word: Str) -> Amount {
  Amount.read(word)
    else fail @error("{word} isn't a number with up to 12 digits before the point and 6 after")
}

pub fn Line.target(self, mean: Str, sd: Str) -> Target {
  deviation = Deviation.of(@amount(sd)) else fail @error("the sd must be above 0")
  Target { mean: @amount(mean), sd: deviation }
}

// Passes on each line that has words.
pub fn each_line(file: [u8], handle: fn(Line) fails LineError) {
  var number = 0
  for bytes in without_byte_order_mark(file).split('\n') {
    number += 1
    typed = bytes.trim().utf8() else fail LineError { number, message: "the line isn't UTF-8" }

    // Otherwise one name could pass for two, by how an accent was typed.
    text = names.composed(typed)
    line = Line { number, words: words_of(text) }
    if not names.is_plain(text) { line.check_characters(text) }
    if not line.words.is_empty() { handle(line) }
  }
}

// Returns the file without its last line, if that has words and no line ending. The line needn't
// be UTF-8, since the file may end inside a character.
pub fn without_unended_line(file: [u8]) -> [u8] {
  (only_line, later_line) = without_byte_order_mark(file).cut_last('\n')
  last = later_line else only_line
  if words_of(last.utf8_lossy()).is_empty() { file } else { file[..file.size - last.size] }
}

fn without_byte_order_mark(file: [u8]) -> [u8] { file.strip_prefix("\u{feff}") else file }

// Any kind of space ends a word, and a word that begins with # starts a comment.
fn words_of(text: Str) -> List<Str> {
  var words = unicode.words(text)
  if words.find_where(word => word.starts_with("#")) is some(comment) { words.truncate(comment) }
  words
}

// A comment may have invisible characters, but it too has to be printable, since a lone CR there
// could hide the control after it.
fn Line.check_characters(self, whole_text: Str) {
  if not names.is_printable(whole_text) {
    fail @error("the line has a character that can't be printed")
  }

  for word in @words {
    if not names.is_plain(word) and names.problem_with(word) is some(:invisible(char)) {
      fail @error("the line has an invisible character, {names.code_point(char)}")
    }
  }
}
