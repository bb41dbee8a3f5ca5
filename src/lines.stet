// What plan files and log files share: lines of words, with comments.
import unicode
import ./names
import ./rules { Amount, Deviation, Target }

// A line that says something. Lines are numbered from 1.
pub data Line { number: Int, words: List<Str> }
pub data LineError { number: Int, message: Text }

pub LineError is Shown {
  fn text(self) -> Text { "line {@number}: {@message}" }
}

pub fn Line.error(self, message: Str) -> LineError { LineError { number: @number, message } }

pub fn Line.amount(self, word: Str) -> Amount {
  Amount.read(word)
    else fail @error("{word} isn't a number with up to 12 digits before the point and 6 after")
}

pub fn Line.target(self, mean: Str, sd: Str) -> Target {
  deviation = Deviation.of(@amount(sd)) else fail @error("the sd must be above 0")
  Target { mean: @amount(mean), sd: deviation }
}

// Only in a log does a line with words need a line ending.
pub type FileKind = plan | log

// Passes on each line that has words.
pub fn each_line(file: [u8], kind: FileKind, handle: fn(Line) fails LineError) {
  ended_lines = file.count(byte => byte == '\n')
  var number = 0
  for bytes in (file.strip_prefix(byte_order_mark) else file).split('\n') {
    number += 1

    // A part of an event can read as a whole one, as "5." does for 5.8. This comes before the other
    // checks, since the cut may be inside a character.
    if kind == :log and number > ended_lines and not words_of(bytes.utf8_lossy()).is_empty() {
      fail LineError {
        number,
        message: "the log may be cut off, since this line has no ending. "
          + "If it's complete, end the line",
      }
    }

    text = bytes.trim().utf8() else fail LineError { number, message: "the line isn't UTF-8" }

    // Words end up on a terminal, and a lone CR in a comment could hide the control after it.
    if not names.is_printable(text) {
      fail LineError { number, message: "the line has a character that can't be printed" }
    }

    // Otherwise one name could pass for two, by a no-break space or by how an accent was typed.
    composed = names.composed(text)
    words = words_of(composed)
    if words.is_empty() { continue }

    line = Line { number, words }
    line.check_visible()
    handle(line)
  }
}

// A word that begins with # starts a comment.
fn words_of(text: Str) -> List<Str> {
  var words = unicode.words(text)
  if words.find_where(word => word.starts_with("#")) is some(comment) { words.truncate(comment) }
  words
}

// The words of a printable line are never blank or unprintable, so that leaves one problem.
fn Line.check_visible(self) {
  for word in @words {
    if not names.is_plain(word) and names.problem_with(word) is some(:invisible(char)) {
      fail @error("the line has an invisible character, {names.code_point(char)}")
    }
  }
}

const byte_order_mark = "\u{feff}"
