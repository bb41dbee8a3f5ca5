// The rules for names, which are the same in a file, in a plan that's built in code and in an
// event.
import unicode
import unicode/forms

// The name has the one spelling that's kept, in which a letter and its accents are joined.
pub spec fn is_composed(name: Str) -> Bool {
  opaque

  forms.normalize_spec(:nfc, utf8_chars(name)) == utf8_chars(name)
}

// Returns the spelling that's kept. Two assays, levels or samples are the same if their names have
// the same one.
pub fn composed(name: Str) -> Text {
  claim result == unicode.nfc_spec(name)
  claim is_composed(result)
  claim if is_composed(name) { result == name }

  kept: Text = if is_plain(name) { name } else { unicode.nfc(name) }
  proof {
    forms.form_matches_spec(:nfc, name)
    forms.form_is_idempotent(:nfc, name)
    unicode.utf8_round_trips_text(name)
  }

  kept
}

// Two lots, or two materials, are the same if their names have the same key. It disregards case,
// spaces at either end and how an accent was typed, so that a failed lot can't pass for a new one.
pub fn key(name: Str) -> Text { unicode.name_key(name) }

// Claims use this in place of `key`, so that they'd notice a slip there.
pub spec fn expected_key(name: Str) -> Text { unicode.name_key(name) }

// Some of the name shows, and it hides nothing. It may have spaces and tabs, but no line break.
pub spec fn is_legible(name: Str) -> Bool {
  opaque

  chars = name.chars.remaining()
  chars.any(char => not char.is_space()) and every char in chars {
    (char == '\t' or not char.is_unsafe_to_print())
      and not unicode.is_default_ignorable_spec(Int(char))
      and Int(char) is not 0x2800 | 0xfff9..=0xfffb
  }
}

// Most text is printable ASCII, which has one spelling and hides nothing. This is quick to test.
pub fn is_plain(text: Str) -> Bool { text.bytes.all(byte => byte is ' '..='~') }

// Says whether a terminal could show all of the text, on one line.
pub fn is_printable(text: Str) -> Bool { not text.chars.any(is_unprintable) }

fn is_unprintable(char: Char) -> Bool { char != '\t' and char.is_unsafe_to_print() }

// Unicode doesn't class the blank Braille pattern or the annotation marks as invisible, but they
// show as nothing too. None can just be dropped, since a soft hyphen may stand for a minus sign.
fn is_invisible(char: Char) -> Bool {
  unicode.is_default_ignorable(char) or char is '\u{2800}' | '\u{fff9}'..='\u{fffb}'
}

pub fn code_point(char: Char) -> Text { "U+{Int(char).hex(4).upper_ascii()}" }

pub type NameProblem = blank | unprintable(Char) | invisible(Char)

pub NameProblem is Shown {
  fn text(self) -> Text {
    match self {
      :blank => "a name can't be empty or only spaces"
      :unprintable(char) => "the name has a character that can't be printed, {code_point(char)}"
      :invisible(char) => "the name has an invisible character, {code_point(char)}"
    }
  }
}

// Says why the name couldn't be told from another by looking at it, if it couldn't.
pub fn problem_with(name: Str) -> NameProblem? {
  claim (result is none) == is_legible(name)

  for char in name.chars {
    invariant every odd in name.chars.remaining() {
      if is_unprintable(odd) or is_invisible(odd) { _rest.chars.remaining().has(odd) }
    }

    invariant every left in _rest.chars.remaining() { name.chars.remaining().has(left) }

    if is_unprintable(char) { return :unprintable(char) }
    if is_invisible(char) { return :invisible(char) }
  }

  if name.chars.all(char => char.is_space()) { :blank } else { none }
}
