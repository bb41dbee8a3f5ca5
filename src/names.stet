// The rules for names, which are the same in a file, in a plan that's built in code and in an
// event.
import unicode
import unicode/forms

// The name has the one spelling that's kept, in which a letter and its accents are joined.
pub spec fn is_composed(name: Str) -> Bool {
  opaque

  forms.normalize_spec(:nfc, utf8_chars(name)) == utf8_chars(name)
}

// Returns the spelling that's kept. Two names are the same if they have the same one.
pub fn composed(name: Str) -> Text {
  claim result == unicode.nfc_spec(name)
  claim is_composed(result)
  claim if is_composed(name) { result == name }

  kept = unicode.nfc(name)
  proof {
    forms.form_matches_spec(:nfc, name)
    forms.form_is_idempotent(:nfc, name)
    unicode.utf8_round_trips_text(name)
    unicode.utf8_round_trips_text(kept)
  }

  kept
}

// Some of the name shows, and it hides nothing. It may have spaces and tabs, but no line break.
pub spec fn is_legible(name: Str) -> Bool {
  opaque

  chars = name.chars.remaining()
  chars.any(char => not char.is_space()) and every char in chars {
    (char == '\t' or not char.is_unsafe_to_print())
      and not unicode.is_default_ignorable_spec(Int(char))
      and Int(char) is not 0x2800 | 0xfff9..=0xfffb
  }
}
