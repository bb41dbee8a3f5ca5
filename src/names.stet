// The rules for names, which are the same in a file, in a plan that's built in code and in an
// event.
import unicode

// The name has the one spelling that's kept, in which a letter and its accents are joined.
pub spec fn is_composed(name: [u8]) -> Bool {
  opaque

  unicode.nfc_spec(name) == name
}
