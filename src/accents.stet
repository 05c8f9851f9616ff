// A Mac writes an accent as a character of its own, and most keyboards don't.
import unicode

// The one spelling that all encodings of this text share, which is Unicode's NFC.
pub fn normalized(text: Str) -> Text {
  claim result == unicode.nfc_spec(text)

  if text.is_ascii() { text } else { unicode.nfc(text) }
}
