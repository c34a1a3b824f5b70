// The lines of the files that head office reviews.
import json

// Quotes a name as JSON does, and escapes whatever could disguise it or start another line.
pub fn quote(name: Str) -> Text {
  var quoted = ""
  for letter in json.quote(name).chars {
    code = Int(letter)
    if not letter.is_unsafe_to_print() {
      quoted.push_char(letter)
    } else if code < 0x10000 {
      quoted.add("\\u{code.hex(4)}")
    } else {
      offset = code - 0x10000
      quoted.add("\\u{(0xd800 + offset / 0x400).hex(4)}\\u{(0xdc00 + offset % 0x400).hex(4)}")
    }
  }

  quoted
}

expect quote("Café \"1\"\n\u{202e}") == `"Café \"1\"\n\u202e"`
