// The lines of the files that head office reviews.
import json

// Quotes a name as JSON does, and escapes whatever could disguise it or start another line.
pub fn quote(name: Str) -> Text {
  var quoted = ""
  for letter in json.quote(name).chars {
    code = Int(letter)
    if not letter.is_unsafe_to_print() {
      quoted.push_char(letter)
    } else if code < 0x10000 {
      quoted.add("\\u{code.hex(4)}")
    } else {
      offset = code - 0x10000
      quoted.add("\\u{(0xd800 + offset / 0x400).hex(4)}\\u{(0xdc00 + offset % 0x400).hex(4)}")
    }
  }

  quoted
}

pub type Field = word(Text) | name(Text)
pub data Line { number: Int, fields: List<Field> }
pub data Mistake { line_number: Int?, message: Text }

pub fn Line.mistake(self, message: Str) -> Mistake { Mistake { line_number: @number, message } }

pub spec fn is_spelled_by(fields: [Field], source: Str) -> Bool {
  if fields is [:word(first), :word(second), ..] {
    source.trim_start().strip_prefix(first) is some(rest) and rest.trim_start().starts_with(second)
  }
}

// Splits each line into bare words and quoted names, up to any `#`. Blank lines are left out.
pub fn parse(text: Str) -> List<Line> {
  // Two bare words are only read from a line that begins with them, and so never from a comment or
  // a quoted name.
  claim if succeeds {
    every line in result {
      any source in text.trim_prefix("\u{feff}").lines() { is_spelled_by(line.fields, source) }
    }
  }

  var found = List<Line>()
  for index, source in text.trim_prefix("\u{feff}").lines() {
    var line = Line { number: index + 1, fields: [] }
    var rest = source.trim_start()
    while not rest.is_empty() and not rest.starts_with("#") {
      invariant if line.fields.is_empty() { rest == source.trim_start() }
      invariant if line.fields is [:word(first)] {
        source.trim_start().strip_prefix(first) is some(after) and rest == after.trim_start()
      }

      invariant is_spelled_by(line.fields, source)

      (field, size) = first_field(rest) else fail line.mistake("a name isn't quoted properly")
      line.fields.push(field)
      rest = rest[size..].trim_start()
    }

    if not line.fields.is_empty() { found.push(line) }
  }

  found
}

const word_ends = ascii_set(" \t#\"")

// Returns the field that `text` starts with, and its size.
fn first_field(text: Str) -> (Field, Int)? {
  claim if result is some((:word(word), size)) { size <= text.size and word == text[..size] }

  if not text.starts_with("\"") {
    size = text.find_in(word_ends) else text.size
    return (:word(text[..size]), size)
  }

  var at = 1
  while (try text.get(at)) != '"' {
    at += if text[at] == '\\' { 2 } else { 1 }
  }

  (:name(try json.try_decode<Text>(text[..at + 1])), at + 1)
}
