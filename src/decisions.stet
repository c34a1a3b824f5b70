// The names file, in which head office decides a name once for the whole chain.
import unicode
import ./branches { Branch }
import ./dates
import ./lines { Line, quote }
import ./names { Label }
import ./short_years
import ./templates { SlotId, Template }

// What a `means` line says.
pub data Meaning { line_number: Int, target: SlotId }

// Both are by the key of the line's name.
pub data Decisions { local_lines: Map<Text, Int> = Map(), meanings: Map<Text, Meaning> = Map() }

// Returns the keys that a line about this folder could have, the longer name's first.
fn keys_for(label: Label) -> List<Text> {
  if label.key.is_empty() { [] } else { [label.key_with_month(), label.key] }
}

// A line with this key has the folder's name, and the folder isn't only a date.
pub spec fn is_about(key: Str, label: Label) -> Bool {
  label.key.size > 0 and (key == label.key or key == label.key_with_month())
}

// Returns the number of the line that calls this name local.
pub fn Decisions.local_line(self, label: Label) -> Int? {
  claim every key, _ in @local_lines {
    if is_about(key, label) { result is not none }
  }

  keys_for(label).filter_map(key => @local_lines.get(key)).first()
}

pub fn Decisions.meanings_of(self, label: Label) -> List<Meaning> {
  claim every key, meaning in @meanings {
    if is_about(key, label) { result.has(meaning) }
  }

  claim every found in result {
    any key, meaning in @meanings { is_about(key, label) and meaning == found }
  }

  keys_for(label).filter_map(key => @meanings.get(key))
}

pub fn cite(line_number: Int) -> Text { "line {line_number} of the names file" }

pub table Flaw | description: Str {
  slash        | "has a /, but a line is about one folder's own name"
  year         | "has a year, but a line is about a name without its date"
  blank        | "has no letter or digit"
}

// Returns none if a line may have this name.
pub fn flaw_in(name: Str) -> Flaw? {
  if name.has('/') { return :slash }
  if dates.year_mentioned(name) is not none { return :year }
  is_blank = not name.char_list().any(each => unicode.is_letter(each) or unicode.is_digit(each))
  if is_blank { :blank } else { none }
}

// What the line says has been recorded, under its name's key.
spec fn Decisions.records(self, line: Line, template: Template) -> Bool {
  match line.fields {
    [_, :name(name), _, :word(_)] => @local_lines.get(names.key_for(name)) == line.number
    [_, :name(name), _, :name(pattern)] => @meanings.get(names.key_for(name)) is some(meaning)
      and meaning.line_number == line.number
      and template.slots.get(meaning.target) is some(slot)
      and template.pattern_of(slot) == pattern
    else => false
  }
}

// Returns the keys of the names such as "Mar 25" that the branches have. A line for one of those
// would seem to cover the folder, and wouldn't. Any other may be about a day, as in "Mar 25 2026".
pub fn keys_with_short_years(chain: [Branch]) -> Set<Text> {
  var keys = Set<Text>()
  for branch in chain {
    for folder in branch.folders { keys.extend(short_years.keys_as_day(folder.label.tokens)) }
  }

  keys
}

// No line's name may have one of `dated_keys`.
pub fn parse(text: Str, template: Template, dated_keys: Set<Text> = Set()) -> Decisions {
  // No line is skipped or overridden, and each target is the folder that its line gives.
  claim if succeeds {
    lines.parse(text) succeeds
      and every line in lines.parse(text) { result.records(line, template) }
  }

  var decided = Decisions {}
  patterns = template.slots.map(slot => template.pattern_of(slot))
  written = lines.parse(text)
  for at, line in written {
    invariant every done in written[..at] { decided.records(done, template) }

    match line.fields {
      [:word("name"), :name(name), :word("is"), :word("local")] => {
        key = decided.unused_key(name, line, dated_keys)
        decided.local_lines[key] = line.number
      }
      [:word("name"), :name(name), :word("means"), :name(pattern)] => {
        key = decided.unused_key(name, line, dated_keys)
        target = patterns.find(pattern)
          else fail line.mistake("{quote(pattern)} isn't a template folder, as learn lists them")
        if template.slots[target].key.is_empty() {
          fail line.mistake("{quote(pattern)} ends in a level that's only a date")
        }

        decided.meanings[key] = Meaning { line_number: line.number, target }
      }
      else =>
        fail line.mistake(`expected lines like: name "NAME" means "PATH", or: name "NAME" is local`)
    }
  }

  decided
}

fn Decisions.unused_key(self, name: Str, line: Line, dated_keys: Set<Text>) -> Text {
  if flaw_in(name) is some(flaw) { fail line.mistake("{quote(name)} {flaw.description}") }
  key = names.key_for(name)
  if dated_keys.has(key) { fail line.mistake("{quote(name)} {Flaw.year.description}") }
  if (@local_lines.get(key) else @meanings.get(key)?.line_number) is some(earlier) {
    fail line.mistake("{quote(name)} was already decided on line {earlier}")
  }

  key
}
