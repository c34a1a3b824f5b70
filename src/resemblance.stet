// How closely a folder's name resembles one in the template.
import ./names { Label }
import ./words { is_number }

pub table NameMatch | points: Int | description: Str {
  same              | 40          | "same name"
  nearly            | 35          | "nearly the same name"
  partly            | 20          | "partly the same name"
  different         | 0           | "different name"
}

// Words that people add to a name without meaning another folder.
const filler: List<Text> = [
  "all", "and", "copy", "docs", "documents", "files", "folder", "my", "of", "our", "the",
]

// A name's words, less any filler, a number for sorting ("01 Finance") or a copy's ("Finance (2)").
// Each is compared with the whole template, so it keeps every form that a comparison needs.
pub type Gist {
  key: Text,
  pub readonly signs: Text,
  words: List<Word>,
  joined: Text,
  initials: Text,
  all_words: List<Text>,  // including the filler
  denied: List<Text>,     // the words that it says the opposite of
}

data Word { text: Text, singular: Text, letters: List<Char>, is_number: Bool }

fn Word.new(text: Str) -> Word {
  Word { text, singular: singular(text), letters: text.char_list(), is_number: is_number(text) }
}

pub fn Gist.new(label: Label) -> Gist {
  claim result.signs == label.signs

  var words = copy label.unnumbered_words()

  // A name with no subject keeps its filler, or "New folder" would be nearly "News".
  if words.any(word => not filler.has(word) and word is not "new" | "old") {
    words.retain(word => not filler.has(word))
  }

  Gist {
    key: label.key,
    signs: label.signs,
    words: words.map(word => Word(word)),
    joined: words.join(""),
    initials: words.map(word => word.first_bytes(1)).join(""),
    all_words: label.words,
    denied: denied_by(label.words),
  }
}

const negations: List<Text> = ["dis", "in", "non", "not", "un"]

// Returns "paid" for "Unpaid" or "Not paid", and "new" for "Old".
fn denied_by(words: [Text]) -> List<Text> {
  var denied = List<Text>()
  for at, word in words {
    if word == "old" { denied.push("new") }
    if word is "non" | "not" | "un" and words.get(at + 1) is some(next) { denied.push(next) }
    for prefix in negations {
      if word.strip_prefix(prefix) is some(rest) and not rest.is_empty() { denied.push(rest) }
    }
  }

  denied
}

fn Gist.contradicts(self, other: Gist) -> Bool {
  @denied.any(word => other.all_words.has(word) and not other.denied.has(word))
}

// Returns none if the names can't mean the same folder, whatever it holds, as with "Q1" and "Q2",
// "Paid" and "Unpaid", or "+ve" and "-ve".
pub fn compare(found: Gist, usual: Gist) -> NameMatch? {
  claim if result is not none { found.signs == usual.signs }

  if found.signs != usual.signs { return none }
  if found.key == usual.key { return :same }
  if found.words.any(word => word.is_number and not usual.words.has(word)) { return none }
  if found.words.is_empty() or usual.words.is_empty() { return none }
  if found.contradicts(usual) or usual.contradicts(found) { return none }

  is_reworded = found.words.size == usual.words.size
    and found.words.all(word => usual.words.any(other => is_misspelling(word, other)))
    and usual.words.all(word => found.words.any(other => is_misspelling(word, other)))
  if is_reworded or found.joined == usual.joined { return :nearly }
  if is_part_of(found, usual) or is_part_of(usual, found) { :partly } else { :different }
}

// True for "Inv" and "Supplier invoices", and for "HR" and "Human resources".
fn is_part_of(short: Gist, long: Gist) -> Bool {
  if long.words.size > 1 and short.joined == long.initials { return true }
  short.words.size <= long.words.size and short.words.all(word => long.words.any(other => {
    is_misspelling(word, other) or (word.text.size >= 3 and other.text.starts_with(word.text))
  }))
}

// Also true for equal words and for a plural. Short words have to be exact, since "tax" isn't
// "fax".
fn is_misspelling(first: Word, second: Word) -> Bool {
  if first.singular == second.singular { return true }
  if first.is_number or second.is_number { return false }
  a = first.letters
  b = second.letters
  allowed = if min(a.size, b.size) >= 9 { 2 } else if max(a.size, b.size) >= 5 { 1 } else { 0 }
  is_within_edits(a, b, allowed)
}

fn singular(word: Str) -> Text {
  if word.size <= 3 { return word }
  if word.strip_suffix("ies") is some(stem) { return "{stem}y" }
  if word.strip_suffix("xes") is some(stem) { return "{stem}x" }
  word.trim_suffix("s")
}

// An edit adds, drops or changes one letter, or swaps two neighbors.
fn is_within_edits(first: [Char], second: [Char], edits: Int) -> Bool {
  if (first.size - second.size).abs() > edits { return false }
  var shared = 0
  while shared < min(first.size, second.size) and first[shared] == second[shared] { shared += 1 }
  a = first[shared..]
  b = second[shared..]
  if a.is_empty() or b.is_empty() { return true }
  if edits == 0 { return false }

  is_swap = a.size >= 2 and b.size >= 2 and a[0] == b[1] and a[1] == b[0]
  (is_swap and is_within_edits(a[2..], b[2..], edits - 1))
    or is_within_edits(a[1..], b[1..], edits - 1)
    or is_within_edits(a[1..], b, edits - 1)
    or is_within_edits(a, b[1..], edits - 1)
}
