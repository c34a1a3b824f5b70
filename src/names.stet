// Reads a folder's name as words and a date.
import ./dates {
  Period, has_financial_term, is_date_word, month_named, with_year_marked, year_in, year_runs_on,
}
import ./months { MonthClues, mark_month }
import ./ranges { Reach, reach_of }
import ./short_years
import ./signs { signs_at, signs_in }
import ./words { Token, has_copy_number, is_date_at, is_number, key_of, tokenize, words_in }

// A name with its date taken out.
pub data Label {
  words: List<Text> = [],  // in lower case, and empty if the name is only a date
  signs: Text = "",        // in their order, such as the "<" of "<16"
  key: Text = "",          // the same for names that differ only in case, date or other punctuation
  period: Period = Period {},
  tokens: List<Token> = [],
  reach: Reach? = none,           // if it's a range, such as "Before 2020"
  has_sort_number: Bool = false,  // as the first of its words, as in "01 Finance"
}

// Returns the key that a folder with this name has, if none of the name is read as a date.
pub fn key_for(name: Str) -> Text {
  tokens = tokenize(name)
  key_of(words_in(tokens), signs_in(tokens))
}

// "May Day 2025" is read as "Day" in May, but the month may well be part of its name.
pub fn Label.key_with_month(self) -> Text {
  tokens = @tokens.map(token => {
    is_month_name = token.role is :month and not is_number(token.text)
    if is_month_name { Token { ..token, role: :word } } else { token }
  })

  key_of(words_in(tokens), @signs)
}

// Returns the words without a number for sorting ("01 Finance") or a copy's ("Finance (2)"). A
// name always keeps one word.
pub fn Label.unnumbered_words(self, keeps_sort_number: Bool = false) -> [Text] {
  words = if @has_sort_number and not keeps_sort_number { @words[1..] } else { @words[..] }
  if has_copy_number(@tokens) and words.size > 1 { words[..words.size - 1] } else { words }
}

// "2023/April" wasn't read as a month if it's beside "Tom", but it may still be one.
pub fn Label.may_be_month(self) -> Bool {
  @period.year is not none and @period.month is none and month_named(key_of(@words)) is not none
}

// Returns the name less its date and the punctuation beside that, apart from signs. A space keeps
// words apart.
pub fn Label.undated_name(self) -> Text {
  var parts: List<Text> = [""]
  for at, token in @tokens {
    is_beside_date = is_date_at(@tokens, at - 1) or is_date_at(@tokens, at + 1)
    if is_date_at(@tokens, at) {
      parts.push("")
    } else if token.role is :gap and is_beside_date {
      parts[parts.size - 1].add(signs_at(@tokens, at))
      if token.text.trim() == "&" { parts.append(["&", ""]) }  // It's a word.
    } else {
      parts[parts.size - 1].add(token.in_full())
    }
  }

  parts.filter(part => not part.is_empty()).join(" ")
}

// What the names in one folder show about each other.
pub type Neighbors {
  are_months: Bool,  // those named like "Mar 25" aren't days
  month_clues: MonthClues,
  leading_numbers: Map<Text, Set<Text>>,  // by the key of the words that follow
}

// `names` are those of all the folders in one folder, and in its counterparts for other dates. A
// new year's first weeks would look like months by themselves.
pub fn Neighbors.new(names: [Str], is_in_year: Bool) -> Neighbors {
  are_months = short_years.have_more_months_than_numbers(names)
  all_tokens = names.map(name => with_year_marked(short_years.tokens_of(name, are_months)))
  var leading_numbers = Map<Text, Set<Text>>()
  for tokens in all_tokens {
    if split_leading_number(words_in(tokens), tokens) is some((number, rest)) {
      leading_numbers.get_or_insert(rest, Set()).add(number)
    }
  }

  Neighbors { are_months, month_clues: MonthClues(all_tokens, is_in_year), leading_numbers }
}

// All that a name is read by, apart from the name itself.
pub data Surroundings {
  neighbors: read Neighbors,
  above: Period,                  // that of the folder that it's in
  is_month_unsure: Bool = false,  // a folder above may be a month, so none is read below it
}

fn Surroundings.tokens_of(self, name: Str) -> List<Token> {
  short_years.tokens_of(name, @neighbors.are_months)
}

// Returns the short number that a name's words begin with, and the key of the others. A number with
// a sign, as in "<16 forms" or "16+ forms", is part of the name.
fn split_leading_number(words: [Text], tokens: [Token]) -> (Text, Text)? {
  [first, _, ..] = words else return none
  if not is_number(first) or first.size > 2 { return none }
  at = try tokens.find_where(token => token.role is :number)
  has_sign = (at > 0 and not signs_at(tokens, at - 1).is_empty())
    or tokens.get(at + 1)?.text.get(0) is some('+' | '<' | '>')
  if has_sign { none } else { (first, key_of(words[1..], signs_in(tokens))) }
}

// Beside "04 Takings", the number in "03 Takings" isn't for sorting, since it tells them apart.
fn Surroundings.label_of(self, words: [Text], period: Period, tokens: [Token]) -> Label {
  claim result.period == period

  has_sort_number = split_leading_number(words, tokens) is some((_, rest))
    and (@neighbors.leading_numbers.get(rest)?.size else 0) <= 1

  // If a name is only a date, then all of its punctuation is the date's.
  signs = if words.is_empty() { "" } else { signs_in(tokens) }
  Label { key: key_of(words, signs), words, signs, period, tokens, has_sort_number }
}

// Returns none if the name has no date, or one that contradicts the folders above it. A range is
// read as words.
fn read_dated(name: Str, around: Surroundings) -> Label? {
  claim if result is some(label) { label.period.is_within(around.above) }

  var tokens = with_year_marked(around.tokens_of(name))
  month = if around.is_month_unsure {
    none
  } else {
    mark_month(edit tokens, around.above, around.neighbors.month_clues)
  }

  year = year_in(tokens)
  if year is none and month is none { return none }
  if year_runs_on(tokens) { return none }
  if year is not none and has_financial_term(tokens) { return none }
  if reach_of(tokens) is some(reach) { return Label { ..undated_label(name, around), reach } }
  period = Period { year: year else around.above.year, month: month else around.above.month }
  if not period.is_within(around.above) { return none }

  var words = words_in(tokens)
  if words.all(word => is_date_word(word)) { words.clear() }

  // "15-03-2023" and "2023 (2)" aren't a year or a month.
  if not words.is_empty() and words.all(word => is_number(word) or is_date_word(word)) {
    return none
  }

  around.label_of(words, period, tokens)
}

pub fn read_label(name: Str, around: Surroundings) -> Label {
  // A folder keeps the year and the month of the folder that it's in.
  claim if around.above.year is some(year) { result.period.year == year }
  claim if around.above.month is some(month) { result.period.month == month }

  read_dated(name, around) else undated_label(name, around)
}

// Reads all of a name as words.
pub fn undated_label(name: Str, around: Surroundings) -> Label {
  claim result.period == around.above

  tokens = around.tokens_of(name)
  var words = words_in(tokens)
  if words.is_empty() { words.push(name) }
  around.label_of(words, around.above, tokens)
}
