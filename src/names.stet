// Reads a folder's name as words and a date.
import time
import ./dates {
  Period, Year, dated_tokens, has_financial_term, is_date_word, month_named, month_numbered,
  year_in, year_runs_on,
}
import ./months { MonthClues, mark_month }
import ./ranges { Reach, reach_of }
import ./signs { signs_at, signs_in }
import ./words {
  Token, has_copy_number, is_date_at, is_number, key_of, positions_of, tokenize, words_in,
}

// A name with its date taken out.
pub data Label {
  words: List<Text> = [],  // in lower case, and empty if the name is only a date
  signs: Text = "",        // in their order, such as the "<" of "<16"
  key: Text = "",          // the same for names that differ only in case, date or other punctuation
  period: Period = Period {},
  tokens: List<Token> = [],
  reach: Reach? = none,           // if it's a range, such as "Before 2020"
  has_sort_number: Bool = false,  // as the first of its words, as in "01 Finance"
  has_short_year: Bool = false,   // it's written "Mar 25", and all the above is about "Mar 2025"
}

// Returns the key that a folder with this name has, if none of the name is read as a date.
pub fn key_for(name: Str) -> Text {
  tokens = tokenize(name)
  key_of(words_in(tokens), signs_in(tokens))
}

// "May Day 2025" is read as "Day" in May, but the month may well be part of its name.
pub fn Label.key_with_month(self) -> Text {
  tokens = @tokens.map(token => {
    is_month_name = token.role is :month and not is_number(token.text)
    if is_month_name { Token { ..token, role: :word } } else { token }
  })

  key_of(words_in(tokens), @signs)
}

// "2023/April" wasn't read as a month if it's beside "Tom", but it may still be one.
pub fn Label.may_be_month(self) -> Bool {
  @period.year is not none and @period.month is none and month_named(key_of(@words)) is not none
}

// Returns the name less its date and the punctuation beside that, apart from signs. A space keeps
// words apart.
pub fn Label.undated_name(self) -> Text {
  var parts: List<Text> = [""]
  for at, token in @tokens {
    is_beside_date = is_date_at(@tokens, at - 1) or is_date_at(@tokens, at + 1)
    if is_date_at(@tokens, at) {
      parts.push("")
    } else if token.role is :gap and is_beside_date {
      parts[parts.size - 1].add(signs_at(@tokens, at))
      if token.text.trim() == "&" { parts.append(["&", ""]) }  // It's a word.
    } else {
      parts[parts.size - 1].add(token.text)
    }
  }

  parts.filter(part => not part.is_empty()).join(" ")
}

// Returns the year that two digits stand for, as in "Mar 25".
pub fn year_ending_in(digits: Int) -> Year {
  require 0 <= digits <= 99
  claim 1970 <= result <= 2069 and result % 100 == digits

  digits + if digits < 70 { 2000 } else { 1900 }
}

// Reads a name that's just a month's name and one or two digits, such as "Mar 9" or "Sept '25".
fn month_and_number(name: Str) -> (time.Month, Int)? {
  if not is_number(name.last_bytes(1)) { return none }
  tokens = tokenize(name)
  if tokens is not [_, _] | [_, Token { role: :gap, .. }, _] { return none }
  digits = tokens[tokens.size - 1].text
  if digits.size > 2 { return none }
  (try month_named(tokens[0].text), try digits.parse_digits(10))
}

// Days and weeks have several numbers to a month, and months have several months to a number.
pub fn have_more_months_than_numbers(neighbors: [Text]) -> Bool {
  found = neighbors.filter_map(name => month_and_number(name))
  Set.of(found.map(((month, _)) => month)).size > Set.of(found.map(((_, number)) => number)).size
}

// Returns the year of a name that's just a month's name and two digits, such as "Sept '25".
pub fn short_year_in(name: Str, is_among_months: Bool) -> Year? {
  // It's the one year from 1970 to 2069 that ends as the name does.
  claim if result is some(year) {
    1970 <= year <= 2069 and name.last_bytes(2).parse_digits(10) == year % 100
  }

  // Digits that may be a day are only a year among months.
  claim if result is some(year) and not is_among_months { not (2001 <= year <= 2031) }

  digits = name.last_bytes(2)
  if digits.size != 2 or not is_number(digits) or month_and_number(name) is none { return none }
  number = try digits.parse_digits(10)
  if 1 <= number <= 31 and not is_among_months { none } else { year_ending_in(number) }
}

// Returns "Mar 2025" for "Mar 25" if that has a short year, and any other name as it is.
pub fn in_full(name: Str, is_among_months: Bool) -> Text {
  year = short_year_in(name, is_among_months) else return name
  "{name[..name.size - 2]}{year}"
}

// What the names in one folder show about each other.
pub type Neighbors {
  month_clues: MonthClues,
  leading_numbers: Map<Text, Set<Text>>,  // by the key of the words that follow
}

// `names` are those of all the folders in one folder, and in its counterparts for other dates. A
// new year's first weeks would look like months by themselves.
pub fn Neighbors.new(names: [Str], is_in_year: Bool) -> Neighbors {
  all_tokens = names.map(name => dated_tokens(name))
  var leading_numbers = Map<Text, Set<Text>>()
  for tokens in all_tokens {
    if split_leading_number(words_in(tokens), tokens) is some((number, rest)) {
      leading_numbers.get_or_insert(rest, Set()).add(number)
    }
  }

  Neighbors { month_clues: MonthClues(all_tokens, is_in_year), leading_numbers }
}

// All that a name is read by, apart from the name itself.
pub data Surroundings {
  neighbors: read Neighbors,
  above: Period,                  // that of the folder that it's in
  is_month_unsure: Bool = false,  // a folder above may be a month, so none is read below it
}

// Returns the short number that a name's words begin with, and the key of the others. A number with
// a sign, as in "<16 forms" or "16+ forms", is part of the name.
fn split_leading_number(words: [Text], tokens: [Token]) -> (Text, Text)? {
  [first, _, ..] = words else return none
  if not is_number(first) or first.size > 2 { return none }
  at = try tokens.find_where(token => token.role is :number)
  has_sign = (at > 0 and not signs_at(tokens, at - 1).is_empty())
    or tokens.get(at + 1)?.text.get(0) is some('+' | '<' | '>')
  if has_sign { none } else { (first, key_of(words[1..], signs_in(tokens))) }
}

// Beside "04 Takings", the number in "03 Takings" isn't for sorting, since it tells them apart.
fn Surroundings.label_of(self, words: [Text], period: Period, tokens: [Token]) -> Label {
  claim result.period == period

  has_sort_number = split_leading_number(words, tokens) is some((_, rest))
    and (@neighbors.leading_numbers.get(rest)?.size else 0) <= 1

  // If a name is only a date, then all of its punctuation is the date's.
  signs = if words.is_empty() { "" } else { signs_in(tokens) }
  Label { key: key_of(words, signs), words, signs, period, tokens, has_sort_number }
}

// Returns none if the name has no date, or one that contradicts the folders above it. A range is
// read as words.
fn read_dated(name: Str, around: Surroundings) -> Label? {
  claim if result is some(label) { label.period.is_within(around.above) }

  var tokens = dated_tokens(name)
  month = if around.is_month_unsure {
    none
  } else {
    mark_month(edit tokens, around.above, around.neighbors.month_clues)
  }

  year = year_in(tokens)
  if year is none and month is none { return none }
  if year_runs_on(tokens) { return none }
  if year is not none and has_financial_term(tokens) { return none }
  if reach_of(tokens) is some(reach) { return Label { ..undated_label(name, around), reach } }
  period = Period { year: year else around.above.year, month: month else around.above.month }
  if not period.is_within(around.above) { return none }

  var words = words_in(tokens)
  if words.all(word => is_date_word(word)) { words.clear() }

  // "15-03-2023" and "2023 (2)" aren't a year or a month.
  if not words.is_empty() and words.all(word => is_number(word) or is_date_word(word)) {
    return none
  }

  around.label_of(words, period, tokens)
}

pub fn read_label(name: Str, around: Surroundings) -> Label {
  // A folder keeps the year and the month of the folder that it's in.
  claim if around.above.year is some(year) { result.period.year == year }
  claim if around.above.month is some(month) { result.period.month == month }

  read_dated(name, around) else undated_label(name, around)
}

// Reads all of a name as words.
pub fn undated_label(name: Str, around: Surroundings) -> Label {
  claim result.period == around.above

  tokens = tokenize(name)
  var words = words_in(tokens)
  if words.is_empty() { words.push(name) }
  around.label_of(words, around.above, tokens)
}
