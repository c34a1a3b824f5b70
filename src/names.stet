// Reads a folder's name as words and a date.
import time
import ./dates {
  Period, Year, dated_tokens, has_financial_term, is_date_word, month_named, month_numbered,
  year_in, year_runs_on,
}
import ./ranges { Reach, reach_of }
import ./signs { signs_at, signs_in }
import ./words {
  Token, has_copy_number, is_date_at, is_number, key_of, positions_of, tokenize, words_in,
}

// A name with its date taken out.
pub data Label {
  words: List<Text> = [],  // in lower case, and empty if the name is only a date
  signs: Text = "",        // in their order, such as the "<" of "<16"
  key: Text = "",          // the same for names that differ only in case, date or other punctuation
  period: Period = Period {},
  tokens: List<Token> = [],
  reach: Reach? = none,           // if it's a range, such as "Before 2020"
  has_sort_number: Bool = false,  // as the first of its words, as in "01 Finance"
  has_short_year: Bool = false,   // it's written "Mar 25", and all the above is about "Mar 2025"
}

// Returns the key that a folder with this name has, if none of the name is read as a date.
pub fn key_for(name: Str) -> Text {
  tokens = tokenize(name)
  key_of(words_in(tokens)) + signs_in(tokens)
}

// "May Day 2025" is read as "Day" in May, but the month may well be part of its name.
pub fn Label.key_with_month(self) -> Text {
  key_of(words_in(@tokens.map(token => {
    is_month_name = token.role is :month and not is_number(token.text)
    if is_month_name { Token { ..token, role: :word } } else { token }
  }))) + @signs
}

// Returns the name less its date and the punctuation beside that, apart from signs. A space keeps
// words apart.
pub fn Label.undated_name(self) -> Text {
  var parts: List<Text> = [""]
  for at, token in @tokens {
    is_beside_date = is_date_at(@tokens, at - 1) or is_date_at(@tokens, at + 1)
    if is_date_at(@tokens, at) {
      parts.push("")
    } else if token.role is :gap and is_beside_date {
      parts[parts.size - 1].add(signs_at(@tokens, at))
      if token.text.trim() == "&" { parts.append(["&", ""]) }  // It's a word.
    } else {
      parts[parts.size - 1].add(token.text)
    }
  }

  parts.filter(part => not part.is_empty()).join(" ")
}

// Returns the year that two digits stand for, as in "Mar 25".
pub fn year_ending_in(digits: Int) -> Year {
  require 0 <= digits <= 99
  claim 1970 <= result <= 2069 and result % 100 == digits

  digits + if digits < 70 { 2000 } else { 1900 }
}

// Reads a name that's just a month's name and one or two digits, such as "Mar 9" or "Sept '25".
fn month_and_number(name: Str) -> (time.Month, Int)? {
  if not is_number(name.last_bytes(1)) { return none }
  tokens = tokenize(name)
  if tokens is not [_, _] | [_, Token { role: :gap, .. }, _] { return none }
  digits = tokens[tokens.size - 1].text
  if digits.size > 2 { return none }
  (try month_named(tokens[0].text), try digits.parse_digits(10))
}

// Days and weeks have several numbers to a month, and months have several months to a number.
pub fn have_more_months_than_numbers(neighbors: [Text]) -> Bool {
  found = neighbors.filter_map(name => month_and_number(name))
  Set.of(found.map(((month, _)) => month)).size > Set.of(found.map(((_, number)) => number)).size
}

// Returns the year of a name that's just a month's name and two digits, such as "Sept '25".
pub fn short_year_in(name: Str, is_among_months: Bool) -> Year? {
  // It's the one year from 1970 to 2069 that ends as the name does.
  claim if result is some(year) {
    1970 <= year <= 2069 and name.last_bytes(2).parse_digits(10) == year % 100
  }

  // Digits that may be a day are only a year among months.
  claim if result is some(year) and not is_among_months { not (2001 <= year <= 2031) }

  digits = name.last_bytes(2)
  if digits.size != 2 or not is_number(digits) or month_and_number(name) is none { return none }
  number = try digits.parse_digits(10)
  if 1 <= number <= 31 and not is_among_months { none } else { year_ending_in(number) }
}

// Returns "Mar 2025" for "Mar 25" if that has a short year, and any other name as it is.
pub fn in_full(name: Str, is_among_months: Bool) -> Text {
  year = short_year_in(name, is_among_months) else return name
  "{name[..name.size - 2]}{year}"
}

// A salon is likely to have a folder for a stylist with one of these names.
const first_names: List<Text> = ["jan", "april", "may", "june", "august"]

// A name whose one number is short enough for a month's, such as "03" or "Takings 2023-03". Names
// with the same other words are a series, whose numbers all count the same thing.
data Numbered { series: Text, digits: Text, year_before: Year? }

fn Numbered.of(tokens: [Token]) -> Numbered? {
  [at] = positions_of(tokens, :number) else return none
  if tokens[at].text.size > 2 or has_copy_number(tokens) { return none }
  Numbered {
    series: key_of(words_in(tokens.filter(token => token.role is :word))),
    digits: tokens[at].text,
    year_before: year_in(tokens[..at]),
  }
}

// "52" is a week, and "02 Mar" a day.
fn Numbered.rules_out_months(self) -> Bool {
  month = month_numbered(@digits) else return true
  month_named(@series) is some(named) and named != month
}

// "3" may be a quarter, "2023 2" a copy and "2011-12" a tax year.
fn Numbered.is_ambiguous(self) -> Bool {
  @digits is "1" | "2" | "3" | "4"
    or (@year_before is some(year) and @digits == ((year + 1) % 100).zero_pad(2))
}

// What a name alone can't tell: "April" may be a person, and "7" a week or a chair.
pub data Surroundings {
  above: Period,
  is_month_unsure: Bool = false,  // a folder above may be a month, so none is read below it
  has_month_words: Bool = false,  // a folder for a month that isn't also a first name
  has_plain_names: Bool = false,  // one with no month's name or number in it, such as "Tom"
  month_series: Set<(Text, Int)> = Set(),  // each with a number of digits that it uses for a month
  other_series: Set<Text> = Set(),
  leading_numbers: Map<Text, Set<Text>> = Map(),  // by the key of the words that follow
}

// `neighbors` are the names of all the folders in one folder, whose own period is `above`, and in
// its counterparts for other dates. A new year's first weeks would look like months by themselves.
pub fn Surroundings.new(above: Period, neighbors: [Str]) -> Surroundings {
  all_tokens = neighbors.map(name => dated_tokens(name))
  has_year = above.year is not none or all_tokens.any(tokens => year_in(tokens) is not none)
  var around = Surroundings { above }
  for tokens in all_tokens {
    words = words_in(tokens).filter(word => not is_date_word(word))
    if words.filter(word => not is_number(word)) is [only]
        and month_named(only) is not none
        and not first_names.has(only) {
      around.has_month_words = true
    }

    if not words.is_empty()
        and words.all(word => not is_number(word) and month_named(word) is none) {
      around.has_plain_names = true
    }

    if split_leading_number(words_in(tokens), tokens) is some((number, rest)) {
      around.leading_numbers.get_or_insert(rest, Set()).add(number)
    }

    numbered = Numbered.of(tokens) else continue
    if numbered.rules_out_months() {
      around.other_series.add(numbered.series)
    } else if not numbered.is_ambiguous() and (has_year or numbered.digits.starts_with("0")) {
      around.month_series.add((numbered.series, numbered.digits.size))
    }
  }

  around
}

fn Surroundings.counts_months(self, numbered: Numbered) -> Bool {
  @month_series.has((numbered.series, numbered.digits.size))
    and not @other_series.has(numbered.series)
}

// Returns the short number that a name's words begin with, and the key of the others. A number with
// a sign, as in "<16 forms" or "16+ forms", is part of the name.
fn split_leading_number(words: [Text], tokens: [Token]) -> (Text, Text)? {
  [first, _, ..] = words else return none
  if not is_number(first) or first.size > 2 { return none }
  at = try tokens.find_where(token => token.role is :number)
  has_sign = (at > 0 and not signs_at(tokens, at - 1).is_empty())
    or tokens.get(at + 1)?.text.get(0) is some('+' | '<' | '>')
  if has_sign { none } else { (first, key_of(words[1..]) + signs_in(tokens)) }
}

// Beside "04 Takings", the number in "03 Takings" isn't for sorting, since it tells them apart.
fn Surroundings.label_of(self, words: [Text], period: Period, tokens: [Token]) -> Label {
  claim result.period == period

  has_sort_number = split_leading_number(words, tokens) is some((_, rest))
    and (@leading_numbers.get(rest)?.size else 0) <= 1

  // If a name is only a date, then all of its punctuation is the date's.
  signs = if words.is_empty() { "" } else { signs_in(tokens) }
  Label { key: key_of(words) + signs, words, signs, period, tokens, has_sort_number }
}

// Even with a year, "April" may be a stylist if she's beside "Tom" and no sure month.
fn Surroundings.may_list_people(self) -> Bool {
  has_month_numbers = @month_series.has(("", 2)) and not @other_series.has("")
  @has_plain_names and not @has_month_words and not has_month_numbers
}

// Marks the tokens that spell a month, and returns the month.
fn mark_month(edit tokens: List<Token>, around: Surroundings) -> time.Month? {
  if around.is_month_unsure { return none }
  year_at = positions_of(tokens, :year).first()
  numbers = positions_of(tokens, :number)
  words = positions_of(tokens, :word).filter(at => not is_date_word(tokens[at].text))
  has_year = year_at is not none or around.above.year is not none

  if words.filter(at => month_named(tokens[at].text) is not none) is [at] {
    month = try month_named(tokens[at].text)
    if not has_year and not (words.size == 1 and around.has_month_words) { return none }
    is_first_name = words.size == 1 and first_names.has(tokens[at].text.lower_ascii())
    if is_first_name and numbers.is_empty() and around.may_list_people() { return none }

    // "05 May" and "2023-05 May" number the month, but "5 May 2023" and "May 5" are days.
    if numbers.size > 1 { return none }
    if numbers is [number_at] {
      is_in_order = (year_at else -1) < number_at < at
      if not is_in_order or month_numbered(tokens[number_at].text) != month { return none }
      if around.other_series.has((try Numbered.of(tokens)).series) { return none }
      tokens[number_at].role = :month
    }

    tokens[at].role = :month
    return month
  }

  [at] = numbers else return none
  numbered = try Numbered.of(tokens)
  if not around.counts_months(numbered) { return none }
  month = try month_numbered(numbered.digits)
  is_month = if year_at is some(year) {
    // Beside other words it has to follow the year, or "Week 5 2023" would be May.
    follows_year = year < at and not words.any(word => year < word < at)
    words.is_empty() or (follows_year and numbered.digits.size == 2)
  } else {
    numbered.series is "" | "month" and around.above.month is none
  }

  if not is_month { return none }
  tokens[at].role = :month
  month
}

// Returns none if the name has no date, or one that contradicts the folders above it. A range is
// read as words.
fn read_dated(name: Str, around: Surroundings) -> Label? {
  claim if result is some(label) { label.period.is_within(around.above) }

  var tokens = dated_tokens(name)
  month = mark_month(edit tokens, around)
  year = year_in(tokens)
  if year is none and month is none { return none }
  if year_runs_on(tokens) { return none }
  if year is not none and has_financial_term(tokens) { return none }
  if reach_of(tokens) is some(reach) { return Label { ..undated_label(name, around), reach } }
  period = Period { year: year else around.above.year, month: month else around.above.month }
  if not period.is_within(around.above) { return none }

  var words = words_in(tokens)
  if words.all(word => is_date_word(word)) { words.clear() }

  // "15-03-2023" and "2023 (2)" aren't a year or a month.
  if not words.is_empty() and words.all(word => is_number(word) or is_date_word(word)) {
    return none
  }

  around.label_of(words, period, tokens)
}

pub fn read_label(name: Str, around: Surroundings) -> Label {
  // A folder keeps the year and the month of the folder that it's in.
  claim if around.above.year is some(year) { result.period.year == year }
  claim if around.above.month is some(month) { result.period.month == month }

  read_dated(name, around) else undated_label(name, around)
}

// Reads all of a name as words.
pub fn undated_label(name: Str, around: Surroundings) -> Label {
  claim result.period == around.above

  tokens = tokenize(name)
  var words = words_in(tokens)
  if words.is_empty() { words.push(name) }
  around.label_of(words, around.above, tokens)
}
