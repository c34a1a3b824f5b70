// Reads a folder's name as words and a date.
import time
import unicode

pub type Year = Int where 1900 <= it <= 2099

// What a folder's name and the names above it say about when its files are from.
pub data Period { year: Year? = none, month: time.Month? = none }

// Which parts of a period are known.
pub data Dating { has_year: Bool = false, has_month: Bool = false }

pub fn Period.dating(self) -> Dating {
  // The claims on where a folder goes rely on this.
  claim result.has_year == (@year is not none) and result.has_month == (@month is not none)

  Dating { has_year: @year is not none, has_month: @month is not none }
}

// A name with its date taken out.
pub data Label {
  words: List<Text> = [],  // in lower case, and empty if the name is only a date
  signs: Text = "",        // in their order, such as the "<" of "<16"
  key: Text = "",          // the same for names that differ only in case, date or other punctuation
  period: Period = Period {},
  tokens: List<Token> = [],
  reach: Reach? = none,           // if it's a range, such as "Before 2020"
  has_sort_number: Bool = false,  // as the first of its words, as in "01 Finance"
  has_short_year: Bool = false,   // it's written "Mar 25", and all the above is about "Mar 2025"
}

pub type Role = gap | word | number | year | month
pub data Token { text: Text, role: Role }

fn role_of(letter: Char) -> Role {
  match letter {
    '0'..='9' => :number
    'a'..='z' | 'A'..='Z' => :word
    else => if Int(letter) < 128 or letter.is_space() or letter is '‐'..='…' { :gap } else { :word }
  }
}

// Splits a name into runs of letters, of digits and of anything else.
fn tokenize(name: Str) -> List<Token> {
  var tokens = List<Token>()
  for letter in name.chars {
    role = role_of(letter)
    if tokens.last()?.role != role { tokens.push(Token { text: "", role }) }
    tokens[tokens.size - 1].text.push_char(letter)
  }

  tokens
}

fn words_in(tokens: [Token]) -> List<Text> {
  tokens.filter_map(token => match token.role {
    :word | :number => some(unicode.name_key(token.text))
    :gap => if token.text.trim() == "&" { some("and") } else { none }
    :year | :month => none
  })
}

// Returns the words and numbers in a name, in lower case.
pub fn words_of(name: Str) -> List<Text> { words_in(tokenize(name)) }

pub fn is_number(word: Str) -> Bool { not word.is_empty() and word.bytes.all(b => b.is_digit()) }

// "Pay roll" and "Payroll" share a key, but "1-1" and "11" don't.
fn key_of(words: [Text]) -> Text {
  words.map(word => if is_number(word) { "#{word}" } else { word }).join("")
}

pub const sign_marks = ascii_set("<>+-")

fn is_date_at(tokens: [Token], at: Int) -> Bool { tokens.get(at)?.role is some(:year | :month) }

// Returns the signs in one token. The "+" is none in "Cut + color", or in the date "2025+03".
fn signs_at(tokens: [Token], at: Int) -> Text {
  if tokens[at].role is not :gap or (is_date_at(tokens, at - 1) and is_date_at(tokens, at + 1)) {
    return ""
  }

  var signs = ""
  marks = tokens[at].text.char_list()
  for place, mark in marks {
    is_sign = match mark {
      '<' | '>' => true
      '+' => not [place - 1, place + 1].all(near => marks.get(near) is some(c) and c.is_space())
      '-' => place == marks.size - 1
        and tokens.get(at + 1) is some(next)
        and next.text.equals_no_case_ascii("ve")
      else => false
    }

    if is_sign { signs.push_char(mark) }
  }

  signs
}

fn signs_in(tokens: [Token]) -> Text {
  var signs = ""
  for at in 0..tokens.size { signs.add(signs_at(tokens, at)) }
  signs
}

// Returns the key that a folder with this name has, if none of the name is read as a date.
pub fn key_for(name: Str) -> Text {
  tokens = tokenize(name)
  key_of(words_in(tokens)) + signs_in(tokens)
}

// "May Day 2025" is read as "Day" in May, but the month may well be part of its name.
pub fn Label.key_with_month(self) -> Text {
  key_of(words_in(@tokens.map(token => {
    is_month_name = token.role is :month and not is_number(token.text)
    if is_month_name { Token { ..token, role: :word } } else { token }
  }))) + @signs
}

// Returns the name less its date and the punctuation beside that, apart from signs. A space keeps
// words apart.
pub fn Label.undated_name(self) -> Text {
  var parts: List<Text> = [""]
  for at, token in @tokens {
    is_beside_date = is_date_at(@tokens, at - 1) or is_date_at(@tokens, at + 1)
    if is_date_at(@tokens, at) {
      parts.push("")
    } else if token.role is :gap and is_beside_date {
      parts[parts.size - 1].add(signs_at(@tokens, at))
      if token.text.trim() == "&" { parts.append(["&", ""]) }  // It's a word.
    } else {
      parts[parts.size - 1].add(token.text)
    }
  }

  parts.filter(part => not part.is_empty()).join(" ")
}

pub fn year_of(digits: Str) -> Year? {
  if digits.size == 4 { Year.of(try digits.parse_digits(10)) } else { none }
}

pub fn month_numbered(digits: Str) -> time.Month? {
  if digits.size <= 2 { time.Month.of(try digits.parse_digits(10)) } else { none }
}

pub fn month_named(word: Str) -> time.Month? {
  lower = word.lower_ascii()
  if lower == "sept" { return 9 }
  if lower.size < 3 { return none }
  at = try time.month_names.find_where(full => {
    word.equals_no_case_ascii(full) or word.equals_no_case_ascii(full.first_bytes(3))
  })

  at + 1
}

// Returns the year that two digits stand for, as in "Mar 25".
pub fn year_ending_in(digits: Int) -> Year {
  require 0 <= digits <= 99
  claim 1970 <= result <= 2069 and result % 100 == digits

  digits + if digits < 70 { 2000 } else { 1900 }
}

// Reads a name that's just a month's name and one or two digits, such as "Mar 9" or "Sept '25".
fn month_and_number(name: Str) -> (time.Month, Int)? {
  if not is_number(name.last_bytes(1)) { return none }
  tokens = tokenize(name)
  if tokens is not [_, _] | [_, Token { role: :gap, .. }, _] { return none }
  digits = tokens[tokens.size - 1].text
  if digits.size > 2 { return none }
  (try month_named(tokens[0].text), try digits.parse_digits(10))
}

// Days and weeks have several numbers to a month, and months have several months to a number.
pub fn have_more_months_than_numbers(neighbors: [Text]) -> Bool {
  found = neighbors.filter_map(name => month_and_number(name))
  Set.of(found.map(((month, _)) => month)).size > Set.of(found.map(((_, number)) => number)).size
}

// Returns the year of a name that's just a month's name and two digits, such as "Sept '25".
pub fn short_year_in(name: Str, is_among_months: Bool) -> Year? {
  // It's the one year from 1970 to 2069 that ends as the name does.
  claim if result is some(year) {
    1970 <= year <= 2069 and name.last_bytes(2).parse_digits(10) == year % 100
  }

  // Digits that may be a day are only a year among months.
  claim if result is some(year) and not is_among_months { not (2001 <= year <= 2031) }

  digits = name.last_bytes(2)
  if digits.size != 2 or not is_number(digits) or month_and_number(name) is none { return none }
  number = try digits.parse_digits(10)
  if 1 <= number <= 31 and not is_among_months { none } else { year_ending_in(number) }
}

// Returns "Mar 2025" for "Mar 25" if that has a short year, and any other name as it is.
pub fn in_full(name: Str, is_among_months: Bool) -> Text {
  year = short_year_in(name, is_among_months) else return name
  "{name[..name.size - 2]}{year}"
}

// A salon is likely to have a folder for a stylist with one of these names.
const first_names: List<Text> = ["jan", "april", "may", "june", "august"]

// Words that add nothing to a date, as in "Year 2023" or "FY March".
const date_words: List<Text> = ["fy", "year", "month"]

// Without their punctuation, so that "F.Y." and "TaxYear" count too.
const financial_terms: List<Text> = ["fy", "financialyear", "fiscalyear", "taxyear"]

// A name whose one number is short enough for a month's, such as "03" or "Takings 2023-03". Names
// with the same other words are a series, whose numbers all count the same thing.
data Numbered { series: Text, digits: Text, year_before: Year? }

fn Numbered.of(tokens: [Token]) -> Numbered? {
  [at] = positions_of(tokens, :number) else return none
  if tokens[at].text.size > 2 or has_copy_number(tokens) { return none }
  Numbered {
    series: key_of(words_in(tokens.filter(token => token.role is :word))),
    digits: tokens[at].text,
    year_before: year_in(tokens[..at]),
  }
}

// "52" is a week, and "02 Mar" a day.
fn Numbered.rules_out_months(self) -> Bool {
  month = month_numbered(@digits) else return true
  month_named(@series) is some(named) and named != month
}

// "3" may be a quarter, "2023 2" a copy and "2011-12" a tax year.
fn Numbered.is_ambiguous(self) -> Bool {
  @digits is "1" | "2" | "3" | "4"
    or (@year_before is some(year) and @digits == ((year + 1) % 100).zero_pad(2))
}

// What a name alone can't tell: "April" may be a person, and "7" a week or a chair.
pub data Surroundings {
  above: Period,
  is_month_unsure: Bool = false,  // a folder above may be a month, so none is read below it
  has_month_words: Bool = false,  // a folder for a month that isn't also a first name
  has_plain_names: Bool = false,  // one with no month's name or number in it, such as "Tom"
  month_series: Set<(Text, Int)> = Set(),  // each with a number of digits that it uses for a month
  other_series: Set<Text> = Set(),
  leading_numbers: Map<Text, Set<Text>> = Map(),  // by the key of the words that follow
}

// `neighbors` are the names of all the folders in one folder, whose own period is `above`, and in
// its counterparts for other dates. A new year's first weeks would look like months by themselves.
pub fn Surroundings.new(above: Period, neighbors: [Str]) -> Surroundings {
  all_tokens = neighbors.map(name => dated_tokens(name))
  has_year = above.year is not none or all_tokens.any(tokens => year_in(tokens) is not none)
  var around = Surroundings { above }
  for tokens in all_tokens {
    words = words_in(tokens).filter(word => not is_date_word(word))
    if words.filter(word => not is_number(word)) is [only]
        and month_named(only) is not none
        and not first_names.has(only) {
      around.has_month_words = true
    }

    if not words.is_empty()
        and words.all(word => not is_number(word) and month_named(word) is none) {
      around.has_plain_names = true
    }

    if split_leading_number(words_in(tokens), tokens) is some((number, rest)) {
      around.leading_numbers.get_or_insert(rest, Set()).add(number)
    }

    numbered = Numbered.of(tokens) else continue
    if numbered.rules_out_months() {
      around.other_series.add(numbered.series)
    } else if not numbered.is_ambiguous() and (has_year or numbered.digits.starts_with("0")) {
      around.month_series.add((numbered.series, numbered.digits.size))
    }
  }

  around
}

fn Surroundings.counts_months(self, numbered: Numbered) -> Bool {
  @month_series.has((numbered.series, numbered.digits.size))
    and not @other_series.has(numbered.series)
}

// Returns the short number that a name's words begin with, and the key of the others. A number with
// a sign, as in "<16 forms" or "16+ forms", is part of the name.
fn split_leading_number(words: [Text], tokens: [Token]) -> (Text, Text)? {
  [first, _, ..] = words else return none
  if not is_number(first) or first.size > 2 { return none }
  at = try tokens.find_where(token => token.role is :number)
  has_sign = (at > 0 and not signs_at(tokens, at - 1).is_empty())
    or tokens.get(at + 1)?.text.get(0) is some('+' | '<' | '>')
  if has_sign { none } else { (first, key_of(words[1..]) + signs_in(tokens)) }
}

// Beside "04 Takings", the number in "03 Takings" isn't for sorting, since it tells them apart.
fn Surroundings.label_of(self, words: [Text], period: Period, tokens: [Token]) -> Label {
  claim result.period == period

  has_sort_number = split_leading_number(words, tokens) is some((_, rest))
    and (@leading_numbers.get(rest)?.size else 0) <= 1

  // If a name is only a date, then all of its punctuation is the date's.
  signs = if words.is_empty() { "" } else { signs_in(tokens) }
  Label { key: key_of(words) + signs, words, signs, period, tokens, has_sort_number }
}

// Even with a year, "April" may be a stylist if she's beside "Tom" and no sure month.
fn Surroundings.may_list_people(self) -> Bool {
  has_month_numbers = @month_series.has(("", 2)) and not @other_series.has("")
  @has_plain_names and not @has_month_words and not has_month_numbers
}

// Tokenizes a name and marks its first year. "202303" is a year and a number.
fn dated_tokens(name: Str) -> List<Token> {
  var tokens = tokenize(name)
  for at in 0..tokens.size {
    digits = copy tokens[at].text
    if tokens[at].role is not :number or year_of(digits.first_bytes(4)) is none { continue }
    if digits.size == 6 {
      tokens.insert(at + 1, Token { text: digits[4..], role: :number })
    } else if digits.size != 4 {
      continue
    }

    tokens[at] = Token { text: digits[..4], role: :year }
    break
  }

  tokens
}

fn year_in(tokens: [Token]) -> Year? {
  year_of((try tokens.first_where(token => token.role is :year)).text)
}

pub fn year_mentioned(name: Str) -> Year? { year_in(dated_tokens(name)) }

// Returns the months that a name may give, whatever its neighbors are: by name, as in "Month 03",
// or by a number beside its year, as in "2025-03-15" or "15-03-2025".
pub fn months_mentioned(name: Str) -> List<time.Month> {
  parts = dated_tokens(name).filter(token => token.role is not :gap)
  var months = List<time.Month>()
  for at, part in parts {
    previous = parts.get(at - 1)
    ends_at_year = parts.get(at + 1)?.role == :year
      and at + 2 == parts.size
      and parts.all(each => each.role is not :word)
    is_placed = previous?.role == :year or previous?.text.lower_ascii() == "month" or ends_at_year
    month = month_named(part.text) else if is_placed { month_numbered(part.text) } else { none }
    if month is some(known) { months.push(known) }
  }

  months
}

fn positions_of(tokens: [Token], role: Role) -> List<Int> {
  var found = List<Int>()
  for at, token in tokens {
    if token.role == role { found.push(at) }
  }

  found
}

fn is_date_word(word: Str) -> Bool { date_words.has(word.lower_ascii()) }

// Does the name end as "Finance (2)" does?
pub fn has_copy_number(tokens: [Token]) -> Bool {
  tokens is [_, .., open, number, close]
    and open.text.ends_with("(")
    and close.text == ")"
    and number.role is :number
    and number.text.size <= 3
}

// Marks the tokens that spell a month, and returns the month.
fn mark_month(edit tokens: List<Token>, around: Surroundings) -> time.Month? {
  if around.is_month_unsure { return none }
  year_at = positions_of(tokens, :year).first()
  numbers = positions_of(tokens, :number)
  words = positions_of(tokens, :word).filter(at => not is_date_word(tokens[at].text))
  has_year = year_at is not none or around.above.year is not none

  if words.filter(at => month_named(tokens[at].text) is not none) is [at] {
    month = try month_named(tokens[at].text)
    if not has_year and not (words.size == 1 and around.has_month_words) { return none }
    is_first_name = words.size == 1 and first_names.has(tokens[at].text.lower_ascii())
    if is_first_name and numbers.is_empty() and around.may_list_people() { return none }

    // "05 May" and "2023-05 May" number the month, but "5 May 2023" and "May 5" are days.
    if numbers.size > 1 { return none }
    if numbers is [number_at] {
      is_in_order = (year_at else -1) < number_at < at
      if not is_in_order or month_numbered(tokens[number_at].text) != month { return none }
      if around.other_series.has((try Numbered.of(tokens)).series) { return none }
      tokens[number_at].role = :month
    }

    tokens[at].role = :month
    return month
  }

  [at] = numbers else return none
  numbered = try Numbered.of(tokens)
  if not around.counts_months(numbered) { return none }
  month = try month_numbered(numbered.digits)
  is_month = if year_at is some(year) {
    // Beside other words it has to follow the year, or "Week 5 2023" would be May.
    follows_year = year < at and not words.any(word => year < word < at)
    words.is_empty() or (follows_year and numbered.digits.size == 2)
  } else {
    numbered.series is "" | "month" and around.above.month is none
  }

  if not is_month { return none }
  tokens[at].role = :month
  month
}

// In "Tax 2012-13" and "Till 200113", the year is only the start of a date that isn't read.
fn year_runs_on(tokens: [Token]) -> Bool {
  at = tokens.find_where(token => token.role is :year) else return false
  tokens[at + 1..].first_where(token => token.role is not :gap)?.role == :number
    and not has_copy_number(tokens[at..])
}

// Which way a range runs from the date in its name.
pub type Reach = earlier | later | decade

fn reach_of_opener(word: Str) -> Reach? {
  match word {
    "before" | "pre" | "to" | "until" | "<" => :earlier
    "after" | "from" | "post" | "since" | ">" => :later
    else => none
  }
}

// `words` come after the date. Some only make a range if they come next.
fn reach_of_closer(words: [Text]) -> Reach? {
  match words {
    ["and", "before", ..] => :earlier
    ["and", "after", ..] | ["present" | "now", ..] | ["to", "present" | "now" | "date", ..] =>
      :later
    _ if words.any(word => word is "earlier" | "older") => :earlier
    _ if words.any(word => word is "later" | "onward" | "onwards") => :later
    else => none
  }
}

// The name ends in a dash after this date, as in "2020-" or "Payroll (2020 -)".
fn ends_in_dash(tokens: [Token], at: Int) -> Bool {
  [gap] = tokens[at + 1..] else return false
  marks = gap.text.char_list().filter(mark => not mark.is_space() and mark is not '_' | ')' | ']')
  not marks.is_empty() and marks.all(mark => mark is '-' | '‐'..='―')
}

fn is_decade(tokens: [Token], at: Int) -> Bool {
  suffix = match tokens[at + 1..] {
    [gap, word, ..] if gap.text is "'" | "’" => word
    [word, ..] => word
    [] => return false
  }

  tokens[at].role is :year and tokens[at].text.ends_with("0") and suffix.text is "s" | "S"
}

// The date in "Before 2020", "2020 to date", "2020+" or "2020s" is only one end of a range.
fn reach_of(tokens: [Token]) -> Reach? {
  first = try tokens.find_where(token => token.role is :year | :month)
  opener = words_in(tokens[..first]).last_where(word => not is_date_word(word)) else ""
  if reach_of_opener(opener) is some(reach) { return reach }
  for token in tokens[..first] {
    if token.role is :gap and reach_of_opener(token.text.trim()) is some(reach) { return reach }
  }

  for at in first..tokens.size {
    if not is_date_at(tokens, at) { continue }
    if reach_of_closer(words_in(tokens[at..])) is some(reach) { return reach }
    if ends_in_dash(tokens, at) { return :later }
    if is_decade(tokens, at) { return :decade }
  }

  if tokens[tokens.size - 1].text.trim() == "+" { :later } else { none }
}

// The year in "FY2026" or "Tax year 2026" isn't the calendar's.
pub fn has_financial_term(tokens: [Token]) -> Bool {
  var previous = ""
  for token in tokens {
    if token.role is :gap { continue }
    word = token.text.lower_ascii()
    if financial_terms.has(word) or financial_terms.has(previous + word) { return true }
    previous = word
  }

  false
}

// Returns none if the name has no date, or one that contradicts the folders above it. A range is
// read as words.
fn read_dated(name: Str, around: Surroundings) -> Label? {
  claim if result is some(label) { label.period.is_within(around.above) }

  var tokens = dated_tokens(name)
  month = mark_month(edit tokens, around)
  year = year_in(tokens)
  if year is none and month is none { return none }
  if year_runs_on(tokens) { return none }
  if year is not none and has_financial_term(tokens) { return none }
  if reach_of(tokens) is some(reach) { return Label { ..undated_label(name, around), reach } }
  period = Period { year: year else around.above.year, month: month else around.above.month }
  if not period.is_within(around.above) { return none }

  var words = words_in(tokens)
  if words.all(word => is_date_word(word)) { words.clear() }

  // "15-03-2023" and "2023 (2)" aren't a year or a month.
  if not words.is_empty() and words.all(word => is_number(word) or is_date_word(word)) {
    return none
  }

  around.label_of(words, period, tokens)
}

pub fn Period.is_within(self, outer: Period) -> Bool {
  (outer.year is none or @year == outer.year) and (outer.month is none or @month == outer.month)
}

pub fn read_label(name: Str, around: Surroundings) -> Label {
  // A folder keeps the year and the month of the folder that it's in.
  claim if around.above.year is some(year) { result.period.year == year }
  claim if around.above.month is some(month) { result.period.month == month }

  read_dated(name, around) else undated_label(name, around)
}

// Reads all of a name as words.
pub fn undated_label(name: Str, around: Surroundings) -> Label {
  claim result.period == around.above

  tokens = tokenize(name)
  var words = words_in(tokens)
  if words.is_empty() { words.push(name) }
  around.label_of(words, around.above, tokens)
}
