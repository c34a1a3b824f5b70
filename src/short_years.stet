// The rule on short years: "Mar 25" may be a day, or another spelling of "Mar 2025".
//
// Where it's a year, the token "25" gets its century. Words, keys and dates all take a number in
// full, so no other rule can tell the two spellings apart.
import time
import ./dates { Year, month_named, year_of }
import ./signs { signs_in }
import ./words { Token, is_number, key_of, name_from, tokenize, words_in }

// Returns the year that two digits stand for, as in "Mar 25".
fn year_ending_in(digits: Int) -> Year {
  require 0 <= digits <= 99
  claim 1970 <= result <= 2069 and result % 100 == digits

  digits + if digits < 70 { 2000 } else { 1900 }
}

// Reads a name that's just a month's name and one or two digits, such as "Mar 9" or "Sept '25".
fn month_and_number(name: Str) -> (time.Month, Int)? {
  if is_number(name.first_bytes(1)) or not is_number(name.last_bytes(1)) { return none }
  tokens = tokenize(name)
  if tokens is not [_, _] | [_, Token { role: :gap, .. }, _] { return none }
  digits = tokens[tokens.size - 1].text
  if digits.size > 2 { return none }
  (try month_named(tokens[0].text), try digits.parse_digits(10))
}

// Days and weeks have several numbers to a month, and months have several months to a number.
pub fn have_more_months_than_numbers(neighbors: [Str]) -> Bool {
  found = neighbors.filter_map(name => month_and_number(name))
  Set.of(found.map(((month, _)) => month)).size > Set.of(found.map(((_, number)) => number)).size
}

// Returns the year of a name that's just a month's name and two digits, such as "Sept '25".
fn short_year_in(name: Str, is_among_months: Bool) -> Year? {
  // It's the one year from 1970 to 2069 that ends as the name does.
  claim if result is some(year) {
    1970 <= year <= 2069 and name.last_bytes(2).parse_digits(10) == year % 100
  }

  // Digits that may be a day are only a year among months.
  claim if result is some(year) and not is_among_months { not (2001 <= year <= 2031) }

  digits = name.last_bytes(2)
  if digits.size != 2 or not is_number(digits) or month_and_number(name) is none { return none }
  number = try digits.parse_digits(10)
  if 1 <= number <= 31 and not is_among_months { none } else { year_ending_in(number) }
}

// Splits up a name, and gives a short year in it its century.
pub fn tokens_of(name: Str, is_among_months: Bool) -> List<Token> {
  var tokens = tokenize(name)
  if short_year_in(name, is_among_months) is some(year) {
    tokens[tokens.size - 1].century = u8(year / 100)
  }

  tokens
}

// Returns a name's short year, even if that isn't its folder's date, as in "2026/Mar 99".
pub fn found_in(tokens: [Token]) -> Year? {
  last = try tokens.last()
  if last.century is none { none } else { year_of(last.in_full()) }
}

// Returns the keys that a name with a short year would have if it were a day. "Mar+25" is "Mar 25"
// too, since a date's punctuation is no sign.
pub fn keys_as_day(tokens: [Token]) -> List<Text> {
  if found_in(tokens) is none { return [] }
  day = tokenize(name_from(tokens))
  [key_of(words_in(day), signs_in(day)), key_of(words_in(day))]
}

// Writes a year for "<YY>". "Dec 69" is in 2069, so 1969 has to keep its century.
pub fn shortened(year: Year) -> Text {
  if year_ending_in(year % 100) == year { (year % 100).zero_pad(2) } else { "{year}" }
}
