// Years and months, and what one name says about them without its neighbors.
import time
import ./words { Token, has_copy_number, tokenize }

pub type Year = Int where 1900 <= it <= 2099

// What a folder's name and the names above it say about when its files are from.
pub data Period { year: Year? = none, month: time.Month? = none }

// Which parts of a period are known.
pub data Dating { has_year: Bool = false, has_month: Bool = false }

pub fn Period.dating(self) -> Dating {
  // The claims on where a folder goes rely on this.
  claim result.has_year == (@year is not none) and result.has_month == (@month is not none)

  Dating { has_year: @year is not none, has_month: @month is not none }
}

pub fn Period.is_within(self, outer: Period) -> Bool {
  (outer.year is none or @year == outer.year) and (outer.month is none or @month == outer.month)
}

pub fn year_of(digits: Str) -> Year? {
  if digits.size == 4 { Year.of(try digits.parse_digits(10)) } else { none }
}

pub fn month_numbered(digits: Str) -> time.Month? {
  if digits.size <= 2 { time.Month.of(try digits.parse_digits(10)) } else { none }
}

pub fn month_named(word: Str) -> time.Month? {
  if word.size < 3 or word[0].is_digit() { return none }
  if word.equals_no_case_ascii("sept") { return 9 }
  at = try time.month_names.find_where(full => {
    word.equals_no_case_ascii(if word.size == 3 { full.first_bytes(3) } else { full })
  })

  at + 1
}

// Words that add nothing to a date, as in "Year 2023" or "FY March".
const date_words: List<Text> = ["fy", "year", "month"]

pub fn is_date_word(word: Str) -> Bool { date_words.any(each => word.equals_no_case_ascii(each)) }

// Marks a name's first year. "202303" is a year and a number.
pub fn with_year_marked(take tokens: List<Token>) -> List<Token> {
  for at in 0..tokens.size {
    if tokens[at].role is not :number { continue }
    digits = tokens[at].in_full()
    if digits.size is not 4 | 6 or year_of(digits.first_bytes(4)) is none { continue }
    if digits.size == 6 {
      tokens[at].text = digits.first_bytes(4)
      tokens.insert(at + 1, Token { text: digits.last_bytes(2), role: :number })
    }

    tokens[at].role = :year
    break
  }

  tokens
}

pub fn year_in(tokens: [Token]) -> Year? {
  year_of((try tokens.first_where(token => token.role is :year)).in_full())
}

pub fn year_mentioned(name: Str) -> Year? { year_in(with_year_marked(tokenize(name))) }

// Returns the months that a name may give, whatever its neighbors are: by name, as in "Month 03",
// or by a number beside its year, as in "2025-03-15" or "15-03-2025". That year has been marked.
pub fn months_mentioned(tokens: [Token]) -> List<time.Month> {
  parts = tokens.filter(token => token.role is not :gap)
  var months = List<time.Month>()
  for at, part in parts {
    previous = parts.get(at - 1)
    ends_at_year = parts.get(at + 1)?.role == :year
      and at + 2 == parts.size
      and parts.all(each => each.role is not :word)
    follows_month = previous?.text.equals_no_case_ascii("month") == true
    is_placed = previous?.role == :year or follows_month or ends_at_year
    month = month_named(part.text) else if is_placed { month_numbered(part.text) } else { none }
    if month is some(known) { months.push(known) }
  }

  months
}

// In "Tax 2012-13" and "Till 200113", the year is only the start of a date that isn't read.
pub fn year_runs_on(tokens: [Token]) -> Bool {
  at = tokens.find_where(token => token.role is :year) else return false
  tokens[at + 1..].first_where(token => token.role is not :gap)?.role == :number
    and not has_copy_number(tokens[at..])
}

// Without their punctuation, so that "F.Y." and "TaxYear" count too.
const financial_terms: List<Text> = ["fy", "financialyear", "fiscalyear", "taxyear"]

// The year in "FY2026" or "Tax year 2026" isn't the calendar's.
pub fn has_financial_term(tokens: [Token]) -> Bool {
  var previous = ""
  for token in tokens {
    if token.role is :gap { continue }
    word = token.text.lower_ascii()
    if financial_terms.has(word) or financial_terms.has(previous + word) { return true }
    previous = word
  }

  false
}
