// Finds the month in a name. That takes its neighbors, since "April" may be a person, and "7" a
// week or a chair.
import time
import ./dates { Period, Year, is_date_word, month_named, month_numbered, year_in }
import ./words { Token, has_copy_number, is_number, key_of, positions_of, words_in }

// A salon is likely to have a folder for a stylist with one of these names.
const first_names: List<Text> = ["jan", "april", "may", "june", "august"]

// A name whose one number is short enough for a month's, such as "03" or "Takings 2023-03". Names
// with the same other words are a series, whose numbers all count the same thing.
data Numbered { series: Text, digits: Text, year_before: Year? }

fn Numbered.of(tokens: [Token]) -> Numbered? {
  [at] = positions_of(tokens, :number) else return none
  if tokens[at].text.size > 2 or has_copy_number(tokens) { return none }
  Numbered {
    series: key_of(words_in(tokens.filter(token => token.role is :word))),
    digits: tokens[at].text,
    year_before: year_in(tokens[..at]),
  }
}

// "52" is a week, and "02 Mar" a day.
fn Numbered.rules_out_months(self) -> Bool {
  month = month_numbered(@digits) else return true
  month_named(@series) is some(named) and named != month
}

// "3" may be a quarter, "2023 2" a copy and "2011-12" a tax year.
fn Numbered.is_ambiguous(self) -> Bool {
  @digits is "1" | "2" | "3" | "4"
    or (@year_before is some(year) and @digits == ((year + 1) % 100).zero_pad(2))
}

// What a folder's neighbors show about which of them are months.
pub type MonthClues {
  has_month_words: Bool = false,  // a folder for a month that isn't also a first name
  has_plain_names: Bool = false,  // one with no month's name or number in it, such as "Tom"
  month_series: Set<(Text, Int)> = Set(),  // each with a number of digits that it uses for a month
  other_series: Set<Text> = Set(),
}

// `neighbors` has the tokens of each name, with any year marked.
pub fn MonthClues.new(neighbors: [List<Token>], is_in_year: Bool) -> MonthClues {
  has_year = is_in_year or neighbors.any(tokens => year_in(tokens) is not none)
  var clues = MonthClues {}
  for tokens in neighbors {
    var words = words_in(tokens)
    words.retain(word => not is_date_word(word))
    if words.filter(word => not is_number(word)) is [only]
        and month_named(only) is not none
        and not first_names.has(only) {
      clues.has_month_words = true
    }

    if not words.is_empty()
        and words.all(word => not is_number(word) and month_named(word) is none) {
      clues.has_plain_names = true
    }

    numbered = Numbered.of(tokens) else continue
    if numbered.rules_out_months() {
      clues.other_series.add(numbered.series)
    } else if not numbered.is_ambiguous() and (has_year or numbered.digits.starts_with("0")) {
      clues.month_series.add((numbered.series, numbered.digits.size))
    }
  }

  clues
}

// Do the names in this series number the months, with this many digits?
fn MonthClues.counts_months(self, series: Str, digits: Int) -> Bool {
  @month_series.has((series, digits)) and not @other_series.has(series)
}

// Even with a year, "April" may be a stylist if she's beside "Tom" and no sure month.
fn MonthClues.may_list_people(self) -> Bool {
  @has_plain_names and not @has_month_words and not @counts_months("", 2)
}

// Marks the tokens that spell a month, and returns the month. Any year has been marked already.
pub fn mark_month(edit tokens: List<Token>, above: Period, clues: MonthClues) -> time.Month? {
  words = positions_of(tokens, :word).filter(at => not is_date_word(tokens[at].text))
  if words.filter(at => month_named(tokens[at].text) is not none) is [at] {
    return mark_named_month(edit tokens, at, words.size == 1, above, clues)
  }

  mark_numbered_month(edit tokens, words, above, clues)
}

// The token at `at` is the name's one month's name, and `is_only_word` says if it has no other.
fn mark_named_month(
  edit tokens: List<Token>,
  at: Int,
  is_only_word: Bool,
  above: Period,
  clues: MonthClues,
) -> time.Month? {
  month = try month_named(tokens[at].text)
  year_at = positions_of(tokens, :year).first()
  has_year = year_at is not none or above.year is not none
  if not has_year and not (is_only_word and clues.has_month_words) { return none }

  match positions_of(tokens, :number) {
    [] => {
      is_first_name = is_only_word and first_names.has(tokens[at].text.lower_ascii())
      if is_first_name and clues.may_list_people() { return none }
    }

    // "05 May" and "2023-05 May" number the month, but "5 May 2023" and "May 5" are days.
    [number_at] => {
      is_in_order = (year_at else -1) < number_at < at
      if not is_in_order or month_numbered(tokens[number_at].text) != month { return none }
      if clues.other_series.has((try Numbered.of(tokens)).series) { return none }
      tokens[number_at].role = :month
    }
    else => return none
  }

  tokens[at].role = :month
  month
}

// `words` has the positions of the name's words, apart from those such as "Month".
fn mark_numbered_month(
  edit tokens: List<Token>,
  words: [Int],
  above: Period,
  clues: MonthClues,
) -> time.Month? {
  [at] = positions_of(tokens, :number) else return none
  numbered = try Numbered.of(tokens)
  if not clues.counts_months(numbered.series, numbered.digits.size) { return none }
  month = try month_numbered(numbered.digits)
  is_month = if positions_of(tokens, :year).first() is some(year) {
    // Beside other words it has to follow the year, or "Week 5 2023" would be May.
    follows_year = year < at and not words.any(word => year < word < at)
    words.is_empty() or (follows_year and numbered.digits.size == 2)
  } else {
    numbered.series is "" | "month" and above.month is none
  }

  if not is_month { return none }
  tokens[at].role = :month
  month
}
