// What a name such as "2022-23", "FY23" or "March takings" may say about when its files are from.
// These aren't read as a year or a month, so a match has to leave them as they are.
import time
import ./dates
import ./names { Label }
import ./ranges { Reach }
import ./words { is_number }

pub type DateHint =
  | year(Text)
  | financial_year(Text)  // "Tax year 2026" isn't "Before 2026".
  | month(time.Month)
  | fiscal_year
  | number(Text)
  | numbered_folder(Text)  // A name that's only "23" is likely to be a year, a week or a day.
  | range(Reach)           // "Before 2020" isn't "Since 2020".

// Returns the hints in one folder's own name, in their order.
pub fn hints_in(label: Label) -> List<DateHint> {
  var hints = hints_in_words(label)
  if label.reach is some(reach) { hints.push(:range(reach)) }
  hints
}

fn hints_in_words(label: Label) -> List<DateHint> {
  words = label.unnumbered_words(keeps_sort_number: may_start_with_date(label))
  if words is [only] and hint_for(only) is some(:number(digits)) {
    return [:numbered_folder(digits)]
  }

  hints = words.filter_map(word => hint_for(word))
  if not dates.has_financial_term(label.tokens) or is_span(hints) { return hints }
  hints.map(hint => if hint is :year(digits) { DateHint.financial_year(digits) } else { hint })
}

// A number that looks like one for sorting may be March, in "2023/03 Takings" or "03-15-2023". Such
// a name still resembles "Takings", so a Gist drops the number, and it's the hint that stops the
// match.
fn may_start_with_date(label: Label) -> Bool {
  label.has_sort_number and (label.period.year is not none or hint_for(label.words[1]) is not none)
}

// "2025-26" is no calendar year, so it's the same with "Tax year" before it as without.
fn is_span(hints: [DateHint]) -> Bool {
  [:year(first), :year(last) | :number(last)] = hints else return false
  dates.year_of(first) is some(year) and last.size >= 2 and "{year + 1}".ends_with(last)
}

fn hint_for(word: Str) -> DateHint? {
  if dates.month_named(word) is some(month) { return :month(month) }
  if word == "fy" { return :fiscal_year }
  if not is_number(word) { return none }
  if dates.year_of(word.first_bytes(4)) is none { :number(word) } else { :year(word) }
}

// Can a folder with the hints `found` in its path go to one with `usual`? They may only differ by
// one hint that names no date by itself, as "Covid" and "Covid 19" do.
pub fn agree(found: [DateHint], usual: [DateHint]) -> Bool {
  claim if found == usual { result }

  // No hint is swapped for another, and no year or month is dropped or added.
  claim if result and found.size > 0 and usual.size > 0 { found == usual }
  claim if result
      and (found.any(hint => hint is :year(_) | :financial_year(_) | :month(_))
        or usual.any(hint => hint is :year(_) | :financial_year(_) | :month(_))) {
    found == usual
  }

  match (found, usual) {
    ([], [only]) | ([only], []) => only is :number(_) | :fiscal_year
    else => found == usual
  }
}
