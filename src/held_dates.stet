// A name isn't a date if the folders in it show that its files aren't all from then.
import time
import ./dates { Period, Year }
import ./names { Label }
import ./short_years
import ./trees
import ./words { tokenize }

// What the name of some folder inside another, at any depth, says.
type Clue =
  | year(Year)
  | month(time.Month)
  | bare_number(time.Month)          // "01" is a day, unless it's in a year's folder
  | year_folder                      // it has a year and no month, as "Payroll 2025" does
  | month_in_year(Year, time.Month)  // a month or a bare number, in that year's folder

// `label` is how the outer folder's name would be read, in a folder of the period `above`.
fn Clue.rules_out(self, label: Label, above: Period) -> Bool {
  own = label.period
  match self {
    // "Restored 2025" holds "2023".
    :year(year) => not label.key.is_empty() and own.year is not none and own.year != year

    // "Backup March 2025" holds "Jan 25", or "2025".
    :month(month) => has_month_beside_words(label) and own.month != month
    :year_folder => has_month_beside_words(label)

    // "March 2025" holds "2025/01", which would otherwise become "2025/03/01".
    :month_in_year(year, month) =>
      own != above and own.year == year and own.month is not none and own.month != month
    :bare_number(_) => false
  }
}

fn has_month_beside_words(label: Label) -> Bool {
  not label.key.is_empty() and label.tokens.any(token => token.role is :month)
}

// The clues in each folder of a branch, by its path.
pub type HeldDates { clues: Map<Text, Set<Clue>>, year_folders: Map<Text, Year> }

// `paths` has all of a branch's folders, each after its parent.
pub fn HeldDates.new(paths: [Str]) -> HeldDates {
  var held = HeldDates { clues: Map(), year_folders: Map() }
  for path in paths {
    name = trees.name_of(path)
    tokens = dates.with_year_marked(tokenize(name))
    months = dates.months_mentioned(tokens)
    for month in months { held.add(path, :month(month)) }
    if dates.month_numbered(name) is some(month) { held.add(path, :bare_number(month)) }

    year = dates.year_in(tokens) else continue
    held.add(path, :year(year))
    if months.is_empty() {
      held.year_folders[path] = year
      held.add(path, :year_folder)
    }
  }

  held
}

// Adds the short years that were read in these folders' names. Returns true if any clue is new.
pub fn HeldDates.add_short_years(edit self, labels: Map<Text, Label>) -> Bool {
  var is_new = false
  for path, label in labels {
    year = short_years.found_in(label.tokens) else continue
    if @add(path, :year(year)) { is_new = true }
  }

  is_new
}

// Gives a clue to all the folders above `path`. Returns false if they had it already.
fn HeldDates.add(edit self, path: Str, clue: Clue) -> ignorable Bool {
  parent = trees.parent_of(path)
  if parent.is_empty() or not @clues.get_or_insert(parent, Set()).add(clue) { return false }
  if clue is :month(month) | :bare_number(month) and @year_folders.get(parent) is some(year) {
    @add(parent, :month_in_year(year, month))
  }

  @add(parent, clue)
  true
}

pub fn HeldDates.rule_out(self, path: Str, label: Label, above: Period) -> Bool {
  @clues.get(path) is some(clues) and clues.any(clue => clue.rules_out(label, above))
}
