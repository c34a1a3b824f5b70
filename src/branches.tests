import ./dates { Year }
import ./samples { branch_of, period_of }

// How a branch splits up a year, and the ways that it may write one of the parts.
table Scheme   | parts: Int | is_padded: Bool {
  months       | 12         | true
  plain_months | 12         | false
  weeks        | 52         | true
  plain_weeks  | 52         | false
  fortnights   | 26         | true
  periods      | 13         | false
  quarters     | 4          | false
  halves       | 2          | false
}

table Layout  | pattern: Str {
  nested      | "Takings/Y/N"
  year_first  | "Y/Takings/N"
  named_year  | "Takings Y/N"
  dashed      | "Takings/Y-N"
  spaced      | "Takings/Y N"
  reversed    | "Takings/N.Y"
  fiscal      | "Takings/FYY-N"
  with_year   | "Takings/year Y-N"
  with_word   | "Takings/Y/Month N"
  beside_name | "Takings Y-N"
}

fn Layout.path(self, year: Int, number: Str) -> Text {
  @pattern.replace("FYY", "Fy{year}").replace("Y", "{year}").replace("N", number)
}

// Returns the month that each of these folders is read as, when a branch has them all.
fn months_of(paths: [Text]) -> List<Int?> {
  branch = branch_of(paths.map(path => "{path}/"))
  months = Map.of(branch.folders, folder => (folder.path, folder.label.period.month))
  paths.map(path => months[path].map(month => Int(month)))
}

type Percent = Int where 0 <= it <= 100
type FirstYear = Year where 1995 <= it <= 2030

// The branch has one whole year, and is some of the way through the next.
test "the parts of a year are read as months just if they are" (
  scheme: Scheme,
  layout: Layout,
  year: FirstYear,
  elapsed: Percent,
) {
  var paths = List<Text>(), truth = List<Int?>()
  for at in 0..scheme.parts + scheme.parts * elapsed / 100 {
    part = at % scheme.parts + 1
    number = if scheme.is_padded { part.zero_pad(2) } else { "{part}" }
    paths.push(layout.path(year + at / scheme.parts, number))
    truth.push(if scheme.parts == 12 and layout is not :fiscal { some(part) } else { none })
  }

  // One digit beside other words is never read, whatever it counts.
  is_legible = layout is not :beside_name or scheme.is_padded
  for at, month in months_of(paths) {
    expect month == truth[at] or (month is none and not is_legible)
  }
}

test "no run of tax years is read as months" {
  layout = each(Layout.dashed, Layout.spaced, Layout.fiscal, Layout.beside_name)
  first = each(1998..2014)
  paths = List.filled_by(
    each(1, 2, 15),
    at => layout.path(first + at, ((first + at + 1) % 100).zero_pad(2)),
  )

  expect months_of(paths).all(month => month is none)
}

const staff_layouts: List<Text> = ["Pay/N", "Pay/Y/N", "Y/Pay/N", "Pay Y/N", "Pay/N/Y", "Pay/N Y"]

fn named_folders(layout: Str, people: [Str]) -> List<Text> {
  people.map(name => layout.replace("Y", "2026").replace("N", name))
}

test "a name among people is a person, and among months a month" {
  layout = each(staff_layouts)
  (name, month) = each(("Jan", 1), ("April", 4), ("May", 5), ("June", 6), ("August", 8))
  person = each("Tom", "Ann Lee")
  other = each("Leavers", "December bonus", "Sept starters")
  expect months_of(named_folders(layout, [name, person, other]))[0] is none
  expect months_of(named_folders(layout, [name, "October", other]))[0] == month
}

test "an open-ended range isn't read as the date at its end" {
  range = each(
    "before D",
    "Pre-D",
    "up to D",
    "until D",
    "<D",
    "after D",
    "since D",
    "from D",
    "D onwards",
    "D and older",
    "D+",
    "post D",
    "D to date",
    "D-",
  )

  name = each("", "Takings ") + range.replace("D", each("2020", "FY2020", "March 2020", "2020-03"))
  expect period_of(name) == Period {}
  expect period_of(each("Takings from Wella 2020", "Cut + color 2020")) == Period { year: 2020 }
}

test "a range's words make no range elsewhere in a name" {
  name = each(
    "2020 presents",
    "Present list 2020",
    "2020 to do now",
    "2020 photos before and after",
    "2020 post",
    "Post office 2020",
    "2020 - takings",
    "-2020",
    "2020 s",
    "2020sales",
  )

  expect period_of(name) == Period { year: 2020 }
  expect period_of("2025's takings") == Period { year: 2025 }
}

test "a named folder only has its year if the year folders in it agree" {
  outer = each("Restored 2025", "2025 takings", "Backup March 2025")
  between = each("", "Takings/", "Finance/Takings/")
  inner = each("Y", "FyY", "Y-03", "March Y", "Takings Y", "03/Y")
  is_dated = outer != "Backup March 2025" or inner is "Y-03" | "March Y"
  expect period_of(outer, ["{outer}/{between}{inner.replace("Y", "2025")}/"]).year
    == if is_dated { some(2025) } else { none }
  expect period_of(outer, ["{outer}/{between}{inner.replace("Y", "2023")}/"]).year is none
}

test "if April may be a stylist, nothing in her folder is read as another month" {
  inside = each("03", "March", "2023-03", "Takings/03")
  expect period_of("2023/{each("April", "April+")}/{inside}", ["2023/Tom/"])
    == Period { year: 2023 }
}
