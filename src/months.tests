import server/scenarios
import ./chains { add_branch, by_month, plan_of, planned, with_chain }
import ./proposals { Stay, outline, proposal_for }
import ./samples { branch_of, payroll, payslips_in, period_of, usual }
import ./trees

// How a branch splits up a year, and the ways that it may write one of the parts.
table Scheme   | parts: Int | is_padded: Bool {
  months       | 12         | true
  plain_months | 12         | false
  weeks        | 52         | true
  plain_weeks  | 52         | false
  fortnights   | 26         | true
  periods      | 13         | false
  quarters     | 4          | false
  halves       | 2          | false
}

table Layout  | pattern: Str {
  nested      | "Takings/Y/N"
  year_first  | "Y/Takings/N"
  named_year  | "Takings Y/N"
  dashed      | "Takings/Y-N"
  spaced      | "Takings/Y N"
  reversed    | "Takings/N.Y"
  fiscal      | "Takings/FYY-N"
  with_year   | "Takings/year Y-N"
  with_word   | "Takings/Y/Month N"
  beside_name | "Takings Y-N"
}

fn Layout.path(self, year: Int, number: Str) -> Text {
  @pattern.replace("FYY", "Fy{year}").replace("Y", "{year}").replace("N", number)
}

// Returns the month that each of these folders is read as, when a branch has them all.
fn months_of(paths: [Text]) -> List<Int?> {
  branch = branch_of(paths.map(path => "{path}/"))
  months = Map.of(branch.folders, folder => (folder.path, folder.label.period.month))
  paths.map(path => months[path].map(month => Int(month)))
}

type Percent = Int where 0 <= it <= 100
type FirstYear = Year where 1995 <= it <= 2030

// The branch has one whole year, and is some of the way through the next.
test "the parts of a year are read as months just if they are" (
  scheme: Scheme,
  layout: Layout,
  year: FirstYear,
  elapsed: Percent,
) {
  var paths = List<Text>(), truth = List<Int?>()
  for at in 0..scheme.parts + scheme.parts * elapsed / 100 {
    part = at % scheme.parts + 1
    number = if scheme.is_padded { part.zero_pad(2) } else { "{part}" }
    paths.push(layout.path(year + at / scheme.parts, number))
    truth.push(if scheme.parts == 12 and layout is not :fiscal { some(part) } else { none })
  }

  // One digit beside other words is never read, whatever it counts.
  is_legible = layout is not :beside_name or scheme.is_padded
  for at, month in months_of(paths) {
    expect month == truth[at] or (month is none and not is_legible)
  }
}

test "no run of tax years is read as months" {
  layout = each(Layout.dashed, Layout.spaced, Layout.fiscal, Layout.beside_name)
  first = each(1998..2014)
  paths = List.filled_by(
    each(1, 2, 15),
    at => layout.path(first + at, ((first + at + 1) % 100).zero_pad(2)),
  )

  expect months_of(paths).all(month => month is none)
}

const staff_layouts: List<Text> = ["Pay/N", "Pay/Y/N", "Y/Pay/N", "Pay Y/N", "Pay/N/Y", "Pay/N Y"]

fn named_folders(layout: Str, people: [Str]) -> List<Text> {
  people.map(name => layout.replace("Y", "2026").replace("N", name))
}

test "a name among people is a person, and among months a month" {
  layout = each(staff_layouts)
  (name, month) = each(("Jan", 1), ("April", 4), ("May", 5), ("June", 6), ("August", 8))
  person = each("Tom", "Ann Lee")
  other = each("Leavers", "December bonus", "Sept starters")
  expect months_of(named_folders(layout, [name, person, other]))[0] is none
  expect months_of(named_folders(layout, [name, "October", other]))[0] == month
}

test "if April may be a stylist, nothing in her folder is read as another month" {
  inside = each("03", "March", "2023-03", "Takings/03")
  expect period_of("2023/{each("April", "April+")}/{inside}", ["2023/Tom/"])
    == Period { year: 2023 }
}

test "a copy of a year's folder isn't filed under February" {
  expect outline(proposal_for(usual + ["Finance/Invoices/2023 (2)/invoice-7.pdf"]))
    == ["Finance/Invoices/2023 (2) stays"]
}

test "a week, a quarter, a tax year, a day or a copy isn't filed as a month" {
  folders = each(
    "Invoices/2026/01,Invoices/2026/52,Invoices/2027/01",
    "Invoices 2026-05,Invoices 2026-52",
    "Invoices/2026/1,Invoices/2026/2,Invoices/2026/3,Invoices/2026/4",
    "Invoices/FY2011-12,Invoices/FY2012-13",
    "Invoices 2011-12,Invoices 2012-13",
    "Invoices/2010-11,Invoices/2011-12",
    "Invoices/200105,Invoices/200113",
    "Invoices/2026/March/02 Mar,Invoices/2026/March/03 Mar",
    "Invoices/2026,Invoices/2026 2",
    "Invoices/2026/Year 1,Invoices/2026/Year 5",
  )

  files: List<Text> = folders.split(',').map(folder => "{folder}/invoice.pdf")
  expect proposal_for(files, ["Invoices/2025/October/invoice.pdf"]).moves.targets.is_empty()
}

test "a stylist's folder isn't filed as a month" {
  folders = each(
    "Payroll/2026/April,Payroll/2026/Tom",
    "Payroll/April/2026,Payroll/Tom/2026,Payroll/December bonus",
  )

  files: List<Text> = folders.split(',').map(folder => "{folder}/payslip.pdf")
  expect proposal_for(files, ["Payroll/2025/10/payslip.pdf"]).moves.targets.is_empty()
}

test "a month's subfolder isn't moved into the week that has its number" {
  weeks: List<Text> = ["Invoices/2026/03/invoice.pdf", "Invoices/2026/13/invoice.pdf"]
  folder = each("Invoices/March 2026/PAID", "Invoices/Paid/March 2026")
  proposal = proposal_for(weeks + ["{folder}/invoice.pdf"], ["Invoices/2026/03/Paid/invoice.pdf"])
  expect proposal.moves.targets.is_empty()
}

test "a week isn't merged with the month that has its number" {
  (odd, in_line) = each(("03 13", "03 04"), ("03 04", "03 13"))
  files: List<Text> = odd.words().map(name => "Our invoices/2023/{name}/invoice.pdf")
    + in_line.words().map(name => "Invoices/2023/{name}/invoice.pdf")
  proposal = proposal_for(files, ["Invoices/2023/03/invoice.pdf"])
  expect proposal.moves.targets.is_empty()
  expect proposal.stays.has(Stay {
    path: "Our invoices",
    reason: "it would merge folders that are dated differently",
  })
}

test "nothing is moved into a local folder that's only named like a month" {
  // The name is April beside the template's other folder, but not beside the branch's.
  (name, other_month, other_local) =
    each(("04", "09", "13"), ("4", "9", "1"), ("April", "October", "Tom"))

  top = each("Invoices", "Invoces")
  stray = each("2026-04", "2026-04/PAID", "2026-04/Paid/Wela", "Paid/2026-04", "2026-04 Paid")
  file = "{top}/{stray}/invoice.pdf"
  files: List<Text> = [name, other_local].map(local => "{top}/2026/{local}/invoice.pdf")
  model: List<Text> =
    [name, other_month].map(month => "Invoices/2026/{month}/Paid/Wella/invoice.pdf")
  moves = proposal_for(files + [file], model).moves
  expect not trees.is_within(moves.destination_of(file), moves.destination_of("{top}/2026/{name}"))
}

test "weeks and stylists stay, but April is a month beside March" with scenarios {
  ryde = payslips_in(["Payroll/2026/April", "Payroll/2026/Tom"])
  with_chain(payroll, ryde, payslips_in(["Payroll/March/2026", "Payroll/April/2026"]), () => {
    for name in ["Looe", "Mold"] { add_branch(name, payroll) }
    add_branch("Kent", payslips_in(["Payroll/2026/01", "Payroll/2026/13"]))
    expect planned(by_month("Payroll")).filter(line => not line.contains("# move")) == [
      `Ryde: # "Payroll/2026/April" stays`,
      `Ryde: # "Payroll/2026/Tom" stays`,
      `York: move "Payroll/April/2026" -> "Payroll/2026/04"`,
      `York: move "Payroll/March/2026" -> "Payroll/2026/03"`,
    ]

    expect plan_of("Kent").contains("There's nothing to move")
      and plan_of("Kent").count(" stays: ") == 2
  })
}
