import server/scenarios
import ./chains { add_branch, by_month, plan_of, planned, with_chain }
import ./proposals { proposal_for }
import ./samples { payroll, payslips_in, period_of }

test "a named folder only has its year if the year folders in it agree" {
  outer = each("Restored 2025", "2025 takings", "Backup March 2025")
  between = each("", "Takings/", "Finance/Takings/")
  inner = each("Y", "FyY", "Y-03", "March Y", "Takings Y", "03/Y")
  is_dated = outer != "Backup March 2025" or inner is "Y-03" | "March Y"
  expect period_of(outer, ["{outer}/{between}{inner.replace("Y", "2025")}/"]).year
    == if is_dated { some(2025) } else { none }
  expect period_of(outer, ["{outer}/{between}{inner.replace("Y", "2023")}/"]).year is none
}

test "a folder that covers other years isn't filed under the one in its name" {
  folder = each("Invoices before 2020", "Invoices/2020+", "Restored 2025/Invoices/2023/03")
  proposal = proposal_for(["{folder}/invoice.pdf"], ["Invoices/2025/10/invoice.pdf"])
  expect proposal.moves.targets.is_empty()
}

// What a folder's name says about the files in it. "01" is January in a year, and otherwise a day.
type Says = nothing | march | january | year | first

table Held   | text: Str      | says: Says {
  payroll    | "Payroll"      | :nothing
  person     | "Ann"          | :nothing
  march      | "2025-03"      | :march
  march_day  | "Mar 9"        | :march
  march_date | "1-3-2025"     | :march
  january    | "January"      | :january
  short      | "Jan 25"       | :january
  named      | "Bonus Jan"    | :january
  numbered   | "2025-01"      | :january
  with_word  | "Month 01"     | :january
  day        | "2025-01-03"   | :january
  day_first  | "03.01.2025"   | :january
  year       | "2025"         | :year
  named_year | "Payroll 2025" | :year
  quarter    | "Q3 2025"      | :year
  first      | "01"           | :first
}

type HeldPath = List<Held> where it.size <= 4

fn file_in(outer: Str, inner: [Held]) -> Text {
  "{outer}/{inner.map(name => "{name.text}/").join("")}payslip.pdf"
}

test "a named month is filed just if all that's in it is from that month" (inner: HeldPath) {
  outer = each("Payroll March 2025", "Payroll copy 2025-03", "2025/March payroll")
  file = file_in(outer, inner)
  destination = proposal_for([file], payroll).moves.destination_of(file)
  expect destination.starts_with("Payroll/2025/03/")
    == not inner.any(name => name.says is :january | :year)
}

test "a year's January never becomes the first of the month that it's kept in" {
  outer = each(
    "Payroll/March 2025",
    "Payroll/2025/03",
    "Backup March 2025",
    "Payroll/March/2025",
    "March/Payroll 2025",
  )
  file = "{outer}/{each("", "Payroll/")}{each("2025", "Payroll 2025")}/{each("01", "Jan")}/a.pdf"
  destination = proposal_for([file], payroll).moves.destination_of(file)
  expect destination == file or not destination.starts_with("Payroll/2025/03/")
}

test "a month's copy that holds a year's folder stays whole" with scenarios {
  york = payslips_in([
    "Payroll/2025/03",
    "Payroll copy March 2025/2025/01",
    "Payroll copy March 2025/2025/02",
  ])

  with_chain(payroll, payslips_in(["Backup March 2025/Payroll/2025/01"]), york, () => {
    expect planned(by_month("Payroll")).filter(line => not line.contains("# move"))
      == [`Ryde: # "Backup March 2025" stays`, `York: # "Payroll copy March 2025" stays`]
  })
}

test "a month's name isn't a date if a folder in it names another month" with scenarios {
  ryde = payslips_in(["Payroll March 2025/Jan 25", "Payroll February 2025"])
  with_chain(payroll, ryde, payslips_in(["Payroll/2025/03"]), () => {
    expect planned(by_month("Payroll")) == [
      `Ryde: move "Payroll February 2025" -> "Payroll/2025/02"`,
      `Ryde: # "Payroll March 2025" stays`,
    ]
  })
}

test "a dated folder stays if it holds another year or month, but not a day" with scenarios {
  ryde = payslips_in(["Payroll/March 2025/2025/01"])
  with_chain(payroll, ryde, payslips_in(["Payroll 2026/Mar 99"]), () => {
    for name in ["Looe", "Mold"] { add_branch(name, payroll) }
    add_branch("Kent", payslips_in(["Payroll 2026/Mar 25"]))
    expect planned(by_month("Payroll"))
      == [`Ryde: # "Payroll/March 2025" stays`, `York: # "Payroll 2026" stays`]
    expect plan_of("Kent").contains("\nmove \"Payroll 2026\" -> \"Payroll/2026\"")
    expect plan_of("Kent").contains(`# "Payroll 2026/Mar 25" stays`)
  })
}
