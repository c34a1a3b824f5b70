import server/scenarios { CommandResult, run_command, write_file }
import ./chains {
  by_month, learn_and_plan, plan_all, plan_of, plan_with_names, planned, refused, strays_with_names,
  summary, with_chain, write_template,
}
import ./dates { Period }
import ./learning
import ./proposals { outline, proposal_for }
import ./samples { FolderName, files_of, payroll, payslips_in, period_of, usual }
import ./trees

// Returns the name as it's read.
fn in_full(name: Str, is_among_months: Bool) -> Text {
  tokens_of(name, is_among_months).map(token => token.in_full()).join("")
}

test "a month's name and two digits have a short year" {
  start = each("Mar ", "MAR-", "March", "Sept '", "sept ’", "may_", "December - ", "Jan.")
  (digits, year) = each(("00", 2000), ("25", 2025), ("69", 2069), ("70", 1970), ("99", 1999))
  expect in_full(start + digits, is_among_months: true) == "{start}{year}"
  expect in_full(start + digits, is_among_months: false)
    == if digits == "25" { start + digits } else { "{start}{year}" }
}

test "no other name has a short year" {
  name = each(
    "Takings Mar 25",
    "Mar 25 takings",
    "25 Mar",
    "03-25",
    "25",
    "'25",
    "Mar 5",
    "Mar 025",
    "Mar 2025",
    "Mar 2 25",
    "Mar 25 2026",
    "Mar (25)",
    "Mar 25+",
    "_Mar 25",
    "Marc 25",
    "Mar é",
    "Mar FY25",
    "Jan-Mar 25",
    "Mar",
    "",
  )

  expect in_full(name, is_among_months: true) == name
}

table Month | text: Str | number: Int {
  february  | "Feb"     | 2
  march     | "Mar"     | 3
  in_full   | "MARCH"   | 3
  september | "Sept"    | 9
  october   | "oct"     | 10
}

// `year` is the one that the digits stand for, if they're a year.
table Digits | text: Str | number: Int | year: Year? {
  zeros      | "00"      | 0           | 2000
  one        | "1"       | 1           | none
  padded     | "01"      | 1           | 2001
  last_day   | "31"      | 31          | 2031
  no_day     | "32"      | 32          | 2032
  highest    | "99"      | 99          | 1999
}

type MonthsAndDigits = List<(Month, Digits)> where 1 <= it.size <= 5

test "01 to 31 is a year just if the neighbors have more months than numbers" (
  drawn: MonthsAndDigits,
) {
  month_count = Set.of(drawn.map(((month, _)) => month.number)).size
  number_count = Set.of(drawn.map(((_, digits)) => digits.number)).size
  paths: List<Text> = drawn.map(((month, digits)) => "{month.text} {digits.text}")
  others: List<Text> = each(["Tom/"], ["Nov/", "Dec 2031/", "Till Jul 31/"], ["Nov 100/", "7/"])
  for at, (_, digits) in drawn {
    is_year = month_count > number_count or not (1 <= digits.number <= 31)
    expect period_of(paths[at], others + paths.map(path => "{path}/")).year
      == if is_year { digits.year } else { none }
  }
}

test "a short year still counts after it has parted its folder from its neighbors" {
  // Together they're months, so "Pay 2026" holds another year. Apart, each is a lone day.
  paths: List<Text> = ["Pay 2025/Mar 25/", "Pay 2026/Apr 25/"]
  expect period_of("Pay 2026", paths) == Period {}
  expect period_of("Pay 2025/Mar 25", paths) == Period { year: 2025 }
}

test "the template has a short year if that's the usual spelling" {
  (first, second, pattern) = each(
    ("Mar 25", "Apr 25", "<Mon> <YY>"),
    ("MAR-25", "APR-25", "<MON>-<YY>"),
    ("March25", "April25", "<Month><YY>"),
    ("Sept '25", "Oct '25", "<Mon> '<YY>"),
  )

  months: List<Text> = ["{first}/", "{second}/"]
  expect learning.learned([["Oct 2024/"], months, months]) == ["{pattern} 3"]
  expect learning.learned([months, ["Oct 2024/"], ["Nov 2024/"]]) == ["<Mon> <YYYY> 3"]
}

test "a short year that contradicts the folder above is spelled as it's written" {
  expect learning.learned([["2026/Mar 99/"], ["2026/Mar 99/"], ["2026/Mar 1999/"]])
    == ["<YYYY> 3", "<YYYY>/Mar 99 3"]
}

// Months with short years, and the neighbors and parents that change how a month is read. None
// of the years can be a day.
table MonthName | short: Str   | full: Str {
  march         | "Mar 35"     | "Mar 2035"
  joined        | "MARCH34"    | "MARCH2034"
  old           | "Sept '99"   | "Sept '1999"
  stylist       | "Jan-35"     | "Jan-2035"
  person        | "Tom"        | "Tom"
  year          | "2035"       | "2035"
  named         | "Bills 2034" | "Bills 2034"
  month         | "March"      | "March"
  number        | "03"         | "03"
  both          | "03 Mar"     | "03 Mar"
  invoices      | "Invoices"   | "Invoices"
  typo          | "Invoces"    | "Invoces"
}

MonthName is FolderName {
  fn folder(self) -> Str { @short }
}

type MonthPath = List<MonthName> where 1 <= it.size <= 3
type MonthLayout = List<MonthPath> where 1 <= it.size <= 5

// Writes out the years in a text, without the code that reads names.
fn with_full_years(text: Str) -> Text {
  var full = copy text
  for name in MonthName.all { full = full.replace(name.short, name.full) }
  full
}

test "a month with a short year is filed under that year" {
  (name, target) = each(("Nov 32", "2032/11"), ("Dec 99", "1999/12"), ("JAN00", "2000/01"))
  expect outline(proposal_for(usual + ["Finance/Invoices/{name}/invoice.pdf"]))
    == ["Finance/Invoices/{name} -> Finance/Invoices/{target}"]
}

test "a template with short years files every year where it's read as that year again" {
  (month, model): (Str, List<Text>) =
    each(("Mar ", ["Invoices/Oct 99/invoice.pdf"]), ("MARCH", ["Invoices/OCTOBER99/invoice.pdf"]))

  years = List.filled_by(200, at => 1900 + at)
  moves = proposal_for(years.map(year => "Invoices/{year}/03/invoice.pdf"), model).moves
  targets = years.map(year => moves.destination_of("Invoices/{year}/03"))
  for at, year in years {
    digits = "{year}".last_bytes(if 1970 <= year <= 2069 { 2 } else { 4 })
    expect targets[at] == "Invoices/{month}{digits}"
    expect period_of(targets[at], ["Invoices/Apr {digits}/"]) == Period { year, month: 3 }
  }
}

test "a short year is doubted wherever the full one would be" {
  folders = each(
    "Invoices/2026/Mar 25,Invoices/2026/Apr 25",
    "Invoices/2025/04/Mar 25,Invoices/2025/04/Feb 25",
    "Invoices/Jan 25,Invoices/May 25,Invoices/Tom",
    "Invoices 2026/Mar 25,Invoices 2026/Apr 25",
    "Invoices 2026/Mar 99",
  )

  files: List<Text> = folders.split(',').map(folder => "{folder}/invoice.pdf")
  expect proposal_for(files, ["Invoices/2025/10/invoice.pdf"]).moves.targets.is_empty()
}

test "a day says nothing of the year of the folder that it's in" {
  files: List<Text> = ["Invoices 2026/{each("Mar 9", "Mar 25")}/invoice.pdf"]
  expect proposal_for(files, ["Invoices/2025/10/invoice.pdf"]).moves.targets
    == Map.of_pairs([("Invoices 2026", "Invoices/2026")])
}

test "a month isn't merged into a day that has the template's name for it" {
  model: List<Text> = ["Invoices/Oct 25/invoice.pdf", "Invoices/Nov 25/invoice.pdf"]
  files: List<Text> = ["Invoices/2025/03/invoice.pdf", "Invoices/Mar 25/invoice.pdf"]
  expect proposal_for(files, model).moves.targets.is_empty()
}

// Writing out a branch's "Jan-35" could put it in the way of a move to "Jan-2035", so a drawn
// template has "Jan_2035".
fn with_own_spelling(path: Str) -> Text {
  var spelled = copy path
  for name in MonthName.all {
    if name.short != name.full {
      spelled = spelled.replace(name.short, "{name.full.first_bytes(3)}_{name.full.last_bytes(4)}")
    }
  }

  spelled
}

test "a branch with short years is filed as it would be with the years in full" (
  layout: MonthLayout,
  drawn_model: MonthLayout,
) {
  files = files_of(layout)
  model: List<Text> = each(
    ["Invoices/2025/03/invoice.pdf"],
    ["2025/Invoices/March/invoice.pdf"],
    ["Invoices/Mar 35/invoice.pdf"],
    ["Invoices/Mar 2035/invoice.pdf"],
    files_of(drawn_model).map(file => with_own_spelling(file)),
  )

  short = proposal_for(files, model)
  full = proposal_for(files.map(file => with_full_years(file)), model)
  for file in files {
    expect with_full_years(short.moves.destination_of(file))
      == with_full_years(full.moves.destination_of(with_full_years(file)))
  }
}

test "a stylist is only in a month's way if she has the template's name for it" {
  (name, destination) = each(("Jan-35", "Jan-2035/Invoices"), ("Jan-2035", "Invoices/Jan-2035"))
  files: List<Text> = ["{name}/card.docx", "Invoices/{name}/invoice.pdf"]
  moves = proposal_for(files, ["Jan-2035/Invoices/invoice.pdf"]).moves
  expect moves.destination_of("Invoices/{name}") == destination
  expect moves.destination_of(name) == name
}

type DayOfYear = Int where 0 <= it <= 364
type RunLength = Int where 1 <= it <= 40

test "a run of days or weeks keeps its names, wherever it starts and however it's nested" (
  start: DayOfYear,
  length: RunLength,
  is_weekly: Bool,
  is_padded: Bool,
) {
  layout = each("Till/", "Till/Y/", "Till/Y/M/", "Till Y/", "Y/Till/")
  folders = List.filled_by(length, at => {
    day = time.Date { year: 2025, month: 1, day: 1 }.plus_days(
      start + at * if is_weekly { 7 } else { 1 }
    ) else panic("it's in 2025 or 2026")
    above = layout.replace("Y", "{day.year}").replace("M", day.month.zero_pad(2))
    month = time.month_names[day.month - 1].first_bytes(3)
    "{above}{month} {day.day.zero_pad(if is_padded { 2 } else { 1 })}"
  })

  moves = proposal_for(folders.map(path => "{path}/till.csv"), ["Till/2025/10/till.csv"]).moves
  for path in folders {
    expect trees.name_of(moves.destination_of(path)) == trees.name_of(path)
  }
}

const march_invoice: List<Text> = ["Invoices/2026/03/invoice 1.pdf"]

fn invoices_for(months: [Str]) -> List<Text> {
  List.filled_by(months.size, at => "Invoices/{months[at]}/invoice {at + 2}.pdf")
}

test "plan files the months that have short years" with scenarios {
  ryde = invoices_for(["Sep 99", "Oct 99", "Nov 99", "Dec 99"])
  with_chain(
    march_invoice,
    ryde,
    invoices_for(["Oct 25", "Nov 25", "Dec 25", "Jan 26", "Feb 26"]),
    () => {
      write_template(by_month("Invoices"))
      expect run_command(plan_all) == summary("4 to move  0 staying", "5 to move  0 staying")
      expect plan_of("Ryde").contains(`"Invoices/Dec 99" -> "Invoices/1999/12"`)
      expect plan_of("York").contains(`"Invoices/Nov 25" -> "Invoices/2025/11"`)
    },
  )
}

test "strays leaves out the months that have short years" with scenarios {
  ryde = invoices_for(["Sept '25", "Oct '25", "Nov '25", "Dec '25"])
  york = invoices_for(["JAN-25", "FEB-25", "MAR-25", "April25", "May25", "June25"])
  with_chain(march_invoice, ryde, york + ["Raffle/tickets.xlsx"], () => {
    write_template(by_month("Invoices"))
    expect run_command("strays all template.txt")
      == CommandResult { stdout: "\"Raffle\" in 1 branch: 1 staying\n" }
  })
}

test "short years are learned, and other months are filed that way" with scenarios {
  model = invoices_for(["Jan 25", "Feb 25", "Mar 25", "Apr 25"])
  with_chain(model, york: invoices_for(["2025/01", "2025/02", "2025/03", "2025/04"]), () => {
    template = """
      # The usual folder layout. <YYYY> stands for each year, and <MM> or the like for each month.
      # Delete a folder's line if nothing should be moved to it or below it.

      share 60  # a folder needs 3 of 4 branches

      folder "Invoices"             # 4 branches
      folder "Invoices/<Mon> <YY>"  # 3 branches

      """
    expected = """
      Bath  0 to move  0 staying
      Hull  0 to move  0 staying
      Leek  0 to move  0 staying
      York  4 to move  0 staying

      """
    expect run_command("learn all") == CommandResult { stdout: template }
    expect learn_and_plan() == CommandResult { stdout: expected }
    expect plan_of("York").contains(`"Invoices/2025/01" -> "Invoices/Jan 25"`)
  })
}

test "months with short years follow the line for the folder that they're in" with scenarios {
  months = ["Jan 25", "Feb 25", "Mar 25", "Apr 25"]
  ryde: List<Text> = months.map(month => "Refit/{month}/quote.docx")
  with_chain(march_invoice, ryde, months.map(month => "Bills/{month}/wella.tif"), () => {
    write_template(by_month("Invoices"))
    write_file("names.txt", "name \"Bills\" means \"Invoices\"\nname \"Refit\" is local\n")
    expect run_command(plan_with_names) == summary("0 to move  1 staying", "5 to move  0 staying")
  })
}

test "a line for a month's folder is refused, and not ignored" with scenarios {
  march = each("Mar 25", "MAR25", "Mar+25", "2026/Mar-25")
  york = invoices_for([march, march.replace("Mar", "Apr").replace("MAR", "APR")])
  with_chain(march_invoice, york: york, () => {
    write_template(by_month("Invoices"))
    write_file("names.txt", `name "Mar 25" ` + each("is local", `means "Invoices"`))
    expect run_command(each(plan_with_names, strays_with_names))
      == refused(`names.txt:1: "Mar 25" has a year, but a line is about a name without its date`)
  })
}

test "where no month's folder has its name, such a line covers a day" with scenarios {
  york = invoices_for([each("Mar 25 2026", "Mar 25")])
  with_chain(march_invoice, invoices_for(["Apr 25", "May 25"]), york, () => {
    write_template(by_month("Invoices"))
    expect run_command("strays all template.txt").stdout == "\"Mar 25\" in 1 branch: 1 staying\n"
    write_file("names.txt", `name "Mar 25" is local`)
    expect run_command(strays_with_names) == CommandResult {}
  })
}

test "two digits aren't a year in any other name" with scenarios {
  york: List<Text> =
    ["Takings Mar 25", "25 Mar", "03-25", "25"].map(name => "Invoices/{name}/note.txt")
  with_chain(march_invoice, york: york, () => {
    write_template(by_month("Invoices"))
    expected = """
      "03-25" in 1 branch: 1 staying
      "25" in 1 branch: 1 staying
      "25 Mar" in 1 branch: 1 staying
      "Takings Mar 25" in 1 branch: 1 staying

      """
    expect run_command("strays all template.txt") == CommandResult { stdout: expected }
  })
}

const takings: List<Text> = ["Takings/2025/05/till.csv", "Takings/2025/06/till.csv"]

fn takings_for(names: [Str]) -> List<Text> { names.map(name => "Takings/{name}/till.csv") }

test "weeks and days aren't filed as years" with scenarios {
  days = ["2026/03/Mar 24", "2026/03/Mar 25", "2026/03/Mar 26"]
  weeks = ["Apr 07", "Mar 03", "Mar 10", "Mar 17", "Mar 24", "Mar 31"]
  with_chain(takings, takings_for(days), takings_for(weeks), () => {
    expect planned(by_month("Takings"))
      == days.map(day => "Ryde: # \"Takings/{day}\" stays")
        + weeks.map(week => "York: # \"Takings/{week}\" stays")
  })
}

test "two digits up to 31 are years among more months than numbers, and not alone" with scenarios {
  york = takings_for(["Nov 24", "Dec 24", "Jan 25", "Nov 25"])
  with_chain(takings, takings_for(["June 14"]), york, () => {
    expect planned(by_month("Takings")) == [
      `Ryde: # "Takings/June 14" stays`,
      `York: move "Takings/Dec 24" -> "Takings/2024/12"`,
      `York: move "Takings/Jan 25" -> "Takings/2025/01"`,
      `York: move "Takings/Nov 24" -> "Takings/2024/11"`,
      `York: move "Takings/Nov 25" -> "Takings/2025/11"`,
    ]
  })
}

test "a neighbor with one digit counts, and 99 is a year by itself" with scenarios {
  days = ["Apr 10", "Apr 9", "Mar 10", "Mar 9"]
  with_chain(takings, takings_for(["Dec 99"]), takings_for(days), () => {
    lines = planned(by_month("Takings"))
    expect lines[0] == `Ryde: move "Takings/Dec 99" -> "Takings/1999/12"`
    expect lines[1..] == days.map(day => "York: # \"Takings/{day}\" stays")
  })
}

test "a sign in a month's folder doesn't hide its year from the names file" with scenarios {
  with_chain(payroll, york: payslips_in(["Payroll/Mar+25", "Payroll/Apr+25"]), () => {
    write_template(by_month("Payroll"))
    write_file("names.txt", "name \"Raffle\" is local\nname \"Mar 25\" is local\n")
    expect run_command(plan_with_names)
      == refused(`names.txt:2: "Mar 25" has a year, but a line is about a name without its date`)
  })
}
