import server/scenarios { run_command }
import ./chains { add_branch, by_month, planned, with_chain }
import ./learning
import ./proposals { outline, proposal_for }
import ./samples { DatedLayout, DatedName, Layout, branch_of, files_of, period_of, renamed }
import ./trees

test "dates are spelled and nested as the template's are" {
  files = renamed([("2023/03", "Year 2023/March"), ("2023/04", "2023-04")])
  expect outline(proposal_for(files)) == [
    "Finance/Invoices/2023-04 -> Finance/Invoices/2023/04",
    "Finance/Invoices/Year 2023 -> Finance/Invoices/2023",
    "Finance/Invoices/Year 2023/March -> Finance/Invoices/2023/03",
  ]
}

test "a folder that only nested dates goes once it's empty, but a local one doesn't" {
  files: List<Text> = [
    "2022/Finance/Invoices/05/invoice.pdf",
    "Finance/Invoices/June/2021/invoice.pdf",
    "Finance/Invoices/March/2021/invoice.pdf",
    "Finance/Invoices/March/notes.txt",
    "Office/Rotas/rota-week-1.csv",
  ]

  expect outline(proposal_for(files)) == [
    "2022/Finance/Invoices -> Finance/Invoices/2022",
    "Finance/Invoices/June/2021 -> Finance/Invoices/2021/06",
    "Finance/Invoices/March/2021 -> Finance/Invoices/2021/03",
    "Office/Rotas -> Staff/Rotas",
    "2022 goes",
    "2022/Finance goes",
    "Finance/Invoices/June goes",
    "Finance/Invoices/March stays",
    "Office stays",
  ]
}

test "a quarter's invoices stay in the quarter" {
  expect outline(proposal_for(["2026/Q4/Invoices/invoice.pdf"], ["Invoices/2025/invoice.pdf"]))
    == ["2026 stays"]
}

fn expect_sound_moves(layout: Layout) {
  files = files_of(layout)
  moves = proposal_for(files).moves
  after = files.map(file => moves.destination_of(file))
  expect moves.obstacles(branch_of(files).entries).is_empty()
  for source, target in moves.targets {
    if after.any(file => trees.is_within(file, target)) {
      expect period_of(target, after) == period_of(source, files)
    }
  }

  for file in files {
    was = period_of(trees.parent_of(file), files)
    destination = moves.destination_of(file)
    var now = period_of(trees.parent_of(destination), after)

    // "April" still says its month, even if the neighbors that showed it to be one have moved out.
    if was.month == 4 and now.month is none and destination.contains("/April/") { now.month = 4 }
    expect now.is_within(was)
  }
}

test "any branch gets moves that can be made, and that keep each file's date" (layout: Layout) {
  expect_sound_moves(layout)
}

test "April keeps its files, whether its neighbors leave it in doubt before the moves or after" {
  expect_sound_moves([[:year, :month_name, :month], [:other_year, :with_year]])
  expect_sound_moves([[:other_year, :month_name], [:year, :local], [:year, :both, :invoices]])
}

// Finds the dates in a path made of those names, without the code that reads names.
fn dates_in(path: Str) -> List<Bool> {
  ["2021", "2024", "FY", "2055", "66", "7 Jul", "9 Sep", "08 /8 -8 Aug"].map(
    spellings => spellings.words().any(spelling => path.contains(spelling))
  )
}

fn expect_dates_kept(files: [Text], model: [Text]) {
  moves = proposal_for(files, model).moves
  for file in files {
    expect dates_in(moves.destination_of(file)) == dates_in(file)
  }
}

test "no file's path gains or loses a date, whatever the template" (
  layout: DatedLayout,
  model: DatedLayout,
) {
  expect_dates_kept(files_of(layout), files_of(model))
}

test "no file's path gains or loses a date, with any two names on each side" {
  model = files_of([[each(DatedName.all), each(DatedName.all)]])
  for outer in DatedName.all {
    for inner in DatedName.all { expect_dates_kept(files_of([[outer, inner]]), model) }
  }
}

const financial_years: List<Text> = [
  "FY2026",
  "fy 2026",
  "2026FY",
  "F.Y. 2026",
  "Financial year 2026",
  "2026 (FISCAL-YEAR)",
  "Tax_Year_2026",
  "TaxYear2026",
]

// The last two aren't read as dates, but they're still about the calendar's year.
const calendar_years: List<Text> = ["2026", "Year 2026", "2026 (2)", "Before 2026"]

const year_layouts: List<Text> = [
  "*", "Invoices/*", "Invoces/*/Nov", "*/Invoices/11", "Invoices *", "Invoices/Nov *", "Bills */03",
]

test "no move turns a financial year into a calendar year, or the other way round" {
  (financial, calendar) = (each(financial_years), each(calendar_years))
  (year, usual_year) = each((financial, calendar), (calendar, financial))
  for layout in year_layouts {
    for usual_layout in year_layouts {
      file = "{layout.replace("*", year)}/invoice.pdf"
      model: List<Text> = ["{usual_layout.replace("*", usual_year)}/invoice.pdf"]
      destination = proposal_for([file], model).moves.destination_of(file)
      expect destination.contains(financial) == file.contains(financial)
    }
  }
}

test "a year is learned as a level just if it isn't a financial one" {
  (name, is_level) = each(
    ("FY*", false),
    ("* f.y.", false),
    ("Accounts - FINANCIAL YEAR *", false),
    ("fiscal_year_*", false),
    ("TaxYear *", false),
    ("FY* March", false),
    ("Year *", true),
    ("Tax *", true),
    ("Financial *", true),
    ("Tax * year end", true),
    ("Spotify *", true),
  )

  path = "{name.replace("*", "2026")}/"
  pattern = name.replace("*", if is_level { "<YYYY>" } else { "2026" })
  expect learning.learned([[path], [path]]) == ["{pattern} 2"]
}

test "a financial year isn't filed as a calendar year" with scenarios {
  model: List<Text> = ["Invoices/2026/03/invoice 1.pdf", "Invoices/2026/11/invoice 2.pdf"]
  york: List<Text> = [
    "Invoices/FY2026/Nov/invoice 3.pdf",
    "Invoices/FY2026/Mar/invoice 4.pdf",
    "Invoices/2024/March/invoice 5.pdf",
  ]

  with_chain(model, ["Tax year 2026/Invoices/invoice 3.pdf"], york, () => {
    expect planned(by_month("Invoices")) == [
      `Ryde: # "Tax year 2026" stays`,
      `York: move "Invoices/2024/March" -> "Invoices/2024/03"`,
      `York: # "Invoices/FY2026" stays`,
    ]
  })
}

test "a financial year isn't learned as a year level" with scenarios {
  with_chain([], york: ["Invoices/2026/invoice 3.pdf"], () => {
    add_branch("Bath", ["Invoices/FY2026/invoice 1.pdf"])
    add_branch("Hull", ["Invoices/FY2026/invoice 2.pdf"])
    expect run_command("learn all").stdout.ends_with("""
      share 60  # a folder needs 2 of 3 branches

      folder "Invoices"         # 3 branches
      folder "Invoices/FY2026"  # 2 branches

      """)
  })
}
