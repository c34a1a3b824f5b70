import ./dates { Period, Year }
import ./proposals { proposal_for }
import ./samples { label_of }

fn hints_of(name: Str, above: Period = Period {}) -> List<DateHint> {
  hints_in(label_of(name, above))
}

test "a date that isn't read leaves hints" {
  expect hints_of("2022-23") == [:year("2022"), :number("23")]
  expect hints_of("FY23") == [:fiscal_year, :number("23")]
  expect hints_of("03-15-23") == [:number("03"), :number("15"), :number("23")]
  expect hints_of(each("23", "23 (2)")) == [:numbered_folder("23")]
  expect hints_of("Till 20230315") == [:year("20230315")]
  expect hints_of(each("March takings", "Takings MAR")) == [:month(3)]
  expect hints_of("5 May 2023") == [:number("5"), :month(5)]
  expect hints_of("Invoices (2023)", Period { year: 2024 }) == [:year("2023")]
  expect hints_of("03 Takings", Period { year: 2023 }) == [:number("03")]
}

test "a date that's read leaves none, and nor does a number for sorting or a copy's" {
  expect hints_of(each("Marketing", "Year 2023", "Takings March 2023", "01 Finance", "Finance (2)"))
    .is_empty()
}

test "one plain number may come or go" {
  expect agree(hints_of("Covid"), hints_of("Covid 19")) and agree(hints_of("Salon 12"), [])
  expect not agree(hints_of("Q4"), hints_of("Q3")) and not agree(hints_of("FY23"), [])
}

test "a financial year only agrees with the same financial year" {
  expect agree(hints_of("Tax year 2026"), hints_of("2026 tax-year"))
  expect agree(hints_of("Tax year 2025-26"), hints_of("2025-26"))
  other = each("Tax year 2025", "Before 2026", "2026 (2)", "Tax")
  expect not agree(hints_of("Tax year 2026"), hints_of(other))
  expect not agree(hints_of("Tax year 2026-53"), hints_of("2026-53"))
}

test "a date that isn't read is never swapped for another, dropped or added" {
  (folder, usual_folder) = each(
    ("Tax/2022-23/Invoices", "Tax/2025-26/Invoices"),
    ("FY23/Invoices", "FY26/Invoices"),
    ("Tax 2012-13/Invoices", "Invoices/2012"),
    ("Q4 2023/Invoices", "Q1 2023/Invoices"),
    ("Till/2023-03-04", "Till/2023-04-03"),
    ("Till/03-15-2023", "Till/04-15-2023"),
    ("Till/5 May 2023", "Till/5 March 2023"),
    ("Till/October takings", "Till/March takings"),
    ("Till/2023/03 Takings", "Till/2023/04 Takings"),
    ("Archive 2025/2023/Invoices", "Invoices/2023"),
    ("2024/Invoices (2023)", "Invoices/2023"),
    ("2023/03/April invoices", "Invoices/2023/03"),
    ("Tax/Older", "Tax/2025-26"),
    ("Tax/Older", "Tax/26"),
    ("09/Invoices", "07/07"),
    ("Archive 2025/23/Invoices", "Invoices/2023"),
  )

  proposal = proposal_for(["{folder}/invoice.pdf"], ["{usual_folder}/invoice.pdf"])
  expect proposal.moves.targets.is_empty()
}

test "a folder is still matched beside such a date, or a plain number" {
  (folder, usual_folder) = each(
    ("Tax/2025-26/Bills", "Tax/2025-26/Invoices"),
    ("Till/Mar takings", "Till/March takings"),
    ("Salon 12/Invoices", "Invoices"),
    ("2023/01 Invoices", "Invoices/2023"),
    ("2023 Invoces", "Invoices/2023"),
    ("FY2023/Invoces", "FY2023/Invoices"),
    ("fy 2023", "FY2023"),
    ("Covid", "Covid 19"),
  )

  proposal = proposal_for(["{folder}/invoice.pdf"], ["{usual_folder}/invoice.pdf"])
  expect proposal.moves.destination_of(folder) == usual_folder
}
