import ./dates { Period }
import ./samples { label_of }

fn hints_of(name: Str, above: Period = Period {}) -> List<DateHint> {
  hints_in(label_of(name, above))
}

test "a date that isn't read leaves hints" {
  expect hints_of("2022-23") == [:year("2022"), :number("23")]
  expect hints_of("FY23") == [:fiscal_year, :number("23")]
  expect hints_of("03-15-23") == [:number("03"), :number("15"), :number("23")]
  expect hints_of(each("23", "23 (2)")) == [:numbered_folder("23")]
  expect hints_of("Till 20230315") == [:year("20230315")]
  expect hints_of(each("March takings", "Takings MAR")) == [:month(3)]
  expect hints_of("5 May 2023") == [:number("5"), :month(5)]
  expect hints_of("Invoices (2023)", Period { year: 2024 }) == [:year("2023")]
  expect hints_of("03 Takings", Period { year: 2023 }) == [:number("03")]
}

test "a date that's read leaves none, and nor does a number for sorting or a copy's" {
  expect hints_of(each("Marketing", "Year 2023", "Takings March 2023", "01 Finance", "Finance (2)"))
    .is_empty()
}

test "one plain number may come or go" {
  expect agree(hints_of("Covid"), hints_of("Covid 19")) and agree(hints_of("Salon 12"), [])
  expect not agree(hints_of("Q4"), hints_of("Q3")) and not agree(hints_of("FY23"), [])
}

test "a financial year only agrees with the same financial year" {
  expect agree(hints_of("Tax year 2026"), hints_of("2026 tax-year"))
  expect agree(hints_of("Tax year 2025-26"), hints_of("2025-26"))
  other = each("Tax year 2025", "Before 2026", "2026 (2)", "Tax")
  expect not agree(hints_of("Tax year 2026"), hints_of(other))
  expect not agree(hints_of("Tax year 2026-53"), hints_of("2026-53"))
}
