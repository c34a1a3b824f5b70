// Returns the name as it's read.
fn in_full(name: Str, is_among_months: Bool) -> Text {
  tokens_of(name, is_among_months).map(token => token.in_full()).join("")
}

test "a month's name and two digits have a short year" {
  start = each("Mar ", "MAR-", "March", "Sept '", "sept ’", "may_", "December - ", "Jan.")
  (digits, year) = each(("00", 2000), ("25", 2025), ("69", 2069), ("70", 1970), ("99", 1999))
  expect in_full(start + digits, is_among_months: true) == "{start}{year}"
  expect in_full(start + digits, is_among_months: false)
    == if digits == "25" { start + digits } else { "{start}{year}" }
}

test "no other name has a short year" {
  name = each(
    "Takings Mar 25",
    "Mar 25 takings",
    "25 Mar",
    "03-25",
    "25",
    "'25",
    "Mar 5",
    "Mar 025",
    "Mar 2025",
    "Mar 2 25",
    "Mar 25 2026",
    "Mar (25)",
    "Mar 25+",
    "_Mar 25",
    "Marc 25",
    "Mar é",
    "Mar FY25",
    "Jan-Mar 25",
    "Mar",
    "",
  )

  expect in_full(name, is_among_months: true) == name
}
