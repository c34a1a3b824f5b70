import ./samples { label_of }

// Describes each folder in a folder of that period, as "key year month".
fn read_all(siblings: [Str], above: Period = Period {}) -> List<Text> {
  siblings.map(name => {
    label = label_of(name, above, siblings)
    year = if label.period.year is some(known) { "{known}" } else { "-" }
    month = if label.period.month is some(known) { "{known}" } else { "-" }
    "{label.key} {year} {month}"
  })
}

fn read_one(name: Str, above: Period = Period {}) -> Text { read_all([name], above)[0] }

const in_2023 = Period { year: 2023 }

test "case, spacing and punctuation don't change a key" {
  expect read_one(each("Payroll", "PAYROLL", "pay_roll", " Pay – roll.")) == "payroll - -"
  expect read_one(each("Health & Safety", "health-and-safety")) == "healthandsafety - -"
  expect read_one("CAFÉ") == read_one("cafe\u{301}")
  expect read_one("1-1") != read_one("11")
  expect read_one("---") != read_one("___")
}

test "a sign is part of a key" {
  expect read_one(each("+ve", "+ VE", "(+ve)")) == "ve+ - -"
  expect read_one(each("Test -ve", "TEST-VE", "test - (-ve)")) == "testve- - -"
  expect read_all(["<16", "> 16", "16 +", "16"]) == ["#16< - -", "#16> - -", "#16+ - -", "#16 - -"]
  expect read_one(each("Cut+color", "Cut +color", "Cut+ color")) == "cutcolor+ - -"
  expect read_one(each("2023-ve", "-ve 2023")) == "ve- 2023 -"
}

test "a spaced plus, another dash and a date's punctuation aren't signs" {
  expect read_one(each("Cut + color", "Cut\u{a0}+\u{a0}color", "-Cut-color-")) == "cutcolor - -"
  expect read_all(["Hair-vendors", "- ve"]) == ["hairvendors - -", "ve - -"]
  expect read_one(each("2023+03", "March>2023", "+2023-03")) == " 2023 3"
  expect read_one("Invoices 2023+03") == "invoices 2023 3"
}

test "years" {
  expect read_one(each("2023", "Year 2023", "_2023")) == " 2023 -"
  expect read_one(each("Invoices 2023", "2023_invoices")) == "invoices 2023 -"
  expect read_one("Q1 2023") == "q#1 2023 -"
  expect read_one("Week 5 2023") == "week#5 2023 -"
}

test "months under a year" {
  expect read_one(each("03", "Mar", "MARCH", "03 March", "3-mar", "2023-03"), in_2023) == " 2023 3"
  expect read_all(["3", "5"], in_2023) == [" 2023 3", " 2023 5"]
  expect read_one("3", in_2023) == "#3 2023 -"
  expect read_one("Sept", in_2023) == " 2023 9"
  expect read_one("April", in_2023) == " 2023 4"
  expect read_one("01 Invoices", in_2023) == "#01invoices 2023 -"
}

test "a year and a month in one name" {
  expect read_one(each("2023-03", "202303", "03.2023", "March 2023", "2023-03 Mar")) == " 2023 3"
  expect read_one(each("Invoices 2023-03", "March invoices 2023")) == "invoices 2023 3"
}

test "spans of years, days and other numbers aren't dates" {
  expect read_one(each("2023-24", "2022-2023", "FY 2023-24", "2023-03-15", "1234", "20231"))
    .ends_with(" - -")
  expect read_one(each("5 May 2023", "May 5 2023", "05 May 5 2023", "2023 week 05"))
    .ends_with(" 2023 -")
  expect read_one("05", Period { year: 2023, month: 5 }) == "#05 2023 5"
}

test "a financial year isn't a date, and nor is a month in its name" {
  expect read_one(each("FY2023", "f.y. 2023")) == "fy#2023 - -"
  expect read_one(each("Tax year 2023", "Nov FY2023", "Fiscal-Year 2023-11")).ends_with(" - -")
  expect read_one("FY2023", in_2023) == "fy#2023 2023 -"
}

test "a copy's number isn't a month" {
  expect read_one("2023 (2)") == "#2023#2 - -"
  expect read_one("Invoices 2023 (10)") == "invoices#10 2023 -"
}

test "stylists, chairs and weeks aren't months" {
  expect read_all(["April", "June", "Tom"]) == ["april - -", "june - -", "tom - -"]
  expect read_all(["1", "2"]) == ["#1 - -", "#2 - -"]
  expect read_all(["12", "13"], in_2023) == ["#12 2023 -", "#13 2023 -"]
}

test "months need no year if their neighbors are months" {
  expect read_all(["March", "April", "May Fair"]) == [" - 3", " - 4", "mayfair - -"]
  expect read_all(["09", "10"]) == [" - 9", " - 10"]
}

test "a date that contradicts the folder above is an ordinary name" {
  expect read_one("2024-01", in_2023) == "#2024#01 2023 -"
  expect read_one("June", Period { year: 2023, month: 5 }) == "june 2023 5"
}

test "any name can be read, and only a date has no key" (name: Text, above: Period) {
  neighbors = Neighbors([name], above.year is not none)
  label = read_label("{name}.", Surroundings { neighbors, above })
  expect not label.key.is_empty() or label.tokens.any(token => token.role is :year | :month)
}

test "a name is spelled without its date, and still has its key" {
  (name, expected) = each(
    ("_Cash-ups!", "_Cash-ups!"),
    ("Bills 2023", "Bills"),
    ("(2023) - BILLS", "BILLS"),
    ("C.C.T.V. [2023-03]", "C.C.T.V"),
    ("March bills 2023", "bills"),
    ("Bills_2023_paid", "Bills paid"),
    ("Bills 2023 & receipts", "Bills & receipts"),
    ("2023-ve", "-ve"),
    ("Consent 16+ (2023)", "Consent 16+"),
    ("Cut 2023+ color", "Cut +color"),
    ("Cut 2023 + color", "Cut color"),
    ("Week 5 2023", "Week 5"),
    ("Tax 2023-24", "Tax 2023-24"),
  )

  label = label_of(name)
  expect label.undated_name() == expected and key_for(expected) == label.key
}
