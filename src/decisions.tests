import ./samples { template_of, usual_template }

fn mistake_in(text: Str) -> Text {
  _ = parse(text, usual_template()) catch mistake {
    return "{mistake.line_number else panic("each mistake has a line")}: {mistake.message}"
  }

  "none"
}

test "both kinds of line are read, with comments and quoting as in the template" {
  template = usual_template()
  text = """
    # Agreed for the whole chain
    name "Bills" means "Finance/Invoices"  # mostly in the south

    name "C.C.T.V \\"#1\\"" is local
    """
  decided = parse(text, template)
  expect decided.local_lines.keys() == ["cctv#1"] and decided.local_lines["cctv#1"] == 4
  expect decided.meanings.keys() == ["bills"] and decided.meanings["bills"].line_number == 2
  expect template.pattern_of(template.slots[decided.meanings["bills"].target]) == "Finance/Invoices"
  expect parse("", template) == Decisions {}
}

test "a line of another form is refused" {
  line = each(
    `name Bills is local`,
    `name "Bills" is "local"`,
    `name "Bills" means`,
    `name "Bills" means Finance`,
    `name "Bills" means "Finance" "Staff"`,
    `name "Bills" is local too`,
    `folder "Finance"`,
  )

  expect mistake_in("\n{line}").starts_with("2: expected lines like")
}

test "a name has no slash or year, and has a letter or a digit" {
  (name, flaw) = each(
    ("Finance/Bills", Flaw.slash),
    ("Bills 2025", Flaw.year),
    ("FY2026", Flaw.year),
    ("Tax 2025-26", Flaw.year),
    ("Till 202503", Flaw.year),
    ("", Flaw.blank),
    (" - ", Flaw.blank),
    ("&", Flaw.blank),
    ("€", Flaw.blank),
  )

  expect mistake_in("name {quote(name)} {each("is local", `means "Finance"`)}")
    == "1: {quote(name)} {flaw.description}"
  expect flaw_in(each("7", "Room 1234", "March", "Счета", "FY23")) is none
}

test "a name is only decided once, apart from case and punctuation" {
  first = `name "Cash ups" ` + each("is local", `means "Finance"`)
  second = `name "CASH-UPS" ` + each("is local", `means "Finance"`)
  expect mistake_in("{first}\n# Again\n{second}") == `3: "CASH-UPS" was already decided on line 1`
  (name, other) = each(("1-1", "11"), ("+ve", "-ve"), ("16+", "16"))
  expect mistake_in("name {quote(name)} is local\nname {quote(other)} is local") == "none"
}

test "a target is a template folder, written as learn lists it" {
  target = quote(each("Raffle", "", "Invoices", "finance", "Finance/", "Finance/Invoices/2023"))
  expect mistake_in("name \"Bills\" means {target}")
    == "1: {target} isn't a template folder, as learn lists them"
}

test "a target may have a date in it, but its last level isn't only a date" {
  target = quote(each("Finance/Invoices/<YYYY>", "Finance/Invoices/<YYYY>/<MM>"))
  expect mistake_in("name \"Bills\" means {target}")
    == "1: {target} ends in a level that's only a date"

  dated = template_of(["2025/Invoices/", "Takings 2025/"])
  expect parse(
    `name "Bills" means ` + quote(each("<YYYY>/Invoices", "Takings <YYYY>")),
    dated,
  ) succeeds
}
