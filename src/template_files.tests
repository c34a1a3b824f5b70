import ./samples { template_of, usual_template }

fn wanted_by(text: Str) -> List<Text> {
  template = usual_template()
  parse(text).wanted_slots(template).map(id => template.pattern_of(template.slots[id]))
}

test "a template reads back whole" {
  text = write(usual_template())
  expect parse(text).share == 75
  expect wanted_by(text).size == usual_template().slots.size
}

test "deleting a folder's line takes out what's below it too" {
  expect wanted_by(`share 75` + "\n" + `folder "Staff"` + "\n" + `folder "Finance/Payroll"`)
    == ["Staff"]
}

test "a folder can't be added by hand" {
  expect wanted_by("share 75\nfolder \"Raffle\"") fails Mistake {
    line_number: some(2),
    message: `"Raffle" doesn't have 75% of the branches behind it`,
  }
}

test "a damaged template is refused" {
  text = each("", "share 50", "share most", "share 60\nshare 70", "share 60\nfolder Staff")
  expect parse(text) fails Mistake { .. }
}

test "a folder with invisible characters in its name reads back" {
  template = template_of(["a{each("\u{200e}", "\u{200f}", "\u{61c}", "\u{202e}", "\t", "\n")}b/"])
  expect parse(write(template)).wanted_slots(template).size == 1
}
