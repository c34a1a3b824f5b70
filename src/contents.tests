import ./samples { branch_of, renamed, usual }

fn holding(files: [Str]) -> Contents {
  var counts = FeatureCounts()
  for file in files { counts.add_file(features_of(file, ["leeds"])) }
  counts.contents()
}

const invoices: List<Str> = ["invoice-101.pdf", "invoice-102.pdf"]

test "numbers, dates, case and the branch's name are ignored" {
  expect holding(invoices).likeness(holding(["Leeds INVOICE March 2023.PDF"])) == 100
}

test "a shared file type is weak evidence" {
  expect holding(invoices).likeness(holding(["menu.pdf"])) == 20
  expect holding(invoices).likeness(holding(["IMG_001.jpg"])) == 0
}

test "an empty folder is no evidence" {
  expect holding(invoices).likeness(holding([])) is none
  expect average([holding([]), holding(invoices)]).likeness(holding(invoices)) == 100
}

test "one branch's large folder doesn't outweigh the others" {
  menus = List.filled(500, "menu.doc")
  typical = average([holding(invoices), holding(invoices), holding(menus.map(menu => menu[..]))])
  expect typical.likeness(holding(invoices)) == 89
}

test "a folder's contents include all that's below it, except what's hidden" {
  finance = branch_of(usual).folders[0]
  money = branch_of(["Finance/.cache/a.tmp"] + renamed([("2023", "2019")])).folders[0]
  expect finance.path == "Finance" and finance.contents.likeness(money.contents) == 100
  expect finance.contents.likeness(holding(invoices)) == 51
}

test "likeness is the same both ways" (first: List<Text>, second: List<Text>) {
  a = holding(first.map(name => name[..]))
  b = holding(second.map(name => name[..]))
  expect a.likeness(b) == b.likeness(a)
  expect a.likeness(a) is none | some(100)
}
