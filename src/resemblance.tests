import ./samples { label_of }

fn gist_of(name: Str) -> Gist { Gist(label_of(name)) }

fn compared(found: Str, usual: Str) -> NameMatch? { compare(gist_of(found), gist_of(usual)) }

test "case, punctuation and a date leave a name the same" {
  expect compared(each("INVOICES", "_invoices", "Invoices 2023"), "Invoices") == :same
}

test "typos, plurals, filler and word order leave it nearly the same" {
  found = each("Invoces", "Invocies", "Invoice", "Our invoices", "Invoices - Copy", "Invoices (2)")
  expect compared(found, "Invoices") == :nearly
  expect compared(each("01 Finance", "2. Finance"), each("Finance", "03 Finance")) == :nearly
  expect compared("Rota staff", "Staff rotas") == :nearly
  expect compared("Policy", "Policies") == :nearly
  expect compared("Comptabilite", "Comptabilité") == :nearly
}

test "another word or an abbreviation makes it partly the same" {
  expect compared(each("Unpaid invoices", "Old invoices", "New invoices", "Inv"), "Invoices")
    == :partly
  expect compared("New folder", "News") == :partly
  expect compared("Rotas", "Staff rotas") == :partly
  expect compared("H&S", "Health and Safety") == :partly
  expect compared("HR", "Human Resources") == :partly
}

test "other names are different" {
  expect compared("Bills", "Invoices") == :different
  expect compared("New folder", "New starters") == :different
  expect compared("Fax", "Tax") == :different
  expect compared("Staff party", "Staff rotas") == :different
  expect compared("Supplier A", "Supplier B") == :different
}

test "another number rules a match out" {
  expect compared("Q4", "Q3") is none
  expect compared(each("Invoices 2023-24", "Invoices 2", "2023"), "Invoices") is none
  expect compared("Invoices 2024 (2023)", "Invoices") is none
}

type Letter = Char where 'a' <= it <= 'c'
type Letters = List<Letter> where it.size <= 5

// The textbook recurrence.
fn distance(a: [Char], b: [Char]) -> Int {
  if a.is_empty() or b.is_empty() { return a.size + b.size }
  changed = distance(a[1..], b[1..]) + if a[0] == b[0] { 0 } else { 1 }
  best = min(changed, 1 + min(distance(a[1..], b), distance(a, b[1..])))
  is_swap = a.size >= 2 and b.size >= 2 and a[0] == b[1] and a[1] == b[0]
  if is_swap { min(best, 1 + distance(a[2..], b[2..])) } else { best }
}

test "edits are counted as the textbook does" (first: Letters, second: Letters) {
  a: List<Char> = first.map(letter => letter)
  b: List<Char> = second.map(letter => letter)
  for edits in 0..3 {
    expect is_within_edits(a, b, edits) == (distance(a, b) <= edits)
  }
}
