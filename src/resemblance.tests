import server/scenarios
import ./chains { planned, with_chain }
import ./proposals { outline, proposal_for }
import ./samples { label_of, salon, salon_folders }

fn gist_of(name: Str) -> Gist { Gist(label_of(name)) }

fn compared(found: Str, usual: Str) -> NameMatch? { compare(gist_of(found), gist_of(usual)) }

test "case, punctuation and a date leave a name the same" {
  expect compared(each("INVOICES", "_invoices", "Invoices 2023"), "Invoices") == :same
}

test "typos, plurals, filler and word order leave it nearly the same" {
  found = each("Invoces", "Invocies", "Invoice", "Our invoices", "Invoices - Copy", "Invoices (2)")
  expect compared(found, "Invoices") == :nearly
  expect compared(each("01 Finance", "2. Finance"), each("Finance", "03 Finance")) == :nearly
  expect compared("Rota staff", "Staff rotas") == :nearly
  expect compared("Policy", "Policies") == :nearly
  expect compared("Comptabilite", "Comptabilité") == :nearly
}

test "another word or an abbreviation makes it partly the same" {
  expect compared(each("Unpaid invoices", "Old invoices", "New invoices", "Inv"), "Invoices")
    == :partly
  expect compared("New folder", "News") == :partly
  expect compared("Rotas", "Staff rotas") == :partly
  expect compared("H&S", "Health and Safety") == :partly
  expect compared("HR", "Human Resources") == :partly
}

test "other names are different" {
  expect compared("Bills", "Invoices") == :different
  expect compared("New folder", "New starters") == :different
  expect compared("Fax", "Tax") == :different
  expect compared("Staff party", "Staff rotas") == :different
  expect compared("Supplier A", "Supplier B") == :different
}

test "another number rules a match out" {
  expect compared("Q4", "Q3") is none
  expect compared(each("Invoices 2023-24", "Invoices 2", "2023"), "Invoices") is none
  expect compared("Invoices 2024 (2023)", "Invoices") is none
}

type Letter = Char where 'a' <= it <= 'c'
type Letters = List<Letter> where it.size <= 5

// The textbook recurrence.
fn distance(a: [Char], b: [Char]) -> Int {
  if a.is_empty() or b.is_empty() { return a.size + b.size }
  changed = distance(a[1..], b[1..]) + if a[0] == b[0] { 0 } else { 1 }
  best = min(changed, 1 + min(distance(a[1..], b), distance(a, b[1..])))
  is_swap = a.size >= 2 and b.size >= 2 and a[0] == b[1] and a[1] == b[0]
  if is_swap { min(best, 1 + distance(a[2..], b[2..])) } else { best }
}

test "edits are counted as the textbook does" (first: Letters, second: Letters) {
  a: List<Char> = first.map(letter => letter)
  b: List<Char> = second.map(letter => letter)
  for edits in 0..3 {
    expect is_within_edits(a, b, edits) == (distance(a, b) <= edits)
  }
}

test "a folder isn't merged with the one that has the next number" {
  (folder, usual_folder) =
    each(("03 Takings", "04 Takings"), ("12 month reviews", "6 month reviews"))
  model: List<Text> = ["{usual_folder}/report.pdf"]
  expect outline(proposal_for(model + ["{folder}/report.pdf"], model)) == ["{folder} stays"]
}

test "two folders that only a number tells apart never become one" {
  pattern = each("N Takings", "N. Takings", "N-Takings", "Takings N", "Till N takings", "N", "QN")
  (first, second) = each(("1", "2"), ("03", "04"), ("6", "12"), ("13", "52"), ("101", "102"))
  above = each("", "2026/", "Finance/")
  (one, other) = (above + pattern.replace("N", first), above + pattern.replace("N", second))
  for usual_folder in [one, other, above + "Takings", above + pattern.replace("N", "09")] {
    moves = proposal_for(["{one}/z.csv", "{other}/z.csv"], ["{usual_folder}/z.csv"]).moves
    expect moves.destination_of(one) != moves.destination_of(other)
  }
}

test "a folder isn't merged with its opposite" {
  (folder, usual_folder) = each(("Unreconciled", "Reconciled"), ("Old prices", "New prices"))
  model: List<Text> = ["{usual_folder}/report.pdf"]
  expect outline(proposal_for(model + ["{folder}/report.pdf"], model)) == ["{folder} stays"]
}

test "no folder is moved to its opposite, though each is still found under a typo" {
  pair = each(
    ("Paid", "Unpaid"),
    ("Paid", "Not paid"),
    ("Processed", "Unprocessed"),
    ("Active", "Inactive"),
    ("Completed", "Incompleted"),
    ("Compliant", "Non-compliant"),
    ("Continued", "Discontinued"),
    ("New", "Old"),
  )

  (name, opposite) = each(pair, (pair.1, pair.0))
  pattern = each("N orders", "Orders - N", "01 N orders", "N orders 2026")
  model: List<Text> = ["{pattern.replace("N", name)}/order.pdf"]
  own: List<Text> = ["{pattern.replace("N", opposite)}/order.pdf"]
  expect proposal_for(own, model).moves.targets.is_empty()
  expect proposal_for(own + model, model).moves.targets.is_empty()

  misspelled = model[0].replace("rders", "rdres")
  expect proposal_for(own + [misspelled], model).moves.destination_of(misspelled) == model[0]
}

test "a partly named folder isn't merged with the template's, if that has a typo" {
  files: List<Text> = [
    "Invoice/wella credit.pdf",
    "Invoice/wella invoice.pdf",
    "Invoice/wella order.pdf",
    "Disputed invoices/invoice.pdf",
  ]

  expect outline(proposal_for(files, ["Invoices/invoice.pdf"]))
    == ["Invoice -> Invoices", "Disputed invoices stays"]
}

table Alias | text: Str           | is_like: Bool {
  plural    | "Invoice"           | true
  typo      | "Invoces"           | true
  copied    | "Invoices - Copy"   | true
  disputed  | "Disputed invoices" | false
  short     | "Inv"               | false
  bills     | "Bills"             | false
}

type FileCount = Int where 0 <= it <= 4

// How many of each folder's files are typical, and how many aren't.
type Mixtures = List<(Alias, FileCount, FileCount)> where 2 <= it.size <= 4

test "only folders with the template's name, or nearly, are merged" (mixtures: Mixtures) {
  var files = List<Text>()
  for (alias, typical, odd) in mixtures {
    files.push("{alias.text}/")
    for number in 0..typical { files.push("{alias.text}/invoice {number}.pdf") }
    for number in 0..odd { files.push("{alias.text}/wella order {number}.pdf") }
  }

  moves = proposal_for(files, ["Invoices/invoice.pdf"]).moves
  moved = Alias.all.filter(alias => moves.targets.has(alias.text))
  expect moved.size <= 1 or moved.all(alias => alias.is_like)
}

test "a word that picks out some of the staff gets the plan that \"former\" does" {
  word = each("Old", "NEW", "Past", "Current")
  pattern = each("* staff", "Staff (*)", "Our * staff", "* staf - Copy", "02 * staff")
  beside: List<Text> = each(["Staff/contract.docx"], ["Staf/contract.docx"], ["Raffle/"])
  held = each("", "contract.docx", "contract ann.pdf")
  (name, former) = (pattern.replace("*", word), pattern.replace("*", "Former"))
  proposal = proposal_for(beside + ["{name}/{held}"], ["Staff/contract.docx"])
  expected = proposal_for(beside + ["{former}/{held}"], ["Staff/contract.docx"])
  expect outline(proposal).sorted()
    == outline(expected).map(line => line.replace(former, name)).sorted()
  if beside[0] != "Raffle/" { expect not proposal.moves.targets.has(name) }
}

test "merging old or new clients with the others is only suggested" with scenarios {
  york: List<Text> = [
    "Clients/card bo.docx",
    "Old clients/card cy.docx",
    "New clients/card dee.docx",
    "Clients - Copy/card eli.docx",
  ]

  with_chain(salon, york: york, () => {
    expect planned(salon_folders) == [
      `York: move "Clients - Copy" -> "Clients"`,
      `York: # "New clients" stays`,
      `York: # move "New clients" -> "Clients"`,
      `York: # "Old clients" stays`,
      `York: # move "Old clients" -> "Clients"`,
    ]
  })
}
