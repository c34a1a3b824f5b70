import ./learning
import ./samples { branch_of, renamed, usual }

fn report_for(chain: [List<Text>], model: [Text] = usual, struck: Str = "") -> List<Text> {
  template = learning.learn([branch_of(model)], 60)
  var wanted = Set<SlotId>()
  for id, slot in template.slots {
    if template.pattern_of(slot) != struck { wanted.add(id) }
  }

  text = report(chain.map(files => branch_of(files)), Matcher(template), wanted)
  text.lines().map(line => copy line)
}

test "a chain with no odd name has no lines" {
  expect report_for([usual, renamed([("Rotas", "ROTAS"), ("2023/04", "2023/April")])]).is_empty()
}

test "each number counts branches, and one branch can be under several outcomes" {
  expect report_for([
    ["Misc/IMG_1.jpg", "Finance/Misc 2024/invoice.pdf", "Finance/Misc 2025/invoice.pdf"],
    ["Finance/misc/invoice.pdf", "Staff/Misc/a.txt", "Marketing/Misc/b.txt"],
  ]) == [`"Misc" in 2 branches: 2 to "Finance/Invoices", 1 to "Marketing/Photos", 1 staying`]
}

test "lines go by most branches, and then by the bytes of their names" {
  expect report_for([["bins/", "Zoo/", "Zoo keys/", "Été/", "tips/"], ["Tips/"]])
      .map(line => copy line.cut_text(" in ").0)
    == [`"tips"`, `"Zoo"`, `"Zoo keys"`, `"bins"`, `"Été"`]
}

test "a name is spelled as the first folder that's counted, by branch and then by path" {
  // A space sorts before a slash, so "Staff tips" comes before all that's in "Staff".
  chain: List<List<Text>> = [
    ["Raffle/STAFF TIPS/"],
    ["Staff/staff-tips/", "Staff tips (2024)/a.txt"],
    ["STAFF TIPS/a.txt"],
  ]
  expect report_for(chain)[0] == `"Staff tips" in 2 branches: 2 staying`
}

test "a folder that no line could cover isn't counted" {
  path = each("FY2026", "Tax 2025-26", "Before 2020", "---", "2021", "Staff/Rotas 2025", ".git")
  expect report_for([usual + ["{path}/a.txt"]]).is_empty()
}

test "a guess that the plan doesn't act on or list isn't counted" {
  expect report_for([renamed([("Rotas", "Rota")])], usual, "Staff/Rotas").is_empty()
  expect report_for([renamed([("Staff/Rotas", "Amy/Rota")]) + ["Amy/card.docx"]])
    == [`"Amy" in 1 branch: 1 staying`]
}

test "a guess whose move is blocked counts as staying" {
  expect report_for([renamed([("Rotas", "Rota")]) + ["Staff/Rotas"]])
    == [`"Rota" in 1 branch: 1 staying`]
}

test "a folder that leaves a wrapper is counted, and so is the wrapper" {
  expect report_for([renamed([("Staff/Rotas", "Admin/Rotas")])])
    == [`"Admin" in 1 branch: 1 staying`, `"Rotas" in 1 branch: 1 to "Staff/Rotas"`]
}

test "a target has the dates above it or in its name, but not those below it" {
  (home, target) =
    each(("2025/Invoices/03", "<YYYY>/Invoices"), ("Invoices 2025/03", "Invoices <YYYY>"))
  path = each("Bills 2026", "Bills 2026-04", "2026/Bills")
  expect report_for([["{path}/invoice.pdf"]], ["{home}/invoice.pdf"])
    == ["\"Bills\" in 1 branch: 1 to \"{target}\""]
}

test "a folder isn't said to move if only its subfolders do" {
  expect report_for([["Bills/2026/invoice.pdf"]], ["2025/Invoices/invoice.pdf"]).is_empty()
  expect report_for([["2024/Finanse/Bills/invoice.pdf"]])
    == [`"Bills" in 1 branch: 1 to "Finance/Invoices"`]
}
