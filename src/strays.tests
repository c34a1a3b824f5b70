import server/scenarios { CommandResult, main_host, run_command, write_file }
import ./chains { learn_template, strays_with_names, with_chain }
import ./plan_files
import ./samples {
  Ruling, Word, WordLayout, branch_of, files_of, office, renamed, slots_kept, template_of, usual,
}

fn report_for(chain: [List<Text>], model: [Text] = usual, struck: Str = "") -> List<Text> {
  template = template_of(model)
  text =
    report(chain.map(files => branch_of(files)), Matcher(template), slots_kept(template, struck))
  text.lines().map(line => copy line)
}

test "a chain with no odd name has no lines" {
  expect report_for([usual, renamed([("Rotas", "ROTAS"), ("2023/04", "2023/April")])]).is_empty()
}

test "each number counts branches, and one branch can be under several outcomes" {
  expect report_for([
    ["Misc/IMG_1.jpg", "Finance/Misc 2024/invoice.pdf", "Finance/Misc 2025/invoice.pdf"],
    ["Finance/misc/invoice.pdf", "Staff/Misc/a.txt", "Marketing/Misc/b.txt"],
  ]) == [`"Misc" in 2 branches: 2 to "Finance/Invoices", 1 to "Marketing/Photos", 1 staying`]
}

test "lines go by most branches, and then by the bytes of their names" {
  expect report_for([["bins/", "Zoo/", "Zoo keys/", "Été/", "tips/"], ["Tips/"]])
      .map(line => copy line.cut_text(" in ").0)
    == [`"tips"`, `"Zoo"`, `"Zoo keys"`, `"bins"`, `"Été"`]
}

test "a name is spelled as the first folder that's counted, by branch and then by path" {
  // A space sorts before a slash, so "Staff tips" comes before all that's in "Staff".
  chain: List<List<Text>> = [
    ["Raffle/STAFF TIPS/"],
    ["Staff/staff-tips/", "Staff tips (2024)/a.txt"],
    ["STAFF TIPS/a.txt"],
  ]
  expect report_for(chain)[0] == `"Staff tips" in 2 branches: 2 staying`
}

test "a folder that no line could cover isn't counted" {
  path = each(
    "FY2026",
    "Tax 2025-26",
    "Before 2020",
    "---",
    "2021",
    "Staff/Rotas 2025",
    ".git",
    "Bills 2024/2023",
    "Staff/Mar 99",
    "Finance/Invoices/2023/Mar 99",
  )
  expect report_for([usual + ["{path}/a.txt"]]).is_empty()
}

test "a guess that the plan doesn't act on or list isn't counted" {
  expect report_for([renamed([("Rotas", "Rota")])], usual, "Staff/Rotas").is_empty()
  expect report_for([renamed([("Staff/Rotas", "Amy/Rota")]) + ["Amy/card.docx"]])
    == [`"Amy" in 1 branch: 1 staying`]
}

test "a guess whose move is blocked counts as staying" {
  expect report_for([renamed([("Rotas", "Rota")]) + ["Staff/Rotas"]])
    == [`"Rota" in 1 branch: 1 staying`]
}

test "a folder that leaves a wrapper is counted, and so is the wrapper" {
  expect report_for([renamed([("Staff/Rotas", "Admin/Rotas")])])
    == [`"Admin" in 1 branch: 1 staying`, `"Rotas" in 1 branch: 1 to "Staff/Rotas"`]
}

test "a target has the dates above it or in its name, but not those below it" {
  (home, target) =
    each(("2025/Invoices/03", "<YYYY>/Invoices"), ("Invoices 2025/03", "Invoices <YYYY>"))
  path = each("Bills 2026", "Bills 2026-04", "2026/Bills")
  expect report_for([["{path}/invoice.pdf"]], ["{home}/invoice.pdf"])
    == ["\"Bills\" in 1 branch: 1 to \"{target}\""]
}

test "a guess that only moves subfolders is counted under its own target" {
  expect report_for([["Bills/2026/invoice.pdf"]], ["2025/Invoices/invoice.pdf"])
    == [`"Bills" in 1 branch: 1 to "<YYYY>/Invoices"`]
  expect report_for([["2024/Finanse/Bills/invoice.pdf"]])
    == [`"Bills" in 1 branch: 1 to "Finance/Invoices"`, `"Finanse" in 1 branch: 1 to "Finance"`]
  expect report_for([["Finanse/Invoices/2026/03/a.pdf"]], ["2025/Finance/Invoices/03/a.pdf"])
    == [`"Finanse" in 1 branch: 1 to "<YYYY>/Finance"`]
}

test "such a folder counts as staying too, if it has loose files or its own move is blocked" {
  expect report_for([["CCTV/2026/IMG_2.jpg", "CCTV/IMG_3.jpg"]], ["2025/Photos/IMG_1.jpg"])
    == [`"CCTV" in 1 branch: 1 to "<YYYY>/Photos", 1 staying`]
  expect report_for([["Photos", "Photo/2026/a.jpg"]], ["Photos/a.jpg", "2025/Photos/a.jpg"])
    == [`"Photo" in 1 branch: 1 to "<YYYY>/Photos", 1 staying`]
}

test "such a folder is counted under each form of the target that its subfolders go to" {
  model: List<Text> = ["Photos/a.jpg", "2025/Photos/a.jpg", "Photos 2025-03/a.jpg"]
  chain: List<List<Text>> = [["CCTV/2026/a.jpg", "CCTV/Mar 99/a.jpg"]]
  expect report_for(chain, model, "Photos")
    == [`"CCTV" in 1 branch: 1 to "<YYYY>/Photos", 1 to "Photos <YYYY>-<MM>"`]
  expect report_for(chain, model) == [`"CCTV" in 1 branch: 1 to "Photos"`]
}

test "a guess whose subfolders only go elsewhere is counted, as staying if the plan says so" {
  model: List<Text> = ["2025/Photos/IMG_1.jpg", "Rotas/rota.csv"]
  leaving = `"Rotas" in 1 branch: 1 to "Rotas"`
  expect report_for([["Photo/IMG_2.jpg", "Photo/Rotas/rota.csv"]], model)
    == [`"Photo" in 1 branch: 1 staying`, leaving]
  expect report_for([["Photo/Rotas/rota.jpg"]], model)
    == [`"Photo" in 1 branch: 1 to "<YYYY>/Photos"`, leaving]
}

test "a guess isn't counted under its target if nothing in the folder moves" {
  model: List<Text> = ["2025/Photos/IMG_1.jpg"]
  expect report_for([["CCTV/IMG_2.jpg", "CCTV 2/2026/"]], model)
    .has(`"CCTV" in 1 branch: 1 staying`)
  expect report_for([["CCTV/2026/IMG_2.jpg"]], model, "<YYYY>/Photos")
    == [`"CCTV" in 1 branch: 1 staying`]
}

test "nothing moves from a folder with an odd name unless that name is counted" (
  layout: WordLayout,
) {
  model: List<Text> = each(
    usual,
    usual.map(file => "2023/{file.replace("2023/", "").replace("2024/", "")}"),
    ["Photos/IMG_1.jpg", "2023/Photos/IMG_1.jpg", "Invoices 2023-09/invoice.pdf"],
  )

  template = template_of(model)
  (matcher, wanted) = (Matcher(template), slots_kept(template, each("", "Photos")))
  branch = branch_of(files_of(layout))
  text = report([branch], matcher, wanted)
  for source, _ in proposals.propose(branch, matcher, wanted).moves.targets {
    for name in source.split('/') {
      if name is "Finanse" | "Bills" | "CCTV" | "Admin" { expect text.contains("\"{name}\" in") }
    }
  }
}

// Reads what a written plan does with each name that it guesses at or leaves. The template's own
// names are left out, since only their places tell whether they're odd.
fn outcomes_in(proposal: Proposal, files: [Text]) -> Set<(Text, Text)> {
  var fates = List<(Text, Text)>(), comment = ""
  for line in plan_files.write(branch_of(files), proposal).lines() {
    outcome: (Str, Text)? = match line.split('"').list() {
      ["move ", source, " -> ", target, ""]
        if comment.ends_with("alike") or comment.ends_with("compare") =>
          (source, "to \"{target.cut_text("/20").0}\"")
      ["# ", path, reason, ..]
        if reason.starts_with(" stays: ") and not reason.contains("names file") => (path, "staying")
      else => none
    }

    comment = line
    if outcome is some((path, fate)) { fates.push((path, fate)) }
  }

  // A plan doesn't write out the target of a guess that only moves subfolders.
  for id, folder in branch_of(files).folders {
    :matched(best) = proposal.matches[id].finding else continue
    if proposal.moves.targets.has(folder.path) { continue }
    place = branch_of(usual).folders
        .first_where(each => each.path.lower_ascii() == best.topic)?.path
      else panic("a guess is at a usual folder")
    inner = proposal.moves.targets.filter((source, _) => source.starts_with("{folder.path}/"))
    if inner.any((_, target) => "{target}/".starts_with("{place}/"))
        or (not inner.is_empty() and not fates.has((folder.path, "staying"))) {
      fates.push((folder.path, "to \"{place}\""))
    }
  }

  var outcomes = Set<(Text, Text)>()
  for (path, fate) in fates {
    // If a line's move is blocked, the plan gives the obstacle and not the line.
    if proposal.grounds.get(path) is some(:line(_)) { continue }

    // The year isn't the folder's date if one above or below it has another, and a line's name
    // can't have one.
    has_other_year = files.any(
      file => file.strip_prefix(path) is some(rest)
        and rest.starts_with("/")
        and rest.contains("2023")
    )
    if path.ends_with(" 2024") and (has_other_year or path.contains("2023")) { continue }
    name = trees.name_of(path).trim_suffix(" 2024")
    if name is "Finanse" | "Bills" | "CCTV" | "Admin" { outcomes.add((name, fate)) }
  }

  outcomes
}

fn expect_report_of_plan(layout: WordLayout, rulings: [(Word, Ruling)]) {
  template = template_of(usual)
  wanted = slots_kept(template)
  names_file = samples.names_file_of(samples.targets_by_name(rulings))
  matcher = Matcher(template, decisions.parse(names_file, template))
  files = files_of(layout)
  branch = branch_of(files)

  var reported = Set<(Text, Text)>()
  for line in report([branch], matcher, wanted).lines() {
    (quoted, some(outcomes)) = line.cut_text(" in 1 branch: 1 ") else panic("it's about one branch")
    name = quoted.trim_chars("\"")
    if name is "Finance" | "Marketing" | "Photos" { continue }
    for fate in outcomes.split_text(", 1 ") { reported.add((name, fate)) }
  }

  expect reported == outcomes_in(proposals.propose(branch, matcher, wanted), files)
}

test "the report says what the written plan does" (
  layout: WordLayout,
  rulings: List<(Word, Ruling)>,
) {
  expect_report_of_plan(layout, rulings)
}

test "a folder that a line covers isn't counted, even if its move is blocked" {
  expect_report_of_plan(
    [[:admin, :dated, :year], [:bills, :dated]],
    [(:admin, :finance), (:bills, :finance)],
  )
}

test "strays counts the names that no line covers, and changes nothing" with scenarios {
  ryde: List<Text> = [
    "Finance/Bills 2025/invoice 2.pdf",
    "Finance/Bills 2026/invoice 3.pdf",
    "Raffle/tickets.xlsx",
    "Raffle/Prizes/list.txt",
    "CCTV/door.mp4",
  ]

  york: List<Text> = [
    "Finance/Invoices/2026/March/invoice 4.pdf",
    "Marketing/BILLS/wella.tif",
    "CCTV/IMG_2.jpg",
    "Finance/Payroll 2025/payslip 2.pdf",
    "Lease/lease.docx",
  ]

  names = """
    name "bills" means "Finance/Invoices"
    name "CCTV" is local
    name "Raffle" is local
    """
  with_chain(office, ryde, york, () => {
    learn_template()
    write_file("names.txt", names)
    before = main_host().edit_disk(disk => disk.files)
    undecided = """
      "Bills" in 2 branches: 1 to "Finance/Invoices", 1 staying
      "CCTV" in 2 branches: 1 to "Marketing/Photos", 1 staying
      "Lease" in 1 branch: 1 staying
      "Raffle" in 1 branch: 1 staying

      """
    left = """
      "BILLS" in 1 branch: 1 staying
      "Lease" in 1 branch: 1 staying

      """
    expect run_command("strays all template.txt") == CommandResult { stdout: undecided }
    expect run_command(strays_with_names) == CommandResult { stdout: left }
    expect main_host().edit_disk(disk => disk.files) == before
  })
}

test "strays warns of a guess that only moves a folder's subfolders" with scenarios {
  model: List<Text> = ["2025/Invoices/invoice 1.pdf", "2025/Photos/IMG_1.jpg"]
  ryde: List<Text> = ["2025/Photos/IMG_3.jpg", "CCTV/door.mp4"]
  with_chain(model, ryde, ["2025/Invoices/invoice 2.pdf", "CCTV/2025/IMG_2.jpg"], () => {
    learn_template()
    expect run_command("strays all template.txt")
      == CommandResult { stdout: "\"CCTV\" in 2 branches: 1 to \"<YYYY>/Photos\", 1 staying\n" }

    write_file("names.txt", `name "CCTV" ` + each("is local", `means "<YYYY>/Photos"`))
    expect run_command(strays_with_names) == CommandResult {}
  })
}

test "strays refuses the inputs that plan does" with scenarios {
  with_chain(office, york: ["Raffle/tickets.xlsx"], () => {
    learn_template()
    write_file("names.txt", `name "Raffle 2025" is local`)
    write_file("added.txt", "share 60\nfolder \"Raffle\"\n")
    inputs = each(
      "nowhere template.txt",
      "all/York/Raffle template.txt",
      "all added.txt",
      "all names.txt",
      "all template.txt --names names.txt",
      "all template.txt --names other.txt",
    )

    refusal = run_command("plan {inputs} plans")
    expect refusal.exit_code == 1 and run_command("strays {inputs}") == refusal
  })
}
