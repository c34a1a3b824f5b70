// What the names file does to the plans. decisions.tests has how it's read.
import server/scenarios { main_host, read_file, run_command, write_file }
import ./chains {
  add_branch, approve, changes, learn_template, plan_of, plan_with_names, refused, summary,
  with_chain,
}
import ./plan_files
import ./proposals { Stay, outline, proposal_for }
import ./samples { Layout, Ruling, Word, WordLayout, branch_of, files_of, office, renamed, usual }
import ./trees

test "a folder that's called local stays, with the line's number and no suggestion" {
  path = each("CCTV", "Marketing/c.c.t.v.", "Marketing/CCTV 2025", "Marketing/2025-03 cctv")
  files = renamed([("Marketing/Photos", path)]) + each(["Staff/"], ["Marketing/Photos/"])
  proposal = proposal_for(files, names_file: "# Ours\nname \"CCTV\" is local")
  expect proposal.moves.targets.is_empty()
  expect proposal.stays == [Stay { path, reason: "line 2 of the names file calls it local" }]
}

test "a line doesn't cover a longer name, a date, or the template's name in its place" {
  files = renamed([("Finance", "Money"), ("Photos", "Old pics"), ("2023/04", "2023/April")])
  name = each("Pics", "April", "03", "Payroll", "Marketing")
  expect outline(proposal_for(files, names_file: "name \"{name}\" is local")) == [
    "Marketing/Old pics -> Marketing/Photos",
    "Money -> Finance",
    "Money/Invoices/2023/April -> Finance/Invoices/2023/04",
  ]
}

test "a line covers a name with a month in it, even where that's read as the date" {
  path = each("2025/May Day", "2025/MAY-DAY 2025")
  model: List<Text> = ["2025/Photos/05/IMG_1.jpg"]
  files: List<Text> = ["{path}/IMG_2.jpg"]
  expect outline(proposal_for(files, model)) == ["{path} -> 2025/Photos/05"]
  expect outline(proposal_for(files, model, names_file: `name "May Day" is local`))
    == ["{path} stays"]
}

test "a folder that's called local is no wrapper, even inside one" {
  path = each("Refit/Payroll", "Admin/Refit/Payroll", "2023/Refit/Payroll")
  files = renamed([("Finance/Payroll", path)])
  expect outline(proposal_for(files, names_file: `name "Refit" is local`))
    == ["{path.cut('/').0} stays"]
}

test "a folder that's called local goes along with a renamed parent" {
  files = renamed([("Finance", "Finanse"), ("Payroll", "Wages")])
  proposal = proposal_for(files, names_file: `name "Wages" is local`)
  expect outline(proposal) == ["Finanse -> Finance", "Finanse/Wages stays"]
  expect proposal.moves.destination_of("Finanse/Wages") == "Finance/Wages"
}

const bills_line = `name "Bills" means "Finance/Invoices"`

test "a means line matches a folder in the usual parent or higher up, whatever it holds" {
  (path, target) = each(
    ("Finance/Bills", "Finance/Invoices"),
    ("BILLS", "Finance/Invoices"),
    ("Bills 2025", "Finance/Invoices/2025"),
    ("2025/Finance/Bills", "Finance/Invoices/2025"),
    ("Finance/Bills 2025-03", "Finance/Invoices/2025/03"),
  )

  proposal = proposal_for(usual + ["{path}/IMG_1.jpg"], names_file: bills_line)
  expect proposal.moves.targets.get(path) == target and proposal.grounds[path] == :line(1)
}

test "the usual parent may have been matched by a guess, by a line or in a wrapper" {
  (parent, line) =
    each(("Money", ""), ("Cash", `name "Cash" means "Finance"`), ("Admin/Finance", ""))
  files = renamed([("Finance", parent)]) + ["{parent}/Bills/gas.txt"]
  proposal = proposal_for(files, names_file: "{bills_line}\n{line}")
  expect proposal.moves.targets.get("{parent}/Bills") == "Finance/Invoices"
}

test "anywhere else, or under a longer name, a folder is judged as without the line" {
  path = each("Marketing/Bills", "Admin/Bills", "Finance/Invoices/Bills", "Finance/Old bills")
  files = renamed([("Photos/IMG_", "leaflet")]) + ["{path}/{each("IMG_1.jpg", "invoice.pdf")}"]
  expect proposal_for(files, names_file: bills_line) == proposal_for(files)
}

test "the template's name in the template's place isn't sent elsewhere" {
  expect outline(proposal_for(usual, names_file: `name "Payroll" means "Finance/Invoices"`))
    .is_empty()
}

test "the plan gives the line as its evidence, and says what merges" {
  files = usual + ["Finance/Bills/2026/March/wella.tif", "Finance/Bills/Wella/order.txt"]
  expect plan_files.write(branch_of(files), proposal_for(files, names_file: "\n{bills_line}"))
    .ends_with("""
      approved no

      # MERGES 2 files: line 2 of the names file
      move "Finance/Bills" -> "Finance/Invoices"

      # Delete these if you reject the match for "Finance/Bills" (line 2 of the names file).
      move "Finance/Bills/2026/March" -> "Finance/Invoices/2026/03"  # 1 file

      # "Finance/Bills/Wella" stays: no convincing match

      """)
}

test "the rules on dates come before a line, which then sends the folder nowhere else" {
  (name, path, target) = each(
    ("Wages", "Wages 2025", "Finance/Payroll"),
    ("March bills", "March bills", "Finance/Invoices"),
    ("FY23", "FY23", "Finance/Invoices"),
  )

  files = renamed([("Marketing/Photos", path)])
  reason = "line 1 of the names file gives a folder that isn't dated this way"
  proposal = proposal_for(files, names_file: "name \"{name}\" means \"{target}\"")
  expect proposal.moves.targets.is_empty() and proposal.stays == [Stay { path, reason }]
}

test "a line moves nothing out of a local folder, or to a struck-out one" {
  files = renamed([("Finance", "Raffle/Finance"), ("Invoices", "Bills")]) + ["Raffle/tickets.txt"]
  expect outline(proposal_for(files, names_file: bills_line)) == ["Raffle stays"]

  renamed_bills = renamed([("Invoices", "Bills")])
  expect outline(proposal_for(renamed_bills, usual, "Finance/Invoices", bills_line)).is_empty()

  both: List<Text> = ["Finance/Bills/gas.txt", "Finanse/Bills/invoice.pdf"]
  expect proposal_for(usual + both, usual, "Finance/Invoices", bills_line).moves.targets.is_empty()
}

test "where the template has a folder in two forms, a line only sends to the one that it names" {
  model: List<Text> = ["Photos/a.jpg", "2025/Photos/a.jpg", "Photos 2025/a.jpg"]
  (target, expected): (Str, List<Text>) = each(
    ("Photos", ["Pics -> Photos", "Pics 2026 stays"]),
    ("<YYYY>/Photos", ["Pics 2026 -> 2026/Photos", "Pics stays"]),
    ("Photos <YYYY>", ["Pics 2026 -> Photos 2026", "Pics stays"]),
  )

  line = "name \"Pics\" means \"{target}\""
  expect outline(proposal_for(["Pics/b.jpg", "Pics 2026/b.jpg"], model, names_file: line))
    == expected
}

test "of two lines that cover a folder, a local one comes first, and then the longer name" {
  model: List<Text> = ["Photos/2025/05/a.jpg", "Takings/2025/05/a.csv"]
  (shorter, expected) =
    each(("is local", "May Day 2025 stays"), (`means "Takings"`, "May Day 2025 -> Photos/2025/05"))

  names_file = "name \"Day\" {shorter}\nname \"May Day\" means \"Photos\""
  expect outline(proposal_for(["May Day 2025/b.txt"], model, "", names_file)) == [expected]
}

test "under any lines, a local folder stays whole, and no other goes astray or changes date" (
  layout: WordLayout,
  rulings: List<(Word, Ruling)>,
) {
  (files, targets) = (files_of(layout), samples.targets_by_name(rulings))
  branch = branch_of(files)
  proposal = proposal_for(files, names_file: samples.names_file_of(targets))
  expect proposal.moves.obstacles(branch.entries).is_empty()
  for file in files {
    for date in ["2023", "2024", "09"] {
      expect proposal.moves.destination_of(file).contains(date) == file.contains(date)
    }
  }

  for folder in branch.folders {
    (path, name) = (folder.path, trees.name_of(folder.path).trim_suffix(" 2024"))
    target = targets.get(name) else continue
    if not target.is_empty() {
      if proposal.grounds.get(path) is some(:line(_))
          and proposal.moves.targets.get(path) is some(destination) {
        expect destination.replace("/2023", "").replace("/2024", "").replace("/09", "") == target
      }
    } else if name is not "Finance" | "Marketing" | "Photos" {  // Those may be the template's own.
      expect not proposal.moves.targets.any((source, _) => trees.is_within(source, path))
      expect not proposal.stays.any(
        stay => trees.is_within(stay.path, path) and stay.suggestion is not none
      )
      expect not proposal.emptied.any(emptied => trees.is_within(emptied, path))
    }
  }
}

test "lines about other names change no plan" (layout: Layout) {
  files = files_of(layout)
  names_file = "name \"Raffles\" is local\nname \"Old bills\" means \"Finance/Invoices\""
  expect proposal_for(files, names_file: names_file) == proposal_for(files)
}

test "plan sends folders where the names file says, once that's approved" with scenarios {
  york: List<Text> = [
    "Finance/Invoices/2026/03/invoice 2.pdf",
    "Finance/BILLS/2026/March/wella.tif",
    "Bills 2025/sally.tif",
    "Finance/Old bills/gas.txt",
  ]

  names = """
    # Agreed for the whole chain
    name "Bills" means "Finance/Invoices"

    name "Money" means "Finance"  # mostly in the south
    """
  with_chain(office, ["Money/Bills/2026/April/wella.tif"], york, () => {
    learn_template()
    write_file("names.txt", names)
    expect run_command(plan_with_names) == summary("3 to move  0 staying", "3 to move  1 staying")
    apply_both = "apply all plans/Ryde.txt plans/York.txt"
    expect run_command(apply_both).exit_code == 0 and changes().is_empty()

    approve("Ryde")
    approve("York")
    expect run_command(apply_both).exit_code == 0
    expect changes() == [
      "Ryde/Money/Bills/2026/April/wella.tif -> Ryde/Finance/Invoices/2026/04/wella.tif",
      "York/Bills 2025/sally.tif -> York/Finance/Invoices/2025/sally.tif",
      "York/Finance/BILLS/2026/March/wella.tif -> York/Finance/Invoices/2026/03/wella.tif",
    ]
  })
}

test "plan leaves the folders that the names file calls local" with scenarios {
  york: List<Text> = ["Finance/Payroll/payslip 3.pdf", "C.C.T.V/IMG_2.jpg"]
  names = "name \"CCTV\" is local\nname \"Refit\" is local\n"
  with_chain(office, ["Refit/Payroll/payslip 2.pdf"], york, () => {
    learn_template()
    write_file("names.txt", names)
    expect run_command(plan_with_names) == summary("0 to move  1 staying", "0 to move  1 staying")
    expect plan_of("Ryde").ends_with("# \"Refit\" stays: line 2 of the names file calls it local\n")
  })
}

test "a local line takes a rival away, and a means line adds one" with scenarios {
  ryde: List<Text> = ["Marketing/Snaps/IMG_3.jpg", "CCTV/IMG_2.jpg"]
  york: List<Text> = ["Marketing/Pics/poster.png", "Xmas party/IMG_4.jpg"]
  names = "name \"CCTV\" is local\nname \"Pics\" means \"Marketing/Photos\"\n"
  with_chain(office, ryde, york, () => {
    learn_template()
    write_file("names.txt", names)
    expect run_command(plan_with_names) == summary("1 to move  1 staying", "1 to move  1 staying")
  })
}

test "a line doesn't reach another path, a struck-out folder or the template's own" with scenarios {
  ryde: List<Text> = ["Marketing/Bills/wella.tif", "Raffle/tickets.xlsx", "Raffle/Bills/prizes.txt"]
  york: List<Text> = ["Finance/Wages/hours.csv", "Marketing/Photos/IMG_2.jpg", "Photos/IMG_3.jpg"]
  names = """
    name "Bills" means "Finance/Invoices"
    name "Wages" means "Finance/Payroll"
    name "Photos" is local
    """
  with_chain(office, ryde, york, () => {
    learn_template()
    write_file("names.txt", names)
    write_file(
      "template.txt",
      (read_file("template.txt") else "").replace(`folder "Finance/Payroll"`, ""),
    )
    expect run_command(plan_with_names) == summary("0 to move  2 staying", "0 to move  1 staying")
  })
}

test "the names file never changes the template" with scenarios {
  with_chain(york: usual, () => {
    // Payroll only has the share with the two branches where Money is matched to Finance.
    for name in ["Kent", "Ryde"] { add_branch(name, renamed([("Finance", "Money")])) }
    add_branch("Looe", renamed([("Finance/Payroll", "Staff/Contracts")]))
    add_branch("Mold", renamed([("Finance/Payroll", "Staff/Contracts")]))
    learn_template()
    add_branch("York", ["Finance/Wages/hours.csv"])
    write_file("names.txt", "name \"Money\" is local\nname \"Wages\" means \"Finance/Payroll\"")
    expect run_command(plan_with_names).stdout.ends_with("York  1 to move  0 staying\n")
  })
}

test "a mistake in the names file is refused before anything is written" with scenarios {
  (names, message) = each(
    (
      "name \"Bills\" means \"Finance/Invoices\"\nname \"Tombola\" means \"Raffle\"\n",
      `names.txt:2: "Raffle" isn't a template folder, as learn lists them`,
    ),
    (
      "name \"Cash ups\" is local\n# From the second meeting\nname \"CASH-UPS\" means \"Finance/Invoices\"\n",
      `names.txt:3: "CASH-UPS" was already decided on line 1`,
    ),
  )

  with_chain(office, york: ["Finance/Bills/wella.tif", "Raffle/tickets.xlsx"], () => {
    learn_template()
    write_file("names.txt", names)
    expect run_command(plan_with_names) == refused(message)
    expect run_command("plan all template.txt plans --names other.txt")
      == refused("other.txt: no such file or folder")
    expect not main_host().edit_disk(disk => disk.is_folder("plans"))
  })
}
