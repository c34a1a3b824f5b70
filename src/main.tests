// These tests run the real main on a simulated machine.
import server/scenarios { CommandResult, main_host, read_file, run_command, write_file }
import ./chains {
  add_branch, approve, changes, learn_and_plan, learn_template, plan_all, plan_of, plan_with_names,
  planned, refused, strays_with_names, summary, with_chain,
}
import ./samples { renamed, salon, salon_folders, stray, usual }

test "learn prints the template" with scenarios {
  with_chain(york: renamed([("Rotas", "Shifts")]) + ["Raffle/tickets.txt"], () => {
    add_branch("Hull", ["Raffle/prizes.txt"])
    write_file("all/readme.txt", "not a branch")
    write_file("all/.Trash/old.txt", "not a branch")
    expected = """
      # The usual folder layout. <YYYY> stands for each year, and <MM> or the like for each month.
      # Delete a folder's line if nothing should be moved to it or below it.

      share 60  # a folder needs 3 of 4 branches

      folder "Finance"                       # 4 branches
      folder "Finance/Invoices"              # 4 branches
      folder "Finance/Invoices/<YYYY>"       # 4 branches
      folder "Finance/Invoices/<YYYY>/<MM>"  # 4 branches
      folder "Finance/Payroll"               # 4 branches
      folder "Marketing"                     # 4 branches
      folder "Marketing/Photos"              # 4 branches
      folder "Staff"                         # 4 branches
      folder "Staff/Contracts"               # 4 branches
      folder "Staff/Rotas"                   # 3 branches

      # These are common, but have too few branches behind them.
      # folder "Raffle"  # 2 branches

      """
    expect run_command("learn all") == CommandResult { stdout: expected }
    expect run_command("learn all --share 76").stdout.contains(`# folder "Staff/Rotas"`)
  })
}

test "a folder that could be common in two places is only listed in the deeper one" with scenarios {
  model: List<Text> = ["Payroll/Payroll files/Forms/form.pdf", "Rotas/rota.xlsx"]
  plain: List<Text> = ["Payroll/Payroll files/form.pdf"]
  with_chain(model, plain, plain, () => {
    expect run_command("learn all --share 80").stdout.lines()[3..] == [
      "share 80  # a folder needs 4 of 5 branches",
      "",
      `folder "Payroll"                # 5 branches`,
      `folder "Payroll/Payroll files"  # 5 branches`,
      "",
      "# These are common, but have too few branches behind them.",
      `# folder "Payroll/Payroll files/Forms"  # 3 branches`,
      `# folder "Rotas"                        # 3 branches`,
    ]
  })
}

test "learn refuses a minority share, and branches that it can't read" with scenarios {
  with_chain(york: usual, () => {
    expect run_command("learn all --share {each(50, 101)}").exit_code == 2
    expect run_command("learn nowhere") == refused("nowhere: no such file or folder")
    expect run_command("learn all/York/Staff/Rotas")
      == refused("all/York/Staff/Rotas: it holds no branch folders")

    main_host().edit_disk(disk => disk.denied.push("all/York/Staff"))
    expect run_command("learn all") == refused("all/York: access is denied")
  })
}

test "plan writes a plan for each branch" with scenarios {
  with_chain(york: stray(), () => {
    printed = """
      Bath  0 to move  0 staying
      Hull  0 to move  0 staying
      Leek  0 to move  0 staying
      York  3 to move  2 staying

      """
    expected = """
      # Nothing is moved until "approved no" is changed to "approved yes". Delete or correct any line.
      # Each move names a folder as it is now, and takes along all in it that has no move of its own.

      branch "York"
      approved no

      # Moves 5 files: different name, usual position, contents 100% alike
      move "Money" -> "Finance"

      # MERGES 2 files, numbering 1 name that clashes: nearly the same name, usual position, contents 100% alike
      move "Staff/Our rotas" -> "Staff/Rotas"

      # Delete these if you reject the match for "Money" (different name, usual position, contents 100% alike).
      move "Money/Invoices/2023/April" -> "Finance/Invoices/2023/04"  # 1 file

      # "Marketing/Party" stays: another folder has as good a claim to that place (different name, usual position, contents 100% alike)
      # move "Marketing/Party" -> "Marketing/Photos"

      # "Raffle" stays: no convincing match

      """
    expect learn_and_plan() == CommandResult { stdout: printed }
    expect read_file("plans/York.txt") == expected
    expect plan_of("Bath").ends_with("no\n\n# There's nothing to move.\n")
  })
}

test "plan replaces no plan, and writes nothing among the branches" with scenarios {
  with_chain(york: stray(), () => {
    write_file("plans/York.txt", "reviewed")
    expect learn_and_plan() == refused("plans: it isn't empty")
    expect read_file("plans/York.txt") == "reviewed"

    place = each("all", "all/plans", "all/York/plans")
    expect run_command("plan all template.txt {place}")
      == refused("{place}: the plans can't go among the branches")
  })
}

test "plan refuses a template folder that the branches aren't behind" with scenarios {
  with_chain(york: stray(), () => {
    write_file("template.txt", "share 60\nfolder \"Raffle\"\n")
    expect run_command(plan_all)
      == refused(`template.txt:2: "Raffle" doesn't have 60% of the branches behind it`)
  })
}

test "plan follows the template's review and its share" with scenarios {
  with_chain(york: renamed([("Rotas", "Rota"), ("Photos", "Photo")]), () => {
    template = run_command("learn all").stdout
    write_file("template.txt", template.replace(`folder "Staff/Rotas"`, ""))
    expect run_command(plan_all).exit_code == 0
    expect plan_of("York").lines().filter(line => line.starts_with("move"))
      == [`move "Marketing/Photo" -> "Marketing/Photos"`]

    write_file("template.txt", "share 76\nfolder \"Staff/Rotas\"\n")
    expect run_command("plan all template.txt again")
      == refused(`template.txt:2: "Staff/Rotas" doesn't have 76% of the branches behind it`)

    write_file("template.txt", `folder "Staff"`)
    expect run_command("plan all template.txt again")
      == refused("template.txt: it has no share line")
  })
}

test "photos stay in a client's folder, and in a party's" with scenarios {
  ryde: List<Text> = ["Clients/card bo.docx", "Xmas party/Photos/IMG_2.jpg", "Xmas party/menu.pdf"]
  with_chain(salon, ryde, ["Clients/card bo.docx", "Clients/Amy/Photos/IMG_2.jpg"], () => {
    expect planned(salon_folders).filter(line => not line.contains("# move"))
      == [`Ryde: # "Xmas party" stays`, `York: # "Clients/Amy" stays`]
  })
}

test "folders leave a mere wrapper, but not a local folder in it" with scenarios {
  ryde: List<Text> = ["Admin/Clients/card bo.docx", "Admin/Amy/Photos/IMG_2.jpg"]
  york: List<Text> = [
    "Admin/desktop.ini",
    "Admin/Clients/card bo.docx",
    "Admin/Marketing/Photos/IMG_2.jpg",
  ]
  with_chain(salon, ryde, york, () => {
    expect planned(salon_folders).filter(line => not line.contains("# move")) == [
      `Ryde: move "Admin/Clients" -> "Clients"`,
      `Ryde: # "Admin" stays`,
      `York: move "Admin/Clients" -> "Clients"`,
      `York: move "Admin/Marketing" -> "Marketing"`,
      `York: # "Admin" stays`,
    ]
  })
}

test "a parent's move doesn't merge the folders that head office struck out" with scenarios {
  model: List<Text> = ["Finance/Payroll/payslip 1.pdf", "Finance/Invoices/invoice 1.pdf"]
  ryde: List<Text> = ["Finance/Invoices/invoice 2.pdf", "Finanse/Payroll/payslip 2.pdf"]
  with_chain(model, ryde, model + ["Finanse/Payroll/payslip 2.pdf"], () => {
    expect planned(["Finance", "Finance/Invoices"])
      == [`Ryde: move "Finanse" -> "Finance"`, `York: # "Finanse" stays`]
  })
}

test "Windows' own files don't make folders alike, or unlike" with scenarios {
  model: List<Text> = ["Clients/card amy.docx", "Complaints/desktop.ini"]
  ryde: List<Text> = ["Clients/card bo.docx", "Complaint/THUMBS.DB"]
  with_chain(model, ryde, ["Clients/card bo.docx", "Lease/desktop.ini"], () => {
    expect planned(["Clients", "Complaints"])
      == [`Ryde: move "Complaint" -> "Complaints"`, `York: # "Lease" stays`]
  })
}

const payslip = "Payroll/Payroll documents/2025/payslip.pdf"

const like_named: List<Text> = ["Clients/Client files/Consent forms/consent.pdf", payslip]
const flattened: List<Text> = ["Consent forms/consent.pdf", payslip, "Payroll 2024/payslip.pdf"]

test "a subfolder that's named like its parent adds nothing to the template" with scenarios {
  with_chain(like_named, york: flattened, () => {
    expect run_command("learn all").stdout.lines()[3..] == [
      "share 60  # a folder needs 3 of 4 branches",
      "",
      `folder "Clients"                             # 3 branches`,
      `folder "Clients/Client files"                # 3 branches`,
      `folder "Clients/Client files/Consent forms"  # 3 branches`,
      `folder "Payroll"                             # 4 branches`,
      `folder "Payroll/Payroll documents"           # 4 branches`,
      `folder "Payroll/Payroll documents/<YYYY>"    # 4 branches`,
    ]
  })
}

test "strays only go to the folders that the other branches have" with scenarios {
  with_chain(like_named, york: flattened, () => {
    expect learn_and_plan().exit_code == 0
    plan = plan_of("York")
    expect plan.contains("\nmove \"Consent forms\" -> \"Clients/Client files/Consent forms\"")
    expect plan.contains(`# "Payroll 2024" stays`)
  })
}

const office: List<Text> = [
  "Finance/Invoices/2026/03/invoice 1.pdf",
  "Finance/Payroll/payslip 1.pdf",
  "Marketing/Photos/IMG_1.jpg",
]

test "plan sends folders where the names file says, once that's approved" with scenarios {
  york: List<Text> = [
    "Finance/Invoices/2026/03/invoice 2.pdf",
    "Finance/BILLS/2026/March/wella.tif",
    "Bills 2025/sally.tif",
    "Finance/Old bills/gas.txt",
  ]

  names = """
    # Agreed for the whole chain
    name "Bills" means "Finance/Invoices"

    name "Money" means "Finance"  # mostly in the south
    """
  with_chain(office, ["Money/Bills/2026/April/wella.tif"], york, () => {
    learn_template()
    write_file("names.txt", names)
    expect run_command(plan_with_names) == summary("3 to move  0 staying", "3 to move  1 staying")
    apply_both = "apply all plans/Ryde.txt plans/York.txt"
    expect run_command(apply_both).exit_code == 0 and changes().is_empty()

    approve("Ryde")
    approve("York")
    expect run_command(apply_both).exit_code == 0
    expect changes() == [
      "Ryde/Money/Bills/2026/April/wella.tif -> Ryde/Finance/Invoices/2026/04/wella.tif",
      "York/Bills 2025/sally.tif -> York/Finance/Invoices/2025/sally.tif",
      "York/Finance/BILLS/2026/March/wella.tif -> York/Finance/Invoices/2026/03/wella.tif",
    ]
  })
}

test "plan leaves the folders that the names file calls local" with scenarios {
  york: List<Text> = ["Finance/Payroll/payslip 3.pdf", "C.C.T.V/IMG_2.jpg"]
  names = "name \"CCTV\" is local\nname \"Refit\" is local\n"
  with_chain(office, ["Refit/Payroll/payslip 2.pdf"], york, () => {
    learn_template()
    write_file("names.txt", names)
    expect run_command(plan_with_names) == summary("0 to move  1 staying", "0 to move  1 staying")
    expect plan_of("Ryde").ends_with("# \"Refit\" stays: line 2 of the names file calls it local\n")
  })
}

test "a local line takes a rival away, and a means line adds one" with scenarios {
  ryde: List<Text> = ["Marketing/Snaps/IMG_3.jpg", "CCTV/IMG_2.jpg"]
  york: List<Text> = ["Marketing/Pics/poster.png", "Xmas party/IMG_4.jpg"]
  names = "name \"CCTV\" is local\nname \"Pics\" means \"Marketing/Photos\"\n"
  with_chain(office, ryde, york, () => {
    learn_template()
    write_file("names.txt", names)
    expect run_command(plan_with_names) == summary("1 to move  1 staying", "1 to move  1 staying")
  })
}

test "a line doesn't reach another path, a struck-out folder or the template's own" with scenarios {
  ryde: List<Text> = ["Marketing/Bills/wella.tif", "Raffle/tickets.xlsx", "Raffle/Bills/prizes.txt"]
  york: List<Text> = ["Finance/Wages/hours.csv", "Marketing/Photos/IMG_2.jpg", "Photos/IMG_3.jpg"]
  names = """
    name "Bills" means "Finance/Invoices"
    name "Wages" means "Finance/Payroll"
    name "Photos" is local
    """
  with_chain(office, ryde, york, () => {
    learn_template()
    write_file("names.txt", names)
    write_file(
      "template.txt",
      (read_file("template.txt") else "").replace(`folder "Finance/Payroll"`, ""),
    )
    expect run_command(plan_with_names) == summary("0 to move  2 staying", "0 to move  1 staying")
  })
}

test "the names file never changes the template" with scenarios {
  with_chain(york: usual, () => {
    // Payroll only has the share with the two branches where Money is matched to Finance.
    for name in ["Kent", "Ryde"] { add_branch(name, renamed([("Finance", "Money")])) }
    add_branch("Looe", renamed([("Finance/Payroll", "Staff/Contracts")]))
    add_branch("Mold", renamed([("Finance/Payroll", "Staff/Contracts")]))
    learn_template()
    add_branch("York", ["Finance/Wages/hours.csv"])
    write_file("names.txt", "name \"Money\" is local\nname \"Wages\" means \"Finance/Payroll\"")
    expect run_command(plan_with_names).stdout.ends_with("York  1 to move  0 staying\n")
  })
}

test "a mistake in the names file is refused before anything is written" with scenarios {
  (names, message) = each(
    (
      "name \"Bills\" means \"Finance/Invoices\"\nname \"Tombola\" means \"Raffle\"\n",
      `names.txt:2: "Raffle" isn't a template folder, as learn lists them`,
    ),
    (
      "name \"Cash ups\" is local\n# From the second meeting\nname \"CASH-UPS\" means \"Finance/Invoices\"\n",
      `names.txt:3: "CASH-UPS" was already decided on line 1`,
    ),
  )

  with_chain(office, york: ["Finance/Bills/wella.tif", "Raffle/tickets.xlsx"], () => {
    learn_template()
    write_file("names.txt", names)
    expect run_command(plan_with_names) == refused(message)
    expect run_command("plan all template.txt plans --names other.txt")
      == refused("other.txt: no such file or folder")
    expect not main_host().edit_disk(disk => disk.is_folder("plans"))
  })
}

test "strays counts the names that no line covers, and changes nothing" with scenarios {
  ryde: List<Text> = [
    "Finance/Bills 2025/invoice 2.pdf",
    "Finance/Bills 2026/invoice 3.pdf",
    "Raffle/tickets.xlsx",
    "Raffle/Prizes/list.txt",
    "CCTV/door.mp4",
  ]

  york: List<Text> = [
    "Finance/Invoices/2026/March/invoice 4.pdf",
    "Marketing/BILLS/wella.tif",
    "CCTV/IMG_2.jpg",
    "Finance/Payroll 2025/payslip 2.pdf",
    "Lease/lease.docx",
  ]

  names = """
    name "bills" means "Finance/Invoices"
    name "CCTV" is local
    name "Raffle" is local
    """
  with_chain(office, ryde, york, () => {
    learn_template()
    write_file("names.txt", names)
    before = main_host().edit_disk(disk => disk.files)
    undecided = """
      "Bills" in 2 branches: 1 to "Finance/Invoices", 1 staying
      "CCTV" in 2 branches: 1 to "Marketing/Photos", 1 staying
      "Lease" in 1 branch: 1 staying
      "Raffle" in 1 branch: 1 staying

      """
    left = """
      "BILLS" in 1 branch: 1 staying
      "Lease" in 1 branch: 1 staying

      """
    expect run_command("strays all template.txt") == CommandResult { stdout: undecided }
    expect run_command(strays_with_names) == CommandResult { stdout: left }
    expect main_host().edit_disk(disk => disk.files) == before
  })
}

test "strays warns of a guess that only moves a folder's subfolders" with scenarios {
  model: List<Text> = ["2025/Invoices/invoice 1.pdf", "2025/Photos/IMG_1.jpg"]
  ryde: List<Text> = ["2025/Photos/IMG_3.jpg", "CCTV/door.mp4"]
  with_chain(model, ryde, ["2025/Invoices/invoice 2.pdf", "CCTV/2025/IMG_2.jpg"], () => {
    learn_template()
    expect run_command("strays all template.txt")
      == CommandResult { stdout: "\"CCTV\" in 2 branches: 1 to \"<YYYY>/Photos\", 1 staying\n" }

    write_file("names.txt", `name "CCTV" ` + each("is local", `means "<YYYY>/Photos"`))
    expect run_command(strays_with_names) == CommandResult {}
  })
}

test "strays refuses the inputs that plan does" with scenarios {
  with_chain(office, york: ["Raffle/tickets.xlsx"], () => {
    learn_template()
    write_file("names.txt", `name "Raffle 2025" is local`)
    write_file("added.txt", "share 60\nfolder \"Raffle\"\n")
    inputs = each(
      "nowhere template.txt",
      "all/York/Raffle template.txt",
      "all added.txt",
      "all names.txt",
      "all template.txt --names names.txt",
      "all template.txt --names other.txt",
    )

    refusal = run_command("plan {inputs} plans")
    expect refusal.exit_code == 1 and run_command("strays {inputs}") == refusal
  })
}
