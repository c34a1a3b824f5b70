// These tests run the real main on a simulated machine.
import sim
import server/scenarios {
  CommandResult, check_concurrent, power_loss, main_host, read_file, run_command, write_file,
}
import ./samples { renamed, usual }

// Each file holds the path that it started at, so that a test can tell where it came from.
fn add_branch(name: Str, paths: [Text]) {
  for path in paths { write_file("all/{name}/{path}", "{name}/{path}") }
}

// Runs a test on three branches that never strayed, and York with these files.
fn with_york(paths: [Text], scene: fn()) {
  scenarios.run(main, autostart: false, () => {
    for name in ["Bath", "Hull", "Leeds"] { add_branch(name, usual) }
    add_branch("York", paths)
    scene()
  })
}

fn refused(message: Str) -> CommandResult {
  CommandResult { exit_code: 1, stderr: "mender: {message}\n" }
}

test "learn prints the template" with scenarios {
  with_york(renamed([("Rotas", "Shifts")]) + ["Raffle/tickets.txt"], () => {
    add_branch("Hull", ["Raffle/prizes.txt"])
    write_file("all/readme.txt", "not a branch")
    write_file("all/.Trash/old.txt", "not a branch")
    expected = """
      # The usual folder layout. <YYYY> stands for each year, and <MM> or the like for each month.
      # Delete a folder's line if nothing should be moved to it or below it.

      share 60  # a folder needs 3 of 4 branches

      folder "Finance"                       # 4 branches
      folder "Finance/Invoices"              # 4 branches
      folder "Finance/Invoices/<YYYY>"       # 4 branches
      folder "Finance/Invoices/<YYYY>/<MM>"  # 4 branches
      folder "Finance/Payroll"               # 4 branches
      folder "Marketing"                     # 4 branches
      folder "Marketing/Photos"              # 4 branches
      folder "Staff"                         # 4 branches
      folder "Staff/Contracts"               # 4 branches
      folder "Staff/Rotas"                   # 3 branches

      # These are common, but have too few branches behind them.
      # folder "Raffle"  # 2 branches

      """
    expect run_command("learn all") == CommandResult { stdout: expected }
    expect run_command("learn all --share 76").stdout.contains(`# folder "Staff/Rotas"`)
  })
}

test "learn refuses a minority share, and branches that it can't read" with scenarios {
  with_york(usual, () => {
    expect run_command("learn all --share {each(50, 101)}").exit_code == 2
    expect run_command("learn nowhere") == refused("nowhere: no such file or folder")
    expect run_command("learn all/York/Staff/Rotas")
      == refused("all/York/Staff/Rotas: it holds no branch folders")

    main_host().edit_disk(disk => disk.denied.push("all/York/Staff"))
    expect run_command("learn all") == refused("all/York: access is denied")
  })
}

fn learn_and_plan() -> CommandResult {
  write_file("template.txt", run_command("learn all").stdout)
  run_command("plan all template.txt plans")
}

// A branch with a renamed folder, a second copy of another, an odd month and two local folders.
fn stray() -> List<Text> {
  renamed([("Finance", "Money"), ("2023/04", "2023/April")]) + [
    "Marketing/Party/IMG_7.jpg",
    "Raffle/tickets.txt",
    "Staff/Our rotas/rota-week-1.csv",
    "Staff/Our rotas/rota-week-2.csv",
  ]
}

test "plan writes a plan for each branch" with scenarios {
  with_york(stray(), () => {
    summary = """
      Bath   0 to move  0 staying
      Hull   0 to move  0 staying
      Leeds  0 to move  0 staying
      York   3 to move  2 staying

      """
    expected = """
      # Nothing is moved until "approved no" is changed to "approved yes". Delete or correct any line.
      # Each move names a folder as it is now, and takes along all in it that has no move of its own.

      branch "York"
      approved no

      # Moves 5 files: different name, usual position, contents 100% alike
      move "Money" -> "Finance"

      # MERGES 2 files, numbering 1 name that clashes: nearly the same name, usual position, contents 100% alike
      move "Staff/Our rotas" -> "Staff/Rotas"

      # Delete these if you reject the match for "Money" (different name, usual position, contents 100% alike).
      move "Money/Invoices/2023/April" -> "Finance/Invoices/2023/04"  # 1 file

      # "Marketing/Party" stays: another folder has as good a claim to that place (different name, usual position, contents 100% alike)
      # move "Marketing/Party" -> "Marketing/Photos"

      # "Raffle" stays: no convincing match

      """
    expect learn_and_plan() == CommandResult { stdout: summary }
    expect read_file("plans/York.txt") == expected
    expect (read_file("plans/Bath.txt") else "").ends_with("no\n\n# There's nothing to move.\n")
  })
}

test "plan replaces no plan, and writes nothing among the branches" with scenarios {
  with_york(stray(), () => {
    write_file("plans/York.txt", "reviewed")
    expect learn_and_plan() == refused("plans: it isn't empty")
    expect read_file("plans/York.txt") == "reviewed"

    place = each("all", "all/plans", "all/York/plans")
    expect run_command("plan all template.txt {place}")
      == refused("{place}: the plans can't go among the branches")
  })
}

test "plan refuses a template folder that the branches aren't behind" with scenarios {
  with_york(stray(), () => {
    write_file("template.txt", "share 60\nfolder \"Raffle\"\n")
    expect run_command("plan all template.txt plans")
      == refused(`template.txt:2: "Raffle" doesn't have 60% of the branches behind it`)
  })
}

test "plan follows the template's review and its share" with scenarios {
  with_york(renamed([("Rotas", "Rota"), ("Photos", "Photo")]), () => {
    template = run_command("learn all").stdout
    write_file("template.txt", template.replace(`folder "Staff/Rotas"`, ""))
    expect run_command("plan all template.txt plans").exit_code == 0
    expect (read_file("plans/York.txt") else "").lines().filter(line => line.starts_with("move"))
      == [`move "Marketing/Photo" -> "Marketing/Photos"`]

    write_file("template.txt", "share 76\nfolder \"Staff/Rotas\"\n")
    expect run_command("plan all template.txt again")
      == refused(`template.txt:2: "Staff/Rotas" doesn't have 76% of the branches behind it`)

    write_file("template.txt", `folder "Staff"`)
    expect run_command("plan all template.txt again")
      == refused("template.txt: it has no share line")
  })
}

// Plans for these branches and for others that each have the files in `model`, with a template that
// lists `folders`. Returns the moves in their plans, and what's said to stay.
fn planned(model: [Text], folders: [Text], strays: [(Text, List<Text>)]) -> List<Text> {
  for name in ["Bath", "Hull", "Kent"] { add_branch(name, model) }
  for (name, paths) in strays { add_branch(name, paths) }
  write_file("template.txt", "share 60\n" + folders.map(path => "folder \"{path}\"\n").join(""))
  expect run_command("plan all template.txt plans").exit_code == 0

  var found = List<Text>()
  for (name, _) in strays {
    text = read_file("plans/{name}.txt") else panic("{name} has no plan")
    for line in text.lines() {
      if line.starts_with("move ") { found.push("{name}: {line.cut_text("  #").0}") }
      if line.starts_with("# move ") { found.push("{name}: {line}") }
      if line.cut_text(" stays: ") is (folder, some(_)) { found.push("{name}: {folder} stays") }
    }
  }

  found
}

const salon: List<Text> = ["Clients/card amy.docx", "Marketing/Photos/IMG_1.jpg"]
const salon_folders: List<Text> = ["Clients", "Marketing", "Marketing/Photos"]

test "photos stay in a client's folder, and in a party's" with scenarios {
  scenarios.run(main, autostart: false, () => {
    lines = planned(salon, salon_folders, [
      ("Leeds", ["Clients/card bo.docx", "Xmas party/Photos/IMG_2.jpg", "Xmas party/menu.pdf"]),
      ("York", ["Clients/card bo.docx", "Clients/Amy/Photos/IMG_2.jpg"]),
    ])

    expect lines.filter(line => not line.contains("# move"))
      == [`Leeds: # "Xmas party" stays`, `York: # "Clients/Amy" stays`]
  })
}

test "folders leave a mere wrapper, but not a local folder in it" with scenarios {
  scenarios.run(main, autostart: false, () => {
    lines = planned(salon, salon_folders, [
      ("Leeds", ["Admin/Clients/card bo.docx", "Admin/Amy/Photos/IMG_2.jpg"]),
      (
        "York",
        ["Admin/desktop.ini", "Admin/Clients/card bo.docx", "Admin/Marketing/Photos/IMG_2.jpg"],
      ),
    ])

    expect lines.filter(line => not line.contains("# move")) == [
      `Leeds: move "Admin/Clients" -> "Clients"`,
      `Leeds: # "Admin" stays`,
      `York: move "Admin/Clients" -> "Clients"`,
      `York: move "Admin/Marketing" -> "Marketing"`,
      `York: # "Admin" stays`,
    ]
  })
}

test "a financial year isn't filed as a calendar year" with scenarios {
  scenarios.run(main, autostart: false, () => {
    lines = planned(
      ["Invoices/2026/03/invoice 1.pdf", "Invoices/2026/11/invoice 2.pdf"],
      ["Invoices", "Invoices/<YYYY>", "Invoices/<YYYY>/<MM>"],
      [
        ("Leeds", ["Tax year 2026/Invoices/invoice 3.pdf"]),
        (
          "York",
          [
            "Invoices/FY2026/Nov/invoice 3.pdf",
            "Invoices/FY2026/Mar/invoice 4.pdf",
            "Invoices/2024/March/invoice 5.pdf",
          ],
        ),
      ],
    )

    expect lines == [
      `Leeds: # "Tax year 2026" stays`,
      `York: move "Invoices/2024/March" -> "Invoices/2024/03"`,
      `York: # "Invoices/FY2026" stays`,
    ]
  })
}

test "a financial year isn't learned as a year level" with scenarios {
  scenarios.run(main, autostart: false, () => {
    add_branch("Bath", ["Invoices/FY2026/invoice 1.pdf"])
    add_branch("Hull", ["Invoices/FY2026/invoice 2.pdf"])
    add_branch("York", ["Invoices/2026/invoice 3.pdf"])
    expect run_command("learn all").stdout.ends_with("""
      share 60  # a folder needs 2 of 3 branches

      folder "Invoices"         # 3 branches
      folder "Invoices/FY2026"  # 2 branches

      """)
  })
}

test "merging old or new clients with the others is only suggested" with scenarios {
  scenarios.run(main, autostart: false, () => {
    files: List<Text> = [
      "Clients/card bo.docx",
      "Old clients/card cy.docx",
      "New clients/card dee.docx",
      "Clients - Copy/card eli.docx",
    ]

    expect planned(salon, salon_folders, [("York", files)]) == [
      `York: move "Clients - Copy" -> "Clients"`,
      `York: # "New clients" stays`,
      `York: # move "New clients" -> "Clients"`,
      `York: # "Old clients" stays`,
      `York: # move "Old clients" -> "Clients"`,
    ]
  })
}

test "a parent's move doesn't merge the folders that head office struck out" with scenarios {
  scenarios.run(main, autostart: false, () => {
    model: List<Text> = ["Finance/Payroll/payslip 1.pdf", "Finance/Invoices/invoice 1.pdf"]
    lines = planned(
      model,
      ["Finance", "Finance/Invoices"],
      [
        ("Leeds", ["Finance/Invoices/invoice 2.pdf", "Finanse/Payroll/payslip 2.pdf"]),
        ("York", model + ["Finanse/Payroll/payslip 2.pdf"]),
      ],
    )

    expect lines == [`Leeds: move "Finanse" -> "Finance"`, `York: # "Finanse" stays`]
  })
}

test "Windows' own files don't make folders alike, or unlike" with scenarios {
  scenarios.run(main, autostart: false, () => {
    lines = planned(
      ["Clients/card amy.docx", "Complaints/desktop.ini"],
      ["Clients", "Complaints"],
      [
        ("Leeds", ["Clients/card bo.docx", "Complaint/THUMBS.DB"]),
        ("York", ["Clients/card bo.docx", "Lease/desktop.ini"]),
      ],
    )

    expect lines == [`Leeds: move "Complaint" -> "Complaints"`, `York: # "Lease" stays`]
  })
}

// Runs a test on three branches that file by year and month, and Ryde and York with these files.
fn with_invoices(ryde: [Text], york: [Text], scene: fn()) {
  scenarios.run(main, autostart: false, () => {
    for name in ["Bath", "Hull", "Leek"] { add_branch(name, ["Invoices/2026/03/invoice 1.pdf"]) }
    add_branch("Ryde", ryde)
    add_branch("York", york)
    write_file(
      "t.txt",
      """
        share 60
        folder "Invoices"
        folder "Invoices/<YYYY>"
        folder "Invoices/<YYYY>/<MM>"
        """,
    )
    scene()
  })
}

fn invoices_for(months: [Str]) -> List<Text> {
  List.filled_by(months.size, at => "Invoices/{months[at]}/invoice {at + 2}.pdf")
}

test "plan files the months that have short years" with scenarios {
  ryde = invoices_for(["Sep 99", "Oct 99", "Nov 99", "Dec 99"])
  with_invoices(ryde, invoices_for(["Oct 25", "Nov 25", "Dec 25", "Jan 26", "Feb 26"]), () => {
    expect run_command("plan all t.txt plans")
      == summary("4 to move  0 staying", "5 to move  0 staying")
    expect (read_file("plans/Ryde.txt") else "").contains(`"Invoices/Dec 99" -> "Invoices/1999/12"`)
    expect (read_file("plans/York.txt") else "").contains(`"Invoices/Nov 25" -> "Invoices/2025/11"`)
  })
}

test "strays leaves out the months that have short years" with scenarios {
  ryde = invoices_for(["Sept '25", "Oct '25", "Nov '25", "Dec '25"])
  york = invoices_for(["JAN-25", "FEB-25", "MAR-25", "April25", "May25", "June25"])
  with_invoices(ryde, york + ["Raffle/tickets.xlsx"], () => {
    expect run_command("strays all t.txt")
      == CommandResult { stdout: "\"Raffle\" in 1 branch: 1 staying\n" }
  })
}

test "short years are learned, and other months are filed that way" with scenarios {
  scenarios.run(main, autostart: false, () => {
    for name in ["Bath", "Hull", "Leek"] {
      add_branch(name, invoices_for(["Jan 25", "Feb 25", "Mar 25", "Apr 25"]))
    }

    add_branch("York", invoices_for(["2025/01", "2025/02", "2025/03", "2025/04"]))
    template = """
      # The usual folder layout. <YYYY> stands for each year, and <MM> or the like for each month.
      # Delete a folder's line if nothing should be moved to it or below it.

      share 60  # a folder needs 3 of 4 branches

      folder "Invoices"             # 4 branches
      folder "Invoices/<Mon> <YY>"  # 3 branches

      """
    expected = """
      Bath  0 to move  0 staying
      Hull  0 to move  0 staying
      Leek  0 to move  0 staying
      York  4 to move  0 staying

      """
    expect run_command("learn all") == CommandResult { stdout: template }
    expect learn_and_plan() == CommandResult { stdout: expected }
    expect (read_file("plans/York.txt") else "").contains(`"Invoices/2025/01" -> "Invoices/Jan 25"`)
  })
}

test "months with short years follow the line for the folder that they're in" with scenarios {
  months = ["Jan 25", "Feb 25", "Mar 25", "Apr 25"]
  ryde: List<Text> = months.map(month => "Refit/{month}/quote.docx")
  with_invoices(ryde, months.map(month => "Bills/{month}/wella.tif"), () => {
    write_file("names.txt", "name \"Bills\" means \"Invoices\"\nname \"Refit\" is local\n")
    expect run_command(plan_with_names) == summary("0 to move  1 staying", "5 to move  0 staying")
  })
}

test "a line for a month's folder is refused, and not ignored" with scenarios {
  march = each("Mar 25", "MAR25", "Mar+25", "2026/Mar-25")
  with_invoices(
    [],
    invoices_for([march, march.replace("Mar", "Apr").replace("MAR", "APR")]),
    () => {
      write_file("names.txt", `name "Mar 25" ` + each("is local", `means "Invoices"`))
      expect run_command(each(plan_with_names, "strays all t.txt --names names.txt"))
        == refused(`names.txt:1: "Mar 25" has a year, but a line is about a name without its date`)
    },
  )
}

test "where no month's folder has its name, such a line covers a day" with scenarios {
  with_invoices(
    invoices_for(["Apr 25", "May 25"]),
    invoices_for([each("Mar 25 2026", "Mar 25")]),
    () => {
      expect run_command("strays all t.txt").stdout == "\"Mar 25\" in 1 branch: 1 staying\n"
      write_file("names.txt", `name "Mar 25" is local`)
      expect run_command("strays all t.txt --names names.txt") == CommandResult {}
    },
  )
}

test "two digits aren't a year in any other name" with scenarios {
  york: List<Text> =
    ["Takings Mar 25", "25 Mar", "03-25", "25"].map(name => "Invoices/{name}/note.txt")
  with_invoices([], york, () => {
    expected = """
      "03-25" in 1 branch: 1 staying
      "25" in 1 branch: 1 staying
      "25 Mar" in 1 branch: 1 staying
      "Takings Mar 25" in 1 branch: 1 staying

      """
    expect run_command("strays all t.txt") == CommandResult { stdout: expected }
  })
}

// Plans for Ryde and York with these folders in `top`, where "<YYYY>/<MM>" is usual there.
fn planned_by_month(top: Str, file: Str, ryde: [Text], york: [Text]) -> List<Text> {
  planned(
    ["{top}/2025/05/{file}", "{top}/2025/06/{file}"],
    [top, "{top}/<YYYY>", "{top}/<YYYY>/<MM>"],
    [("Ryde", ryde.map(path => "{path}/{file}")), ("York", york.map(path => "{path}/{file}"))],
  )
}

fn takings_in(paths: [Str]) -> List<Text> { paths.map(path => "Takings/{path}") }

test "weeks and days aren't filed as years" with scenarios {
  scenarios.run(main, autostart: false, () => {
    days = takings_in(["2026/03/Mar 24", "2026/03/Mar 25", "2026/03/Mar 26"])
    weeks = takings_in(["Apr 07", "Mar 03", "Mar 10", "Mar 17", "Mar 24", "Mar 31"])
    expect planned_by_month("Takings", "till.csv", days, weeks)
      == days.map(day => "Ryde: # \"{day}\" stays") + weeks.map(week => "York: # \"{week}\" stays")
  })
}

test "two digits up to 31 are years among more months than numbers, and not alone" with scenarios {
  scenarios.run(main, autostart: false, () => {
    months = takings_in(["Nov 24", "Dec 24", "Jan 25", "Nov 25"])
    expect planned_by_month("Takings", "till.csv", ["Takings/June 14"], months) == [
      `Ryde: # "Takings/June 14" stays`,
      `York: move "Takings/Dec 24" -> "Takings/2024/12"`,
      `York: move "Takings/Jan 25" -> "Takings/2025/01"`,
      `York: move "Takings/Nov 24" -> "Takings/2024/11"`,
      `York: move "Takings/Nov 25" -> "Takings/2025/11"`,
    ]
  })
}

test "a neighbor with one digit counts, and 99 is a year by itself" with scenarios {
  scenarios.run(main, autostart: false, () => {
    days = takings_in(["Apr 10", "Apr 9", "Mar 10", "Mar 9"])
    lines = planned_by_month("Takings", "till.csv", ["Takings/Dec 99"], days)
    expect lines[0] == `Ryde: move "Takings/Dec 99" -> "Takings/1999/12"`
    expect lines[1..] == days.map(day => "York: # \"{day}\" stays")
  })
}

test "a month's copy that holds a year's folder stays whole" with scenarios {
  scenarios.run(main, autostart: false, () => {
    york: List<Text> = [
      "Payroll/2025/03",
      "Payroll copy March 2025/2025/01",
      "Payroll copy March 2025/2025/02",
    ]
    expect planned_by_month("Payroll", "payslip.pdf", ["Backup March 2025/Payroll/2025/01"], york)
        .filter(line => not line.contains("# move"))
      == [`Ryde: # "Backup March 2025" stays`, `York: # "Payroll copy March 2025" stays`]
  })
}

test "a month's name isn't a date if a folder in it names another month" with scenarios {
  scenarios.run(main, autostart: false, () => {
    ryde: List<Text> = ["Payroll March 2025/Jan 25", "Payroll February 2025"]
    expect planned_by_month("Payroll", "payslip.pdf", ryde, ["Payroll/2025/03"]) == [
      `Ryde: move "Payroll February 2025" -> "Payroll/2025/02"`,
      `Ryde: # "Payroll March 2025" stays`,
    ]
  })
}

test "a range of years isn't filed under one of them" with scenarios {
  scenarios.run(main, autostart: false, () => {
    york: List<Text> = [
      "Payroll/2022-",
      "Payroll 2010s",
      "Payroll 2018 and before",
      "Payroll 2019 to date",
      "Payroll 2020 - present",
      "Payroll post 2021",
    ]

    lines = planned_by_month("Payroll", "payslip.pdf", ["Payroll 2020"], york)
    expect lines[0] == `Ryde: move "Payroll 2020" -> "Payroll/2020"`
    expect lines[1..] == york.map(range => "York: # \"{range}\" stays")
  })
}

const payslip = "Payroll/Payroll documents/2025/payslip.pdf"

fn add_chain_with_like_named_subfolders() {
  for name in ["Bath", "Hull", "Leek"] {
    add_branch(name, ["Clients/Client files/Consent forms/consent.pdf", payslip])
  }

  add_branch("York", ["Consent forms/consent.pdf", payslip, "Payroll 2024/payslip.pdf"])
}

test "a subfolder that's named like its parent adds nothing to the template" with scenarios {
  scenarios.run(main, autostart: false, () => {
    add_chain_with_like_named_subfolders()
    expect run_command("learn all").stdout.lines()[3..] == [
      "share 60  # a folder needs 3 of 4 branches",
      "",
      `folder "Clients"                             # 3 branches`,
      `folder "Clients/Client files"                # 3 branches`,
      `folder "Clients/Client files/Consent forms"  # 3 branches`,
      `folder "Payroll"                             # 4 branches`,
      `folder "Payroll/Payroll documents"           # 4 branches`,
      `folder "Payroll/Payroll documents/<YYYY>"    # 4 branches`,
    ]
  })
}

test "strays only go to the folders that the other branches have" with scenarios {
  scenarios.run(main, autostart: false, () => {
    add_chain_with_like_named_subfolders()
    expect learn_and_plan().exit_code == 0
    plan = read_file("plans/York.txt") else ""
    expect plan.contains("\nmove \"Consent forms\" -> \"Clients/Client files/Consent forms\"")
    expect plan.contains(`# "Payroll 2024" stays`)
  })
}

const signed: List<Text> = [
  "Consent/16+/form.docx",
  "Consent/<16/form.docx",
  "Patch tests/+ve/test.pdf",
  "Patch tests/-ve/test.pdf",
]

test "folders that only a sign tells apart are both in the template, and stay" with scenarios {
  scenarios.run(main, autostart: false, () => {
    folders: List<Text> = [
      "Consent", "Consent/16+", "Consent/<16", "Patch tests", "Patch tests/+ve", "Patch tests/-ve",
    ]
    expect planned(signed, folders, [("York", signed)]).is_empty()
  })
}

test "a folder with another sign is a stray, and only a line merges it" with scenarios {
  scenarios.run(main, autostart: false, () => {
    model: List<Text> = ["Cash ups/till.csv", "Consent/16+/form.docx", "Patch tests/+ve/test.pdf"]
    for name in ["Bath", "Hull", "Leek"] { add_branch(name, model) }
    add_branch("York", signed.filter(file => not file.contains("+ve")) + ["Cash-ups/till.csv"])
    write_file("t.txt", run_command("learn all").stdout)
    expect run_command("strays all t.txt").stdout
      == "\"-ve\" in 1 branch: 1 staying\n\"<16\" in 1 branch: 1 staying\n"

    write_file(
      "names.txt",
      """
        name "-ve" is local
        name "+ve" means "Cash ups"
        name "16" is local
        name "<16" means "Consent/16+"
        """,
    )

    expect run_command(plan_with_names).exit_code == 0
    text = read_file("plans/York.txt") else ""
    expect text.contains(`"Patch tests/-ve" stays: line 1 of the names file calls it local`)
    expect text.contains("line 4 of the names file\nmove \"Consent/<16\" -> \"Consent/16+\"")
  })
}

// Runs a test on three branches that never strayed, and Ryde and York with these files.
fn with_names(ryde: [Text], york: [Text], names: Str, scene: fn()) {
  model: List<Text> = [
    "Finance/Invoices/2026/03/invoice 1.pdf",
    "Finance/Payroll/payslip 1.pdf",
    "Marketing/Photos/IMG_1.jpg",
  ]

  scenarios.run(main, autostart: false, () => {
    for name in ["Bath", "Hull", "Leek"] { add_branch(name, model) }
    add_branch("Ryde", ryde)
    add_branch("York", york)
    write_file("t.txt", run_command("learn all").stdout)
    write_file("names.txt", names)
    scene()
  })
}

const plan_with_names = "plan all t.txt plans --names names.txt"

fn summary(ryde: Str, york: Str) -> CommandResult {
  in_line = ["Bath", "Hull", "Leek"].map(name => "{name}  0 to move  0 staying\n").join("")
  CommandResult { stdout: "{in_line}Ryde  {ryde}\nYork  {york}\n" }
}

test "plan sends folders where the names file says, once that's approved" with scenarios {
  york: List<Text> = [
    "Finance/Invoices/2026/03/invoice 2.pdf",
    "Finance/BILLS/2026/March/wella.tif",
    "Bills 2025/sally.tif",
    "Finance/Old bills/gas.txt",
  ]

  names = """
    # Agreed for the whole chain
    name "Bills" means "Finance/Invoices"

    name "Money" means "Finance"  # mostly in the south
    """
  with_names(["Money/Bills/2026/April/wella.tif"], york, names, () => {
    expect run_command(plan_with_names) == summary("3 to move  0 staying", "3 to move  1 staying")
    apply_both = "apply all plans/Ryde.txt plans/York.txt"
    expect run_command(apply_both).exit_code == 0 and changes().is_empty()

    for path in ["plans/Ryde.txt", "plans/York.txt"] {
      text = read_file(path) else panic("there's no {path}")
      write_file(path, text.replace("\napproved no", "\napproved yes"))
    }

    expect run_command(apply_both).exit_code == 0
    expect changes() == [
      "Ryde/Money/Bills/2026/April/wella.tif -> Ryde/Finance/Invoices/2026/04/wella.tif",
      "York/Bills 2025/sally.tif -> York/Finance/Invoices/2025/sally.tif",
      "York/Finance/BILLS/2026/March/wella.tif -> York/Finance/Invoices/2026/03/wella.tif",
    ]
  })
}

test "plan leaves the folders that the names file calls local" with scenarios {
  york: List<Text> = ["Finance/Payroll/payslip 3.pdf", "C.C.T.V/IMG_2.jpg"]
  names = "name \"CCTV\" is local\nname \"Refit\" is local\n"
  with_names(["Refit/Payroll/payslip 2.pdf"], york, names, () => {
    expect run_command(plan_with_names) == summary("0 to move  1 staying", "0 to move  1 staying")
    expect (read_file("plans/Ryde.txt") else "").ends_with(
      "# \"Refit\" stays: line 2 of the names file calls it local\n"
    )
  })
}

test "a local line takes a rival away, and a means line adds one" with scenarios {
  ryde: List<Text> = ["Marketing/Snaps/IMG_3.jpg", "CCTV/IMG_2.jpg"]
  york: List<Text> = ["Marketing/Pics/poster.png", "Xmas party/IMG_4.jpg"]
  names = "name \"CCTV\" is local\nname \"Pics\" means \"Marketing/Photos\"\n"
  with_names(ryde, york, names, () => {
    expect run_command(plan_with_names) == summary("1 to move  1 staying", "1 to move  1 staying")
  })
}

test "a line doesn't reach another path, a struck-out folder or the template's own" with scenarios {
  ryde: List<Text> = ["Marketing/Bills/wella.tif", "Raffle/tickets.xlsx", "Raffle/Bills/prizes.txt"]
  york: List<Text> = ["Finance/Wages/hours.csv", "Marketing/Photos/IMG_2.jpg", "Photos/IMG_3.jpg"]
  names = """
    name "Bills" means "Finance/Invoices"
    name "Wages" means "Finance/Payroll"
    name "Photos" is local
    """
  with_names(ryde, york, names, () => {
    write_file("t.txt", (read_file("t.txt") else "").replace(`folder "Finance/Payroll"`, ""))
    expect run_command(plan_with_names) == summary("0 to move  2 staying", "0 to move  1 staying")
  })
}

test "the names file never changes the template" with scenarios {
  with_york(usual, () => {
    // Payroll only has the share with the two branches where Money is matched to Finance.
    for name in ["Kent", "Ryde"] { add_branch(name, renamed([("Finance", "Money")])) }
    add_branch("Looe", renamed([("Finance/Payroll", "Staff/Contracts")]))
    add_branch("Mold", renamed([("Finance/Payroll", "Staff/Contracts")]))
    write_file("t.txt", run_command("learn all").stdout)
    add_branch("York", ["Finance/Wages/hours.csv"])
    write_file("names.txt", "name \"Money\" is local\nname \"Wages\" means \"Finance/Payroll\"")
    expect run_command(plan_with_names).stdout.ends_with("York   1 to move  0 staying\n")
  })
}

test "a mistake in the names file is refused before anything is written" with scenarios {
  (names, message) = each(
    (
      "name \"Bills\" means \"Finance/Invoices\"\nname \"Tombola\" means \"Raffle\"\n",
      `names.txt:2: "Raffle" isn't a template folder, as learn lists them`,
    ),
    (
      "name \"Cash ups\" is local\n# From the second meeting\nname \"CASH-UPS\" means \"Finance/Invoices\"\n",
      `names.txt:3: "CASH-UPS" was already decided on line 1`,
    ),
  )

  with_names([], ["Finance/Bills/wella.tif", "Raffle/tickets.xlsx"], names, () => {
    expect run_command(plan_with_names) == refused(message)
    expect run_command("plan all t.txt plans --names other.txt")
      == refused("other.txt: no such file or folder")
    expect not main_host().edit_disk(disk => disk.is_folder("plans"))
  })
}

test "strays counts the names that no line covers, and changes nothing" with scenarios {
  ryde: List<Text> = [
    "Finance/Bills 2025/invoice 2.pdf",
    "Finance/Bills 2026/invoice 3.pdf",
    "Raffle/tickets.xlsx",
    "Raffle/Prizes/list.txt",
    "CCTV/door.mp4",
  ]

  york: List<Text> = [
    "Finance/Invoices/2026/March/invoice 4.pdf",
    "Marketing/BILLS/wella.tif",
    "CCTV/IMG_2.jpg",
    "Finance/Payroll 2025/payslip 2.pdf",
    "Lease/lease.docx",
  ]

  names = """
    name "bills" means "Finance/Invoices"
    name "CCTV" is local
    name "Raffle" is local
    """
  with_names(ryde, york, names, () => {
    before = main_host().edit_disk(disk => disk.files)
    undecided = """
      "Bills" in 2 branches: 1 to "Finance/Invoices", 1 staying
      "CCTV" in 2 branches: 1 to "Marketing/Photos", 1 staying
      "Lease" in 1 branch: 1 staying
      "Raffle" in 1 branch: 1 staying

      """
    left = """
      "BILLS" in 1 branch: 1 staying
      "Lease" in 1 branch: 1 staying

      """
    expect run_command("strays all t.txt") == CommandResult { stdout: undecided }
    expect run_command("strays all t.txt --names names.txt") == CommandResult { stdout: left }
    expect main_host().edit_disk(disk => disk.files) == before
  })
}

test "strays warns of a guess that only moves a folder's subfolders" with scenarios {
  scenarios.run(main, autostart: false, () => {
    for name in ["Bath", "Hull", "Leek"] {
      add_branch(name, ["2025/Invoices/invoice 1.pdf", "2025/Photos/IMG_1.jpg"])
    }

    add_branch("Ryde", ["2025/Photos/IMG_3.jpg", "CCTV/door.mp4"])
    add_branch("York", ["2025/Invoices/invoice 2.pdf", "CCTV/2025/IMG_2.jpg"])
    write_file("t.txt", run_command("learn all").stdout)
    expect run_command("strays all t.txt")
      == CommandResult { stdout: "\"CCTV\" in 2 branches: 1 to \"<YYYY>/Photos\", 1 staying\n" }

    write_file("names.txt", `name "CCTV" ` + each("is local", `means "<YYYY>/Photos"`))
    expect run_command("strays all t.txt --names names.txt") == CommandResult {}
  })
}

test "strays refuses the inputs that plan does" with scenarios {
  with_names([], ["Raffle/tickets.xlsx"], `name "Raffle 2025" is local`, () => {
    write_file("added.txt", "share 60\nfolder \"Raffle\"\n")
    inputs = each(
      "nowhere t.txt",
      "all/York/Raffle t.txt",
      "all added.txt",
      "all names.txt",
      "all t.txt --names names.txt",
      "all t.txt --names other.txt",
    )

    refusal = run_command("plan {inputs} plans")
    expect refusal.exit_code == 1 and run_command("strays {inputs}") == refusal
  })
}

// Returns each file of each branch, with the path that it started at.
fn all_files() -> Map<Text, Text> {
  main_host().edit_disk(disk => {
    var files = Map<Text, Text>()
    for path, bytes in disk.files {
      if path.strip_prefix("all/") is some(inner) { files[inner] = bytes.utf8_lossy() }
    }

    files
  })
}

// Returns where each file that has moved came from, and where it is.
fn changes() -> List<Text> {
  all_files()
    .filter((path, origin) => path != origin)
    .map((path, origin) => "{origin} -> {path}")
    .sorted()
}

fn approve_york() {
  _ = learn_and_plan()
  text = read_file("plans/York.txt") else panic("York has no plan")
  write_file("plans/York.txt", text.replace("\napproved no", "\napproved yes"))
}

fn write_plan(moves: Str) {
  write_file("plan.txt", "branch \"York\"\napproved yes\n{moves}")
}

test "apply carries out an approved plan, and a second run changes nothing" with scenarios {
  with_york(stray(), () => {
    before = all_files()
    approve_york()
    printed = """
      "Bath": skipped, since its plan isn't approved
      "York": moved 3 folders, and it still has 14 files
        "Staff/Our rotas/rota-week-1.csv" is now "Staff/Rotas/rota-week-1 (2).csv"

      """
    expect run_command("apply all plans/Bath.txt plans/York.txt")
      == CommandResult { stdout: printed }
    expect all_files().size == before.size
    expect changes() == [
      "York/Money/Invoices/2023/03/invoice-101.pdf -> York/Finance/Invoices/2023/03/invoice-101.pdf",
      "York/Money/Invoices/2023/April/invoice-102.pdf -> York/Finance/Invoices/2023/04/invoice-102.pdf",
      "York/Money/Invoices/2024/03/invoice-103.pdf -> York/Finance/Invoices/2024/03/invoice-103.pdf",
      "York/Money/Payroll/payslip-ann.xlsx -> York/Finance/Payroll/payslip-ann.xlsx",
      "York/Money/Payroll/payslip-bob.xlsx -> York/Finance/Payroll/payslip-bob.xlsx",
      "York/Staff/Our rotas/rota-week-1.csv -> York/Staff/Rotas/rota-week-1 (2).csv",
      "York/Staff/Our rotas/rota-week-2.csv -> York/Staff/Rotas/rota-week-2.csv",
    ]

    after = all_files()
    expect run_command("apply all plans/York.txt").stdout.contains(`"Money" had already gone`)
    expect all_files() == after
    expect run_command("plan all template.txt again").stdout.contains("York   0 to move  2 staying")
  })
}

test "nothing moves without approval" with scenarios {
  with_york(stray(), () => {
    before = all_files()
    _ = learn_and_plan()
    expect run_command("apply all plans/York.txt")
      == CommandResult { stdout: "\"York\": skipped, since its plan isn't approved\n" }
    expect all_files() == before
  })
}

test "an approval or a move in a comment counts for nothing" with scenarios {
  with_york(["a/f", "b/f"], () => {
    write_file(
      "plan.txt",
      "branch \"York\"\n# approved yes\napproved no # yes\nmove \"a\" -> \"x\"",
    )
    expect run_command("apply all plan.txt").exit_code == 0 and changes().is_empty()

    write_plan("move \"a\" -> \"x\"\n# move \"b\" -> \"y\"")
    expect run_command("apply all plan.txt").exit_code == 0
    expect changes() == ["York/a/f -> York/x/f"]
  })
}

test "nothing moves if any plan is damaged" with scenarios {
  with_york(stray(), () => {
    approve_york()
    write_plan(`move "Raffle" -> "../Hull/Raffle"`)
    expect run_command("apply all plans/York.txt plan.txt")
      == refused(`plan.txt:3: "../Hull/Raffle" isn't a path inside the branch`)
    expect changes().is_empty()
  })
}

test "a plan that's out of date is refused, and the other plans go ahead" with scenarios {
  with_york(stray(), () => {
    write_plan("move \"Raffle\" -> \"Fun\"\nmove \"Cash\" -> \"Finance\"")
    write_file("hull.txt", "branch \"Hull\"\napproved yes\nmove \"Staff/Rotas\" -> \"Rotas\"")
    result = run_command("apply all plan.txt hull.txt")
    expect result.exit_code == 1
    expect result.stderr
      == `mender: "York": nothing was moved, because of "Cash": there's no such folder`
        + "\nmender: 1 plan failed\n"
    expect changes() == ["Hull/Staff/Rotas/rota-week-1.csv -> Hull/Rotas/rota-week-1.csv"]
  })
}

test "a merge keeps both of whatever clashes" with scenarios {
  with_york(
    ["a/f", "a/f (2)", "a/m/g", "a/n/g", "a/.git/x", "b/f", "b/m/h", "b/n", "b/.git/y"],
    () => {
      write_plan(`move "a" -> "b"`)
      expect run_command("apply all plan.txt").exit_code == 0
      expect changes() == [
        "York/a/.git/x -> York/b/.git (2)/x",
        "York/a/f (2) -> York/b/f (2)",
        "York/a/f -> York/b/f (3)",
        "York/a/m/g -> York/b/m/g",
        "York/a/n/g -> York/b/n (2)/g",
      ]
    },
  )
}

test "Windows' own files are counted, moved and kept like any others" with scenarios {
  with_york(["Clients/desktop.ini", "Client/desktop.ini", "Client/Thumbs.db"], () => {
    write_plan(`move "Client" -> "Clients"`)
    printed = """
      "York": moved 1 folder, and it still has 3 files
        "Client/desktop.ini" is now "Clients/desktop (2).ini"

      """
    expect run_command("apply all plan.txt") == CommandResult { stdout: printed }
    expect all_files().has("York/Clients/Thumbs.db")
  })
}

test "a numbered file is reported where it ends up" with scenarios {
  with_york(["Money/Invoices/f", "Money/Old invoices/f"], () => {
    write_plan("move \"Money\" -> \"Finance\"\nmove \"Money/Old invoices\" -> \"Finance/Invoices\"")
    expect run_command("apply all plan.txt").stdout.lines()[1]
      == `  "Money/Old invoices/f" is now "Finance/Invoices/f (2)"`
  })
}

test "a folder is only removed if it's still empty" with scenarios {
  with_york(renamed([("2023/03", "March/2023"), ("2023/04", "April/2023")]), () => {
    approve_york()
    add_branch("York", ["Finance/Invoices/April/new.pdf"])
    expect run_command("apply all plans/York.txt").exit_code == 0
    expect changes().size == 2 and all_files().has("York/Finance/Invoices/April/new.pdf")
    expect not main_host().edit_disk(disk => disk.is_folder("all/York/Finance/Invoices/March"))
  })
}

test "remove-if-empty never removes a file, or a folder that holds one" with scenarios {
  with_york(["a/f"], () => {
    before = all_files()
    write_plan("remove-if-empty \"{each("a", "a/f")}\"")
    expect run_command("apply all plan.txt").exit_code == 0 and all_files() == before
  })
}

test "a disk that ignores case doesn't merge a folder with itself" with scenarios {
  with_york(renamed([("Rotas", "ROTAS")]), () => {
    main_host().edit_disk(disk => { disk.ignores_case = true })
    approve_york()
    expect run_command("apply all plans/York.txt").exit_code == 0
    expect changes() == ["York/Staff/ROTAS/rota-week-1.csv -> York/Staff/Rotas/rota-week-1.csv"]
  })
}

// Each file is there once, in the branch that it started in.
fn expect_same_files_as(before: Map<Text, Text>) {
  now = all_files()
  expect now.values().sorted() == before.values().sorted()
  expect now.all((path, origin) => path.cut('/').0 == origin.cut('/').0)
}

// A renamed folder with a renamed one in it, and a merge with a clash and a subfolder.
const tangle: List<Text> = ["a/b/f", "a/g", "c/f", "c/g", "c/m/f", "d/f", "d/m/g"]
const untangling = "move \"a\" -> \"x/y\"\nmove \"a/b\" -> \"x/y/z\"\nmove \"c\" -> \"d\""

fn with_tangle(scene: fn()) {
  scenarios.run(main, autostart: false, () => {
    add_branch("Hull", ["a/f"])
    add_branch("York", tangle)
    write_plan(untangling)
    scene()
  })
}

test "whatever fails, no file is lost, and a second run finishes the plan" with scenarios {
  with_tangle(() => {
    before = all_files()
    first = simulate(() => run_command("apply all plan.txt"))
    expect Set.of(all_files().values()) == Set.of(before.values())

    if first.exit_code != 0 {
      var second = run_command("apply all plan.txt")

      // A power cut in the middle of a rename can leave both names. This does as the message says.
      if second.stderr.contains("are one file") {
        leftover = second.stderr.split('"').get(3) else panic("the message names the file")
        _ = main_host().edit_disk(disk => disk.files.swap_remove("all/York/{leftover}"))
        second = run_command("apply all plan.txt")
      }

      expect second.exit_code == 0
    }

    power_loss()
    expect_same_files_as(before)
    expect changes() == [
      "York/a/b/f -> York/x/y/z/f",
      "York/a/g -> York/x/y/g",
      "York/c/f -> York/d/f (2)",
      "York/c/g -> York/d/g",
      "York/c/m/f -> York/d/m/f",
    ]
  })
}

test "two commands at once act as if one ran after the other" with scenarios {
  set_time_limit(120s)
  with_tangle(() => {
    write_file("other.txt", "branch \"York\"\napproved yes\nmove \"d\" -> \"e\"")
    check_concurrent(
      "apply all plan.txt",
      each("apply all plan.txt", "apply all other.txt", "learn all"),
    )
  })
}

test "a file that someone saves during a merge is never replaced" with scenarios {
  set_time_limit(120s)
  with_york(["c/f", "d/g"], () => {
    write_plan(`move "c" -> "d"`)
    path = each("c/new", "d/f")
    operation = each(1..=100)
    (result, paused) = sim.pause_at_file_operation(
      operation,
      1m,
      () => run_command("apply all plan.txt"),
      _ => {
        is_free = read_file("all/York/{path}") is none
        if is_free { add_branch("York", [path]) }
        is_free
      },
    )

    is_saved = paused == true
    if operation == 100 { expect paused is none }  // So no operation was left out.
    origins = all_files().values()
    expect origins.has("York/c/f") and origins.has("York/d/g")
    expect origins.has("York/{path}") == is_saved
    if not is_saved { expect result.exit_code == 0 }
  })
}

test "a change in the number of files is reported" with scenarios {
  with_york(["c/f"], () => {
    write_plan(`move "c" -> "d"`)
    var complaints = Set<Text>()
    for operation in 1..=40 {
      _ = main_host().edit_disk(disk => disk.files.swap_remove("all/York/new"))
      (result, _) = sim.pause_at_file_operation(
        operation,
        1m,
        () => run_command("apply all plan.txt"),
        _ => add_branch("York", ["new"]),
      )

      if result.exit_code != 0 { complaints.add(result.stderr.lines()[0]) }
    }

    expect complaints.keys() == [
      `mender: "York": the plan was carried out, but the number of files went from 1 to 2. Was someone working there?`,
    ]
  })
}

// Files and folders share a few names, so that they often clash.
type Letter = a | b | c
type ShortPath = List<Letter> where 1 <= it.size <= 3
type SomePaths = List<ShortPath> where it.size <= 8
type SomeMoves = List<(u8, ShortPath)> where it.size <= 4

fn spelled(path: [Letter]) -> Text { path.map(letter => letter.name).join("/") }

test "any plan is either refused or followed" (
  paths: SomePaths,
  drawn: SomeMoves,
  ends: List<Letter>,
) with scenarios {
  var files: List<Text> = ["a/a/f"], folders: List<Text> = ["a", "a/a"]
  for at, path in paths {
    file = "{spelled(path)}/{ends.get(at)?.name else "f"}"
    if files.any(other => "{other}/".starts_with("{file}/") or file.starts_with("{other}/")) {
      continue
    }

    files.push(file)
    for depth in 1..=path.size { folders.push(spelled(path[..depth])) }
  }

  moves = Map.of(drawn, ((pick, target)) => (folders[Int(pick) % folders.size], spelled(target)))
  scenarios.run(main, autostart: false, () => {
    add_branch("York", files)
    before = all_files()
    write_plan(moves.map((from, to) => "move \"{from}\" -> \"{to}\"\n").join(""))
    result = run_command("apply all plan.txt")
    expect_same_files_as(before)
    if result.exit_code != 0 {
      expect result.stderr.contains("nothing was moved") and all_files() == before
      return
    }

    after = all_files()
    for path, origin in after {
      file = origin.trim_prefix("York/")
      expected = match moves.keys()
          .filter(from => file.starts_with("{from}/"))
          .max_by(from => from.size) {
        some(from) => "York/{moves[from]}{file[from.size..]}"
        none => origin
      }

      expect path.split('/').map(name => name.cut(' ').0).join("/") == expected
    }

    expect run_command("apply all plan.txt").exit_code == 0 and all_files() == after
  })
}

test "each file that takes a new name is reported, at the place where it is" with scenarios {
  files: List<Text> = ["a/m/f", "a/n/f", "b/m/f", "b/n/f", "c/f"]
  var moves = ""
  for source in ["a", "b"] {
    if each(true, false) { moves.add("move \"{source}\" -> \"x\"\n") }
  }

  for source in ["a/n", "b/n", "c"] {
    if each(true, false) { moves.add("move \"{source}\" -> \"x/m\"\n") }
  }

  scenarios.run(main, autostart: false, () => {
    add_branch("York", files)
    write_plan(moves)
    result = run_command("apply all plan.txt")
    expect result.exit_code == 0
    reported = result.stdout.lines()[1..].map(line => line.split('"').list())
    numbered = all_files().filter((path, _) => not path.ends_with("/f"))
    expect reported.map(fields => "York/{fields[1]} -> York/{fields[3]}").sorted()
      == numbered.map((path, origin) => "{origin} -> {path}").sorted()
  })
}
