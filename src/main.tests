// These tests run the real main on a simulated machine.
import server/scenarios { CommandResult, main_host, read_file, run_command, write_file }
import ./samples { renamed, usual }

// Each file holds the path that it started at, so that a test can tell where it came from.
fn add_branch(name: Str, paths: [Text]) {
  for path in paths { write_file("all/{name}/{path}", "{name}/{path}") }
}

// Runs a test on three branches that never strayed, and York with these files.
fn with_york(paths: [Text], scene: fn()) {
  scenarios.run(main, autostart: false, () => {
    for name in ["Bath", "Hull", "Leeds"] { add_branch(name, usual) }
    add_branch("York", paths)
    scene()
  })
}

fn refused(message: Str) -> CommandResult {
  CommandResult { exit_code: 1, stderr: "mender: {message}\n" }
}

test "learn prints the template" with scenarios {
  with_york(renamed([("Rotas", "Shifts")]) + ["Raffle/tickets.txt"], () => {
    add_branch("Hull", ["Raffle/prizes.txt"])
    write_file("all/readme.txt", "not a branch")
    write_file("all/.Trash/old.txt", "not a branch")
    expected = """
      # The usual folder layout. <YYYY> stands for each year, and <MM> or the like for each month.
      # Delete a folder's line if nothing should be moved to it or below it.

      share 60  # a folder needs 3 of 4 branches

      folder "Finance"                       # 4 branches
      folder "Finance/Invoices"              # 4 branches
      folder "Finance/Invoices/<YYYY>"       # 4 branches
      folder "Finance/Invoices/<YYYY>/<MM>"  # 4 branches
      folder "Finance/Payroll"               # 4 branches
      folder "Marketing"                     # 4 branches
      folder "Marketing/Photos"              # 4 branches
      folder "Staff"                         # 4 branches
      folder "Staff/Contracts"               # 4 branches
      folder "Staff/Rotas"                   # 3 branches

      # These are common, but have too few branches behind them.
      # folder "Raffle"  # 2 branches

      """
    expect run_command("learn all") == CommandResult { stdout: expected }
    expect run_command("learn all --share 76").stdout.contains(`# folder "Staff/Rotas"`)
  })
}

test "learn refuses a minority share, and branches that it can't read" with scenarios {
  with_york(usual, () => {
    expect run_command("learn all --share {each(50, 101)}").exit_code == 2
    expect run_command("learn nowhere") == refused("nowhere: no such file or folder")
    expect run_command("learn all/York/Staff/Rotas")
      == refused("all/York/Staff/Rotas: it holds no branch folders")

    main_host().edit_disk(disk => disk.denied.push("all/York/Staff"))
    expect run_command("learn all") == refused("all/York: access is denied")
  })
}

fn learn_and_plan() -> CommandResult {
  write_file("template.txt", run_command("learn all").stdout)
  run_command("plan all template.txt plans")
}

// A branch with a renamed folder, a second copy of another, an odd month and two local folders.
fn stray() -> List<Text> {
  renamed([("Finance", "Money"), ("2023/04", "2023/April")]) + [
    "Marketing/Party/IMG_7.jpg",
    "Raffle/tickets.txt",
    "Staff/Old rotas/rota-week-1.csv",
    "Staff/Old rotas/rota-week-2.csv",
  ]
}

test "plan writes a plan for each branch" with scenarios {
  with_york(stray(), () => {
    summary = """
      Bath   0 to move  0 staying
      Hull   0 to move  0 staying
      Leeds  0 to move  0 staying
      York   3 to move  2 staying

      """
    expected = """
      # Nothing is moved until "approved no" is changed to "approved yes". Delete or correct any line.
      # Each move names a folder as it is now, and takes along all in it that has no move of its own.

      branch "York"
      approved no

      # Moves 4 files: different name, usual position, contents 100% alike
      move "Money" -> "Finance"

      # Moves 1 file: written or nested another way in the template
      move "Money/Invoices/2023/April" -> "Finance/Invoices/2023/04"

      # MERGES 2 files, numbering 1 name that clashes: nearly the same name, usual position, contents 100% alike
      move "Staff/Old rotas" -> "Staff/Rotas"

      # "Marketing/Party" stays: another folder has as good a claim to that place (different name, usual position, contents 100% alike)
      # move "Marketing/Party" -> "Marketing/Photos"

      # "Raffle" stays: no convincing match

      """
    expect learn_and_plan() == CommandResult { stdout: summary }
    expect read_file("plans/York.txt") == expected
    expect (read_file("plans/Bath.txt") else "").ends_with("no\n\n# There's nothing to move.\n")
  })
}

test "plan replaces no plan, and writes nothing among the branches" with scenarios {
  with_york(stray(), () => {
    write_file("plans/York.txt", "reviewed")
    expect learn_and_plan() == refused("plans: it isn't empty")
    expect read_file("plans/York.txt") == "reviewed"

    place = each("all", "all/plans", "all/York/plans")
    expect run_command("plan all template.txt {place}")
      == refused("{place}: the plans can't go among the branches")
  })
}

test "plan refuses a template folder that the branches aren't behind" with scenarios {
  with_york(stray(), () => {
    write_file("template.txt", "share 60\nfolder \"Raffle\"\n")
    expect run_command("plan all template.txt plans")
      == refused(`template.txt:2: "Raffle" doesn't have 60% of the branches behind it`)
  })
}

// Returns each file of each branch, with the path that it started at.
fn all_files() -> Map<Text, Text> {
  main_host().edit_disk(disk => {
    var files = Map<Text, Text>()
    for path, bytes in disk.files {
      if path.strip_prefix("all/") is some(inner) { files[inner] = bytes.utf8_lossy() }
    }

    files
  })
}

// Returns where each file that has moved came from, and where it is.
fn changes() -> List<Text> {
  all_files()
    .filter((path, origin) => path != origin)
    .map((path, origin) => "{origin} -> {path}")
    .sorted()
}

fn approve_york() {
  _ = learn_and_plan()
  text = read_file("plans/York.txt") else panic("York has no plan")
  write_file("plans/York.txt", text.replace("\napproved no", "\napproved yes"))
}

fn write_plan(moves: Str) {
  write_file("plan.txt", "branch \"York\"\napproved yes\n{moves}")
}

test "apply carries out an approved plan, and a second run changes nothing" with scenarios {
  with_york(stray(), () => {
    before = all_files()
    approve_york()
    printed = """
      "Bath": skipped, since its plan isn't approved
      "York": moved 3 folders, and it still has 14 files
        "Staff/Old rotas/rota-week-1.csv" is now "Staff/Rotas/rota-week-1 (2).csv"

      """
    expect run_command("apply all plans/Bath.txt plans/York.txt")
      == CommandResult { stdout: printed }
    expect all_files().size == before.size
    expect changes() == [
      "York/Money/Invoices/2023/03/invoice-101.pdf -> York/Finance/Invoices/2023/03/invoice-101.pdf",
      "York/Money/Invoices/2023/April/invoice-102.pdf -> York/Finance/Invoices/2023/04/invoice-102.pdf",
      "York/Money/Invoices/2024/03/invoice-103.pdf -> York/Finance/Invoices/2024/03/invoice-103.pdf",
      "York/Money/Payroll/payslip-ann.xlsx -> York/Finance/Payroll/payslip-ann.xlsx",
      "York/Money/Payroll/payslip-bob.xlsx -> York/Finance/Payroll/payslip-bob.xlsx",
      "York/Staff/Old rotas/rota-week-1.csv -> York/Staff/Rotas/rota-week-1 (2).csv",
      "York/Staff/Old rotas/rota-week-2.csv -> York/Staff/Rotas/rota-week-2.csv",
    ]

    after = all_files()
    expect run_command("apply all plans/York.txt").stdout.contains(`"Money" had already gone`)
    expect all_files() == after
    expect run_command("plan all template.txt again").stdout.contains("York   0 to move  2 staying")
  })
}

test "nothing moves without approval" with scenarios {
  with_york(stray(), () => {
    before = all_files()
    _ = learn_and_plan()
    expect run_command("apply all plans/York.txt")
      == CommandResult { stdout: "\"York\": skipped, since its plan isn't approved\n" }
    expect all_files() == before
  })
}

test "nothing moves if any plan is damaged" with scenarios {
  with_york(stray(), () => {
    approve_york()
    write_plan(`move "Raffle" -> "../Hull/Raffle"`)
    expect run_command("apply all plans/York.txt plan.txt")
      == refused(`plan.txt:3: "../Hull/Raffle" isn't a path inside the branch`)
    expect changes().is_empty()
  })
}

test "a plan that's out of date is refused, and the other plans go ahead" with scenarios {
  with_york(stray(), () => {
    write_plan("move \"Raffle\" -> \"Fun\"\nmove \"Cash\" -> \"Finance\"")
    write_file("hull.txt", "branch \"Hull\"\napproved yes\nmove \"Staff/Rotas\" -> \"Rotas\"")
    result = run_command("apply all plan.txt hull.txt")
    expect result.exit_code == 1
    expect result.stderr
      == `mender: "York": nothing was moved, because of "Cash": there's no such folder`
        + "\nmender: 1 plan failed\n"
    expect changes() == ["Hull/Staff/Rotas/rota-week-1.csv -> Hull/Rotas/rota-week-1.csv"]
  })
}

test "a merge keeps both of whatever clashes" with scenarios {
  with_york(
    ["a/f", "a/f (2)", "a/m/g", "a/n/g", "a/.git/x", "b/f", "b/m/h", "b/n", "b/.git/y"],
    () => {
      write_plan(`move "a" -> "b"`)
      expect run_command("apply all plan.txt").exit_code == 0
      expect changes() == [
        "York/a/.git/x -> York/b/.git (2)/x",
        "York/a/f (2) -> York/b/f (2)",
        "York/a/f -> York/b/f (3)",
        "York/a/m/g -> York/b/m/g",
        "York/a/n/g -> York/b/n (2)/g",
      ]
    },
  )
}

test "a folder is only removed if it's still empty" with scenarios {
  with_york(renamed([("2023/03", "March/2023"), ("2023/04", "April/2023")]), () => {
    approve_york()
    add_branch("York", ["Finance/Invoices/April/new.pdf"])
    expect run_command("apply all plans/York.txt").exit_code == 0
    expect changes().size == 2 and all_files().has("York/Finance/Invoices/April/new.pdf")
    expect not main_host().edit_disk(disk => disk.is_folder("all/York/Finance/Invoices/March"))
  })
}

test "a disk that ignores case doesn't merge a folder with itself" with scenarios {
  with_york(renamed([("Rotas", "ROTAS")]), () => {
    main_host().edit_disk(disk => { disk.ignores_case = true })
    approve_york()
    expect run_command("apply all plans/York.txt").exit_code == 0
    expect changes() == ["York/Staff/ROTAS/rota-week-1.csv -> York/Staff/Rotas/rota-week-1.csv"]
  })
}
