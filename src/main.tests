// These tests run the real main on a simulated machine.
import server/scenarios { CommandResult, main_host, read_file, run_command, write_file }
import ./samples { renamed, usual }

// Each file holds the path that it started at, so that a test can tell where it came from.
fn add_branch(name: Str, paths: [Text]) {
  for path in paths { write_file("all/{name}/{path}", "{name}/{path}") }
}

// Runs a test on three branches that never strayed, and York with these files.
fn with_york(paths: [Text], scene: fn()) {
  scenarios.run(main, autostart: false, () => {
    for name in ["Bath", "Hull", "Leeds"] { add_branch(name, usual) }
    add_branch("York", paths)
    scene()
  })
}

fn refused(message: Str) -> CommandResult {
  CommandResult { exit_code: 1, stderr: "mender: {message}\n" }
}

test "learn prints the template" with scenarios {
  with_york(renamed([("Rotas", "Shifts")]) + ["Raffle/tickets.txt"], () => {
    add_branch("Hull", ["Raffle/prizes.txt"])
    write_file("all/readme.txt", "not a branch")
    write_file("all/.Trash/old.txt", "not a branch")
    expected = """
      # The usual folder layout. <YYYY> stands for each year, and <MM> or the like for each month.
      # Delete a folder's line if nothing should be moved to it or below it.

      share 60  # a folder needs 3 of 4 branches

      folder "Finance"                       # 4 branches
      folder "Finance/Invoices"              # 4 branches
      folder "Finance/Invoices/<YYYY>"       # 4 branches
      folder "Finance/Invoices/<YYYY>/<MM>"  # 4 branches
      folder "Finance/Payroll"               # 4 branches
      folder "Marketing"                     # 4 branches
      folder "Marketing/Photos"              # 4 branches
      folder "Staff"                         # 4 branches
      folder "Staff/Contracts"               # 4 branches
      folder "Staff/Rotas"                   # 3 branches

      # These are common, but have too few branches behind them.
      # folder "Raffle"  # 2 branches

      """
    expect run_command("learn all") == CommandResult { stdout: expected }
    expect run_command("learn all --share 76").stdout.contains(`# folder "Staff/Rotas"`)
  })
}

test "learn refuses a minority share, and branches that it can't read" with scenarios {
  with_york(usual, () => {
    expect run_command("learn all --share {each(50, 101)}").exit_code == 2
    expect run_command("learn nowhere") == refused("nowhere: no such file or folder")
    expect run_command("learn all/York/Staff/Rotas")
      == refused("all/York/Staff/Rotas: it holds no branch folders")

    main_host().edit_disk(disk => disk.denied.push("all/York/Staff"))
    expect run_command("learn all") == refused("all/York: access is denied")
  })
}

fn learn_and_plan() -> CommandResult {
  write_file("template.txt", run_command("learn all").stdout)
  run_command("plan all template.txt plans")
}

// A branch with a renamed folder, a second copy of another, an odd month and two local folders.
fn stray() -> List<Text> {
  renamed([("Finance", "Money"), ("2023/04", "2023/April")]) + [
    "Marketing/Party/IMG_7.jpg",
    "Raffle/tickets.txt",
    "Staff/Old rotas/rota-week-1.csv",
    "Staff/Old rotas/rota-week-2.csv",
  ]
}

test "plan writes a plan for each branch" with scenarios {
  with_york(stray(), () => {
    summary = """
      Bath   0 to move  0 staying
      Hull   0 to move  0 staying
      Leeds  0 to move  0 staying
      York   3 to move  2 staying

      """
    expected = """
      # Nothing is moved until "approved no" is changed to "approved yes". Delete or correct any line.
      # Each move names a folder as it is now, and takes along all in it that has no move of its own.

      branch "York"
      approved no

      # Moves 4 files: different name, usual position, contents 100% alike
      move "Money" -> "Finance"

      # Moves 1 file: written or nested another way in the template
      move "Money/Invoices/2023/April" -> "Finance/Invoices/2023/04"

      # MERGES 2 files, numbering 1 name that clashes: nearly the same name, usual position, contents 100% alike
      move "Staff/Old rotas" -> "Staff/Rotas"

      # "Marketing/Party" stays: another folder has as good a claim to that place (different name, usual position, contents 100% alike)
      # move "Marketing/Party" -> "Marketing/Photos"

      # "Raffle" stays: no convincing match

      """
    expect learn_and_plan() == CommandResult { stdout: summary }
    expect read_file("plans/York.txt") == expected
    expect (read_file("plans/Bath.txt") else "").ends_with("no\n\n# There's nothing to move.\n")
  })
}

test "plan replaces no plan, and writes nothing among the branches" with scenarios {
  with_york(stray(), () => {
    write_file("plans/York.txt", "reviewed")
    expect learn_and_plan() == refused("plans: it isn't empty")
    expect read_file("plans/York.txt") == "reviewed"

    place = each("all", "all/plans", "all/York/plans")
    expect run_command("plan all template.txt {place}")
      == refused("{place}: the plans can't go among the branches")
  })
}

test "plan refuses a template folder that the branches aren't behind" with scenarios {
  with_york(stray(), () => {
    write_file("template.txt", "share 60\nfolder \"Raffle\"\n")
    expect run_command("plan all template.txt plans")
      == refused(`template.txt:2: "Raffle" doesn't have 60% of the branches behind it`)
  })
}
