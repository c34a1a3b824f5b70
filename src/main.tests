// These tests run the real main on a simulated machine.
import server/scenarios { CommandResult, main_host, run_command, write_file }
import ./samples { renamed, usual }

// Each file holds the path that it started at, so that a test can tell where it came from.
fn add_branch(name: Str, paths: [Text]) {
  for path in paths { write_file("all/{name}/{path}", "{name}/{path}") }
}

// Runs a test on three branches that never strayed, and York with these files.
fn with_york(paths: [Text], scene: fn()) {
  scenarios.run(main, autostart: false, () => {
    for name in ["Bath", "Hull", "Leeds"] { add_branch(name, usual) }
    add_branch("York", paths)
    scene()
  })
}

fn refused(message: Str) -> CommandResult {
  CommandResult { exit_code: 1, stderr: "mender: {message}\n" }
}

test "learn prints the template" with scenarios {
  with_york(renamed([("Rotas", "Shifts")]) + ["Raffle/tickets.txt"], () => {
    add_branch("Hull", ["Raffle/prizes.txt"])
    write_file("all/readme.txt", "not a branch")
    write_file("all/.Trash/old.txt", "not a branch")
    expected = """
      # The usual folder layout. <YYYY> stands for each year, and <MM> or the like for each month.
      # Delete a folder's line if nothing should be moved to it or below it.

      share 60  # a folder needs 3 of 4 branches

      folder "Finance"                       # 4 branches
      folder "Finance/Invoices"              # 4 branches
      folder "Finance/Invoices/<YYYY>"       # 4 branches
      folder "Finance/Invoices/<YYYY>/<MM>"  # 4 branches
      folder "Finance/Payroll"               # 4 branches
      folder "Marketing"                     # 4 branches
      folder "Marketing/Photos"              # 4 branches
      folder "Staff"                         # 4 branches
      folder "Staff/Contracts"               # 4 branches
      folder "Staff/Rotas"                   # 3 branches

      # These are common, but have too few branches behind them.
      # folder "Raffle"  # 2 branches

      """
    expect run_command("learn all") == CommandResult { stdout: expected }
    expect run_command("learn all --share 76").stdout.contains(`# folder "Staff/Rotas"`)
  })
}

test "learn refuses a minority share, and branches that it can't read" with scenarios {
  with_york(usual, () => {
    expect run_command("learn all --share {each(50, 101)}").exit_code == 2
    expect run_command("learn nowhere") == refused("nowhere: no such file or folder")
    expect run_command("learn all/York/Staff/Rotas")
      == refused("all/York/Staff/Rotas: it holds no branch folders")

    main_host().edit_disk(disk => disk.denied.push("all/York/Staff"))
    expect run_command("learn all") == refused("all/York: access is denied")
  })
}
