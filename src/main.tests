// These tests run `learn` and `plan` on a simulated machine. Those about one rule, or about
// `strays` or `apply`, are beside that module.
import server/scenarios { CommandResult, main_host, read_file, run_command, write_file }
import ./chains { add_branch, learn_and_plan, plan_all, plan_of, refused, with_chain }
import ./samples { renamed, stray, usual }

test "learn prints the template" with scenarios {
  with_chain(york: renamed([("Rotas", "Shifts")]) + ["Raffle/tickets.txt"], () => {
    add_branch("Hull", ["Raffle/prizes.txt"])
    write_file("all/readme.txt", "not a branch")
    write_file("all/.Trash/old.txt", "not a branch")
    expected = """
      # The usual folder layout. <YYYY> stands for each year, and <MM> or the like for each month.
      # Delete a folder's line if nothing should be moved to it or below it.

      share 60  # a folder needs 3 of 4 branches

      folder "Finance"                       # 4 branches
      folder "Finance/Invoices"              # 4 branches
      folder "Finance/Invoices/<YYYY>"       # 4 branches
      folder "Finance/Invoices/<YYYY>/<MM>"  # 4 branches
      folder "Finance/Payroll"               # 4 branches
      folder "Marketing"                     # 4 branches
      folder "Marketing/Photos"              # 4 branches
      folder "Staff"                         # 4 branches
      folder "Staff/Contracts"               # 4 branches
      folder "Staff/Rotas"                   # 3 branches

      # These are common, but have too few branches behind them.
      # folder "Raffle"  # 2 branches

      """
    expect run_command("learn all") == CommandResult { stdout: expected }
    expect run_command("learn all --share 76").stdout.contains(`# folder "Staff/Rotas"`)
  })
}

test "learn refuses a minority share, and branches that it can't read" with scenarios {
  with_chain(york: usual, () => {
    expect run_command("learn all --share {each(50, 101)}").exit_code == 2
    expect run_command("learn nowhere") == refused("nowhere: no such file or folder")
    expect run_command("learn all/York/Staff/Rotas")
      == refused("all/York/Staff/Rotas: it holds no branch folders")

    main_host().edit_disk(disk => disk.denied.push("all/York/Staff"))
    expect run_command("learn all") == refused("all/York: access is denied")
  })
}

test "plan writes a plan for each branch" with scenarios {
  with_chain(york: stray(), () => {
    printed = """
      Bath  0 to move  0 staying
      Hull  0 to move  0 staying
      Leek  0 to move  0 staying
      York  3 to move  2 staying

      """
    expected = """
      # Nothing is moved until "approved no" is changed to "approved yes". Delete or correct any line.
      # Each move names a folder as it is now, and takes along all in it that has no move of its own.

      branch "York"
      approved no

      # Moves 5 files: different name, usual position, contents 100% alike
      move "Money" -> "Finance"

      # MERGES 2 files, numbering 1 name that clashes: nearly the same name, usual position, contents 100% alike
      move "Staff/Our rotas" -> "Staff/Rotas"

      # Delete these if you reject the match for "Money" (different name, usual position, contents 100% alike).
      move "Money/Invoices/2023/April" -> "Finance/Invoices/2023/04"  # 1 file

      # "Marketing/Party" stays: another folder has as good a claim to that place (different name, usual position, contents 100% alike)
      # move "Marketing/Party" -> "Marketing/Photos"

      # "Raffle" stays: no convincing match

      """
    expect learn_and_plan() == CommandResult { stdout: printed }
    expect read_file("plans/York.txt") == expected
    expect plan_of("Bath").ends_with("no\n\n# There's nothing to move.\n")
  })
}

test "plan replaces no plan, and writes nothing among the branches" with scenarios {
  with_chain(york: stray(), () => {
    write_file("plans/York.txt", "reviewed")
    expect learn_and_plan() == refused("plans: it isn't empty")
    expect read_file("plans/York.txt") == "reviewed"

    place = each("all", "all/plans", "all/York/plans")
    expect run_command("plan all template.txt {place}")
      == refused("{place}: the plans can't go among the branches")
  })
}

test "plan refuses a template folder that the branches aren't behind" with scenarios {
  with_chain(york: stray(), () => {
    write_file("template.txt", "share 60\nfolder \"Raffle\"\n")
    expect run_command(plan_all)
      == refused(`template.txt:2: "Raffle" doesn't have 60% of the branches behind it`)
  })
}

test "plan follows the template's review and its share" with scenarios {
  with_chain(york: renamed([("Rotas", "Rota"), ("Photos", "Photo")]), () => {
    template = run_command("learn all").stdout
    write_file("template.txt", template.replace(`folder "Staff/Rotas"`, ""))
    expect run_command(plan_all).exit_code == 0
    expect plan_of("York").lines().filter(line => line.starts_with("move"))
      == [`move "Marketing/Photo" -> "Marketing/Photos"`]

    write_file("template.txt", "share 76\nfolder \"Staff/Rotas\"\n")
    expect run_command("plan all template.txt again")
      == refused(`template.txt:2: "Staff/Rotas" doesn't have 76% of the branches behind it`)

    write_file("template.txt", `folder "Staff"`)
    expect run_command("plan all template.txt again")
      == refused("template.txt: it has no share line")
  })
}
