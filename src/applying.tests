// These tests run `apply` on a simulated machine.
import sim
import server/scenarios {
  CommandResult, check_concurrent, main_host, power_loss, read_file, run_command, write_file,
}
import ./chains { add_branch, all_files, approve, changes, learn_and_plan, refused, with_chain }
import ./samples { renamed, stray }

fn write_plan(moves: Str) {
  write_file("plan.txt", "branch \"York\"\napproved yes\n{moves}")
}

test "apply carries out an approved plan, and a second run changes nothing" with scenarios {
  with_chain(york: stray(), () => {
    before = all_files()
    _ = learn_and_plan()
    approve("York")
    printed = """
      "Bath": skipped, since its plan isn't approved
      "York": moved 3 folders, and it still has 14 files
        "Staff/Our rotas/rota-week-1.csv" is now "Staff/Rotas/rota-week-1 (2).csv"

      """
    expect run_command("apply all plans/Bath.txt plans/York.txt")
      == CommandResult { stdout: printed }
    expect all_files().size == before.size
    expect changes() == [
      "York/Money/Invoices/2023/03/invoice-101.pdf -> York/Finance/Invoices/2023/03/invoice-101.pdf",
      "York/Money/Invoices/2023/April/invoice-102.pdf -> York/Finance/Invoices/2023/04/invoice-102.pdf",
      "York/Money/Invoices/2024/03/invoice-103.pdf -> York/Finance/Invoices/2024/03/invoice-103.pdf",
      "York/Money/Payroll/payslip-ann.xlsx -> York/Finance/Payroll/payslip-ann.xlsx",
      "York/Money/Payroll/payslip-bob.xlsx -> York/Finance/Payroll/payslip-bob.xlsx",
      "York/Staff/Our rotas/rota-week-1.csv -> York/Staff/Rotas/rota-week-1 (2).csv",
      "York/Staff/Our rotas/rota-week-2.csv -> York/Staff/Rotas/rota-week-2.csv",
    ]

    after = all_files()
    expect run_command("apply all plans/York.txt").stdout.contains(`"Money" had already gone`)
    expect all_files() == after
    expect run_command("plan all template.txt again").stdout.contains("York  0 to move  2 staying")
  })
}

test "nothing moves without approval" with scenarios {
  with_chain(york: stray(), () => {
    before = all_files()
    _ = learn_and_plan()
    expect run_command("apply all plans/York.txt")
      == CommandResult { stdout: "\"York\": skipped, since its plan isn't approved\n" }
    expect all_files() == before
  })
}

test "an approval or a move in a comment counts for nothing" with scenarios {
  with_chain(york: ["a/f", "b/f"], () => {
    write_file(
      "plan.txt",
      "branch \"York\"\n# approved yes\napproved no # yes\nmove \"a\" -> \"x\"",
    )
    expect run_command("apply all plan.txt").exit_code == 0 and changes().is_empty()

    write_plan("move \"a\" -> \"x\"\n# move \"b\" -> \"y\"")
    expect run_command("apply all plan.txt").exit_code == 0
    expect changes() == ["York/a/f -> York/x/f"]
  })
}

test "nothing moves if any plan is damaged" with scenarios {
  with_chain(york: stray(), () => {
    _ = learn_and_plan()
    approve("York")
    write_plan(`move "Raffle" -> "../Hull/Raffle"`)
    expect run_command("apply all plans/York.txt plan.txt")
      == refused(`plan.txt:3: "../Hull/Raffle" isn't a path inside the branch`)
    expect changes().is_empty()
  })
}

test "a plan that's out of date is refused, and the other plans go ahead" with scenarios {
  with_chain(york: stray(), () => {
    write_plan("move \"Raffle\" -> \"Fun\"\nmove \"Cash\" -> \"Finance\"")
    write_file("hull.txt", "branch \"Hull\"\napproved yes\nmove \"Staff/Rotas\" -> \"Rotas\"")
    result = run_command("apply all plan.txt hull.txt")
    expect result.exit_code == 1
    expect result.stderr
      == `mender: "York": nothing was moved, because of "Cash": there's no such folder`
        + "\nmender: 1 plan failed\n"
    expect changes() == ["Hull/Staff/Rotas/rota-week-1.csv -> Hull/Rotas/rota-week-1.csv"]
  })
}

test "one run can skip a plan, refuse another and carry out a third" with scenarios {
  york: List<Text> = ["Payroll/March/2026/payslip.pdf", "Payroll/2026/03/payslip.pdf"]
  with_chain(["Payroll/2025/05/payslip.pdf"], york: york, () => {
    write_file("bath.txt", "branch \"Bath\"\napproved no\nmove \"Payroll\" -> \"Wages\"\n")
    write_file("hull.txt", "branch \"Hull\"\napproved yes\nmove \"Shifts\" -> \"Rotas\"\n")
    write_plan(
      `move "Payroll/March/2026" -> "Payroll/2026/03"` + "\n" + `remove-if-empty "Payroll/March"`
    )
    printed = """
      "Bath": skipped, since its plan isn't approved
      "York": moved 1 folder, and it still has 2 files
        "Payroll/March/2026/payslip.pdf" is now "Payroll/2026/03/payslip (2).pdf"

      """
    first = run_command("apply all bath.txt hull.txt plan.txt")
    expect first.exit_code == 1 and first.stdout == printed and first.stderr.contains("Shifts")

    printed_again = """
      "York": moved 0 folders, and it still has 2 files
        "Payroll/March/2026" had already gone

      """
    expect run_command("apply all plan.txt") == CommandResult { stdout: printed_again }
  })
}

test "a merge keeps both of whatever clashes" with scenarios {
  york: List<Text> = [
    "a/f", "a/f (2)", "a/m/g", "a/n/g", "a/.git/x", "b/f", "b/m/h", "b/n", "b/.git/y",
  ]
  with_chain(york: york, () => {
    write_plan(`move "a" -> "b"`)
    expect run_command("apply all plan.txt").exit_code == 0
    expect changes() == [
      "York/a/.git/x -> York/b/.git (2)/x",
      "York/a/f (2) -> York/b/f (2)",
      "York/a/f -> York/b/f (3)",
      "York/a/m/g -> York/b/m/g",
      "York/a/n/g -> York/b/n (2)/g",
    ]
  })
}

test "Windows' own files are counted, moved and kept like any others" with scenarios {
  with_chain(york: ["Clients/desktop.ini", "Client/desktop.ini", "Client/Thumbs.db"], () => {
    write_plan(`move "Client" -> "Clients"`)
    printed = """
      "York": moved 1 folder, and it still has 3 files
        "Client/desktop.ini" is now "Clients/desktop (2).ini"

      """
    expect run_command("apply all plan.txt") == CommandResult { stdout: printed }
    expect all_files().has("York/Clients/Thumbs.db")
  })
}

test "a numbered file is reported where it ends up" with scenarios {
  with_chain(york: ["Money/Invoices/f", "Money/Old invoices/f"], () => {
    write_plan("move \"Money\" -> \"Finance\"\nmove \"Money/Old invoices\" -> \"Finance/Invoices\"")
    expect run_command("apply all plan.txt").stdout.lines()[1]
      == `  "Money/Old invoices/f" is now "Finance/Invoices/f (2)"`
  })
}

test "a folder is only removed if it's still empty" with scenarios {
  with_chain(york: renamed([("2023/03", "March/2023"), ("2023/04", "April/2023")]), () => {
    _ = learn_and_plan()
    approve("York")
    add_branch("York", ["Finance/Invoices/April/new.pdf"])
    expect run_command("apply all plans/York.txt").exit_code == 0
    expect changes().size == 2 and all_files().has("York/Finance/Invoices/April/new.pdf")
    expect not main_host().edit_disk(disk => disk.is_folder("all/York/Finance/Invoices/March"))
  })
}

test "remove-if-empty never removes a file, or a folder that holds one" with scenarios {
  with_chain(york: ["a/f"], () => {
    before = all_files()
    write_plan("remove-if-empty \"{each("a", "a/f")}\"")
    expect run_command("apply all plan.txt").exit_code == 0 and all_files() == before
  })
}

test "a disk that ignores case doesn't merge a folder with itself" with scenarios {
  with_chain(york: renamed([("Rotas", "ROTAS")]), () => {
    main_host().edit_disk(disk => { disk.ignores_case = true })
    _ = learn_and_plan()
    approve("York")
    expect run_command("apply all plans/York.txt").exit_code == 0
    expect changes() == ["York/Staff/ROTAS/rota-week-1.csv -> York/Staff/Rotas/rota-week-1.csv"]
  })
}

// Each file is there once, in the branch that it started in.
fn expect_same_files_as(before: Map<Text, Text>) {
  now = all_files()
  expect now.values().sorted() == before.values().sorted()
  expect now.all((path, origin) => path.cut('/').0 == origin.cut('/').0)
}

// A renamed folder with a renamed one in it, and a merge with a clash and a subfolder.
const tangle: List<Text> = ["a/b/f", "a/g", "c/f", "c/g", "c/m/f", "d/f", "d/m/g"]
const untangling = "move \"a\" -> \"x/y\"\nmove \"a/b\" -> \"x/y/z\"\nmove \"c\" -> \"d\""

test "whatever fails, no file is lost, and a second run finishes the plan" with scenarios {
  with_chain([], york: tangle, () => {
    add_branch("Hull", ["a/f"])
    write_plan(untangling)
    before = all_files()
    first = simulate(() => run_command("apply all plan.txt"))
    expect Set.of(all_files().values()) == Set.of(before.values())

    if first.exit_code != 0 {
      var second = run_command("apply all plan.txt")

      // A power cut in the middle of a rename can leave both names. This does as the message says.
      if second.stderr.contains("are one file") {
        leftover = second.stderr.split('"').get(3) else panic("the message names the file")
        _ = main_host().edit_disk(disk => disk.files.swap_remove("all/York/{leftover}"))
        second = run_command("apply all plan.txt")
      }

      expect second.exit_code == 0
    }

    power_loss()
    expect_same_files_as(before)
    expect changes() == [
      "York/a/b/f -> York/x/y/z/f",
      "York/a/g -> York/x/y/g",
      "York/c/f -> York/d/f (2)",
      "York/c/g -> York/d/g",
      "York/c/m/f -> York/d/m/f",
    ]
  })
}

test "two commands at once act as if one ran after the other" with scenarios {
  set_time_limit(120s)
  with_chain([], york: tangle, () => {
    add_branch("Hull", ["a/f"])
    write_plan(untangling)
    write_file("other.txt", "branch \"York\"\napproved yes\nmove \"d\" -> \"e\"")
    check_concurrent(
      "apply all plan.txt",
      each("apply all plan.txt", "apply all other.txt", "learn all"),
    )
  })
}

test "a file that someone saves during a merge is never replaced" with scenarios {
  set_time_limit(120s)
  with_chain(york: ["c/f", "d/g"], () => {
    write_plan(`move "c" -> "d"`)
    path = each("c/new", "d/f")
    operation = each(1..=100)
    (result, paused) = sim.pause_at_file_operation(
      operation,
      1m,
      () => run_command("apply all plan.txt"),
      _ => {
        is_free = read_file("all/York/{path}") is none
        if is_free { add_branch("York", [path]) }
        is_free
      },
    )

    is_saved = paused == true
    if operation == 100 { expect paused is none }  // So no operation was left out.
    origins = all_files().values()
    expect origins.has("York/c/f") and origins.has("York/d/g")
    expect origins.has("York/{path}") == is_saved
    if not is_saved { expect result.exit_code == 0 }
  })
}

test "a change in the number of files is reported" with scenarios {
  with_chain(york: ["c/f"], () => {
    write_plan(`move "c" -> "d"`)
    var complaints = Set<Text>()
    for operation in 1..=40 {
      _ = main_host().edit_disk(disk => disk.files.swap_remove("all/York/new"))
      (result, _) = sim.pause_at_file_operation(
        operation,
        1m,
        () => run_command("apply all plan.txt"),
        _ => add_branch("York", ["new"]),
      )

      if result.exit_code != 0 { complaints.add(result.stderr.lines()[0]) }
    }

    expect complaints.keys() == [
      `mender: "York": the plan was carried out, but the number of files went from 1 to 2. Was someone working there?`,
    ]
  })
}

// Files and folders share a few names, so that they often clash.
type Letter = a | b | c
type ShortPath = List<Letter> where 1 <= it.size <= 3
type SomePaths = List<ShortPath> where it.size <= 8
type SomeMoves = List<(u8, ShortPath)> where it.size <= 4

fn spelled(path: [Letter]) -> Text { path.map(letter => letter.name).join("/") }

test "any plan is either refused or followed" (
  paths: SomePaths,
  drawn: SomeMoves,
  ends: List<Letter>,
) with scenarios {
  var files: List<Text> = ["a/a/f"], folders: List<Text> = ["a", "a/a"]
  for at, path in paths {
    file = "{spelled(path)}/{ends.get(at)?.name else "f"}"
    if files.any(other => "{other}/".starts_with("{file}/") or file.starts_with("{other}/")) {
      continue
    }

    files.push(file)
    for depth in 1..=path.size { folders.push(spelled(path[..depth])) }
  }

  moves = Map.of(drawn, ((pick, target)) => (folders[Int(pick) % folders.size], spelled(target)))
  with_chain([], york: files, () => {
    before = all_files()
    write_plan(moves.map((from, to) => "move \"{from}\" -> \"{to}\"\n").join(""))
    result = run_command("apply all plan.txt")
    expect_same_files_as(before)
    if result.exit_code != 0 {
      expect result.stderr.contains("nothing was moved") and all_files() == before
      return
    }

    after = all_files()
    for path, origin in after {
      file = origin.trim_prefix("York/")
      expected = match moves.keys()
          .filter(from => file.starts_with("{from}/"))
          .max_by(from => from.size) {
        some(from) => "York/{moves[from]}{file[from.size..]}"
        none => origin
      }

      expect path.split('/').map(name => name.cut(' ').0).join("/") == expected
    }

    expect run_command("apply all plan.txt").exit_code == 0 and all_files() == after
  })
}

test "each file that takes a new name is reported, at the place where it is" with scenarios {
  files: List<Text> = ["a/m/f", "a/n/f", "b/m/f", "b/n/f", "c/f"]
  var moves = ""
  for source in ["a", "b"] {
    if each(true, false) { moves.add("move \"{source}\" -> \"x\"\n") }
  }

  for source in ["a/n", "b/n", "c"] {
    if each(true, false) { moves.add("move \"{source}\" -> \"x/m\"\n") }
  }

  with_chain([], york: files, () => {
    write_plan(moves)
    result = run_command("apply all plan.txt")
    expect result.exit_code == 0
    reported = result.stdout.lines()[1..].map(line => line.split('"').list())
    numbered = all_files().filter((path, _) => not path.ends_with("/f"))
    expect reported.map(fields => "York/{fields[1]} -> York/{fields[3]}").sorted()
      == numbered.map((path, origin) => "{origin} -> {path}").sorted()
  })
}
