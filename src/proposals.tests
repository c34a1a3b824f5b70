import ./plan_files
import ./samples {
  DatedLayout, FolderName, Layout, Ruling, Word, WordLayout, branch_of, files_of, payroll, renamed,
  slots_kept, template_of, usual,
}

// Returns what's proposed for a branch with these files, if the others have those in `model`.
pub fn proposal_for(
  files: [Text],
  model: [Text] = usual,
  struck: Str = "",
  names_file: Str = "",
) -> Proposal {
  template = template_of(model)
  matcher = Matcher(template, decisions.parse(names_file, template))
  propose(branch_of(files), matcher, slots_kept(template, struck))
}

// Returns a line for each folder that moves, goes or stays.
pub fn outline(proposal: Proposal) -> List<Text> {
  moved: List<Text> = proposal.moves.targets.map((from, to) => "{from} -> {to}")
  moved
    + proposal.emptied.map(path => "{path} goes")
    + proposal.stays.map(stay => "{stay.path} stays")
}

test "a branch that's in line has nothing to do" {
  expect outline(proposal_for(usual + ["Finance/Invoices/2031/12/"])).is_empty()
}

test "a renamed folder takes along the subfolders that are in line, and the local ones" {
  files = renamed([("Finance", "Money"), ("Payroll", "Payrol")]) + ["Money/Raffle/2023/"]
  expect outline(proposal_for(files))
    == ["Money -> Finance", "Money/Payrol -> Finance/Payroll", "Money/Raffle stays"]
}

test "only a folder at the top, with no files of its own, is a mere wrapper" {
  (path, beside, is_moved) = each(
    ("Office/Rotas", "Office/Desk/memo.txt", true),
    ("Office/Rotas", "Office/.DS_Store", true),
    ("Office/Rotas", "Office/memo.txt", false),
    ("Office/Desk/Rotas", "Office/", false),
    ("Finance/Office/Rotas", "Finance/", false),
  )

  moves = proposal_for(renamed([("Staff/Rotas", path)]) + [beside]).moves
  expect moves.destination_of(path) == if is_moved { "Staff/Rotas" } else { path }
}

test "nothing is moved to a folder that head office struck out" {
  expect outline(proposal_for(renamed([("Rotas", "Rota")]), struck: "Staff/Rotas")).is_empty()
}

test "a plan says which struck-out folder keeps its parent from moving" {
  name = each("Payroll", "PAYROLL")
  files = usual + ["Finance/Payroll/Ann/", "Finanse/{name}/Ann/payslip-ann.xlsx"]
  proposal = proposal_for(files, struck: "Finance/Payroll")
  expect proposal.moves.targets.is_empty()
  expect proposal.stays.has(Stay {
    path: "Finanse",
    reason: `it would merge folders at "Finance/Payroll", which is struck out`,
  })
}

test "a merge goes ahead if its struck-out folders stay apart" {
  files = usual + ["Finance/Invoces/2023/05/invoice-7.pdf", "Finance/Invoces/2025/03/invoice-8.pdf"]
  expect outline(proposal_for(files, struck: "Finance/Invoices/<YYYY>/<MM>"))
    == ["Finance/Invoces -> Finance/Invoices"]
}

table Top | text: Str {
  usual   | "Finance"
  lower   | "finance"
  typo    | "Finanse"
  plural  | "Finances"
}

table Inner | text: Str {
  payroll   | "Payroll/payslip"
  capitals  | "PAYROLL/payslip"
  person    | "Payroll/Ann/payslip"
  year      | "Invoices/2023/invoice"
  month     | "Invoices/2023/03/invoice"
  april     | "Invoices/2023/04/invoice"
  typo      | "Invoces/2023/03/invoice"
  local     | "Raffle/tickets"
}

// `place` is the struck-out folder's path for these files, in lower case.
table Strike | pattern: Str                   | place: Str {
  payroll    | "Finance/Payroll"              | "finance/payroll/"
  invoices   | "Finance/Invoices"             | "finance/invoices/"
  years      | "Finance/Invoices/<YYYY>"      | "finance/invoices/2023/"
  months     | "Finance/Invoices/<YYYY>/<MM>" | "finance/invoices/2023/0"
}

type Holdings = List<(Top, Inner)> where 2 <= it.size <= 6

test "no two folders become one at or below a struck-out folder" (
  holdings: Holdings,
  strike: Strike,
) {
  files: List<Text> = holdings.map(((top, inner)) => "{top.text}/{inner.text}.pdf")
  model: List<Text> = ["Finance/Payroll/payslip.pdf", "Finance/Invoices/2023/03/invoice.pdf"]
  moves = proposal_for(files, model, strike.pattern).moves
  folders = branch_of(files).folders
  for one in folders {
    destination = moves.destination_of(one.path)
    if not "{destination}/".lower_ascii().starts_with(strike.place) { continue }
    expect folders.count(other => moves.destination_of(other.path) == destination) == 1
  }
}

test "a suggested move is shown to the reviewer" {
  proposal = proposal_for(usual + ["Finance/Bills/invoice-7.pdf"])
  expect outline(proposal) == ["Finance/Bills stays"]
  expect proposal.stays[0].suggestion == "Finance/Invoices"
}

test "a folder stays if a file has its new name" {
  expect proposal_for(renamed([("Rotas", "Rota")]) + ["Staff/Rotas"]).stays == [
    Stay { path: "Staff/Rota", reason: "it can't be moved, since a file or a link is in the way" },
  ]
}

test "a local folder keeps its name and its place, whatever is around it" (
  layout: DatedLayout,
  model: DatedLayout,
) {
  parents: List<Text> = files_of(layout).map(file => trees.parent_of(file))
  tickets: List<Text> = parents.map(parent => "{parent}/Raffle/tickets.txt")
  moves = proposal_for(files_of(layout) + tickets, files_of(model)).moves
  for parent in parents {
    expect moves.destination_of("{parent}/Raffle") == "{moves.destination_of(parent)}/Raffle"
  }
}

// The template's names, a date, and two names of a branch's own.
table Place | text: Str   | file: Str {
  marketing | "Marketing" | "leaflet.png"
  photos    | "Photos"    | "IMG_1.jpg"
  staff     | "Staff"     | "handbook.pdf"
  rotas     | "Rota"      | "rota-week-1.csv"
  invoices  | "Invoices"  | "invoice.pdf"
  year      | "2023"      | "invoice.pdf"
  client    | "Amy"       | "card.docx"
  party     | "Party"     | ".DS_Store"
}

Place is FolderName {
  fn folder(self) -> Str { @text }
  fn file_name(self) -> Str { @file }
}

type PlacePath = List<Place> where 1 <= it.size <= 4
type PlaceLayout = List<PlacePath> where it.size <= 5

test "a folder of our own keeps all that's in it, unless it's a mere wrapper" (
  layout: PlaceLayout,
) {
  files = files_of(layout)
  proposal = proposal_for(files)
  entries = branch_of(files).entries
  for own in entries {
    if trees.name_of(own.path) is not "Amy" | "Party" or proposal.grounds.has(own.path) { continue }

    has_files = files.any(file => trees.parent_of(file) == own.path and not file.contains("/."))
    if not own.path.has('/') and not has_files { continue }
    home = proposal.moves.destination_of(own.path)
    for entry in entries {
      inner = entry.path.strip_prefix("{own.path}/") else continue
      expect proposal.moves.destination_of(entry.path) == "{home}/{inner}"
      expect not outline(proposal).any(line => line.starts_with("{entry.path} "))
    }
  }
}

const windows_files: List<Text> = ["desktop.ini", "Thumbs.db", "Desktop.INI", "THUMBS.DB"]

// Adds a file with this name to some of the folders, as `picks` says.
fn littered(files: [Text], name: Str, picks: u16) -> List<Text> {
  var all = copy files
  for at, folder in branch_of(files).folders {
    if ((picks >> (at % 16)) & 1) == 1 { all.push("{folder.path}/{name}") }
  }

  all
}

test "Windows' own files get the plan that hidden ones do, and change no match" (
  layout: PlaceLayout,
  picks: u16,
  model_picks: u16,
) {
  files = files_of(layout)
  name = each(windows_files)
  (windows, model) = (littered(files, name, picks), littered(usual, name, model_picks))
  expect plan_text(windows, model) == plan_text(littered(files, ".hidden", picks), usual)
  expect proposal_for(windows, model).grounds == proposal_for(files).grounds
}

test "the plan that's written is the one that was proposed, and isn't approved" (layout: Layout) {
  files = files_of(layout)
  proposal = proposal_for(files)
  plan = plan_files.parse(plan_files.write(branch_of(files), proposal))
  expect plan.branch == "Leeds" and not plan.is_approved and plan.moves == proposal.moves
  expect plan.emptied.map(path => "{path}") == proposal.emptied
}

fn plan_text(files: [Text], model: [Text]) -> Text {
  plan_files.write(branch_of(files), proposal_for(files, model))
}

test "a move that rests on a guess isn't passed off as another spelling" {
  model = each("2026/Invoices/03", "Invoices/2026/03")
  text = plan_text(["Disputes/2026/March/invoice.pdf"], ["{model}/invoice.pdf"])
  expect text.contains(`move "Disputes/2026/March"`) and not text.contains("only spells or nests")
  expect text.contains("different name, usual position, contents 100% alike")
}

// Returns the names in a path of those from `Name`, without their dates.
fn subjects_in(path: Str) -> List<Text> {
  path.lower_ascii()
    .split('/')
    .map(name => copy name.trim_suffix(" 2024"))
    .filter(name => name is "finance" | "finanse" | "invoices" | "bills" | "raffle")
}

test "each move that changes more than a date's spelling is shown with evidence" (
  layout: Layout,
  is_year_first: Bool,
) {
  files = files_of(layout)
  home = if is_year_first { "2023/Finance/Invoices/03" } else { "Finance/Invoices/2023/03" }
  var comment = ""
  for line in plan_text(files, ["{home}/invoice.pdf"]).lines() {
    if line.starts_with("#") { comment = line }
    ["move ", source, " -> ", target, ..] = line.split('"').list() else continue
    expect subjects_in(source) == subjects_in(target) or comment.contains(" position, ")
  }
}

test "a date's other spelling is routine, if nothing around it was guessed" {
  expect plan_text(renamed([("2023/04", "2023/April")]), usual).ends_with("""
    # The template only spells or nests these another way.
    move "Finance/Invoices/2023/April" -> "Finance/Invoices/2023/04"  # 1 file

    """)
}

test "a folder that's called local stays, with the line's number and no suggestion" {
  path = each("CCTV", "Marketing/c.c.t.v.", "Marketing/CCTV 2025", "Marketing/2025-03 cctv")
  files = renamed([("Marketing/Photos", path)]) + each(["Staff/"], ["Marketing/Photos/"])
  proposal = proposal_for(files, names_file: "# Ours\nname \"CCTV\" is local")
  expect proposal.moves.targets.is_empty()
  expect proposal.stays == [Stay { path, reason: "line 2 of the names file calls it local" }]
}

test "a line doesn't cover a longer name, a date, or the template's name in its place" {
  files = renamed([("Finance", "Money"), ("Photos", "Old pics"), ("2023/04", "2023/April")])
  name = each("Pics", "April", "03", "Payroll", "Marketing")
  expect outline(proposal_for(files, names_file: "name \"{name}\" is local")) == [
    "Marketing/Old pics -> Marketing/Photos",
    "Money -> Finance",
    "Money/Invoices/2023/April -> Finance/Invoices/2023/04",
  ]
}

test "a line covers a name with a month in it, even where that's read as the date" {
  path = each("2025/May Day", "2025/MAY-DAY 2025")
  model: List<Text> = ["2025/Photos/05/IMG_1.jpg"]
  files: List<Text> = ["{path}/IMG_2.jpg"]
  expect outline(proposal_for(files, model)) == ["{path} -> 2025/Photos/05"]
  expect outline(proposal_for(files, model, names_file: `name "May Day" is local`))
    == ["{path} stays"]
}

test "a folder that's called local is no wrapper, even inside one" {
  path = each("Refit/Payroll", "Admin/Refit/Payroll", "2023/Refit/Payroll")
  files = renamed([("Finance/Payroll", path)])
  expect outline(proposal_for(files, names_file: `name "Refit" is local`))
    == ["{path.cut('/').0} stays"]
}

test "a folder that's called local goes along with a renamed parent" {
  files = renamed([("Finance", "Finanse"), ("Payroll", "Wages")])
  proposal = proposal_for(files, names_file: `name "Wages" is local`)
  expect outline(proposal) == ["Finanse -> Finance", "Finanse/Wages stays"]
  expect proposal.moves.destination_of("Finanse/Wages") == "Finance/Wages"
}

const bills_line = `name "Bills" means "Finance/Invoices"`

test "a means line matches a folder in the usual parent or higher up, whatever it holds" {
  (path, target) = each(
    ("Finance/Bills", "Finance/Invoices"),
    ("BILLS", "Finance/Invoices"),
    ("Bills 2025", "Finance/Invoices/2025"),
    ("2025/Finance/Bills", "Finance/Invoices/2025"),
    ("Finance/Bills 2025-03", "Finance/Invoices/2025/03"),
  )

  proposal = proposal_for(usual + ["{path}/IMG_1.jpg"], names_file: bills_line)
  expect proposal.moves.targets.get(path) == target and proposal.grounds[path] == :line(1)
}

test "the usual parent may have been matched by a guess, by a line or in a wrapper" {
  (parent, line) =
    each(("Money", ""), ("Cash", `name "Cash" means "Finance"`), ("Admin/Finance", ""))
  files = renamed([("Finance", parent)]) + ["{parent}/Bills/gas.txt"]
  proposal = proposal_for(files, names_file: "{bills_line}\n{line}")
  expect proposal.moves.targets.get("{parent}/Bills") == "Finance/Invoices"
}

test "anywhere else, or under a longer name, a folder is judged as without the line" {
  path = each("Marketing/Bills", "Admin/Bills", "Finance/Invoices/Bills", "Finance/Old bills")
  files = renamed([("Photos/IMG_", "leaflet")]) + ["{path}/{each("IMG_1.jpg", "invoice.pdf")}"]
  expect proposal_for(files, names_file: bills_line) == proposal_for(files)
}

test "the template's name in the template's place isn't sent elsewhere" {
  expect outline(proposal_for(usual, names_file: `name "Payroll" means "Finance/Invoices"`))
    .is_empty()
}

test "the plan gives the line as its evidence, and says what merges" {
  files = usual + ["Finance/Bills/2026/March/wella.tif", "Finance/Bills/Wella/order.txt"]
  expect plan_files.write(branch_of(files), proposal_for(files, names_file: "\n{bills_line}"))
    .ends_with("""
      approved no

      # MERGES 2 files: line 2 of the names file
      move "Finance/Bills" -> "Finance/Invoices"

      # Delete these if you reject the match for "Finance/Bills" (line 2 of the names file).
      move "Finance/Bills/2026/March" -> "Finance/Invoices/2026/03"  # 1 file

      # "Finance/Bills/Wella" stays: no convincing match

      """)
}

test "the rules on dates come before a line, which then sends the folder nowhere else" {
  (name, path, target) = each(
    ("Wages", "Wages 2025", "Finance/Payroll"),
    ("March bills", "March bills", "Finance/Invoices"),
    ("FY23", "FY23", "Finance/Invoices"),
  )

  files = renamed([("Marketing/Photos", path)])
  reason = "line 1 of the names file gives a folder that isn't dated this way"
  proposal = proposal_for(files, names_file: "name \"{name}\" means \"{target}\"")
  expect proposal.moves.targets.is_empty() and proposal.stays == [Stay { path, reason }]
}

test "a line moves nothing out of a local folder, or to a struck-out one" {
  files = renamed([("Finance", "Raffle/Finance"), ("Invoices", "Bills")]) + ["Raffle/tickets.txt"]
  expect outline(proposal_for(files, names_file: bills_line)) == ["Raffle stays"]

  renamed_bills = renamed([("Invoices", "Bills")])
  expect outline(proposal_for(renamed_bills, usual, "Finance/Invoices", bills_line)).is_empty()

  both: List<Text> = ["Finance/Bills/gas.txt", "Finanse/Bills/invoice.pdf"]
  expect proposal_for(usual + both, usual, "Finance/Invoices", bills_line).moves.targets.is_empty()
}

test "where the template has a folder in two forms, a line only sends to the one that it names" {
  model: List<Text> = ["Photos/a.jpg", "2025/Photos/a.jpg", "Photos 2025/a.jpg"]
  (target, expected): (Str, List<Text>) = each(
    ("Photos", ["Pics -> Photos", "Pics 2026 stays"]),
    ("<YYYY>/Photos", ["Pics 2026 -> 2026/Photos", "Pics stays"]),
    ("Photos <YYYY>", ["Pics 2026 -> Photos 2026", "Pics stays"]),
  )

  line = "name \"Pics\" means \"{target}\""
  expect outline(proposal_for(["Pics/b.jpg", "Pics 2026/b.jpg"], model, names_file: line))
    == expected
}

test "of two lines that cover a folder, a local one comes first, and then the longer name" {
  model: List<Text> = ["Photos/2025/05/a.jpg", "Takings/2025/05/a.csv"]
  (shorter, expected) =
    each(("is local", "May Day 2025 stays"), (`means "Takings"`, "May Day 2025 -> Photos/2025/05"))

  names_file = "name \"Day\" {shorter}\nname \"May Day\" means \"Photos\""
  expect outline(proposal_for(["May Day 2025/b.txt"], model, "", names_file)) == [expected]
}

test "under any lines, a local folder stays whole, and no other goes astray or changes date" (
  layout: WordLayout,
  rulings: List<(Word, Ruling)>,
) {
  (files, targets) = (files_of(layout), samples.targets_by_name(rulings))
  branch = branch_of(files)
  proposal = proposal_for(files, names_file: samples.names_file_of(targets))
  expect proposal.moves.obstacles(branch.entries).is_empty()
  for file in files {
    for date in ["2023", "2024", "09"] {
      expect proposal.moves.destination_of(file).contains(date) == file.contains(date)
    }
  }

  for folder in branch.folders {
    (path, name) = (folder.path, trees.name_of(folder.path).trim_suffix(" 2024"))
    target = targets.get(name) else continue
    if not target.is_empty() {
      if proposal.grounds.get(path) is some(:line(_))
          and proposal.moves.targets.get(path) is some(destination) {
        expect destination.replace("/2023", "").replace("/2024", "").replace("/09", "") == target
      }
    } else if name is not "Finance" | "Marketing" | "Photos" {  // Those may be the template's own.
      expect not proposal.moves.targets.any((source, _) => trees.is_within(source, path))
      expect not proposal.stays.any(
        stay => trees.is_within(stay.path, path) and stay.suggestion is not none
      )
      expect not proposal.emptied.any(emptied => trees.is_within(emptied, path))
    }
  }
}

test "lines about other names change no plan" (layout: Layout) {
  files = files_of(layout)
  names_file = "name \"Raffles\" is local\nname \"Old bills\" means \"Finance/Invoices\""
  expect proposal_for(files, names_file: names_file) == proposal_for(files)
}
