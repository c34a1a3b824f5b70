import server/scenarios
import ./chains { planned, with_chain }
import ./plan_files
import ./samples {
  DatedLayout, FolderName, Layout, branch_of, files_of, payroll, renamed, salon, salon_folders,
  slots_kept, template_of, usual,
}

// Returns what's proposed for a branch with these files, if the others have those in `model`.
pub fn proposal_for(
  files: [Text],
  model: [Text] = usual,
  struck: Str = "",
  names_file: Str = "",
) -> Proposal {
  template = template_of(model)
  matcher = Matcher(template, decisions.parse(names_file, template))
  propose(branch_of(files), matcher, slots_kept(template, struck))
}

// Returns a line for each folder that moves, goes or stays.
pub fn outline(proposal: Proposal) -> List<Text> {
  moved: List<Text> = proposal.moves.targets.map((from, to) => "{from} -> {to}")
  moved
    + proposal.emptied.map(path => "{path} goes")
    + proposal.stays.map(stay => "{stay.path} stays")
}

fn plan_text(files: [Text], model: [Text]) -> Text {
  plan_files.write(branch_of(files), proposal_for(files, model))
}

test "a branch that's in line has nothing to do" {
  expect outline(proposal_for(usual + ["Finance/Invoices/2031/12/"])).is_empty()
}

test "a renamed folder takes along the subfolders that are in line, and the local ones" {
  files = renamed([("Finance", "Money"), ("Payroll", "Payrol")]) + ["Money/Raffle/2023/"]
  expect outline(proposal_for(files))
    == ["Money -> Finance", "Money/Payrol -> Finance/Payroll", "Money/Raffle stays"]
}

test "a suggested move is shown to the reviewer" {
  proposal = proposal_for(usual + ["Finance/Bills/invoice-7.pdf"])
  expect outline(proposal) == ["Finance/Bills stays"]
  expect proposal.stays[0].suggestion == "Finance/Invoices"
}

test "a folder stays if a file has its new name" {
  expect proposal_for(renamed([("Rotas", "Rota")]) + ["Staff/Rotas"]).stays == [
    Stay { path: "Staff/Rota", reason: "it can't be moved, since a file or a link is in the way" },
  ]
}

test "only a folder at the top, with no files of its own, is a mere wrapper" {
  (path, beside, is_moved) = each(
    ("Office/Rotas", "Office/Desk/memo.txt", true),
    ("Office/Rotas", "Office/.DS_Store", true),
    ("Office/Rotas", "Office/memo.txt", false),
    ("Office/Desk/Rotas", "Office/", false),
    ("Finance/Office/Rotas", "Finance/", false),
  )

  moves = proposal_for(renamed([("Staff/Rotas", path)]) + [beside]).moves
  expect moves.destination_of(path) == if is_moved { "Staff/Rotas" } else { path }
}

test "a local folder keeps its name and its place, whatever is around it" (
  layout: DatedLayout,
  model: DatedLayout,
) {
  parents: List<Text> = files_of(layout).map(file => trees.parent_of(file))
  tickets: List<Text> = parents.map(parent => "{parent}/Raffle/tickets.txt")
  moves = proposal_for(files_of(layout) + tickets, files_of(model)).moves
  for parent in parents {
    expect moves.destination_of("{parent}/Raffle") == "{moves.destination_of(parent)}/Raffle"
  }
}

// The template's names, a date, and two names of a branch's own.
table Place | text: Str   | file: Str {
  marketing | "Marketing" | "leaflet.png"
  photos    | "Photos"    | "IMG_1.jpg"
  staff     | "Staff"     | "handbook.pdf"
  rotas     | "Rota"      | "rota-week-1.csv"
  invoices  | "Invoices"  | "invoice.pdf"
  year      | "2023"      | "invoice.pdf"
  client    | "Amy"       | "card.docx"
  party     | "Party"     | ".DS_Store"
}

Place is FolderName {
  fn folder(self) -> Str { @text }
  fn file_name(self) -> Str { @file }
}

type PlacePath = List<Place> where 1 <= it.size <= 4
type PlaceLayout = List<PlacePath> where it.size <= 5

test "a folder of our own keeps all that's in it, unless it's a mere wrapper" (
  layout: PlaceLayout,
) {
  files = files_of(layout)
  proposal = proposal_for(files)
  entries = branch_of(files).entries
  for own in entries {
    if trees.name_of(own.path) is not "Amy" | "Party" or proposal.grounds.has(own.path) { continue }

    has_files = files.any(file => trees.parent_of(file) == own.path and not file.contains("/."))
    if not own.path.has('/') and not has_files { continue }
    home = proposal.moves.destination_of(own.path)
    for entry in entries {
      inner = entry.path.strip_prefix("{own.path}/") else continue
      expect proposal.moves.destination_of(entry.path) == "{home}/{inner}"
      expect not outline(proposal).any(line => line.starts_with("{entry.path} "))
    }
  }
}

test "photos stay in a client's folder, and in a party's" with scenarios {
  ryde: List<Text> = ["Clients/card bo.docx", "Xmas party/Photos/IMG_2.jpg", "Xmas party/menu.pdf"]
  with_chain(salon, ryde, ["Clients/card bo.docx", "Clients/Amy/Photos/IMG_2.jpg"], () => {
    expect planned(salon_folders).filter(line => not line.contains("# move"))
      == [`Ryde: # "Xmas party" stays`, `York: # "Clients/Amy" stays`]
  })
}

test "folders leave a mere wrapper, but not a local folder in it" with scenarios {
  ryde: List<Text> = ["Admin/Clients/card bo.docx", "Admin/Amy/Photos/IMG_2.jpg"]
  york: List<Text> = [
    "Admin/desktop.ini",
    "Admin/Clients/card bo.docx",
    "Admin/Marketing/Photos/IMG_2.jpg",
  ]
  with_chain(salon, ryde, york, () => {
    expect planned(salon_folders).filter(line => not line.contains("# move")) == [
      `Ryde: move "Admin/Clients" -> "Clients"`,
      `Ryde: # "Admin" stays`,
      `York: move "Admin/Clients" -> "Clients"`,
      `York: move "Admin/Marketing" -> "Marketing"`,
      `York: # "Admin" stays`,
    ]
  })
}

const windows_files: List<Text> = ["desktop.ini", "Thumbs.db", "Desktop.INI", "THUMBS.DB"]

// Adds a file with this name to some of the folders, as `picks` says.
fn littered(files: [Text], name: Str, picks: u16) -> List<Text> {
  var all = copy files
  for at, folder in branch_of(files).folders {
    if ((picks >> (at % 16)) & 1) == 1 { all.push("{folder.path}/{name}") }
  }

  all
}

test "Windows' own files get the plan that hidden ones do, and change no match" (
  layout: PlaceLayout,
  picks: u16,
  model_picks: u16,
) {
  files = files_of(layout)
  name = each(windows_files)
  (windows, model) = (littered(files, name, picks), littered(usual, name, model_picks))
  expect plan_text(windows, model) == plan_text(littered(files, ".hidden", picks), usual)
  expect proposal_for(windows, model).grounds == proposal_for(files).grounds
}

test "Windows' own files don't make folders alike, or unlike" with scenarios {
  model: List<Text> = ["Clients/card amy.docx", "Complaints/desktop.ini"]
  ryde: List<Text> = ["Clients/card bo.docx", "Complaint/THUMBS.DB"]
  with_chain(model, ryde, ["Clients/card bo.docx", "Lease/desktop.ini"], () => {
    expect planned(["Clients", "Complaints"])
      == [`Ryde: move "Complaint" -> "Complaints"`, `York: # "Lease" stays`]
  })
}

test "nothing is moved to a folder that head office struck out" {
  expect outline(proposal_for(renamed([("Rotas", "Rota")]), struck: "Staff/Rotas")).is_empty()
}

test "a plan says which struck-out folder keeps its parent from moving" {
  name = each("Payroll", "PAYROLL")
  files = usual + ["Finance/Payroll/Ann/", "Finanse/{name}/Ann/payslip-ann.xlsx"]
  proposal = proposal_for(files, struck: "Finance/Payroll")
  expect proposal.moves.targets.is_empty()
  expect proposal.stays.has(Stay {
    path: "Finanse",
    reason: `it would merge folders at "Finance/Payroll", which is struck out`,
  })
}

test "a merge goes ahead if its struck-out folders stay apart" {
  files = usual + ["Finance/Invoces/2023/05/invoice-7.pdf", "Finance/Invoces/2025/03/invoice-8.pdf"]
  expect outline(proposal_for(files, struck: "Finance/Invoices/<YYYY>/<MM>"))
    == ["Finance/Invoces -> Finance/Invoices"]
}

table Top | text: Str {
  usual   | "Finance"
  lower   | "finance"
  typo    | "Finanse"
  plural  | "Finances"
}

table Inner | text: Str {
  payroll   | "Payroll/payslip"
  capitals  | "PAYROLL/payslip"
  person    | "Payroll/Ann/payslip"
  year      | "Invoices/2023/invoice"
  month     | "Invoices/2023/03/invoice"
  april     | "Invoices/2023/04/invoice"
  typo      | "Invoces/2023/03/invoice"
  local     | "Raffle/tickets"
}

// `place` is the struck-out folder's path for these files, in lower case.
table Strike | pattern: Str                   | place: Str {
  payroll    | "Finance/Payroll"              | "finance/payroll/"
  invoices   | "Finance/Invoices"             | "finance/invoices/"
  years      | "Finance/Invoices/<YYYY>"      | "finance/invoices/2023/"
  months     | "Finance/Invoices/<YYYY>/<MM>" | "finance/invoices/2023/0"
}

type Holdings = List<(Top, Inner)> where 2 <= it.size <= 6

test "no two folders become one at or below a struck-out folder" (
  holdings: Holdings,
  strike: Strike,
) {
  files: List<Text> = holdings.map(((top, inner)) => "{top.text}/{inner.text}.pdf")
  model: List<Text> = ["Finance/Payroll/payslip.pdf", "Finance/Invoices/2023/03/invoice.pdf"]
  moves = proposal_for(files, model, strike.pattern).moves
  folders = branch_of(files).folders
  for one in folders {
    destination = moves.destination_of(one.path)
    if not "{destination}/".lower_ascii().starts_with(strike.place) { continue }
    expect folders.count(other => moves.destination_of(other.path) == destination) == 1
  }
}

test "a parent's move doesn't merge the folders that head office struck out" with scenarios {
  model: List<Text> = ["Finance/Payroll/payslip 1.pdf", "Finance/Invoices/invoice 1.pdf"]
  ryde: List<Text> = ["Finance/Invoices/invoice 2.pdf", "Finanse/Payroll/payslip 2.pdf"]
  with_chain(model, ryde, model + ["Finanse/Payroll/payslip 2.pdf"], () => {
    expect planned(["Finance", "Finance/Invoices"])
      == [`Ryde: move "Finanse" -> "Finance"`, `York: # "Finanse" stays`]
  })
}

test "the plan that's written is the one that was proposed, and isn't approved" (layout: Layout) {
  files = files_of(layout)
  proposal = proposal_for(files)
  plan = plan_files.parse(plan_files.write(branch_of(files), proposal))
  expect plan.branch == "Leeds" and not plan.is_approved and plan.moves == proposal.moves
  expect plan.emptied.map(path => "{path}") == proposal.emptied
}

test "a move that rests on a guess isn't passed off as another spelling" {
  model = each("2026/Invoices/03", "Invoices/2026/03")
  text = plan_text(["Disputes/2026/March/invoice.pdf"], ["{model}/invoice.pdf"])
  expect text.contains(`move "Disputes/2026/March"`) and not text.contains("only spells or nests")
  expect text.contains("different name, usual position, contents 100% alike")
}

// Returns the names in a path of those from `Name`, without their dates.
fn subjects_in(path: Str) -> List<Text> {
  path.lower_ascii()
    .split('/')
    .map(name => copy name.trim_suffix(" 2024"))
    .filter(name => name is "finance" | "finanse" | "invoices" | "bills" | "raffle")
}

test "each move that changes more than a date's spelling is shown with evidence" (
  layout: Layout,
  is_year_first: Bool,
) {
  files = files_of(layout)
  home = if is_year_first { "2023/Finance/Invoices/03" } else { "Finance/Invoices/2023/03" }
  var comment = ""
  for line in plan_text(files, ["{home}/invoice.pdf"]).lines() {
    if line.starts_with("#") { comment = line }
    ["move ", source, " -> ", target, ..] = line.split('"').list() else continue
    expect subjects_in(source) == subjects_in(target) or comment.contains(" position, ")
  }
}

test "a date's other spelling is routine, if nothing around it was guessed" {
  expect plan_text(renamed([("2023/04", "2023/April")]), usual).ends_with("""
    # The template only spells or nests these another way.
    move "Finance/Invoices/2023/April" -> "Finance/Invoices/2023/04"  # 1 file

    """)
}
