// Branches and templates for the tests.
import ./branches { Branch }
import ./dates { Period }
import ./learning
import ./names { Label, Neighbors, Surroundings }
import ./templates { SlotId, Template }
import ./trees { Entry }

// Lists these paths and the folders above them. A path that ends in a slash is an empty folder.
pub fn entries_of(paths: [Text]) -> List<Entry> {
  var entries = Set<Entry>()
  for path in paths {
    var entry = Entry { path: path.trim_suffix("/"), is_folder: path.ends_with("/") }
    while not entry.path.is_empty() {
      entries.add(entry)
      entry = Entry { path: trees.parent_of(entry.path), is_folder: true }
    }
  }

  entries.keys()
}

pub fn branch_of(paths: [Text]) -> Branch { Branch("Leeds", entries_of(paths)) }

// Reads a name in a folder of that period, which also has the folders `beside`.
pub fn label_of(name: Str, above: Period = Period {}, beside: [Str] = []) -> Label {
  neighbors = Neighbors(beside + [name], above.year is not none)
  names.read_label(name, Surroundings { neighbors, above })
}

// Returns the period that a folder is read to have, in a branch that also has the paths `beside`.
pub fn period_of(path: Str, beside: [Text] = []) -> Period {
  branch = branch_of(beside + ["{path}/"])
  (branch.folders.first_where(folder => folder.path == path)
    else panic("it was added")).label.period
}

// The files of a branch that never strayed.
pub const usual: List<Text> = [
  "Finance/Invoices/2023/03/invoice-101.pdf",
  "Finance/Invoices/2023/04/invoice-102.pdf",
  "Finance/Invoices/2024/03/invoice-103.pdf",
  "Finance/Payroll/payslip-ann.xlsx",
  "Finance/Payroll/payslip-bob.xlsx",
  "Marketing/Photos/IMG_001.jpg",
  "Marketing/Photos/IMG_002.jpg",
  "Marketing/leaflet.png",
  "Staff/Contracts/contract-ann.docx",
  "Staff/Rotas/rota-week-1.csv",
]

// The usual files, with each text replaced by another in turn.
pub fn renamed(changes: [(Str, Str)]) -> List<Text> {
  var paths = usual
  for (from, to) in changes { paths = paths.map(path => path.replace(from, to)) }
  paths
}

// A branch with a renamed folder, a second copy of another, an odd month and two local folders.
pub fn stray() -> List<Text> {
  renamed([("Finance", "Money"), ("2023/04", "2023/April")]) + [
    "Marketing/Party/IMG_7.jpg",
    "Raffle/tickets.txt",
    "Staff/Our rotas/rota-week-1.csv",
    "Staff/Our rotas/rota-week-2.csv",
  ]
}

// The files of a branch that keeps its payroll by year and month.
pub const payroll: List<Text> = ["Payroll/2025/05/payslip.pdf", "Payroll/2025/06/payslip.pdf"]

pub fn payslips_in(folders: [Str]) -> List<Text> { folders.map(folder => "{folder}/payslip.pdf") }

// The files of a branch with clients and photos, and its template's folders.
pub const salon: List<Text> = ["Clients/card amy.docx", "Marketing/Photos/IMG_1.jpg"]
pub const salon_folders: List<Text> = ["Clients", "Marketing", "Marketing/Photos"]

// The files of a branch with a few folders for a names file to name.
pub const office: List<Text> = [
  "Finance/Invoices/2026/03/invoice 1.pdf",
  "Finance/Payroll/payslip 1.pdf",
  "Marketing/Photos/IMG_1.jpg",
]

// The template of a chain whose branches all have these files.
pub fn template_of(model: [Text]) -> Template {
  learning.learn([branch_of(model), branch_of(model)], 60)
}

// The usual folders, from a chain in which too few branches have a raffle.
pub fn usual_template() -> Template {
  learning.learn([usual, usual, usual, usual + ["Raffle/"]].map(files => branch_of(files)), 75)
}

// `struck` is a folder that head office has deleted from the template, with all that's below it.
pub fn slots_kept(template: Template, struck: Str = "") -> Set<SlotId> {
  var wanted = Set<SlotId>()
  for id, slot in template.slots {
    if struck.is_empty() or not trees.is_within(template.pattern_of(slot), struck) {
      wanted.add(id)
    }
  }

  wanted
}

// A test draws a layout as a list of paths, from a few names that suit its subject.
pub trait FolderName {
  folder(self) -> Str
  file_name(self) -> Str { "invoice.pdf" }
}

// Returns one file for each path of a layout, in its last folder.
pub fn files_of<T: FolderName>(layout: [List<T>]) -> List<Text> {
  layout.map(path => {
    "{path.map(name => name.folder()).join("/")}/{path[path.size - 1].file_name()}"
  })
}

// Names that match the usual layout in every way, and some that don't.
pub table Name | text: Str {
  finance      | "Finance"
  finanse      | "Finanse"
  invoices     | "Invoices"
  bills        | "Bills"
  with_year    | "invoices 2024"
  year         | "2023"
  other_year   | "Year 2024"
  month        | "03"
  month_name   | "April"
  both         | "2023-04"
  local        | "Raffle"
}

pub Name is FolderName {
  fn folder(self) -> Str { @text }
}

pub type FolderPath = List<Name> where 1 <= it.size <= 5
pub type Layout = List<FolderPath> where it.size <= 6

// Dates that are read, dates that aren't, and names that only look like one.
pub table DatedName | text: Str {
  invoices          | "Invoices"
  typo              | "Invoces"
  year              | "2021"
  other_year        | "Year 2024"
  financial         | "FY2024"
  copied_year       | "2021 (8)"
  with_year         | "Invoices 2024"
  in_brackets       | "Invoices (2021)"
  archive           | "Archive 2024"
  span              | "2055-56"
  short_year        | "FY66"
  month             | "07"
  month_name        | "September"
  both              | "2021-09"
  with_month        | "July invoices"
  day               | "2021-07-09"
}

pub DatedName is FolderName {
  fn folder(self) -> Str { @text }
}

pub type DatedPath = List<DatedName> where 1 <= it.size <= 3
pub type DatedLayout = List<DatedPath> where 1 <= it.size <= 3

// The usual names, dates, and names that head office may decide.
pub table Word | text: Str    | subject: Str | file: Str {
  finance      | "Finance"    | "Finance"    | "budget.xlsx"
  finanse      | "Finanse"    | "Finanse"    | "payslip-cy.xlsx"
  marketing    | "Marketing"  | "Marketing"  | "leaflet.png"
  photos       | "Photos"     | "Photos"     | "IMG_1.jpg"
  bills        | "Bills"      | "Bills"      | "invoice.pdf"
  dated        | "Bills 2024" | "Bills"      | "wella.tif"
  cctv         | "CCTV"       | "CCTV"       | "IMG_2.jpg"
  admin        | "Admin"      | "Admin"      | ".DS_Store"
  year         | "2023"       | ""           | "invoice.pdf"
  month        | "2024-09"    | ""           | "invoice.pdf"
}

pub Word is FolderName {
  fn folder(self) -> Str { @text }
  fn file_name(self) -> Str { @file }
}

pub type WordPath = List<Word> where 1 <= it.size <= 3
pub type WordLayout = List<WordPath> where it.size <= 6

// What a line says of a name. The target is empty if it calls it local.
pub table Ruling | target: Str {
  local          | ""
  finance        | "Finance"
  invoices       | "Finance/Invoices"
  photos         | "Marketing/Photos"
}

// Returns each name's target, by its last ruling.
pub fn targets_by_name(rulings: [(Word, Ruling)]) -> Map<Text, Text> {
  var targets = Map<Text, Text>()
  for (word, ruling) in rulings {
    if not word.subject.is_empty() { targets[word.subject] = ruling.target }
  }

  targets
}

pub fn names_file_of(targets: Map<Text, Text>) -> Text {
  targets
    .map((name, target) => {
      "name \"{name}\" {if target.is_empty() { "is local" } else { "means \"{target}\"" }}\n"
    })
    .join("")
}
