// Branches for the tests.
import ./branches { Branch }
import ./trees { Entry }

// Lists these paths and the folders above them. A path that ends in a slash is an empty folder.
pub fn entries_of(paths: [Text]) -> List<Entry> {
  var entries = Set<Entry>()
  for path in paths {
    var entry = Entry { path: path.trim_suffix("/"), is_folder: path.ends_with("/") }
    while not entry.path.is_empty() {
      entries.add(entry)
      entry = Entry { path: trees.parent_of(entry.path), is_folder: true }
    }
  }

  entries.keys()
}

pub fn branch_of(paths: [Text]) -> Branch { Branch("Leeds", entries_of(paths)) }

// The files of a branch that never strayed.
pub const usual: List<Text> = [
  "Finance/Invoices/2023/03/invoice-101.pdf",
  "Finance/Invoices/2023/04/invoice-102.pdf",
  "Finance/Invoices/2024/03/invoice-103.pdf",
  "Finance/Payroll/payslip-ann.xlsx",
  "Finance/Payroll/payslip-bob.xlsx",
  "Marketing/Photos/IMG_001.jpg",
  "Marketing/Photos/IMG_002.jpg",
  "Marketing/leaflet.png",
  "Staff/Contracts/contract-ann.docx",
  "Staff/Rotas/rota-week-1.csv",
]

// The usual files, with each text replaced by another in turn.
pub fn renamed(changes: [(Str, Str)]) -> List<Text> {
  var paths = usual
  for (from, to) in changes { paths = paths.map(path => path.replace(from, to)) }
  paths
}
