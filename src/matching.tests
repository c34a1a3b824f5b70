import ./samples { branch_of, renamed, template_of, usual }

// Returns the template folder that `path` is matched to, or else why it isn't.
fn place_of(path: Str, files: [Text], model: [Text] = usual, names_file: Str = "") -> Text {
  template = template_of(model)
  branch = branch_of(files)
  id = branch.folders.find_where(folder => folder.path == path) else panic("there's no {path}")
  found = Matcher(template, decisions.parse(names_file, template)).match_folders(branch)[id]
  if found.slot is some(slot) { return template.pattern_of(template.slots[slot]) }
  if found.finding is :doubted(_, doubt) { doubt.name } else { "no place" }
}

test "a folder is matched by its name" {
  name = each("ROTAS", "Rota", "Rotsa", "1. Rotas")
  expect place_of("Staff/{name}", renamed([("Rotas/rota-week-1.csv", "{name}/")])) == "Staff/Rotas"
}

test "a renamed folder is matched by its position and contents" {
  files = renamed([("Finance", "Money"), ("Invoices", "Bills"), ("Photos", "Pics")])
  expect place_of("Money", files) == "Finance"
  expect place_of("Money/Bills", files) == "Finance/Invoices"
  expect place_of("Money/Bills/2023/03", files) == "Finance/Invoices/<YYYY>/<MM>"
  expect place_of("Marketing/Pics", files) == "Marketing/Photos"
}

test "a renamed folder isn't confused with the subfolder that has all its files" {
  model: List<Text> = ["Finance/Invoices/invoice-1.pdf", "Finance/Payroll/"]
  files: List<Text> = ["Money/Bills/invoice-2.pdf"]
  expect place_of("Money", files, model) == "Finance"
  expect place_of("Money/Bills", files, model) == "Finance/Invoices"
}

test "a moved folder is found" {
  path = each("Payroll", "Wages", "Staff/Payroll", "Office/Desk/Payroll")
  expect place_of(path, renamed([("Finance/Payroll", path)])) == "Finance/Payroll"
}

test "dates are matched however they're nested" {
  path = each(
    "Finance/Invoices/2021-05",
    "Finance/Invoices/May/2021",
    "Finance/Invoices 2021/5",
    "2021/Finance/Invoices/May",
  )

  expect place_of(path, usual + ["{path}/invoice.pdf", "Finance/Invoices/March/"])
    == "Finance/Invoices/<YYYY>/<MM>"
}

test "a date that the template has no level for is never dropped" {
  path = each("Staff/Rotas/2021", "Staff/Rotas 2021", "2021/Staff", "Finance/Invoices/March")
  expect place_of(path, usual + ["{path}/rota.csv"]) == "no place"
}

test "a local folder isn't matched" {
  expect place_of("Raffle", usual + ["Raffle/tickets.pdf"]) == "weak"
  expect place_of("Raffle/2023", usual + ["Raffle/2023/"]) == "no place"
  expect place_of("Staff/Contacts", usual + ["Staff/Contacts/plumber.docx"]) == "contested"
}

test "a local folder isn't merged into one that holds the same sort of files" {
  path = each("Marketing/Party", "Marketing/Party photos", "Marketing/Photos/Party", "Staff/Photos")
  expect place_of(path, usual + ["{path}/IMG_9.jpg"]) == "contested"
}

test "a subfolder isn't merged into its renamed parent" {
  files = renamed([("Photos", "Pics")]) + ["Marketing/Pics/Party/IMG_9.jpg"]
  expect place_of("Marketing/Pics", files) == "Marketing/Photos"
  expect place_of("Marketing/Pics/Party", files) == "contested"
}

test "a second copy is merged, but a backup isn't" {
  path = each("Finance/Payroll - Copy", "Payroll", "Finance/Payroll/Payroll")
  expect place_of(path, usual + ["{path}/payslip-cy.xlsx"]) == "Finance/Payroll"

  backed_up = usual + usual.map(file => "Backup/{file}")
  expect place_of(each("Backup/Finance", "Backup/Finance/Payroll"), backed_up) == "contested"
}

test "two folders that could each be the missing one both stay" {
  files = renamed([("Photos", "Pics")]) + ["Marketing/Party/IMG_9.jpg"]
  expect place_of(each("Marketing/Pics", "Marketing/Party"), files) == "contested"
}

test "a local folder's subfolder doesn't take a renamed folder's place" {
  files = renamed([("Photos", "Pics")]) + ["Party/Photos/IMG_9.jpg"]
  expect place_of("Party/Photos", files) == "contested"
}

test "a folder that wraps the template's isn't taken for it" {
  files = renamed([("Finance", "Office/Finance")])
  expect place_of("Office/Finance", files) == "Finance"
  expect place_of("Office", files) == "contested"
}

test "a folder that fits two places stays" {
  model: List<Text> = ["Staff/Photos/IMG_1.jpg", "Salon/Photos/IMG_2.jpg"]
  expect place_of("Photos", ["Photos/IMG_3.jpg"], model) == "torn"
}

test "neither a folder that's called local nor anything in it is a rival" {
  path = each("CCTV", "Marketing/CCTV", "Marketing/CCTV/Photos", "CCTV/Marketing/Pics")
  files = renamed([("Photos", "Snaps")]) + ["{path}/IMG_9.jpg"]
  names_file = "name \"CCTV\" is local\nname \"Pics\" means \"Marketing/Photos\""
  expect place_of("Marketing/Snaps", files) == "contested"
  expect place_of("Marketing/Snaps", files, usual, names_file) == "Marketing/Photos"
}

test "the template's folder is still a rival where its name is called local elsewhere" {
  parent = each("Marketing", "Promo")
  files = renamed([("Marketing", parent)]) + ["{parent}/Party/IMG_9.jpg"]
  expect place_of("{parent}/Party", files, usual, `name "Photos" is local`) == "contested"
}

test "a folder that a means line covers is a rival for that place, whatever it holds" {
  (parent, guessed) = (each("Finance", "Money"), each("Accounts due", "Suppliers"))
  files = renamed([("Finance", parent), ("Invoices", guessed)]) + ["{parent}/Bills/"]
  names_file = `name "Bills" means "Finance/Invoices"`
  expect place_of("{parent}/{guessed}", files) == "Finance/Invoices"
  expect place_of("{parent}/{guessed}", files, usual, names_file) == "contested"
  expect place_of("{parent}/Bills", files, usual, names_file) == "Finance/Invoices"
}

test "it's a rival for no other place, unless it's where the line doesn't cover it" {
  (parent, expected) =
    each(("Finance", "Marketing/Photos"), ("Money", "Marketing/Photos"), ("Staff", "contested"))
  files = renamed([
    ("Photos", "Snaps"),
    ("Finance", if parent == "Money" { parent } else { "Finance" }),
  ]) + ["{parent}/Bills/IMG_9.jpg"]
  expect place_of("Marketing/Snaps", files) == "contested"
  expect place_of("Marketing/Snaps", files, usual, `name "Bills" means "Finance/Invoices"`)
    == expected
}

test "a folder isn't a rival by a line once its parent's match has been lost to another line" {
  model: List<Text> = [
    "Marketing/Photos/IMG_1.jpg",
    "Marketing/leaflet 1.png",
    "Marketing/leaflet 2.png",
  ]
  files: List<Text> = ["Old marketing/Pics/", "Old marketing/leaflet.png", "Snaps/IMG_2.jpg"]
  names_file = "name \"Pics\" means \"Marketing/Photos\"\nname \"Ads\" means \"Marketing\""
  expect place_of("Snaps", files, model, names_file) == "contested"
  expect place_of("Snaps", files + ["Ads/"], model, names_file) == "Marketing/Photos"
}

test "matches that would each undo the next both stay" {
  // If "Old marketing" is matched, its Pics is a rival to "Old photos". If that isn't matched, its
  // Marketings is a rival to "Old marketing".
  model: List<Text> = ["Marketing/Photos/Events/", "Marketing/leaflet.png"]
  files: List<Text> = [
    "Old marketing/Pics/",
    "Old marketing/leaflet.png",
    "Old photos/Marketings/",
    "Old photos/Events/",
  ]
  pics = `name "Pics" means "Marketing/Photos"`
  marketings = `name "Marketings" means "Marketing/Photos/Events"`
  expect place_of("Old marketing", files, model, marketings) == "Marketing"
  expect place_of("Old photos", files, model, marketings) == "Marketing/Photos"
  expect place_of(each("Old marketing", "Old photos"), files, model, "{pics}\n{marketings}")
    == "contested"
}
