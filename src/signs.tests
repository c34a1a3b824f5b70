import server/scenarios { CommandResult, run_command, write_file }
import ./chains { learn_template, plan_of, plan_with_names, planned, with_chain, write_template }
import ./proposals { outline, proposal_for }
import ./samples { FolderName, files_of }

// Names that are alike but for their signs, and some to go above and below them.
table Signed | text: Str     | signs: Str {
  positive   | "+ve"         | "+"
  negative   | "-VE"         | "-"
  unsigned   | "ve"          | ""
  dated      | "2025 -ve"    | "-"
  tests      | "Tests"       | ""
  passed     | "Test-ve"     | "-"
  failed     | "Tests (+ve)" | "+"
  under      | "<16"         | "<"
  over       | "> 16"        | ">"
  plus       | "16 +"        | "+"
  age        | "16"          | ""
  joined     | "Cut+color"   | "+"
  spaced     | "Cut + color" | ""
  year       | "2025"        | ""
}

Signed is FolderName {
  fn folder(self) -> Str { @text }
  fn file_name(self) -> Str { "test.pdf" }
}

// Finds the signs in a path made of those names, without the code that reads names.
fn signs_along(path: Str) -> Text {
  path.split('/')
    .map(name => Signed.all.first_where(each => each.text == name)?.signs else "")
    .join("")
}

fn expect_signs_kept(files: [Text], model: [Text]) {
  moves = proposal_for(files, model).moves
  for file in files {
    expect signs_along(moves.destination_of(file)) == signs_along(file)
  }
}

type SignedPath = List<Signed> where 1 <= it.size <= 3
type SignedLayout = List<SignedPath> where 1 <= it.size <= 3

test "no file's path gains, loses or changes a sign, whatever the template" (
  layout: SignedLayout,
  model: SignedLayout,
) {
  expect_signs_kept(files_of(layout), files_of(model))
  expect_signs_kept(files_of(layout) + files_of(model), files_of(model))
}

test "no file's path gains, loses or changes a sign, with any name above or below another" {
  (name, usual_name) = (each(Signed.all), each(Signed.all))
  for other in Signed.all {
    expect_signs_kept(files_of([[name, other]]), files_of([[usual_name, other]]))
    expect_signs_kept(files_of([[other, name]]), files_of([[other, usual_name]]))
  }
}

test "a folder with the template's signs is still matched" {
  model: List<Text> = ["Tests/+ve/Photos/a.jpg", "Tests/-ve/test.pdf"]
  expect outline(proposal_for(["Tests/01 +ve/Photo/a.jpg", "Tests/02 -ve/test.pdf"], model)) == [
    "Tests/01 +ve -> Tests/+ve",
    "Tests/01 +ve/Photo -> Tests/+ve/Photos",
    "Tests/02 -ve -> Tests/-ve",
  ]
}

test "a number with a sign isn't for sorting" {
  files: List<Text> = ["18+ forms/form.docx", "<18 forms/form.docx"]
  expect proposal_for(files, ["16+ forms/form.docx", "<16 forms/form.docx"]).moves.targets
    .is_empty()
}

test "if a line changes a folder's sign, the folders in it are matched as usual" {
  line = `name "Positive" means "+ve"`
  expect outline(proposal_for(["Positive/Form/a.pdf"], ["+ve/Forms/a.pdf"], names_file: line))
    == ["Positive -> +ve", "Positive/Form -> +ve/Forms"]
}

const signed: List<Text> = [
  "Consent/16+/form.docx",
  "Consent/<16/form.docx",
  "Patch tests/+ve/test.pdf",
  "Patch tests/-ve/test.pdf",
]

test "folders that only a sign tells apart are both in the template, and stay" with scenarios {
  with_chain(signed, york: signed, () => {
    folders: List<Text> = [
      "Consent", "Consent/16+", "Consent/<16", "Patch tests", "Patch tests/+ve", "Patch tests/-ve",
    ]
    expect planned(folders).is_empty()
  })
}

test "a folder with another sign is a stray, and only a line merges it" with scenarios {
  model: List<Text> = ["Cash ups/till.csv", "Consent/16+/form.docx", "Patch tests/+ve/test.pdf"]
  york = signed.filter(file => not file.contains("+ve")) + ["Cash-ups/till.csv"]
  with_chain(model, york: york, () => {
    learn_template()
    expect run_command("strays all template.txt").stdout
      == "\"-ve\" in 1 branch: 1 staying\n\"<16\" in 1 branch: 1 staying\n"

    write_file(
      "names.txt",
      """
        name "-ve" is local
        name "+ve" means "Cash ups"
        name "16" is local
        name "<16" means "Consent/16+"
        """,
    )

    expect run_command(plan_with_names).exit_code == 0
    text = plan_of("York")
    expect text.contains(`"Patch tests/-ve" stays: line 1 of the names file calls it local`)
    expect text.contains("line 4 of the names file\nmove \"Consent/<16\" -> \"Consent/16+\"")
  })
}

test "a guess may drop a copy's number or a spaced plus, but not a number with a sign"
    with scenarios {
  model: List<Text> = [
    "16+ forms/consent.docx",
    "Hair & Beauty/prices.xlsx",
    "Payroll since 2020/payslip.pdf",
  ]
  ryde: List<Text> = ["02 Hair & Beauty/prices.xlsx", "18+ forms/consent.docx"]
  with_chain(model, ryde, ["Hair + Beauty/prices.xlsx", "16+ forms (2)/consent.docx"], () => {
    write_template(["16+ forms", "Hair & Beauty", "Payroll since 2020"])
    expected = """
      "02 Hair & Beauty" in 1 branch: 1 to "Hair & Beauty"
      "16+ forms (2)" in 1 branch: 1 to "16+ forms"
      "18+ forms" in 1 branch: 1 staying
      "Hair + Beauty" in 1 branch: 1 to "Hair & Beauty"

      """
    expect run_command("strays all template.txt") == CommandResult { stdout: expected }
  })
}
