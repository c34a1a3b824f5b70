import server/scenarios { run_command }
import ./chains { learn_and_plan, plan_of, with_chain }
import ./samples { FolderName, branch_of, files_of, renamed, usual }

// Returns each folder of the template, with the number of branches behind it.
pub fn learned(chain: [List<Text>], share: Share = 60) -> List<Text> {
  template = learn(chain.map(paths => branch_of(paths)), share)
  template.slots.map(slot => "{template.pattern_of(slot)} {slot.sightings.size}").sorted()
}

test "the layout comes from the majority, with its year and month levels" {
  stray = renamed([("Staff/", "STAFF/"), ("/03/", "/March/"), ("/04/", "/April/")]) + ["Raffle/"]
  expect learned([stray, usual, usual]) == [
    "Finance 3",
    "Finance/Invoices 3",
    "Finance/Invoices/<YYYY> 3",
    "Finance/Invoices/<YYYY>/<MM> 3",
    "Finance/Payroll 3",
    "Marketing 3",
    "Marketing/Photos 3",
    "Staff 3",
    "Staff/Contracts 3",
    "Staff/Rotas 3",
  ]
}

test "branches that opened in different years share a year level" {
  expect learned([["Tax/2019/Returns/"], ["Tax/2022/Returns/"], ["Tax/Year 2024/"]])
    == ["Tax 3", "Tax/<YYYY> 3", "Tax/<YYYY>/Returns 2"]
  expect learned([["Tax 2019/"], ["Tax 2020/", "2020-01/"], ["2021-05/"]])
    == ["<YYYY>-<MM> 2", "Tax <YYYY> 2"]
}

test "the share is exact at 200 branches" {
  having = each(101, 102, 119, 120, 199, 200)
  (share, needed) = each((51, 102), (60, 120), (100, 200))
  tax: List<Text> = ["Tax/"]
  chain: List<List<Text>> = List.filled_by(200, at => if at < having { tax } else { [] })
  expect learned(chain, share).size == if having >= needed { 1 } else { 0 }
}

test "a branch counts once, however many such folders it has" {
  expect learned([["tax/", "TAX/", "Tax/", "2020/", "2021/", "2022/"], [], []]).is_empty()
}

test "hidden folders and files aren't in the template" {
  expect learned([[".git/hooks/", "Tax"], [".git/hooks/", "Tax"]]).is_empty()
  expect learned([]).is_empty()
}

test "a branch that renamed a folder is still behind the folders in it" {
  money = renamed([("Finance", "Money")])
  wages = renamed([("Payroll", "Wages")])
  template = learned([usual, money, money, wages, wages])
  expect template.has("Finance 3") and template.has("Finance/Payroll 3")
  expect template.has("Finance/Invoices/<YYYY>/<MM> 5")
}

test "a folder inside a local one isn't behind anything" {
  local = renamed([("Rotas", "Shifts")]) + ["Raffle/Rotas/"]
  expect not learned([usual, local, renamed([("Rotas", "Hours")])])
    .any(line => line.contains("Rotas"))
}

type Name = tax | photos | rotas

Name is FolderName {
  fn folder(self) -> Str { @name }
  fn file_name(self) -> Str { "" }
}

type FolderPath = List<Name> where 1 <= it.size <= 2
type Layout = List<FolderPath> where it.size <= 4

test "the top of the template matches a plain count" (layouts: List<Layout>, share: Share) {
  chain = layouts.map(layout => files_of(layout))
  var expected = List<Text>()
  for name in Name.all {
    having = layouts.count(layout => layout.any(path => path[0] == name))
    if having > 0 and having * 100 >= share * layouts.size { expected.push("{name.name} {having}") }
  }

  expect learned(chain, share).filter(line => not line.has('/')) == expected.sorted()
}

// Names that pass for each other, and others.
table Alike | text: Str {
  payroll   | "Payroll"
  documents | "Payroll documents"
  files     | "Payroll files"
  forms     | "Forms"
  form      | "Form"
  year      | "2025"
}

Alike is FolderName {
  fn folder(self) -> Str { @text }
  fn file_name(self) -> Str { "payslip.pdf" }
}

type AlikePath = List<Alike> where 1 <= it.size <= 5
type AlikeLayout = List<AlikePath> where it.size <= 4

test "if the branches are all alike, the template is just their folders" (layout: AlikeLayout) {
  files = files_of(layout)
  expected = branch_of(files).folders.map(folder => "{folder.path.replace("2025", "<YYYY>")} 2")
  expect learned([files, files]) == expected.sorted()
}

test "a folder that too few keep in a like-named subfolder isn't counted for the parent" {
  nested: List<Text> = ["Payroll/Payroll files/Forms/a.pdf"]
  direct: List<Text> = ["Payroll/Payroll files/a.pdf", "Payroll/Forms/a.pdf"]
  plain: List<Text> = ["Payroll/Payroll files/a.pdf"]
  expect learned([nested, nested, direct, plain, plain]) == ["Payroll 5", "Payroll/Payroll files 5"]
}

test "it is counted for the parent if that subfolder isn't in the template" {
  direct: List<Text> = ["Payroll/Forms/a.pdf"]
  expect learned([["Payroll/Payroll files/Forms/a.pdf"], direct, direct])
    == ["Payroll 3", "Payroll/Forms 3"]
}

type AlikeChain = List<AlikeLayout> where it.size <= 5

test "no folder is counted twice, even among those that are left out" (layouts: AlikeChain) {
  template = learn(layouts.map(layout => branch_of(files_of(layout))), 51)
  var counted = List<BranchFolder>()
  for slot in template.slots + template.left_out_slots() {
    for branch, ids in slot.sightings { counted.extend(ids.map(id => BranchFolder { branch, id })) }
  }

  expect Set.of(counted).size == counted.size
}

test "a folder that could be common in two places is only listed in the deeper one" with scenarios {
  model: List<Text> = ["Payroll/Payroll files/Forms/form.pdf", "Rotas/rota.xlsx"]
  plain: List<Text> = ["Payroll/Payroll files/form.pdf"]
  with_chain(model, plain, plain, () => {
    expect run_command("learn all --share 80").stdout.lines()[3..] == [
      "share 80  # a folder needs 4 of 5 branches",
      "",
      `folder "Payroll"                # 5 branches`,
      `folder "Payroll/Payroll files"  # 5 branches`,
      "",
      "# These are common, but have too few branches behind them.",
      `# folder "Payroll/Payroll files/Forms"  # 3 branches`,
      `# folder "Rotas"                        # 3 branches`,
    ]
  })
}

const payslip = "Payroll/Payroll documents/2025/payslip.pdf"

const like_named: List<Text> = ["Clients/Client files/Consent forms/consent.pdf", payslip]
const flattened: List<Text> = ["Consent forms/consent.pdf", payslip, "Payroll 2024/payslip.pdf"]

test "a subfolder that's named like its parent adds nothing to the template" with scenarios {
  with_chain(like_named, york: flattened, () => {
    expect run_command("learn all").stdout.lines()[3..] == [
      "share 60  # a folder needs 3 of 4 branches",
      "",
      `folder "Clients"                             # 3 branches`,
      `folder "Clients/Client files"                # 3 branches`,
      `folder "Clients/Client files/Consent forms"  # 3 branches`,
      `folder "Payroll"                             # 4 branches`,
      `folder "Payroll/Payroll documents"           # 4 branches`,
      `folder "Payroll/Payroll documents/<YYYY>"    # 4 branches`,
    ]
  })
}

test "strays only go to the folders that the other branches have" with scenarios {
  with_chain(like_named, york: flattened, () => {
    expect learn_and_plan().exit_code == 0
    plan = plan_of("York")
    expect plan.contains("\nmove \"Consent forms\" -> \"Clients/Client files/Consent forms\"")
    expect plan.contains(`# "Payroll 2024" stays`)
  })
}
