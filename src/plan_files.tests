import ./samples { entries_of }

fn plan_with(line: Str) -> Plan { parse("branch \"York\"\napproved yes\n{line}") }

test "a plan reads back unapproved, whatever its folders are called" (name: Text) {
  odd = "a{name.replace("/", "").replace("\u{0}", "")}\napproved yes\nmove \"a\" -> \"b\""
  var proposal = Proposal { stays: [Stay { path: "{odd} 2", reason: "local", suggestion: odd }] }
  proposal.moves.targets[odd] = "Finance"
  expect parse(write(Branch(odd, entries_of(["{odd}/f"])), proposal))
    == Plan { branch: odd, is_approved: false, moves: proposal.moves }
}

test "a merge is pointed out, even if it only takes another spelling" {
  var proposal = Proposal {}
  proposal.moves.targets["TAX"] = "Tax"
  expect write(Branch("York", entries_of(["TAX/f", "Tax/g"])), proposal)
    .contains("# MERGES 1 file: same name or date\nmove \"TAX\" -> \"Tax\"\n")
}

test "a plan can be approved, and a suggested move taken up" {
  plan = plan_with(`move "Bills" -> "Finance/Invoices"  # checked by phone`)
  expect plan.is_approved and plan.moves.destination_of("Bills/f") == "Finance/Invoices/f"
}

test "a plan can't reach outside its branch" {
  path = quote(each("", "../Hull/Staff", "/Hull", "Staff/../../Hull"))
  expect plan_with(each("move {path} -> \"a\"", "move \"a\" -> {path}")) fails Mistake {
    line_number: some(3),
    ..,
  }

  expect parse("branch {quote(each("", ".", "..", "York/Staff"))}\napproved yes") fails Mistake {
    line_number: some(1),
    ..,
  }
}

test "an unclear plan is refused" {
  line = each("approved no", `branch "Hull"`, `move "a" "b"`, "move a -> b", "delete \"a\"")
  expect plan_with(line) fails Mistake { line_number: some(3), .. }
  expect plan_with("move \"a\" -> \"b\"\nmove \"a\" -> \"c\"") fails Mistake {
    line_number: some(4),
    ..,
  }

  expect parse(each("", "approved yes", `branch "York"`)) fails Mistake { line_number: none, .. }
}
