import ./samples { branch_of, renamed, usual }

// Returns each folder of the template, with the number of branches behind it.
fn learned(chain: [List<Text>], share: Share = 60) -> List<Text> {
  template = learn(chain.map(paths => branch_of(paths)), share)
  template.slots.map(slot => "{template.pattern_of(slot)} {slot.backers.size}").sorted()
}

test "the layout comes from the majority, with its year and month levels" {
  stray = renamed([("Staff/", "STAFF/"), ("/03/", "/March/"), ("/04/", "/April/")]) + ["Raffle/"]
  expect learned([stray, usual, usual]) == [
    "Finance 3",
    "Finance/Invoices 3",
    "Finance/Invoices/<YYYY> 3",
    "Finance/Invoices/<YYYY>/<MM> 3",
    "Finance/Payroll 3",
    "Marketing 3",
    "Marketing/Photos 3",
    "Staff 3",
    "Staff/Contracts 3",
    "Staff/Rotas 3",
  ]
}

test "branches that opened in different years share a year level" {
  expect learned([["Tax/2019/Returns/"], ["Tax/2022/Returns/"], ["Tax/FY2024/"]])
    == ["Tax 3", "Tax/<YYYY> 3", "Tax/<YYYY>/Returns 2"]
  expect learned([["Tax 2019/"], ["Tax 2020/", "2020-01/"], ["2021-05/"]])
    == ["<YYYY>-<MM> 2", "Tax <YYYY> 2"]
}

test "the share is exact at 200 branches" {
  having = each(101, 102, 119, 120, 199, 200)
  (share, needed) = each((51, 102), (60, 120), (100, 200))
  tax: List<Text> = ["Tax/"]
  chain: List<List<Text>> = List.filled_by(200, at => if at < having { tax } else { [] })
  expect learned(chain, share).size == if having >= needed { 1 } else { 0 }
}

test "a branch counts once, however many such folders it has" {
  expect learned([["tax/", "TAX/", "Tax/", "2020/", "2021/", "2022/"], [], []]).is_empty()
}

test "hidden folders and files aren't in the template" {
  expect learned([[".git/hooks/", "Tax"], [".git/hooks/", "Tax"]]).is_empty()
  expect learned([]).is_empty()
}
