import ./dates { Year }
import ./samples

// The "5" beside it shows that "1" to "4" aren't quarters.
fn label_in_year(name: Str, year: Year = 2023) -> Label {
  samples.label_of(name, Period { year }, ["5"])
}

// Each text is one branch's folders, with commas between them.
fn usual(branches: [Str]) -> Text? {
  usual_spelling(branches.map(folders => folders.split(',').map(name => label_in_year(name))))
    ?.pattern()
}

test "a name is spelled again for another date" {
  spelling = spellings_of(label_in_year("2023-03 Mar takings"))[0]
  expect spelling.pattern() == "<YYYY>-<MM> <Mon> takings"
  expect spelling.name_for(Period { year: 2031, month: 11 }) == "2031-11 Nov takings"
}

test "every month in every style reads back" {
  style = each(MonthStyle.all)
  period = Period { year: 2023, month: each(1..13) }
  name = Spelling { pieces: [:month(style)] }.name_for(period)
  expect label_in_year(name).period == period
  expect spellings_of(label_in_year(name)).has(Spelling { pieces: [:month(style)] })
}

test "each branch has one vote" {
  expect usual(["Jan,Feb,Mar,Apr,Jun", "01", "02"]) == "<MM>"
  expect usual(["payroll", "Payroll", "Payroll"]) == "Payroll"
  expect usual([]) is none
}

test "a name that fits two styles counts for both" {
  expect usual(["10,11,12", "9,10", "12"]) == "<M>"
  expect usual(["10,11,12"]) == "<MM>"
  expect usual(["May", "May,Jun", "Sept"]) == "<Mon>"
}
