import server/scenarios
import ./chains { by_month, planned, with_chain }
import ./dates { Period }
import ./proposals { proposal_for }
import ./samples { payroll, payslips_in, period_of }

test "an open-ended range isn't read as the date at its end" {
  range = each(
    "before D",
    "Pre-D",
    "up to D",
    "until D",
    "<D",
    "after D",
    "since D",
    "from D",
    "D onwards",
    "D and older",
    "D+",
    "post D",
    "D to date",
    "D-",
  )

  name = each("", "Takings ") + range.replace("D", each("2020", "FY2020", "March 2020", "2020-03"))
  expect period_of(name) == Period {}
  expect period_of(each("Takings from Wella 2020", "Cut + color 2020")) == Period { year: 2020 }
}

test "a range's words make no range elsewhere in a name" {
  name = each(
    "2020 presents",
    "Present list 2020",
    "2020 to do now",
    "2020 photos before and after",
    "2020 post",
    "Post office 2020",
    "2020 - takings",
    "-2020",
    "2020 s",
    "2020sales",
  )

  expect period_of(name) == Period { year: 2020 }
  expect period_of("2025's takings") == Period { year: 2025 }
}

// The wordings of a range, by the way that it runs from its date.
table Wording | text: Str       | is_later: Bool {
  before      | "before D"      | false
  up_to       | "up to D"       | false
  and_earlier | "D and earlier" | false
  and_before  | "D and before"  | false
  ampersand   | "D & before"    | false
  since       | "since D"       | true
  post        | "post D"        | true
  onwards     | "D onwards"     | true
  and_after   | "D and after"   | true
  present     | "D present"     | true
  now         | "D now"         | true
  to_present  | "D to present"  | true
  to_now      | "D to now"      | true
  to_date     | "D to date"     | true
  dash        | "D -"           | true
  long_dash   | "D –"           | true
}

test "no range is filed under its date, however it's punctuated" (
  wording: Wording,
  is_upper: Bool,
) {
  spaced = wording.text.replace("D", each("2020", "March 2020", "2020-03"))
  text = if wording is :ampersand {
    spaced
  } else {
    spaced.replace(" ", each(" ", "-", " - ", "_"))
  }

  range = if is_upper { text.upper_ascii() } else { text }
  folder = each("Payroll R", "Payroll/R", "Payroll (R)").replace("R", range)
  expect proposal_for(["{folder}/payslip.pdf"], payroll).moves.targets.is_empty()
}

test "a decade isn't filed under its first year" {
  decade = "{each(190..210)}0{each("s", "'s", "’s", "S")}"
  folder = each("Payroll D", "Payroll/D", "D payroll").replace("D", decade)
  expect proposal_for(["{folder}/payslip.pdf"], payroll).moves.targets.is_empty()
}

test "no range is matched to one that runs the other way" (own: Wording, usual_one: Wording) {
  file = "Payroll {own.text.replace("D", "2020")}/payslip.pdf"
  model: List<Text> = ["Payroll {usual_one.text.replace("D", "2020")}/payslip.pdf"]
  expect own.is_later == usual_one.is_later or proposal_for([file], model).moves.targets.is_empty()
}

test "a range of years isn't filed under one of them" with scenarios {
  york = [
    "Payroll/2022-",
    "Payroll 2010s",
    "Payroll 2018 and before",
    "Payroll 2019 to date",
    "Payroll 2020 - present",
    "Payroll post 2021",
  ]

  with_chain(payroll, payslips_in(["Payroll 2020"]), payslips_in(york), () => {
    lines = planned(by_month("Payroll"))
    expect lines[0] == `Ryde: move "Payroll 2020" -> "Payroll/2020"`
    expect lines[1..] == york.map(range => "York: # \"{range}\" stays")
  })
}

test "a range is matched to one that runs the same way" with scenarios {
  (ryde, york) = (payslips_in(["Payroll from 2020"]), payslips_in(["Payroll before 2020"]))
  with_chain(payslips_in(["Payroll since 2020"]), ryde, york, () => {
    expect planned(["Payroll since 2020"]) == [
      `Ryde: move "Payroll from 2020" -> "Payroll since 2020"`,
      `York: # "Payroll before 2020" stays`,
    ]
  })
}
