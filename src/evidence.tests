fn evidence(name: NameMatch, position: Position, contents: Percent?) -> Evidence {
  Evidence { name, position, contents }
}

test "contents alone have to be very alike" {
  expect doubt(evidence(:different, :usual, 80), [], false) is none
  expect doubt(evidence(:different, :usual, 79), [], false) == :weak
  expect doubt(evidence(:different, :nearby, 90), [], false) is none
  expect doubt(evidence(:different, :nearby, 89), [], false) == :weak
  expect doubt(evidence(:different, :elsewhere, 100), [], false) == :weak
}

test "an empty folder goes by its name" {
  expect doubt(evidence(:nearly, :usual, none), [], each(false, true)) is none
  expect doubt(evidence(:partly, :usual, none), [], false) == :weak
}

test "a tie or a narrow lead isn't convincing" {
  best = evidence(:same, :nearby, 100)
  expect doubt(best, [evidence(:same, :nearby, each(82, 100))], false) == :torn
  expect doubt(best, [evidence(:same, :nearby, 80)], false) is none
}

test "a merge takes more than a move" {
  contacts = evidence(:nearly, :usual, 20)
  expect doubt(contacts, [], false) is none
  expect doubt(contacts, [], true) == :contested
  expect doubt(evidence(:nearly, :usual, 30), [], true) is none
  expect doubt(evidence(:partly, :usual, 100), [], true) == :contested
}
