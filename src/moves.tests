import ./samples { entries_of }

fn moves_of(pairs: [(Str, Str)]) -> Moves {
  var moves = Moves {}
  for (from, to) in pairs { moves.targets[from] = to }
  moves
}

fn obstacles(pairs: [(Str, Str)], paths: [Text]) -> List<Text> {
  moves_of(pairs).obstacles(entries_of(paths)).map((source, obstacle) => "{source} {obstacle.name}")
}

test "a path can't leave its branch" {
  expect InnerPath.of(each("", "/a", "a/", "a//b", "..", "../Hull", "a/../../b", "a/./b")) is none
  expect InnerPath.of("a/..b") is not none
}

test "the innermost move decides where something goes" {
  moves = moves_of([("a", "x"), ("a/b", "y/z")])
  expect moves.destination_of("a/c/f") == "x/c/f"
  expect moves.destination_of("a/b/f") == "y/z/f"
  expect moves.destination_of("ab/f") == "ab/f"
}

test "a stopover leads to the target" {
  moves = moves_of([("a", "x"), ("a/b", "x/c"), ("a/d/e", "y")])
  expect moves.stopover("x/c", "a") == "a/c"
  expect moves.stopover(each("x", "y/c", "x/b", "x/b/c", "x/d"), "a") is none
}

test "moves that can be made, or have been" {
  expect obstacles([("a", "x"), ("a/b", "x/c")], each(["a/b/f"], ["a/c/f"], ["x/c/f"])).is_empty()
  expect obstacles([("a/a", "a")], ["a/a/f"]).is_empty()
}

test "a move needs its folder" {
  expect obstacles([("a", "x")], each(["b/f"], ["a"])) == ["a missing"]
}

test "a file can't be where a folder has to go" {
  expect obstacles([("a", "x/y")], ["a/f", each("x", "x/y")]) == ["a blocked"]
  expect obstacles([("a", "x"), ("b", "x/y")], ["a/y", "b/f"]) == ["b blocked"]
}

test "nothing may end up in a folder that moves" {
  expect obstacles([("a", each("a", "a/b"))], ["a/f"]) == ["a refilled"]
  expect obstacles([("a", "b"), ("b", "a")], ["a/f", "b/f"]).size == 2
  expect obstacles([("a", "x"), ("x/m", "y")], ["a/m/f", "x/m/f"]) == ["x/m refilled"]
  expect obstacles([("a/a", "a")], ["a/a/a/f"]) == ["a/a refilled"]
}

test "a move's files, merges and clashes are counted" {
  entries = entries_of(["a/f", "a/g", "a/m/f", "a/.git/x", "a/b/f", "x/f", "x/m/g", "x/.git/x"])
  effects = moves_of([("a", "x"), ("a/b", "y")]).effects(entries)
  expect effects["a"] == Effect { files: 5, is_merge: true, clashes: 2 }
  expect effects["a/b"] == Effect { files: 1 }
}
