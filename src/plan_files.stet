// A branch's plan as head office reviews it.
import ./branches { Branch }
import ./lines { Line, Mistake, quote }
import ./moves { Effect, InnerPath, Moves }
import ./proposals { Proposal, Stay }
import ./trees

const introduction = """
  # Nothing is moved until "approved no" is changed to "approved yes". Delete or correct any line.
  # Each move names a folder as it is now, and takes along all in it that has no move of its own.
  """

pub fn write(branch: Branch, proposal: Proposal) -> Text {
  var text = "{introduction}\n\nbranch {quote(branch.name)}\napproved no\n"
  if proposal.moves.targets.is_empty() { text.add("\n# There's nothing to move.\n") }

  // The moves that take some judgment come first, where they aren't lost among years of months.
  effects = proposal.moves.effects(branch.entries)
  var dependent = Map<Text, Text>(), routine = ""  // `dependent` is by the match that they rest on
  for source, target in proposal.moves.targets {
    effect = effects[source]
    line = move_line(source, target)
    basis = describe_match_above(source, proposal)
    if proposal.grounds.get(source) is some(own) {
      text.add("\n# {describe(effect)}: {own.description()}\n{line}\n")
    } else if effect.is_merge {
      reason = if basis is some(guess) { "rests on {guess}" } else { "same name or date" }
      text.add("\n# {describe(effect)}: {reason}\n{line}\n")
    } else {
      edit group = if basis is some(guess) { dependent.get_or_insert(guess, "") } else { routine }
      group.add("{line}  # {effect.files.with_noun("file", "files")}\n")
    }
  }

  for guess, group in dependent { text.add("\n# Delete these if you reject {guess}.\n{group}") }

  if not routine.is_empty() {
    text.add("\n# The template only spells or nests these another way.\n{routine}")
  }

  if not proposal.emptied.is_empty() { text.add("\n# The moves leave these empty.\n") }
  for path in proposal.emptied { text.add("remove-if-empty {quote(path)}\n") }
  for stay in proposal.stays { text.add("\n{describe_stay(stay)}") }
  text
}

// A year or a month in an odd folder only moves because of that folder's match, which may have no
// move of its own.
fn describe_match_above(path: Str, proposal: Proposal) -> Text? {
  above = trees.parent_of(path)
  if above.is_empty() { return none }
  grounds = proposal.grounds.get(above) else return describe_match_above(above, proposal)
  "the match for {quote(above)} ({grounds.description()})"
}

fn move_line(source: Str, target: Str) -> Text { "move {quote(source)} -> {quote(target)}" }

fn describe(effect: Effect) -> Text {
  var text =
    "{if effect.is_merge { "MERGES" } else { "Moves" }} {effect.files.with_noun("file", "files")}"
  if effect.clashes > 0 {
    text.add(", numbering {effect.clashes.with_noun("name that clashes", "names that clash")}")
  }

  text
}

fn describe_stay(stay: Stay) -> Text {
  var text = "# {quote(stay.path)} stays: {stay.reason}\n"
  if stay.suggestion is some(target) { text.add("# {move_line(stay.path, target)}\n") }
  text
}

// One folder's name. "" or "Bath/.." would put other branches within a plan's reach.
pub type BranchName = Text where not it.is_empty() and not it.has('/') and not it.starts_with(".")

pub data Plan { branch: BranchName, is_approved: Bool, moves: Moves, emptied: List<InnerPath> = [] }

pub spec fn says_approved(line: Line, answer: Str) -> Bool {
  line.fields is [:word(first), :word(second)] and first == "approved" and second == answer
}

pub spec fn says_branch(line: Line, branch: Str) -> Bool {
  line.fields is [:word(first), :name(name)] and first == "branch" and name == branch
}

pub spec fn says_move(line: Line, source: Str, target: Str) -> Bool {
  line.fields is [:word(first), :name(from), :word(arrow), :name(to)]
    and first == "move"
    and arrow == "->"
    and from == source
    and to == target
}

pub spec fn says_emptied(line: Line, path: Str) -> Bool {
  line.fields is [:word(first), :name(name)] and first == "remove-if-empty" and name == path
}

// One of the text's lines begins with the words "approved yes".
pub spec fn has_approval(text: Str) -> Bool {
  any line in text.trim_prefix("\u{feff}").lines() {
    line.trim_start().strip_prefix("approved") is some(rest)
      and rest.trim_start().starts_with("yes")
  }
}

// The plan has nothing that the lines don't say, and they say nothing else.
pub spec fn Plan.is_read_from(self, written: [Line]) -> Bool {
  any line in written { says_branch(line, @branch) }
    and any line in written {
      says_approved(line, if @is_approved { "yes" } else { "no" })
    }
    and every source, target in @moves.targets {
      any line in written { says_move(line, source, target) }
    }
    and every path in @emptied {
      any line in written { says_emptied(line, path) }
    }
    and every line in written {
      says_branch(line, @branch)
        or says_approved(line, if @is_approved { "yes" } else { "no" })
        or any source, target in @moves.targets { says_move(line, source, target) }
        or any path in @emptied { says_emptied(line, path) }
    }
}

pub fn parse(text: Str) -> Plan {
  claim if succeeds {
    lines.parse(text) succeeds and result.is_read_from(lines.parse(text))
  }

  claim if succeeds and result.is_approved { has_approval(text) }

  var branch: BranchName? = none
  var is_approved: Bool? = none
  var moves = Moves {}, emptied = List<InnerPath>()
  written = lines.parse(text)
  for at, line in written {
    invariant if branch is some(name) {
      any done in written[..at] { says_branch(done, name) }
    }

    invariant if is_approved is some(answer) {
      any done in written[..at] {
        says_approved(done, if answer { "yes" } else { "no" })
      }
    }

    invariant every source, target in moves.targets {
      any done in written[..at] { says_move(done, source, target) }
    }

    invariant every path in emptied {
      any done in written[..at] { says_emptied(done, path) }
    }

    invariant every done in written[..at] {
      (branch is some(name) and says_branch(done, name))
        or (is_approved is some(answer) and says_approved(done, if answer { "yes" } else { "no" }))
        or any source, target in moves.targets { says_move(done, source, target) }
        or any path in emptied { says_emptied(done, path) }
    }

    match line.fields {
      [:word("branch"), :name(name)] if branch is none => {
        branch = BranchName.of(name) else fail line.mistake("{quote(name)} isn't a branch's name")
      }
      [:word("approved"), :word("yes")] if is_approved is none => is_approved = true
      [:word("approved"), :word("no")] if is_approved is none => is_approved = false
      [:word("move"), :name(source), :word("->"), :name(target)] => {
        if moves.targets.has(source) { fail line.mistake("{quote(source)} is moved twice") }
        moves.targets[inner_path(source, line)] = inner_path(target, line)
      }
      [:word("remove-if-empty"), :name(path)] => emptied.push(inner_path(path, line))
      else =>
        fail line.mistake(`expected one branch, one "approved yes" or "approved no", and moves`)
    }
  }

  Plan {
    branch: branch else fail Mistake { line_number: none, message: "it has no branch line" },
    is_approved: is_approved
      else fail Mistake { line_number: none, message: "it has no approved line" },
    moves,
    emptied,
  }
}

fn inner_path(path: Str, line: Line) -> InnerPath {
  InnerPath.of(path) else fail line.mistake("{quote(path)} isn't a path inside the branch")
}
