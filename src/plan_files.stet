// A branch's plan as head office reviews it.
import ./branches { Branch }
import ./lines { Line, Mistake, quote }
import ./moves { Effect, InnerPath, Moves }
import ./proposals { Proposal, Stay }

const introduction = """
  # Nothing is moved until "approved no" is changed to "approved yes". Delete or correct any line.
  # Each move names a folder as it is now, and takes along all in it that has no move of its own.
  """

pub fn write(branch: Branch, proposal: Proposal) -> Text {
  var text = "{introduction}\n\nbranch {quote(branch.name)}\napproved no\n"
  if proposal.moves.targets.is_empty() { text.add("\n# There's nothing to move.\n") }

  // The moves that take some judgment come first, where they aren't lost among years of months.
  effects = proposal.moves.effects(branch.entries)
  var routine = ""
  for source, target in proposal.moves.targets {
    effect = effects[source]
    reason = proposal.evidence.get(source)?.description()
    if reason is none and not effect.is_merge {
      routine.add("{move_line(source, target)}  # {effect.files.with_noun("file", "files")}\n")
    } else {
      text.add(
        "\n# {describe(effect)}: {reason else "same name or date"}\n{move_line(source, target)}\n"
      )
    }
  }

  if not routine.is_empty() {
    text.add("\n# The template only spells or nests these another way.\n{routine}")
  }

  if not proposal.emptied.is_empty() { text.add("\n# The moves leave these empty.\n") }
  for path in proposal.emptied { text.add("remove-if-empty {quote(path)}\n") }
  for stay in proposal.stays { text.add("\n{describe_stay(stay)}") }
  text
}

fn move_line(source: Str, target: Str) -> Text { "move {quote(source)} -> {quote(target)}" }

fn describe(effect: Effect) -> Text {
  var text =
    "{if effect.is_merge { "MERGES" } else { "Moves" }} {effect.files.with_noun("file", "files")}"
  if effect.clashes > 0 {
    text.add(", numbering {effect.clashes.with_noun("name that clashes", "names that clash")}")
  }

  text
}

fn describe_stay(stay: Stay) -> Text {
  var text = "# {quote(stay.path)} stays: {stay.reason}\n"
  if stay.closest is some(target) { text.add("# {move_line(stay.path, target)}\n") }
  text
}

// One folder's name. "" or "Bath/.." would put other branches within a plan's reach.
pub type BranchName = Text where not it.is_empty() and not it.has('/') and not it.starts_with(".")

pub data Plan { branch: BranchName, is_approved: Bool, moves: Moves, emptied: List<InnerPath> = [] }

pub fn parse(text: Str) -> Plan {
  var branch: BranchName? = none
  var is_approved: Bool? = none
  var moves = Moves {}, emptied = List<InnerPath>()
  for line in lines.parse(text) {
    match line.fields {
      [:word("branch"), :name(name)] if branch is none => {
        branch = BranchName.of(name) else fail line.mistake("{quote(name)} isn't a branch's name")
      }
      [:word("approved"), :word("yes")] if is_approved is none => is_approved = true
      [:word("approved"), :word("no")] if is_approved is none => is_approved = false
      [:word("move"), :name(source), :word("->"), :name(target)] => {
        if moves.targets.has(source) { fail line.mistake("{quote(source)} is moved twice") }
        moves.targets[inner_path(source, line)] = inner_path(target, line)
      }
      [:word("remove-if-empty"), :name(path)] => emptied.push(inner_path(path, line))
      else =>
        fail line.mistake(`expected one branch, one "approved yes" or "approved no", and moves`)
    }
  }

  Plan {
    branch: branch else fail Mistake { line_number: none, message: "it has no branch line" },
    is_approved: is_approved
      else fail Mistake { line_number: none, message: "it has no approved line" },
    moves,
    emptied,
  }
}

fn inner_path(path: Str, line: Line) -> InnerPath {
  InnerPath.of(path) else fail line.mistake("{quote(path)} isn't a path inside the branch")
}
