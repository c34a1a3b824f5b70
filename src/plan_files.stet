// A branch's plan as head office reviews it.
import ./branches { Branch }
import ./lines { quote }
import ./moves { Effect }
import ./proposals { Proposal, Stay }

const introduction = """
  # Nothing is moved until "approved no" is changed to "approved yes". Delete or correct any line.
  # Each move names a folder as it is now, and takes along all in it that has no move of its own.
  """

pub fn write(branch: Branch, proposal: Proposal) -> Text {
  var text = "{introduction}\n\nbranch {quote(branch.name)}\napproved no\n"
  if proposal.moves.targets.is_empty() { text.add("\n# There's nothing to move.\n") }

  effects = proposal.moves.effects(branch.entries)
  for source, target in proposal.moves.targets {
    reason = proposal.evidence.get(source)?.description()
      else "written or nested another way in the template"
    text.add("\n# {describe(effects[source])}: {reason}\n{move_line(source, target)}\n")
  }

  for stay in proposal.stays { text.add("\n{describe_stay(stay)}") }
  text
}

fn move_line(source: Str, target: Str) -> Text { "move {quote(source)} -> {quote(target)}" }

fn describe(effect: Effect) -> Text {
  var text =
    "{if effect.is_merge { "MERGES" } else { "Moves" }} {effect.files.with_noun("file", "files")}"
  if effect.clashes > 0 {
    text.add(", numbering {effect.clashes.with_noun("name that clashes", "names that clash")}")
  }

  text
}

fn describe_stay(stay: Stay) -> Text {
  var text = "# {quote(stay.path)} stays: {stay.reason}\n"
  if stay.closest is some(target) { text.add("# {move_line(stay.path, target)}\n") }
  text
}
