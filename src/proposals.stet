// Turns a branch's matches into moves, and says why the other odd folders stay.
import unicode
import ./branches { Branch, Folder, FolderId }
import ./dates { Period }
import ./decisions
import ./evidence { Evidence }
import ./lines { quote }
import ./matching { Match, Matcher, Survey, Topic }
import ./moves { Moves }
import ./templates { SlotId }
import ./trees

// `suggestion` is where the folder would go if a reviewer took up its best match.
pub data Stay { path: Text, reason: Text, suggestion: Text? = none }

// What an odd folder's match rests on: a guess, or that line of the names file.
pub type Grounds = guess(Evidence) | line(Int)

pub fn Grounds.description(self) -> Text {
  match self {
    :guess(evidence) => evidence.description()
    :line(number) => decisions.cite(number)
  }
}

pub data Proposal {
  matches: List<Match> = [],  // one for each of the branch's folders
  moves: Moves = Moves {},
  grounds: Map<Text, Grounds> = Map(),  // for each odd folder that was matched, moving or not
  stays: List<Stay> = [],
  emptied: List<Text> = [],  // such as "March", once "March/2023" has become "2023/03"
}

// A weaker match isn't worth a reviewer's time.
const score_to_mention = 35

pub spec fn mixes(moves: Moves, folder: Folder, other: Folder) -> Bool {
  moves.carrier_of(folder.path) is not none
    and moves.destination_of(folder.path) == moves.destination_of(other.path)
    and folder.label.period != other.label.period
}

// Two folders come to one path by different moves, or one moves to where the other stays. A disk
// that ignores case merges "PAYROLL" with "Payroll" too.
pub spec fn meets(moves: Moves, path: Str, other: Str) -> Bool {
  moves.carrier_of(path) != moves.carrier_of(other)
    and landing_of(moves, path) == landing_of(moves, other)
}

fn landing_of(moves: Moves, path: Str) -> Text { unicode.lower(moves.destination_of(path)) }

// This folder or one above it is local, and is below the top or has files of its own.
pub spec fn is_closed(folders: [Folder], id: Int, matches: [Match]) -> Bool {
  decreases id

  folder = folders.get(id) else return false
  (matches.get(id)?.topic is none and (folder.parent is not none or folder.has_files))
    or (folder.parent is some(parent) and parent < id and is_closed(folders, parent, matches))
}

// A line calls this folder local, or one above it.
pub spec fn is_kept_local(folders: [Folder], id: Int, matcher: Matcher, matches: [Match]) -> Bool {
  decreases id

  folder = folders.get(id) else return false
  (id <= matches.size and matcher.calls_local(folder, matches[..id]))
    or (folder.parent is some(parent)
      and parent < id
      and is_kept_local(folders, parent, matcher, matches))
}

// `wanted` has the template's folders that head office kept.
pub fn propose(branch: Branch, matcher: Matcher, wanted: Set<SlotId>) -> Proposal {
  // A folder only gets a move if it's expected, or has a convincing match or a `means` line. It
  // goes to the slot that it was matched to, which head office kept, under its own year and month.
  // It never leaves a local folder, other than a mere wrapper, and never if a line calls that
  // local.
  claim every source, target in result.moves.targets {
    any id, folder in branch.folders {
      folder.path == source
        and matcher.match_folders(branch)[id].slot is some(slot)
        and wanted.has(slot)
        and matcher.belongs_in(Survey(branch), id, matcher.match_folders(branch), slot)
        and target == matcher.template.spelled_path(slot, folder.label.period)
        and not is_closed(branch.folders, id, matcher.match_folders(branch))
        and not is_kept_local(branch.folders, id, matcher, matcher.match_folders(branch))
    }
  }

  claim identical(result.matches, matcher.match_folders(branch))

  // No folder that moves, or is taken along, becomes one with a folder of another year or month.
  claim every folder in branch.folders {
    every other in branch.folders { not mixes(result.moves, folder, other) }
  }

  // No move brings a folder that head office struck out together with another.
  claim every id, folder in branch.folders {
    if matcher.match_folders(branch)[id].slot is some(slot) and not wanted.has(slot) {
      every other in branch.folders { not meets(result.moves, folder.path, other.path) }
    }
  }

  matches = matcher.match_folders(branch)
  var proposal = Proposal {}
  var closed = Set<FolderId>()  // the folders that nothing may leave
  for id, folder in branch.folders {
    invariant every at in 0..id {
      if is_closed(branch.folders, at, matches)
          or is_kept_local(branch.folders, at, matcher, matches) {
        closed.has(at)
      }
    }

    if folder.parent is some(parent) and closed.has(parent) {
      closed.add(id)
      continue
    }

    // A local folder keeps all that's in it, unless it's a mere wrapper, such as "Admin".
    found = matches[id]
    may_be_wrapper =
      folder.parent is none and not folder.has_files and found.finding is not :called_local(_)
    if found.topic is none and not may_be_wrapper { closed.add(id) }

    if found.finding is :matched(best) { proposal.grounds[folder.path] = :guess(best.evidence) }
    if found.finding is :meant(meaning) and found.topic is not none {
      proposal.grounds[folder.path] = :line(meaning.line_number)
    }

    if found.slot is some(slot) {
      if not wanted.has(slot) { continue }
      target = matcher.template.path_for(slot, folder.label.period)
      if target != proposal.moves.destination_of(folder.path) {
        proposal.moves.targets[folder.path] = target
      }

      continue
    }

    // What's said about a folder that stays covers its subfolders too.
    if folder.parent is some(parent) and matches[parent].slot is none { continue }
    proposal.stays.push(explain_stay(folder, found, matcher, wanted))
  }

  proposal.drop_obstructed(branch, matches, struck_folders(branch, matches, wanted))
  proposal.clear_emptied(branch, matches)
  proposal.matches = matches
  proposal
}

fn explain_stay(folder: Folder, found: Match, matcher: Matcher, wanted: Set<SlotId>) -> Stay {
  if found.finding is :called_local(number) {
    return Stay { path: folder.path, reason: "{decisions.cite(number)} calls it local" }
  }

  if found.finding is :meant(meaning) {
    return Stay {
      path: folder.path,
      reason: "{decisions.cite(meaning.line_number)} gives a folder that isn't dated this way",
    }
  }

  if found.topic is not none {
    return Stay { path: folder.path, reason: "the template has no folder that's dated this way" }
  }

  if found.finding is :doubted(best, doubt)
      and best.evidence.score() >= score_to_mention
      and matcher.fitting_slot(best.topic, folder, none) is some(slot)
      and wanted.has(slot) {
    return Stay {
      path: folder.path,
      reason: "{doubt.description} ({best.evidence.description()})",
      suggestion: matcher.template.path_for(slot, folder.label.period),
    }
  }

  Stay { path: folder.path, reason: "no convincing match" }
}

// Returns the paths of the folders that are matched to one that head office struck out.
fn struck_folders(branch: Branch, matches: [Match], wanted: Set<SlotId>) -> List<Text> {
  claim every id, folder in branch.folders {
    if matches.get(id)?.slot is some(slot) and not wanted.has(slot) { result.has(folder.path) }
  }

  var found = List<Text>()
  for id, folder in branch.folders {
    if matches[id].slot is some(slot) and not wanted.has(slot) { found.push(folder.path) }
  }

  found
}

// Without one move, another may be obstructed, so this repeats until none is.
fn Proposal.drop_obstructed(edit self, branch: Branch, matches: [Match], struck: [Text]) {
  claim every source, target in @moves.targets { (old @moves).targets.get(source) == target }
  claim every folder in branch.folders {
    every other in branch.folders { not mixes(@moves, folder, other) }
  }

  claim every path in struck {
    every other in branch.folders { not meets(@moves, path, other.path) }
  }

  loop {
    var reasons = merging_struck(@moves, branch, struck)
    for source, obstacle in @moves.obstacles(branch.entries) {
      reasons[source] = "it can't be moved, since {obstacle.description}"
    }

    for source in intruding(@moves, branch, matches) {
      reasons[source] = "it would end up in a folder that's only named like the template's"
    }

    mixed = mixed_up(@moves, branch)
    for at, path in mixed {
      invariant if reasons.is_empty() {
        every done in mixed[..at] { @moves.carrier_of(done) is none }
      }

      source = @moves.carrier_of(path) else continue
      reasons[source] = "it would merge folders that are dated differently"
    }

    if reasons.is_empty() { return }
    for path, reason in reasons { @stays.push(Stay { path, reason }) }
    @moves.targets.retain((source, _) => not reasons.has(source))
  }
}

// Returns the moves that would merge a struck-out folder with another, each with its reason.
fn merging_struck(moves: Moves, branch: Branch, struck: [Text]) -> Map<Text, Text> {
  claim if result.is_empty() {
    every path in struck {
      every other in branch.folders { not meets(moves, path, other.path) }
    }
  }

  var found = Map<Text, Text>()
  if struck.is_empty() { return found }

  var carriers_to = Map<Text, List<Text?>>()
  for id, folder in branch.folders {
    invariant every done in branch.folders[..id] {
      carriers_to.get(landing_of(moves, done.path)) is some(carriers)
        and carriers.has(moves.carrier_of(done.path))
    }

    edit carriers = carriers_to.get_or_insert(landing_of(moves, folder.path), [])
    carriers.push(moves.carrier_of(folder.path))
  }

  for at, path in struck {
    invariant if found.is_empty() {
      every done in struck[..at] {
        every other in branch.folders { not meets(moves, done, other.path) }
      }
    }

    own = moves.carrier_of(path)
    carriers = carriers_to[landing_of(moves, path)]
    if carriers.all(carrier => carrier == own) { continue }
    place = quote(moves.destination_of(path))
    for source in (carriers + [own]).filter_map(carrier => carrier) {
      _ = found.get_or_insert(source, "it would merge folders at {place}, which is struck out")
    }
  }

  found
}

// Returns the moves that lead into a folder about something else, as "2023/05/Paid" does if the
// branch's "2023/05" is a week.
fn intruding(moves: Moves, branch: Branch, matches: [Match]) -> List<Text> {
  var topics_at = Map<Text, List<Topic?>>()
  for id, folder in branch.folders {
    topics_at.get_or_insert(moves.destination_of(folder.path), []).push(matches[id].topic)
  }

  var found = List<Text>()
  for id, folder in branch.folders {
    target = moves.targets.get(folder.path) else continue
    own = matches[id].topic else panic("only a folder with a topic gets a move")
    var above = trees.parent_of(target)
    while not above.is_empty() {
      if topics_at.get(above) is some(topics)
          and not topics.all(topic => topic is some(outer) and trees.is_within(own, outer)) {
        found.push(folder.path)
      }

      above = trees.parent_of(above)
    }
  }

  found
}

// Returns the folders that would become one with a folder of another period. "2023/05" is May in
// one place, and may be a week in another.
fn mixed_up(moves: Moves, branch: Branch) -> List<Text> {
  claim every folder in branch.folders {
    every other in branch.folders {
      if mixes(moves, folder, other) { result.has(folder.path) }
    }
  }

  destinations = branch.folders.map(folder => moves.destination_of(folder.path))
  var periods = Map<Text, Period>(), mixed = Set<Text>()
  for id, folder in branch.folders {
    invariant every at in 0..id {
      mixed.has(destinations[at])
        or periods.get(destinations[at]) == branch.folders[at].label.period
    }

    if periods.put(destinations[id], folder.label.period) is some(other)
        and other != folder.label.period {
      mixed.add(destinations[id])
    }
  }

  var found = List<Text>()
  for id, folder in branch.folders {
    invariant every at in 0..id {
      if mixed.has(destinations[at]) { found.has(branch.folders[at].path) }
    }

    if mixed.has(destinations[id]) { found.push(folder.path) }
  }

  found
}

// Finds the folders that were only there to nest dates another way. A wrapper is never one of
// them, even if all that's in it moves out.
fn Proposal.clear_emptied(edit self, branch: Branch, matches: [Match]) {
  var placeless = Set<Text>()
  for id, found in matches {
    if found.topic is not none and found.slot is none { placeless.add(branch.folders[id].path) }
  }

  var is_emptied = Map<Text, Bool>()  // for each folder that holds anything
  for entry in reverse branch.entries {
    is_cleared = placeless.has(entry.path) and is_emptied.get(entry.path) == true
    if is_cleared { @emptied.push(entry.path) }
    edit parent = is_emptied.get_or_insert(trees.parent_of(entry.path), true)
    parent = parent and (is_cleared or @moves.targets.has(entry.path))
  }

  @emptied.reverse()
  @stays.retain(stay => not @emptied.has(stay.path))
}
