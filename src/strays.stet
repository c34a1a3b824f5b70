// Counts the names that head office has yet to decide, by what the plans would do with them.
import ./branches { Branch, FolderId }
import ./decisions
import ./lines { quote }
import ./matching { Matcher }
import ./proposals { Proposal }
import ./templates { SlotId }
import ./trees

// A folder that a line could cover, but none does. It has no target if it stays.
data Stray { path: Text, key: Text, name: Text, target: SlotId? }

fn strays_in(branch: Branch, matcher: Matcher, proposal: Proposal) -> List<Stray> {
  staying = Set.of(proposal.stays.map(stay => stay.path))
  var found = List<Stray>()
  for id, folder in branch.folders {
    if proposal.matches[id].finding is :expected | :meant(_) | :called_local(_) { continue }
    name = folder.label.undated_name()
    if decisions.flaw_in(name) is not none { continue }

    stray = Stray { path: folder.path, key: folder.label.key, name, target: none }
    if staying.has(folder.path) { found.push(stray) }
    for target in targets_of(id, branch, matcher, proposal) {
      found.push(Stray { ..stray, target })
    }
  }

  found
}

// Returns where a folder goes, as a `means` line would give it. If the template has its dates above
// it, then "Bills" goes by the moves of "Bills/2025" and the like, and is removed once it's empty.
fn targets_of(id: FolderId, branch: Branch, matcher: Matcher, proposal: Proposal) -> List<SlotId> {
  topic = proposal.matches[id].topic else return []
  path = branch.folders[id].path
  is_emptied = proposal.emptied.has(path)
  var targets = List<SlotId>()
  for at, folder in branch.folders {
    is_part = at == id or (is_emptied and trees.is_within(folder.path, path))
    if is_part
        and proposal.moves.targets.has(folder.path)
        and proposal.matches[at].slot is some(slot)
        and slot_naming(topic, slot, matcher) is some(target) {
      targets.push_unique(target)
    }
  }

  targets
}

// Returns the slot at or above `id` that gives this topic its name.
fn slot_naming(topic: Str, id: SlotId, matcher: Matcher) -> SlotId? {
  if matcher.topics[id] == topic { return matcher.template.named_slot(id) }
  slot_naming(topic, try matcher.template.slots[id].parent, matcher)
}

// The branches that have one name, by their positions.
data Tally {
  name: Text,
  all: Set<Size> = Set(),
  moving: Map<Text, Set<Size>> = Map(),  // by the target's pattern
  staying: Set<Size> = Set(),
}

// `chain` is sorted by name, and `wanted` has the template's folders that head office kept.
pub fn report(chain: [Branch], matcher: Matcher, wanted: Set<SlotId>) -> Text {
  var tallies = Map<Text, Tally>()
  for position, branch in chain {
    proposal = proposals.propose(branch, matcher, wanted)
    for stray in strays_in(branch, matcher, proposal).sorted_by(each => each.path[..]) {
      edit tally = tallies.get_or_insert(stray.key, Tally { name: stray.name })
      tally.all.add(position)
      if stray.target is some(slot) {
        pattern = matcher.template.pattern_of(matcher.template.slots[slot])
        tally.moving.get_or_insert(pattern, Set()).add(position)
      } else {
        tally.staying.add(position)
      }
    }
  }

  in_order = tallies.values().sorted_by(tally => (-tally.all.size, tally.name[..]))
  in_order.map(tally => tally.line()).join("")
}

fn Tally.line(self) -> Text {
  var outcomes: List<Text> =
    @moving.keys().sorted().map(pattern => "{@moving[pattern].size} to {quote(pattern)}")
  if not @staying.is_empty() { outcomes.push("{@staying.size} staying") }
  noun = if @all.size == 1 { "branch" } else { "branches" }
  "{quote(@name)} in {@all.size} {noun}: {outcomes.join(", ")}\n"
}
