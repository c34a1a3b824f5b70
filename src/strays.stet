// Counts the names that head office has yet to decide, by what the plans would do with them.
import ./branches { Branch }
import ./decisions
import ./lines { quote }
import ./matching { Match, Matcher }
import ./proposals { Proposal }
import ./templates { SlotId }

// A folder that a line could cover, but none does. Its target is the one that a `means` line would
// give, or none if it stays.
data Stray { path: Text, key: Text, name: Text, target: SlotId? }

// No line covers the folder. The plan moves it to the target or a date below that, or if there's no
// target, lists it as staying.
spec fn is_reported(stray: Stray, found: Match, matcher: Matcher, proposal: Proposal) -> Bool {
  found.finding is :matched(_) | :doubted(_, _) | :unmatched and match stray.target {
    some(target) => proposal.moves.targets.has(stray.path)
      and found.slot is some(slot)
      and matcher.template.is_dated_form(slot, target)
    none => not proposal.moves.targets.has(stray.path)
      and any stay in proposal.stays { stay.path == stray.path }
  }
}

fn strays_in(branch: Branch, matcher: Matcher, proposal: Proposal) -> List<Stray> {
  claim every stray in result {
    any id, folder in branch.folders {
      folder.path == stray.path
        and id < proposal.matches.size
        and is_reported(stray, proposal.matches[id], matcher, proposal)
    }
  }

  staying = Set.of(proposal.stays.map(stay => stay.path))
  var found = List<Stray>()
  for id, folder in branch.folders {
    if proposal.matches[id].finding is :expected | :meant(_) | :called_local(_) { continue }
    name = folder.label.undated_name()
    if decisions.flaw_in(name) is not none { continue }

    stray = Stray { path: folder.path, key: folder.label.key, name, target: none }
    if proposal.moves.targets.has(folder.path) {
      slot = proposal.matches[id].slot else panic("only a folder with a slot gets a move")
      target = matcher.template.named_slot(slot) else panic("a guess is at a folder with a name")
      found.push(Stray { ..stray, target })
    } else if staying.has(folder.path) {
      found.push(stray)
    }
  }

  found
}

// The branches that have one name, by their positions.
data Tally {
  name: Text,
  all: Set<Size> = Set(),
  moving: Map<Text, Set<Size>> = Map(),  // by the target's pattern
  staying: Set<Size> = Set(),
}

// `chain` is sorted by name, and `wanted` has the template's folders that head office kept.
pub fn report(chain: [Branch], matcher: Matcher, wanted: Set<SlotId>) -> Text {
  var tallies = Map<Text, Tally>()
  for position, branch in chain {
    proposal = proposals.propose(branch, matcher, wanted)
    for stray in strays_in(branch, matcher, proposal).sorted_by(each => each.path[..]) {
      edit tally = tallies.get_or_insert(stray.key, Tally { name: stray.name })
      tally.all.add(position)
      if stray.target is some(slot) {
        pattern = matcher.template.pattern_of(matcher.template.slots[slot])
        tally.moving.get_or_insert(pattern, Set()).add(position)
      } else {
        tally.staying.add(position)
      }
    }
  }

  in_order = tallies.values().sorted_by(tally => (-tally.all.size, tally.name[..]))
  in_order.map(tally => tally.line()).join("")
}

fn Tally.line(self) -> Text {
  var outcomes: List<Text> =
    @moving.keys().sorted().map(pattern => "{@moving[pattern].size} to {quote(pattern)}")
  if not @staying.is_empty() { outcomes.push("{@staying.size} staying") }
  noun = if @all.size == 1 { "branch" } else { "branches" }
  "{quote(@name)} in {@all.size} {noun}: {outcomes.join(", ")}\n"
}
