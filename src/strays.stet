// Counts the names that head office has yet to decide, by what the plans would do with them.
import ./branches { Branch }
import ./decisions
import ./lines { quote }
import ./matching { Match, Matcher }
import ./proposals { Proposal }
import ./templates { SlotId }
import ./trees

// A folder that a line could cover, but none does. Its target is the one that a `means` line would
// give, or none if it stays.
data Stray { path: Text, key: Text, name: Text, target: SlotId? }

// The plan has a move for this folder, or for one inside it.
spec fn has_move_in(path: Str, branch: Branch, proposal: Proposal) -> Bool {
  any inner in branch.folders {
    trees.is_within(inner.path, path) and proposal.moves.targets.has(inner.path)
  }
}

spec fn is_acted_on(id: Int, branch: Branch, proposal: Proposal) -> Bool {
  proposal.matches.get(id)?.finding is some(:matched(_))
    and branch.folders.get(id) is some(folder)
    and has_move_in(folder.path, branch, proposal)
}

// No line covers the folder. The plan moves it to the target or a date below that, or guesses that
// it's the target and only moves its subfolders. If there's no target, it lists it as staying.
spec fn is_reported(
  stray: Stray,
  found: Match,
  branch: Branch,
  matcher: Matcher,
  proposal: Proposal,
) -> Bool {
  found.finding is :matched(_) | :doubted(_, _) | :unmatched and match stray.target {
    some(target) if proposal.moves.targets.has(stray.path) =>
      found.slot is some(slot) and matcher.template.is_dated_form(slot, target)
    some(target) => found.finding is :matched(best)
      and matcher.topics.get(target) == best.topic
      and has_move_in(stray.path, branch, proposal)
    none => not proposal.moves.targets.has(stray.path)
      and any stay in proposal.stays { stay.path == stray.path }
  }
}

fn strays_in(branch: Branch, matcher: Matcher, proposal: Proposal) -> List<Stray> {
  claim every stray in result {
    any id, folder in branch.folders {
      folder.path == stray.path
        and id < proposal.matches.size
        and is_reported(stray, proposal.matches[id], branch, matcher, proposal)
    }
  }

  // If a plan moves a folder that was guessed at, or anything in it, that folder is counted, unless
  // no line could have its name.
  claim every id, folder in branch.folders {
    if is_acted_on(id, branch, proposal)
        and decisions.flaw_in(folder.label.undated_name()) is none {
      any stray in result { stray.path == folder.path and stray.key == folder.label.key }
    }
  }

  staying = Set.of(proposal.stays.map(stay => stay.path))
  var found = List<Stray>()
  for id, folder in branch.folders {
    if proposal.matches[id].finding is :expected | :meant(_) | :called_local(_) { continue }
    name = folder.label.undated_name()
    if decisions.flaw_in(name) is not none { continue }

    stray = Stray { path: folder.path, key: folder.label.key, name, target: none }
    if proposal.moves.targets.has(folder.path) {
      slot = proposal.matches[id].slot else panic("only a folder with a slot gets a move")
      target = matcher.template.named_slot(slot) else panic("a guess is at a folder with a name")
      found.push(Stray { ..stray, target })
      continue
    }

    is_listed = staying.has(folder.path)
    if is_listed { found.push(stray) }

    :matched(best) = proposal.matches[id].finding else continue
    reached = slots_reached_from(folder.path, branch, proposal)
    var targets = reached.filter_map(slot => form_around(slot, best.topic, matcher))

    // Even subfolders that go elsewhere may only be free to leave because of the guess.
    if targets.is_empty() and not reached.is_empty() and not is_listed {
      targets.push(matcher.topics.find(best.topic) else panic("a guess is at a template folder"))
    }

    for target in targets { found.push(Stray { ..stray, target }) }
  }

  found
}

// Returns the slot of each folder in this one that has a move.
fn slots_reached_from(path: Str, branch: Branch, proposal: Proposal) -> List<SlotId> {
  claim (result.size > 0) == has_move_in(path, branch, proposal)

  var slots = List<SlotId>()
  for id, inner in branch.folders {
    if trees.is_within(inner.path, path) and proposal.moves.targets.has(inner.path) {
      slots.push(proposal.matches[id].slot else panic("only a folder with a slot gets a move"))
    }
  }

  slots
}

// Returns the slot that names this topic, if it's `id` or is above it. The template may have a
// topic in several forms, such as "Photos" and "<YYYY>/Photos".
fn form_around(id: SlotId, topic: Str, matcher: Matcher) -> SlotId? {
  claim if result is some(found) { matcher.topics.get(found) == topic }

  named = try matcher.template.named_slot(id)
  if matcher.topics[named] == topic { return named }
  form_around(try matcher.template.slots[named].parent, topic, matcher)
}

// The branches that have one name, by their positions.
data NameCount {
  name: Text,
  all: Set<Size> = Set(),
  moving: Map<Text, Set<Size>> = Map(),  // by the target's pattern
  staying: Set<Size> = Set(),
}

// `chain` is sorted by name, and `wanted` has the template's folders that head office kept.
pub fn report(chain: [Branch], matcher: Matcher, wanted: Set<SlotId>) -> Text {
  var counts = Map<Text, NameCount>()
  for position, branch in chain {
    proposal = proposals.propose(branch, matcher, wanted)
    for stray in strays_in(branch, matcher, proposal).sorted_by(each => each.path[..]) {
      edit count = counts.get_or_insert(stray.key, NameCount { name: stray.name })
      count.all.add(position)
      if stray.target is some(slot) {
        pattern = matcher.template.pattern_of(matcher.template.slots[slot])
        count.moving.get_or_insert(pattern, Set()).add(position)
      } else {
        count.staying.add(position)
      }
    }
  }

  in_order = counts.values().sorted_by(count => (-count.all.size, count.name[..]))
  in_order.map(count => count.line()).join("")
}

fn NameCount.line(self) -> Text {
  var outcomes: List<Text> =
    @moving.keys().sorted().map(pattern => "{@moving[pattern].size} to {quote(pattern)}")
  if not @staying.is_empty() { outcomes.push("{@staying.size} staying") }
  noun = if @all.size == 1 { "branch" } else { "branches" }
  "{quote(@name)} in {@all.size} {noun}: {outcomes.join(", ")}\n"
}
