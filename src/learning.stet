// Infers the template from the branches, a level at a time.
import ./branches { Branch, FolderId }
import ./contents
import ./date_hints { DateHint }
import ./matching { Matcher }
import ./names { Dating }
import ./resemblance { Gist }
import ./spellings
import ./templates { Share, Slot, SlotId, Template }

// Folders are the same folder, in different branches or years, if they agree on all of this.
data Kind { parent: SlotId?, key: Text, dating: Dating }

// The folders of one kind, by the position of their branch.
type Sightings = Map<Size, List<FolderId>>

pub fn learn(branches: [Branch], share: Share) -> Template {
  claim result.share == share and result.branch_count == branches.size

  var template = Template(share, branches.size)
  var first_new: SlotId? = none
  loop {
    found = sight_next_level(branches, template, first_new)
    known = template.slots.size

    // allow(slow-guard): It reads each backer once, which is little next to finding them.
    for kind, sightings in found {
      template.consider(slot_for(kind, sightings, branches, template))
    }

    if template.slots.size == known { return template }
    first_new = known
  }
}

// Finds the folders that are directly inside the slots from `first_new` on, or else at the top.
// A renamed folder fills its slot too, so a branch with "Money/Payroll" is behind
// "Finance/Payroll", though not behind "Finance".
fn sight_next_level(
  branches: [Branch],
  template: Template,
  first_new: SlotId?,
) -> Map<Kind, Sightings> {
  matcher = Matcher(template)
  var found = Map<Kind, Sightings>()
  for position, branch in branches {
    matches = matcher.match_folders(branch)
    for id, folder in branch.folders {
      parent = if folder.parent is some(above) {
        some(matches[above].slot else continue)
      } else {
        none
      }

      if first_new is some(first) and (parent else -1) < first { continue }
      kind = Kind { parent, key: folder.label.key, dating: folder.label.period.dating() }
      found.get_or_insert(kind, Map()).get_or_insert(position, []).push(id)
    }
  }

  found
}

fn slot_for(kind: Kind, sightings: Sightings, branches: [Branch], template: Template) -> Slot {
  labels = sightings.map((position, ids) => ids.map(id => branches[position].folders[id].label))
  spelling = spellings.usual_spelling(labels) else panic("a kind has at least one folder")
  all_labels = labels.flat_map(each => each)
  example = all_labels.first_where(label => spellings.spellings_of(label).has(spelling))
    else panic("some folder has the usual spelling")
  contents_by_branch = sightings.map((position, ids) => {
    contents.average(ids.map(id => branches[position].folders[id].contents))
  })

  hints: List<DateHint> = if kind.parent is some(id) { template.slots[id].date_hints } else { [] }
  Slot {
    parent: kind.parent,
    key: kind.key,
    dating: kind.dating,
    date_hints: hints + date_hints.hints_in(example),
    spelling,
    gist: Gist(example),
    contents: contents.average(contents_by_branch),
    backers: Set.of(sightings.keys()),
  }
}
