// Infers the template from the branches, a level at a time.
import ./branches { Branch, Folder, FolderId }
import ./contents
import ./date_hints { DateHint }
import ./matching { Match, Matcher }
import ./names { Dating }
import ./resemblance { Gist }
import ./spellings
import ./templates { Share, Sightings, Slot, SlotId, Template }

// Folders are the same folder, in different branches or years, if they agree on all of this.
pub data Kind { parent: SlotId?, key: Text, dating: Dating }

// The folder has this key and dating. It's at the top if `parent` is none, and otherwise in a
// folder that's matched to that slot.
pub spec fn is_of_kind(folder: Folder, kind: Kind, matches: [Match]) -> Bool {
  folder.label.key == kind.key
    and folder.label.period.dating() == kind.dating
    and match folder.parent {
      some(above) => matches.get(above)?.slot is some(slot) and kind.parent == slot
      none => kind.parent is none
    }
}

pub spec fn has_kind(branch: Branch, kind: Kind, template: Template) -> Bool {
  any folder in branch.folders {
    is_of_kind(folder, kind, Matcher(template).match_folders(branch))
  }
}

pub spec fn is_backed(slot: Slot, branches: [Branch], template: Template) -> Bool {
  every backer, _ in slot.backers {
    backer < branches.size
      and has_kind(
        branches[backer],
        Kind { parent: slot.parent, key: slot.key, dating: slot.dating },
        template,
      )
  }
}

// `earlier` is the template as it was at some point on the way to these slots.
pub spec fn grows_from(slots: [Slot], earlier: Template) -> Bool {
  earlier.slots.size <= slots.size and identical(slots[..earlier.slots.size], earlier.slots[..])
}

pub fn learn(branches: [Branch], share: Share) -> Template {
  claim result.share == share and result.branch_count == branches.size

  // Each branch that's counted behind a folder has it. Its parent is matched by the levels of the
  // template that had been learned by then.
  claim every slot in result.slots {
    any earlier: Template {
      grows_from(result.slots, earlier) and is_backed(slot, branches, earlier)
    }
  }

  // One folder of a branch is behind one template folder at most.
  claim every id, slot in result.slots {
    every other in result.slots[..id] { slot.is_apart_from(other) }
  }

  var template = Template(share, branches.size)
  var first_new: SlotId? = none
  loop {
    invariant every slot in template.slots {
      any earlier: Template {
        grows_from(template.slots, earlier) and is_backed(slot, branches, earlier)
      }
    }

    spec before = template
    found = sight_next_level(branches, template, first_new)
    known = template.slots.size

    // allow(slow-guard): It reads each backer once, which is little next to finding them.
    for kind, sightings in found {
      // A level's folders are backed by the template as it was before that level.
      invariant every slot in template.slots[known..] { is_backed(slot, branches, before) }

      slot = slot_for(kind, sightings, branches, template)
      prove is_backed(slot, branches, before)
      template.consider(slot)
    }

    if template.slots.size == known { return template }
    first_new = known
  }
}

spec fn are_sighted(found: Map<Kind, Sightings>, branches: [Branch], template: Template) -> Bool {
  every kind, sightings in found {
    every position, _ in sightings {
      position < branches.size and has_kind(branches[position], kind, template)
    }
  }
}

// Finds the folders that are directly inside the slots from `first_new` on, or else at the top.
// A renamed folder fills its slot too, so a branch with "Money/Payroll" is behind
// "Finance/Payroll", though not behind "Finance".
fn sight_next_level(
  branches: [Branch],
  template: Template,
  first_new: SlotId?,
) -> Map<Kind, Sightings> {
  claim are_sighted(result, branches, template)

  matcher = Matcher(template)
  var found = Map<Kind, Sightings>()
  for position, branch in branches {
    matches = matcher.match_folders(branch)
    for id, folder in branch.folders {
      invariant are_sighted(found, branches, template)

      parent = if folder.parent is some(above) {
        some(matches[above].slot else continue)
      } else {
        none
      }

      if first_new is some(first) and (parent else -1) < first { continue }
      kind = Kind { parent, key: folder.label.key, dating: folder.label.period.dating() }
      prove is_of_kind(folder, kind, matches)
      prove has_kind(branch, kind, template)
      found.get_or_insert(kind, Map()).get_or_insert(position, []).push(id)
    }
  }

  found
}

fn slot_for(kind: Kind, sightings: Sightings, branches: [Branch], template: Template) -> Slot {
  claim result.parent == kind.parent and result.key == kind.key and result.dating == kind.dating
  claim every backer, _ in result.backers { sightings.has(backer) }

  labels = sightings.map((position, ids) => ids.map(id => branches[position].folders[id].label))
  spelling = spellings.usual_spelling(labels) else panic("a kind has at least one folder")
  all_labels = labels.flat_map(each => each)
  example = all_labels.first_where(label => spellings.spellings_of(label).has(spelling))
    else panic("some folder has the usual spelling")
  contents_by_branch = sightings.map((position, ids) => {
    contents.average(ids.map(id => branches[position].folders[id].contents))
  })

  hints: List<DateHint> = if kind.parent is some(id) { template.slots[id].date_hints } else { [] }
  signs: Text = if kind.parent is some(id) { template.slots[id].signs } else { "" }
  Slot {
    parent: kind.parent,
    key: kind.key,
    dating: kind.dating,
    date_hints: hints + date_hints.hints_in(example),
    signs: signs + example.signs,
    spelling,
    gist: Gist(example),
    contents: contents.average(contents_by_branch),
    backers: sightings,
  }
}
