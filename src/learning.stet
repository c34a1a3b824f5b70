// Infers the template from the branches, a level at a time.
import ./branches { Branch, BranchFolder, Folder, FolderId }
import ./contents
import ./dates { Dating }
import ./matching { Match, Matcher }
import ./path_marks { PathMarks }
import ./resemblance { Gist }
import ./spellings
import ./templates { Share, Sightings, Slot, SlotId, Template }

// Folders are the same folder, in different branches or years, if they agree on all of this.
pub data Kind { parent: SlotId?, key: Text, dating: Dating }

// The folder has this key and dating. It's at the top if `parent` is none, and otherwise in a
// folder that's matched to that slot.
pub spec fn is_of_kind(folder: Folder, kind: Kind, matches: [Match]) -> Bool {
  folder.label.key == kind.key
    and folder.label.period.dating() == kind.dating
    and match folder.parent {
      some(above) => matches.get(above)?.slot is some(slot) and kind.parent == slot
      none => kind.parent is none
    }
}

// There's at least one of these folders of the branch, and each is of this kind.
pub spec fn are_of_kind(ids: [FolderId], branch: Branch, kind: Kind, template: Template) -> Bool {
  ids.size > 0 and every id in ids {
    id < branch.folders.size
      and is_of_kind(branch.folders[id], kind, Matcher(template).match_folders(branch))
  }
}

pub spec fn is_backed(slot: Slot, branches: [Branch], template: Template) -> Bool {
  every backer, ids in slot.sightings {
    backer < branches.size
      and are_of_kind(
        ids,
        branches[backer],
        Kind { parent: slot.parent, key: slot.key, dating: slot.dating },
        template,
      )
  }
}

// `earlier` is the template as it was at some point on the way to these slots.
pub spec fn grows_from(slots: [Slot], earlier: Template) -> Bool {
  earlier.slots.size <= slots.size and identical(slots[..earlier.slots.size], earlier.slots[..])
}

pub fn learn(branches: [Branch], share: Share) -> Template {
  claim result.share == share and result.branch_count == branches.size

  // Each branch that's counted behind a folder has it. Its parent is matched by the levels of the
  // template that had been learned by then.
  claim every slot in result.slots {
    any earlier: Template {
      grows_from(result.slots, earlier) and is_backed(slot, branches, earlier)
    }
  }

  // One folder of a branch is behind one template folder at most.
  claim every id, slot in result.slots {
    every other in result.slots[..id] { slot.is_apart_from(other) }
  }

  // Until "Clients/Client files" is learned it passes for "Clients", so its "Forms" is sighted as
  // "Clients/Forms". Once that turns up deeper, the levels that counted it are learned again.
  var template = Template(share, branches.size)
  var least_depths = Map<BranchFolder, Size>()
  var depth: Size = 0
  loop {
    invariant every id, slot in template.slots {
      any earlier: Template {
        grows_from(template.slots[..id], earlier) and is_backed(slot, branches, earlier)
      }
    }

    spec before = template
    found = sight_level(branches, template, depth, least_depths)
    known = template.slots.size
    var next = depth + 1

    // allow(slow-guard): It reads each backer once, which is little next to finding them.
    for kind, sightings in found {
      // A level's folders are backed by the template as it was before that level.
      invariant every slot in template.slots[known..] { is_backed(slot, branches, before) }

      misplaced = counted_too_high(kind, sightings, branches, template)
      for folder in misplaced {
        least_depths[folder] = depth
        next = min(next, template.slots[template.behind[folder]].depth)
      }

      if not misplaced.is_empty() { continue }
      slot = slot_of_kind(kind, sightings, depth, branches, template)
      prove is_backed(slot, branches, before)
      template.consider(slot)
    }

    if next > depth and template.slots.size == known { return template }
    template.forget_from(next)
    depth = next
  }
}

// Returns those of these folders that are behind a slot already, but belong here. They do if this
// kind has the share, or if their parent is itself behind its parent, and not just matched to that.
fn counted_too_high(
  kind: Kind,
  sightings: Sightings,
  branches: [Branch],
  template: Template,
) -> List<BranchFolder> {
  claim if template.has_share(sightings) and result.is_empty() {
    every position, ids in sightings {
      every id in ids {
        not template.behind.has(BranchFolder { branch: position, id })
      }
    }
  }

  var found = List<BranchFolder>()
  for position, ids in sightings {
    for id in ids {
      if not template.behind.has(BranchFolder { branch: position, id }) { continue }
      is_in_place = branches[position].folders[id].parent is some(above)
        and template.behind.get(BranchFolder { branch: position, id: above }) == kind.parent
      if is_in_place or template.has_share(sightings) {
        found.push(BranchFolder { branch: position, id })
      }
    }
  }

  found
}

spec fn are_sighted(found: Map<Kind, Sightings>, branches: [Branch], template: Template) -> Bool {
  every kind, sightings in found {
    every position, ids in sightings {
      position < branches.size and are_of_kind(ids, branches[position], kind, template)
    }
  }
}

// Finds the folders that would be at this depth of the template, unless they belong deeper.
// A renamed folder fills its slot too, so a branch with "Money/Payroll" is behind
// "Finance/Payroll", though not behind "Finance".
fn sight_level(
  branches: [Branch],
  template: Template,
  depth: Size,
  least_depths: Map<BranchFolder, Size>,
) -> Map<Kind, Sightings> {
  claim are_sighted(result, branches, template)

  matcher = Matcher(template)
  var found = Map<Kind, Sightings>()
  for position, branch in branches {
    matches = matcher.match_folders(branch)
    for id, folder in branch.folders {
      invariant are_sighted(found, branches, template)

      parent = if folder.parent is some(above) {
        some(matches[above].slot else continue)
      } else {
        none
      }

      own_depth = if parent is some(slot) { template.slots[slot].depth + 1 } else { 0 }
      if own_depth != depth
          or depth < (least_depths.get(BranchFolder { branch: position, id }) else 0) {
        continue
      }

      kind = Kind { parent, key: folder.label.key, dating: folder.label.period.dating() }
      prove is_of_kind(folder, kind, matches)
      found.get_or_insert(kind, Map()).get_or_insert(position, []).push(id)
    }
  }

  found
}

fn slot_of_kind(
  kind: Kind,
  sightings: Sightings,
  depth: Size,
  branches: [Branch],
  template: Template,
) -> Slot {
  claim result.parent == kind.parent and result.key == kind.key and result.dating == kind.dating
  claim identical(result.sightings, sightings)

  labels = sightings.map((position, ids) => ids.map(id => branches[position].folders[id].label))
  spelling = spellings.usual_spelling(labels) else panic("a kind has at least one folder")
  all_labels = labels.flat_map(each => each)
  example = all_labels.first_where(label => spellings.spellings_of(label).has(spelling))
    else panic("some folder has the usual spelling")
  contents_by_branch = sightings.map((position, ids) => {
    contents.average(ids.map(id => branches[position].folders[id].contents))
  })

  marks = if kind.parent is some(id) { template.slots[id].marks } else { PathMarks {} }
  Slot {
    parent: kind.parent,
    depth,
    key: kind.key,
    dating: kind.dating,
    marks: marks.below(example),
    spelling,
    gist: Gist(example),
    contents: contents.average(contents_by_branch),
    sightings: sightings,
  }
}
