// Infers the template from the branches, a level at a time.
import ./branches { Branch, BranchFolder, Folder, FolderId }
import ./contents
import ./dates { Dating }
import ./matching { Match, Matcher }
import ./path_marks { PathMarks }
import ./resemblance { Gist }
import ./spellings
import ./templates { Share, Sightings, Slot, SlotId, Template }

// Folders are the same folder, in different branches or years, if they agree on all of this.
pub data Kind { parent: SlotId?, key: Text, dating: Dating }

// All the folders at one depth.
type Level = Map<Kind, Sightings>

// The folder has this key and dating. It's at the top if `parent` is none, and otherwise in a
// folder that's matched to that slot.
pub spec fn is_of_kind(folder: Folder, kind: Kind, matches: [Match]) -> Bool {
  folder.label.key == kind.key
    and folder.label.period.dating() == kind.dating
    and match folder.parent {
      some(above) => matches.get(above)?.slot is some(slot) and kind.parent == slot
      none => kind.parent is none
    }
}

// There's at least one of these folders of the branch, and each is of this kind.
pub spec fn are_of_kind(ids: [FolderId], branch: Branch, kind: Kind, template: Template) -> Bool {
  ids.size > 0 and every id in ids {
    id < branch.folders.size
      and is_of_kind(branch.folders[id], kind, Matcher(template).match_folders(branch))
  }
}

pub spec fn is_backed(slot: Slot, branches: [Branch], template: Template) -> Bool {
  every backer, ids in slot.sightings {
    backer < branches.size
      and are_of_kind(
        ids,
        branches[backer],
        Kind { parent: slot.parent, key: slot.key, dating: slot.dating },
        template,
      )
  }
}

// `earlier` is the template as it was at some point on the way to these slots.
pub spec fn grows_from(slots: [Slot], earlier: Template) -> Bool {
  earlier.slots.size <= slots.size and identical(slots[..earlier.slots.size], earlier.slots[..])
}

// Each slot is backed by the template as it was at some point before that slot.
spec fn is_grown_from_branches(template: Template, branches: [Branch]) -> Bool {
  every id, slot in template.slots {
    any earlier: Template {
      grows_from(template.slots[..id], earlier) and is_backed(slot, branches, earlier)
    }
  }
}

pub fn learn(branches: [Branch], share: Share) -> Template {
  claim result.share == share and result.branch_count == branches.size

  // Each branch that's counted behind a folder has it. Its parent is matched by the levels of the
  // template that had been learned by then.
  claim every slot in result.slots {
    any earlier: Template {
      grows_from(result.slots, earlier) and is_backed(slot, branches, earlier)
    }
  }

  // One folder of a branch is behind one template folder at most.
  claim every id, slot in result.slots {
    every other in result.slots[..id] { templates.are_apart(slot.sightings, other.sightings) }
  }

  // Until "Clients/Client files" is learned it passes for "Clients", so its "Forms" is sighted as
  // "Clients/Forms". Once that turns up deeper, the levels that counted it are learned again.
  //
  // This ends, because each round but the last raises some folder's least depth, to no more than
  // the number of levels. That's at most the number of folders, since none is behind two slots.
  var template = Template(share, branches.size)
  var least_depths = Map<BranchFolder, Size>()
  loop {
    invariant is_grown_from_branches(template, branches)

    misplaced = grow(edit template, branches, least_depths)
    if misplaced.is_empty() { return template }

    depth = template.level_count()
    for folder in misplaced {
      invariant is_grown_from_branches(template, branches)

      least_depths[folder] = depth
      template.take_back(folder)
    }
  }
}

// Adds levels until one has no folder with the share. It stops early, and returns them, if the next
// level has folders that were counted too high up.
fn grow(
  edit template: Template,
  branches: [Branch],
  least_depths: Map<BranchFolder, Size>,
) -> List<BranchFolder> {
  claim if is_grown_from_branches(old template, branches) {
    is_grown_from_branches(template, branches)
  }

  claim template.share == old template.share and template.branch_count == old template.branch_count

  loop {
    depth = template.level_count()
    level = sight_level(branches, template, depth, least_depths)
    misplaced = misplaced_in(level, branches, template)
    if not misplaced.is_empty() { return misplaced }

    add_level(edit template, level, depth, branches)
    if template.level_count() == depth { return [] }
  }
}

// If these folders would get into the template, none of them is behind a slot already.
spec fn is_uncounted(sightings: Sightings, template: Template) -> Bool {
  if template.has_share(sightings) {
    every branch, ids in sightings {
      every id in ids { not template.behind.has(BranchFolder { branch, id }) }
    }
  }
}

fn add_level(edit template: Template, level: Level, depth: Size, branches: [Branch]) {
  proved require has_each_folder_once(level)
  proved require every _, sightings in level { is_uncounted(sightings, template) }
  claim template.share == old template.share and template.branch_count == old template.branch_count

  // A level's folders are backed by the template as it was before that level.
  claim grows_from(template.slots, old template)
  claim if are_sighted(level, branches, old template) {
    every slot in template.slots[(old template).slots.size..] {
      is_backed(slot, branches, old template)
    }
  }

  // allow(slow-guard): It reads each branch once, which is little next to finding its folders.
  for kind, sightings in level {
    invariant if are_sighted(level, branches, old template) {
      every slot in template.slots[(old template).slots.size..] {
        is_backed(slot, branches, old template)
      }
    }

    invariant every other, unseen in level {
      if _rest.has(other) { is_uncounted(unseen, template) }
    }

    slot = slot_of_kind(kind, sightings, depth, branches, template)
    prove if are_sighted(level, branches, old template) { is_backed(slot, branches, old template) }
    template.consider(slot)
  }
}

fn misplaced_in(level: Level, branches: [Branch], template: Template) -> List<BranchFolder> {
  claim if result.is_empty() {
    every _, sightings in level { is_uncounted(sightings, template) }
  }

  var found = List<BranchFolder>()
  for kind, sightings in level {
    found.append(counted_too_high(kind, sightings, branches, template))
  }

  found
}

// Returns those of these folders that are behind a slot already, but belong here. They do if this
// kind has the share, or if their parent is itself behind its parent, and not just matched to that.
fn counted_too_high(
  kind: Kind,
  sightings: Sightings,
  branches: [Branch],
  template: Template,
) -> List<BranchFolder> {
  claim if result.is_empty() { is_uncounted(sightings, template) }

  var found = List<BranchFolder>()
  for branch, ids in sightings {
    for id in ids {
      folder = BranchFolder { branch, id }
      if not template.behind.has(folder) { continue }
      is_in_place = branches[branch].folders[id].parent is some(above)
        and template.behind.get(BranchFolder { branch, id: above }) == kind.parent
      if is_in_place or template.has_share(sightings) { found.push(folder) }
    }
  }

  found
}

spec fn are_sighted(found: Level, branches: [Branch], template: Template) -> Bool {
  every kind, sightings in found {
    every position, ids in sightings {
      position < branches.size and are_of_kind(ids, branches[position], kind, template)
    }
  }
}

spec fn has_each_folder_once(level: Level) -> Bool {
  every kind, sightings in level {
    every other, others in level { kind == other or templates.are_apart(sightings, others) }
  }
}

// The level only has folders that come before this one.
spec fn ends_before(level: Level, branch: Int, id: Int) -> Bool {
  every _, sightings in level {
    every position, ids in sightings {
      position < branch or (position == branch and every earlier in ids { earlier < id })
    }
  }
}

// Finds the folders that would be at this depth of the template, unless they belong deeper.
// A renamed folder fills its slot too, so a branch with "Money/Payroll" is behind
// "Finance/Payroll", though not behind "Finance".
fn sight_level(
  branches: [Branch],
  template: Template,
  depth: Size,
  least_depths: Map<BranchFolder, Size>,
) -> Level {
  claim are_sighted(result, branches, template)
  claim has_each_folder_once(result)

  matcher = Matcher(template)
  var found = Map<Kind, Sightings>()
  for position, branch in branches {
    invariant has_each_folder_once(found) and ends_before(found, position - 1, Int.max_value())

    matches = matcher.match_folders(branch)
    for id, folder in branch.folders {
      invariant are_sighted(found, branches, template)
      invariant has_each_folder_once(found) and ends_before(found, position, id)

      parent = if folder.parent is some(above) {
        some(matches[above].slot else continue)
      } else {
        none
      }

      own_depth = if parent is some(slot) { template.slots[slot].depth + 1 } else { 0 }
      if own_depth != depth
          or depth < (least_depths.get(BranchFolder { branch: position, id }) else 0) {
        continue
      }

      kind = Kind { parent, key: folder.label.key, dating: folder.label.period.dating() }
      prove is_of_kind(folder, kind, matches)
      found.get_or_insert(kind, Map()).get_or_insert(position, []).push(id)
    }
  }

  found
}

fn slot_of_kind(
  kind: Kind,
  sightings: Sightings,
  depth: Size,
  branches: [Branch],
  template: Template,
) -> Slot {
  claim result.parent == kind.parent and result.key == kind.key and result.dating == kind.dating
  claim identical(result.sightings, sightings)

  labels = sightings.map((position, ids) => ids.map(id => branches[position].folders[id].label))
  spelling = spellings.usual_spelling(labels) else panic("a kind has at least one folder")
  all_labels = labels.flat_map(each => each)
  example = all_labels.first_where(label => spellings.spellings_of(label).has(spelling))
    else panic("some folder has the usual spelling")
  contents_by_branch = sightings.map((position, ids) => {
    contents.average(ids.map(id => branches[position].folders[id].contents))
  })

  marks = if kind.parent is some(id) { template.slots[id].marks } else { PathMarks {} }
  Slot {
    parent: kind.parent,
    depth,
    key: kind.key,
    dating: kind.dating,
    marks: marks.below(example),
    spelling,
    gist: Gist(example),
    contents: contents.average(contents_by_branch),
    sightings: sightings,
  }
}
