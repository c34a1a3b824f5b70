// The common layout. Only this module can add a folder to it.
import ./branches { BranchFolder, BranchId, FolderId }
import ./contents { Contents }
import ./dates { Dating, Period }
import ./path_marks { PathMarks }
import ./resemblance { Gist }
import ./spellings { Spelling }
import ./trees

// The percentage of branches that a folder needs behind it, which has to be a majority.
pub type Share = Int where 51 <= it <= 100

// A position in a template's `slots`.
pub type SlotId = Size

// The folders that are behind one template folder, by their branch.
pub type Sightings = Map<BranchId, List<FolderId>>

pub spec fn includes(sightings: Sightings, folder: BranchFolder) -> Bool {
  sightings.get(folder.branch) is some(ids) and ids.has(folder.id)
}

// No folder of a branch is in both.
pub spec fn are_apart(one: Sightings, other: Sightings) -> Bool {
  every branch, ids in one {
    if other.get(branch) is some(others) {
      every id in ids { not others.has(id) }
    }
  }
}

// A folder of the template. One with a date in its name stands for every year or month.
pub data Slot {
  parent: SlotId?,
  depth: Size,  // 0 at the top
  key: Text,
  dating: Dating,  // including what the folders above it say
  marks: PathMarks,
  spelling: Spelling,
  gist: Gist,
  contents: Contents,    // what it typically holds
  sightings: Sightings,  // its size is the number of branches behind it
}

pub type Template {
  pub readonly share: Share,
  pub readonly branch_count: Size,
  pub readonly slots: List<Slot>,
  left_out: List<Slot>,  // those with too few branches behind them
  pub readonly behind: Map<BranchFolder, SlotId>,
}
  // Every folder has the required share of branches behind it, each of them real and counted once.
  claim every slot in @slots { slot.sightings.size * 100 >= @share * @branch_count }
  claim every slot in @slots {
    every branch, _ in slot.sightings { branch < @branch_count }
  }

  // `behind` has one slot for each folder of a branch, so none is behind two.
  claim every at, slot in @slots {
    every branch, ids in slot.sightings {
      every id in ids { @behind.get(BranchFolder { branch, id }) == at }
    }
  }

  // Each folder comes after its parent.
  claim every id, slot in @slots { (slot.parent else -1) < id }

  // No folder gets in on half of the branches or fewer.
  claim every slot in @slots {
    @branch_count == 0 or slot.sightings.size > @branch_count - slot.sightings.size
  }

pub fn Template.new(share: Share, branch_count: Size) -> Template {
  claim result.share == share and result.branch_count == branch_count

  Template { share, branch_count, slots: [], left_out: [], behind: Map() }
}

pub fn Template.consider(edit self, take slot: Slot) {
  require every branch, _ in slot.sightings { branch < @branch_count }
  require (slot.parent else -1) < @slots.size
  proved require if @has_share(slot.sightings) {
    every branch, ids in slot.sightings {
      every id in ids { not @behind.has(BranchFolder { branch, id }) }
    }
  }

  // A folder that has the share always gets in.
  claim if (old slot).sightings.size * 100 >= @share * @branch_count {
    identical(@slots, old @slots + [old slot])
  } else {
    identical(@slots, old @slots)
  }

  claim @share == old @share and @branch_count == old @branch_count
  claim every folder, _ in @behind {
    (old @behind).has(folder) or includes((old slot).sightings, folder)
  }

  if not @has_share(slot.sightings) {
    @left_out.push(slot)
    return
  }

  record(edit @behind, slot.sightings, @slots.size)
  @slots.push(slot)
}

// Counts each of these folders at this place, and no longer at any other.
fn record(edit places: Map<BranchFolder, Size>, sightings: Sightings, place: Size) {
  claim every branch, ids in sightings {
    every id in ids { places.get(BranchFolder { branch, id }) == place }
  }

  claim every folder, earlier in old places {
    places.get(folder) == earlier or includes(sightings, folder)
  }

  claim every folder, _ in places { (old places).has(folder) or includes(sightings, folder) }

  for branch, ids in sightings {
    for id in ids { places[BranchFolder { branch, id }] = place }
  }
}

// The number of levels so far, which is the depth of the next. The slots are in order of depth.
pub fn Template.level_count(self) -> Size {
  if @slots.last() is some(slot) { slot.depth + 1 } else { 0 }
}

// Takes back the level that this folder is behind, if it still is, and all the levels below that.
pub fn Template.take_back(edit self, folder: BranchFolder) {
  claim @slots.size <= old @slots.size and identical(@slots[..], (old @slots)[..@slots.size])
  claim @share == old @share and @branch_count == old @branch_count

  depth = @slots[@behind.get(folder) else return].depth
  kept = @slots.find_where(slot => slot.depth >= depth) else @slots.size
  @slots.truncate(kept)
  @behind.retain((_, id) => id < kept)
  @left_out.retain(slot => slot.depth < depth)
}

pub fn Template.has_share(self, sightings: Sightings) -> Bool {
  claim result == (sightings.size * 100 >= @share * @branch_count)

  sightings.size >= @backers_needed()
}

// Returns the folders that have too few branches behind them. As with the slots, each folder of a
// branch counts once: in the slot that it's behind, or else where it was sighted last.
pub fn Template.left_out_slots(self) -> List<Slot> {
  var counted_in = Map<BranchFolder, Size>()
  for at, slot in @left_out { record(edit counted_in, slot.sightings, at) }

  var slots = @left_out
  for at, edit slot in slots {
    for branch, edit ids in slot.sightings {
      ids.retain(id => {
        folder = BranchFolder { branch, id }
        not @behind.has(folder) and counted_in[folder] == at
      })
    }

    slot.sightings.retain((_, ids) => not ids.is_empty())
  }

  slots
}

pub fn Template.backers_needed(self) -> Int { (@share * @branch_count).ceil_div(100) }

// Returns a slot's path as people read it, such as "Finance/Invoices/<YYYY>".
pub fn Template.pattern_of(self, slot: Slot) -> Text {
  above = if slot.parent is some(id) { @pattern_of(@slots[id]) } else { "" }
  trees.join(above, slot.spelling.pattern())
}

// The slot is `named`, or is below it with only dates in between.
pub spec fn Template.is_dated_form(self, id: Int, named: Int) -> Bool {
  decreases id

  slot = @slots.get(id) else return false
  id == named
    or (slot.key.size == 0
      and slot.parent is some(parent)
      and parent < id
      and @is_dated_form(parent, named))
}

// Returns this slot if it has a name, or else the nearest above it that isn't only a date.
pub fn Template.named_slot(self, id: SlotId) -> SlotId? {
  claim if result is some(named) { @is_dated_form(id, named) }

  slot = @slots[id]
  if slot.key.is_empty() { @named_slot(try slot.parent) } else { id }
}

// The slot's own name, below those of the slots above it, each spelled for this one period.
pub spec fn Template.spelled_path(self, id: Int, period: Period) -> [u8] {
  decreases id

  slot = @slots.get(id) else return []
  above = if slot.parent is some(parent) and parent < id {
    @spelled_path(parent, period)
  } else {
    []
  }

  if above.size == 0 {
    slot.spelling.spelled(period)
  } else {
    above + "/" + slot.spelling.spelled(period)
  }
}

// Returns the path of a slot's folder for one period, which has to have the slot's dating.
pub fn Template.path_for(self, id: SlotId, period: Period) -> Text {
  claim result == @spelled_path(id, period)

  slot = @slots[id]
  above = if slot.parent is some(parent) { @path_for(parent, period) } else { "" }
  trees.join(above, slot.spelling.name_for(period))
}
