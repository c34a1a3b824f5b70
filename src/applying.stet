// Carries out one branch's plan. Every step is a rename that replaces nothing, or the making or
// removal of an empty folder. So a run that's cut short loses no file, and the next one finishes
// it.
import io
import ./lines { quote }
import ./moves { Moves, Obstacle }
import ./plan_files { Plan }
import ./scanning
import ./trees { Entry }

pub data Outcome {
  files: Int,
  moved: Int = 0,
  gone: List<Text> = [],              // the folders that weren't there any more
  numbered: List<(Text, Text)> = [],  // where what had to take a new name was, and where it is
}

// One folder's move, as it was made. A later one may take what it left further.
data MadeMove {
  folder: Moves,
  numbered: Moves,  // what took a new name in a merge
}

pub type Problem =
  | obstructed(source: Text, Obstacle)
  | doubled(source: Text, destination: Text)
  | recounted(before: Int, after: Int)

pub fn Problem.description(self) -> Text {
  match self {
    :obstructed(source, obstacle) =>
      "nothing was moved, because of {quote(source)}: {obstacle.description}"
    :doubled(source, destination) => {
      "{quote(source)} and {quote(destination)} are one file. If an interrupted move left both names, delete the first, or else rename it. Then run the plan again"
    }
    :recounted(before, after) => {
      "the plan was carried out, but the number of files went from {before} to {after}. Was someone working there?"
    }
  }
}

fn file_count(entries: [Entry]) -> Int { entries.count(entry => not entry.is_folder) }

// The rename is a step of one of the moves, either to its target or to the place in another move's
// folder that the other move takes to that target.
pub spec fn is_planned(from: Str, to: Str, planned: Moves) -> Bool {
  any source, target in planned.targets {
    is_step(from, to, source, target) or any carrier, arrival in planned.targets {
      target.starts_with(arrival + "/")
        and is_step(from, to, source, carrier + target[arrival.size..])
    }
  }
}

// `from` is the folder `source` or is in it, and `to` is the same place in `landing`.
pub spec fn is_step(from: [u8], to: [u8], source: [u8], landing: [u8]) -> Bool {
  if from == source {
    to == landing
  } else {
    from.starts_with(source + "/") and is_at_or_beside(to, landing + from[source.size..])
  }
}

// Something only gets another name in the same folder if its own was found to be taken.
pub spec fn is_at_or_beside(path: [u8], place: [u8]) -> Bool {
  path == place or (folder_part(path) == folder_part(place) and was_taken(place))
}

pub spec fn folder_part(path: [u8]) -> [u8] { path[..path.find_last('/') else 0] }

pub spec fn was_taken(place: [u8]) -> Bool {
  any io.Folder.stat(_, path) returned found { path == place and found is not none }
}

pub spec fn is_moved(path: Str, planned: Moves) -> Bool {
  any source: Text { planned.targets.has(source) and is_at_or_in(path, source) }
}

pub spec fn is_at_or_in(path: [u8], folder: [u8]) -> Bool {
  path == folder or path.starts_with(folder + "/")
}

// `chain` is the folder that holds all the branches.
pub fn carry_out(chain: io.Folder, plan: Plan) -> Outcome {
  proved require plan.is_approved

  // It opens only the plan's own branch, and never renames into another open folder.
  claim before io.Folder.subfolder(_, name) { name == plan.branch }
  claim io.Folder.subfolder.calls.size <= 1
  claim before io.Folder.rename_new(_, _, _, _, into) { into is none }
  claim before io.Folder.rename(_, _, _, _, into) { into is none }

  // Each rename is made in that branch's folder, and not in the one that holds them all.
  claim before io.Folder.rename_new(folder, _, _, _, _) {
    any io.Folder.subfolder(_, _) returned own { identical(own, folder) }
  }

  claim before io.Folder.rename(folder, _, _, _, _) {
    any io.Folder.subfolder(_, _) returned own { identical(own, folder) }
  }

  // It only renames what the plan moves, to where the plan says.
  claim before io.Folder.rename_new(_, from, to, _, _) { is_planned(from, to, plan.moves) }
  claim before io.Folder.rename(_, from, to, _, _) { is_planned(from, to, plan.moves) }

  // It only removes a folder that the plan lists, or that's part of one of its moves.
  claim before io.Folder.remove_folder_if_empty(_, removed, _) {
    is_moved(removed, plan.moves) or plan.emptied.has(removed)
  }

  // It has no way to write, copy or delete a file. The one rename that could replace something is
  // only made when both names are already the same folder.
  claim never uses files except [
    files.read,
    io.Folder.lock,
    io.Folder.sync_all,
    io.Folder.make_folders,
    io.Folder.remove_folder_if_empty,
    io.Folder.rename_new,
    io.Folder.rename,
  ]
  claim before io.Folder.rename(_, from, to, _, _) { last is_one_folder(_, from, to) returned true }

  // No path can lead out of an io.Folder, and it follows no link.
  branch = chain.subfolder(plan.branch)
  _lock = branch.lock()
  before = scanning.entries_in(branch)
  for source, obstacle in plan.moves.obstacles(before) { fail Problem.obstructed(source, obstacle) }

  var outcome = Outcome { files: file_count(before) }
  var made = List<MadeMove>()
  present = Set.of(before.map(entry => entry.path))
  paths = Set.of(plan.moves.targets.keys() + plan.emptied)

  // Inner folders go first, while they're still where the plan says.
  for path in paths.keys().sorted_by(each => -each.count("/")) {
    target = plan.moves.targets.get(path) else {
      if present.has(path) { _ = branch.remove_folder_if_empty(path) }
      continue
    }

    if present.has(path) {
      prove plan.moves.targets.has(path)
      made.push(move_folder(branch, path, first_stop(branch, plan.moves, target)))
    } else {
      outcome.gone.push(path)
    }
  }

  outcome.moved = made.size
  outcome.numbered = follow_numbered(before, made)
  after = scanning.entries_in(branch)
  if file_count(after) != outcome.files { fail Problem.recounted(outcome.files, file_count(after)) }

  // An earlier run may have been killed between a step and its sync.
  branch.sync_all(after.filter(entry => entry.is_folder).map(entry => entry.path) + [""])
  outcome
}

// Returns the first and the last path of each entry that took a new name on its way.
fn follow_numbered(entries: [Entry], made: [MadeMove]) -> List<(Text, Text)> {
  var clashing_names = Set<Text>()
  for each in made {
    for path, _ in each.numbered.targets { clashing_names.add(trees.name_of(path)) }
  }

  var found = List<(Text, Text)>()
  for entry in entries {
    if not clashing_names.has(trees.name_of(entry.path)) { continue }
    var path = entry.path, is_numbered = false
    for each in made {
      if each.numbered.targets.has(path) { is_numbered = true }
      path = if each.numbered.carrier_of(path) is none {
        each.folder.destination_of(path)
      } else {
        each.numbered.destination_of(path)
      }
    }

    if is_numbered { found.push((entry.path, path)) }
  }

  found
}

// If "Money" is still to become "Finance", then a folder that's bound for "Finance/Invoices" goes
// to "Money/Invoices". Making a new "Finance" for it would lose the permissions that "Money" has.
fn first_stop(branch: io.Folder, planned: Moves, target: Str) -> Text {
  claim if succeeds {
    result == target or any carrier, arrival in planned.targets {
      target.starts_with(arrival + "/") and result == carrier + target[arrival.size..]
    }
  }

  var above = trees.parent_of(target)
  while not above.is_empty() and not branch.exists(above) {
    for carrier, arrival in planned.targets {
      if arrival == above
          and branch.exists(carrier)
          and planned.stopover(target, carrier) is some(path) {
        return path
      }
    }

    above = trees.parent_of(above)
  }

  target
}

fn move_folder(branch: io.Folder, source: Str, target: Str) -> MadeMove {
  claim before io.Folder.remove_folder_if_empty(_, path, _) { is_at_or_in(path, source) }

  var made = MadeMove { folder: Moves {}, numbered: Moves {} }
  made.folder.targets[source] = target
  if not branch.exists(target) {
    if target.has('/') { branch.make_folders(trees.parent_of(target)) }
    branch.rename_new(source, target)
  } else if is_one_folder(branch, source, target) {
    branch.rename(source, target)
  } else {
    merge(branch, source, target, edit made.numbered)
  }

  made
}

// On a disk that ignores case, "invoices" is already "Invoices", and mustn't merge with itself.
fn is_one_folder(branch: io.Folder, source: Str, target: Str) -> Bool {
  claim if succeeds and result {
    any io.Folder.stat(_, one) returned one_stat {
      any io.Folder.stat(_, other) returned other_stat {
        one == source
          and other == target
          and one_stat is some(a)
          and other_stat is some(b)
          and a.kind is :folder
          and a.device == b.device
          and a.inode == b.inode
      }
    }
  }

  first = branch.stat(source) else fail branch.error(source, :missing)
  second = branch.stat(target) else fail branch.error(target, :missing)
  first.kind is :folder and first.is_same_file(second)
}

fn merge(branch: io.Folder, source: Str, target: Str, edit numbered: Moves) {
  claim before io.Folder.rename_new(folder, from, to, _, _) {
    identical(folder, branch) and from != source and is_step(from, to, source, target)
  }

  claim before io.Folder.remove_folder_if_empty(_, path, _) { is_at_or_in(path, source) }

  var clashing = List<(Entry, Text)>()
  for item in branch.list(source) {
    invariant every pair in clashing {
      pair.0.path.starts_with(source + "/")
        and pair.1 == target + pair.0.path[source.size..]
        and was_taken(pair.1)
    }

    entry = Entry { path: "{source}/{item.name}", is_folder: item.stat.kind is :folder }
    destination = "{target}/{item.name}"
    match branch.stat(destination) {
      none => branch.rename_new(entry.path, destination)
      some(other) if other.kind is :folder and moves.can_merge(entry) => {
        merge(branch, entry.path, destination, edit numbered)
      }
      some(_) => clashing.push((entry, destination))
    }
  }

  // These come last, so that a numbered name can't be one that another file was about to keep.
  for (entry, taken) in clashing {
    destination = free_path(branch, entry, taken)
    branch.rename_new(entry.path, destination)
    numbered.targets[entry.path] = destination
  }

  if not branch.remove_folder_if_empty(source) { fail branch.error(source, :not_empty) }
}

// On some disks, a move that's interrupted can leave a file with both its names. Moving it again
// would add a file to the branch, and it can't be told from a hard link, so a person has to decide.
fn free_path(branch: io.Folder, entry: Entry, taken: Str) -> Text {
  claim if succeeds { folder_part(result) == folder_part(taken) }

  own = branch.stat(entry.path) else fail branch.error(entry.path, :missing)
  var path: Text = taken, number = 1
  while branch.stat(path) is some(other) {
    if other.is_same_file(own) { fail Problem.doubled(entry.path, path) }
    number += 1
    path = trees.join(trees.parent_of(taken), numbered_name(entry, number))
  }

  path
}

const max_name_bytes = 255  // the limit of the usual file systems

// Returns "rota (2).csv" for "rota.csv", and shortens a name that would be too long.
fn numbered_name(entry: Entry, number: Int) -> Text {
  claim not result.has('/')

  name = trees.name_of(entry.path)
  dot = name.find_last('.') else 0
  has_extension = not entry.is_folder and dot > 0 and name.size - dot < max_name_bytes / 2
  stem = if has_extension { name[..dot] } else { name }
  ending = " ({number}){name[stem.size..]}"
  "{stem.first_bytes(max_name_bytes - ending.size)}{ending}"
}

test "a number goes before a file's extension" {
  expect numbered_name(Entry { path: "a/b.tar.gz", is_folder: false }, 2) == "b.tar (2).gz"
  expect numbered_name(Entry { path: "a/.env", is_folder: false }, 3) == ".env (3)"
  expect numbered_name(Entry { path: "v1.2", is_folder: true }, 2) == "v1.2 (2)"
  expect numbered_name(Entry { path: "{"é".repeat(125)}.pdf", is_folder: false }, 2)
    == "{"é".repeat(123)} (2).pdf"
}
