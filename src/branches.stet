// One branch's folders, with their names read.
import ./contents { Contents, FeatureCounts }
import ./dates { Dating, Period }
import ./held_dates { HeldDates }
import ./names { Label, Neighbors, Surroundings }
import ./path_marks { PathMarks }
import ./trees { Entry }
import ./words { words_of }

// A position in a branch's `folders`.
pub type FolderId = Size

// A position in the list of all the branches.
pub type BranchId = Size

// One folder of one branch.
pub data BranchFolder { branch: BranchId, id: FolderId }

pub data Folder {
  path: Text,
  parent: FolderId?,  // none at the top of the branch
  label: Label,
  marks: PathMarks,
  has_files: Bool,     // directly in it, hidden ones aside
  contents: Contents,  // left empty for a year or a month, whose name is all that matters
}

pub type Branch {
  pub readonly name: Text,
  pub readonly entries: List<Entry>,   // sorted by path
  pub readonly folders: List<Folder>,  // those that aren't hidden, each after its parent
}

// `entries` lists everything in the branch, in any order.
pub fn Branch.new(name: Str, take entries: List<Entry>) -> Branch {
  entries.sort_by(entry => entry.path[..])
  var listing = Listing { branch_words: words_of(name) }
  for entry in entries {
    if not entry.counts_for_layout() { continue }
    if entry.is_folder { listing.folder_paths.push(entry.path) }
    edit lists = if entry.is_folder { listing.subfolders } else { listing.files }
    lists.get_or_insert(trees.parent_of(entry.path), []).push(trees.name_of(entry.path))
  }

  var folders = List<Folder>()
  _ = add_subfolders(edit folders, listing, read_labels(listing), none)
  Branch { name, entries, folders }
}

// What's in a branch, apart from what's hidden.
data Listing {
  branch_words: List<Text>,
  folder_paths: List<Str> = [],
  subfolders: Map<Text, List<Text>> = Map(),  // their names, by the path of the folder they're in
  files: Map<Text, List<Text>> = Map(),       // the same
}

// Returns how each folder's name is read, by its path.
fn read_labels(listing: Listing) -> Map<Text, Label> {
  // Only a reading shows that "Mar 25" has a year. That year can rule out the date of a folder
  // above it, and so change who is whose neighbor. Clues are only ever added, and a name has just
  // one short year to give, so this ends. Without short years, it takes one round.
  var held = HeldDates(listing.folder_paths)
  loop {
    var labels = Map<Text, Label>()
    read_below(edit labels, listing, held, [("", Period {})])
    if not held.add_short_years(labels) { return labels }
  }
}

// Reads the names of all the folders below `parents`, which are the paths and periods of one folder
// for each date, such as "2023/Rotas" and "2024/Rotas". The names in those are judged together.
fn read_below(
  edit labels: Map<Text, Label>,
  listing: Listing,
  held: HeldDates,
  parents: [(Text, Period)],
  is_month_unsure: Bool = false,
) {
  var all_names = List<Str>()
  for (parent, _) in parents {
    inside = listing.subfolders.get(parent) else continue
    for name in inside { all_names.push(name) }
  }

  if all_names.is_empty() { return }

  neighbors = Neighbors(all_names, parents[0].1.year is not none)
  var counterparts = Map<(Text, Dating), List<(Text, Period)>>()
  for (parent, above) in parents {
    around = Surroundings { neighbors, above, is_month_unsure }
    inside = listing.subfolders.get(parent) else continue
    for name in inside {
      path = trees.join(parent, name)
      var label = names.read_label(name, around)
      if held.rule_out(path, label, above) { label = names.undated_label(name, around) }
      counterparts.get_or_insert((label.key, label.period.dating()), []).push((path, label.period))
      labels[path] = label
    }
  }

  for _, group in counterparts {
    may_be_month = labels[group[0].0].may_be_month()
    read_below(edit labels, listing, held, group, is_month_unsure or may_be_month)
  }
}

// Adds all the folders below `parent`, and counts what it holds.
fn add_subfolders(
  edit folders: List<Folder>,
  listing: Listing,
  labels: Map<Text, Label>,
  parent: FolderId?,
) -> FeatureCounts {
  path: Text = if parent is some(id) { folders[id].path } else { "" }
  marks = if parent is some(id) { folders[id].marks } else { PathMarks {} }
  var counts = FeatureCounts()
  if listing.files.get(path) is some(files) {
    for file in files {
      counts.add_file(contents.features_of(file, listing.branch_words))
    }
  }

  siblings = listing.subfolders.get(path) else return counts
  for name in siblings {
    own_path = trees.join(path, name)
    label = labels[own_path]
    id = folders.size
    folders.push(Folder {
      path: own_path,
      parent,
      marks: marks.below(label),
      label,
      has_files: listing.files.has(own_path),
      contents: Contents(),
    })

    below = add_subfolders(edit folders, listing, labels, id)
    counts.add_subfolder(label.key, below)
    if not label.key.is_empty() { folders[id].contents = below.contents() }
  }

  counts
}
