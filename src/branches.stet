// One branch's folders, with their names read.
import time
import ./contents { Contents, Tally }
import ./date_hints { DateHint }
import ./dates { Dating, Period, Year }
import ./names { Label, Neighbors, Surroundings }
import ./short_years
import ./trees { Entry }
import ./words { words_of }

// A position in a branch's `folders`.
pub type FolderId = Size

pub data Folder {
  path: Text,
  parent: FolderId?,  // none at the top of the branch
  label: Label,
  date_hints: List<DateHint>,  // including those of the folders above it
  signs: Text,                 // the same
  has_files: Bool,             // directly in it, hidden ones aside
  contents: Contents,          // left empty for a year or a month, whose name is all that matters
}

pub type Branch {
  pub readonly name: Text,
  pub readonly entries: List<Entry>,   // sorted by path
  pub readonly folders: List<Folder>,  // those that aren't hidden, each after its parent
}

// `entries` lists everything in the branch, in any order.
pub fn Branch.new(name: Str, take entries: List<Entry>) -> Branch {
  entries.sort_by(entry => entry.path[..])
  var index = Index { branch_words: words_of(name) }
  for entry in entries {
    if entry.is_hidden() { continue }
    edit lists = if entry.is_folder { index.subfolders } else { index.files }
    lists.get_or_insert(trees.parent_of(entry.path), []).push(trees.name_of(entry.path))
    if entry.is_folder and dates.year_mentioned(trees.name_of(entry.path)) is some(year) {
      index.note_year(entry.path, year)
    }
  }

  // Only its neighbors tell that "Mar 25" has a year, which can change how a name above it is read.
  while index.needs_reading {
    index.needs_reading = false
    read_labels(edit index, [("", Period {})])
  }

  var folders = List<Folder>()
  _ = add_subfolders(edit folders, index, none)
  Branch { name, entries, folders }
}

// The names in each folder, and how its own name is read, by its path.
data Index {
  branch_words: List<Text>,
  subfolders: Map<Text, List<Text>> = Map(),
  files: Map<Text, List<Text>> = Map(),
  labels: Map<Text, Label> = Map(),
  years_below: Map<Text, Set<Year>> = Map(),  // in the names of its folders, at any depth
  needs_reading: Bool = true,                 // `labels` is older than `years_below`
}

// Tells the folders above `path` that its name has this year.
fn Index.note_year(edit self, path: Str, year: Year) {
  var above = trees.parent_of(path)
  while not above.is_empty() and @years_below.get(above)?.has(year) != true {
    @years_below.get_or_insert(above, Set()).add(year)
    @needs_reading = true
    above = trees.parent_of(above)
  }
}

// A name isn't a date if what's in the folder shows that its files aren't all from then.
fn Index.label_for(self, path: Str, name: Str, around: Surroundings) -> Label {
  label = names.read_label(name, around)
  if @holds_other_year(path, label) or @holds_other_month(path, label, around.above) {
    return names.undated_label(name, around)
  }

  label
}

// If "Restored 2025" holds "2023", then its year doesn't say when its files are from.
fn Index.holds_other_year(self, path: Str, label: Label) -> Bool {
  not label.key.is_empty()
    and label.period.year is some(own)
    and @years_below.get(path) is some(years)
    and years.any(year => year != own)
}

// Nor does the month in "Backup March 2025", if that holds "2025" or "Jan 25".
fn Index.holds_other_month(self, path: Str, label: Label, above: Period) -> Bool {
  month = label.period.month else return false
  if not label.key.is_empty() and label.tokens.any(token => token.role is :month) {
    return @holds(path, inner => whole_year_of(inner) is not none or names_other(inner, month))
  }

  // Any other month is only doubted if it holds its own year, with other months in that. Otherwise
  // "March 2025/2025/01" would become "2025/03/01".
  year = label.period.year else return false
  label.period != above and @holds(path, inner => {
    whole_year_of(inner) == year and @holds(inner, below => {
      names_other(below, month) or (dates.month_numbered(trees.name_of(below)) else month) != month
    })
  })
}

// Does the path of any folder in this one, at any depth, pass the test?
fn Index.holds(self, path: Str, passes: fn(Str) -> Bool) -> Bool {
  inside = @subfolders.get(path) else return false
  inside.any(name => {
    inner = trees.join(path, name)
    passes(inner) or @holds(inner, passes)
  })
}

// Returns the year of a folder whose name has one and no month, such as "2025" or "Payroll 2025".
fn whole_year_of(path: Str) -> Year? {
  name = trees.name_of(path)
  year = try dates.year_mentioned(name)
  if dates.months_mentioned(name).is_empty() { year } else { none }
}

fn names_other(path: Str, month: time.Month) -> Bool {
  dates.months_mentioned(trees.name_of(path)).any(each => each != month)
}

// Reads the names of all the folders below `parents`, which are the paths and periods of one folder
// for each date, such as "2023/Rotas" and "2024/Rotas". The names in those are judged together.
fn read_labels(edit index: Index, parents: [(Text, Period)], is_month_unsure: Bool = false) {
  var all_names = List<Text>()
  for (path, _) in parents {
    inside = index.subfolders.get(path) else continue
    all_names.extend(inside)
  }

  if all_names.is_empty() { return }

  neighbors = Neighbors(all_names.map(name => name[..]), parents[0].1.year is not none)
  var counterparts = Map<(Text, Dating), List<(Text, Period)>>()
  for (parent, period) in parents {
    around = Surroundings { neighbors, above: period, is_month_unsure }
    inside = index.subfolders.get(parent) else continue
    for name in inside {
      path = trees.join(parent, name)
      label = index.label_for(path, name, around)
      if short_years.found_in(label.tokens) is some(year) { index.note_year(path, year) }
      counterparts.get_or_insert((label.key, label.period.dating()), []).push((path, label.period))
      index.labels[path] = label
    }
  }

  for _, group in counterparts {
    may_be_month = index.labels[group[0].0].may_be_month()
    read_labels(edit index, group, is_month_unsure or may_be_month)
  }
}

// Adds all the folders below `parent`, and returns a tally of what it holds.
fn add_subfolders(edit folders: List<Folder>, index: Index, parent: FolderId?) -> Tally {
  path: Text = if parent is some(id) { folders[id].path } else { "" }
  hints: List<DateHint> = if parent is some(id) { folders[id].date_hints } else { [] }
  signs: Text = if parent is some(id) { folders[id].signs } else { "" }
  var tally = Tally()
  if index.files.get(path) is some(files) {
    for file in files {
      tally.add_file(contents.features_of(file, index.branch_words))
    }
  }

  siblings = index.subfolders.get(path) else return tally
  for name in siblings {
    own_path = trees.join(path, name)
    label = index.labels[own_path]
    id = folders.size
    folders.push(Folder {
      path: own_path,
      parent,
      date_hints: hints + date_hints.hints_in(label),
      signs: signs + label.signs,
      label,
      has_files: index.files.has(own_path),
      contents: Contents(),
    })

    below = add_subfolders(edit folders, index, id)
    tally.add_subfolder(label.key, below)
    if not label.key.is_empty() { folders[id].contents = below.contents() }
  }

  tally
}
