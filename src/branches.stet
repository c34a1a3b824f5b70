// One branch's folders, with their names read.
import ./names { Label, Period, Surroundings }
import ./trees { Entry }

// A position in a branch's `folders`.
pub type FolderId = Size

pub data Folder {
  path: Text,
  parent: FolderId?,  // none at the top of the branch
  label: Label,
}

pub type Branch {
  pub readonly name: Text,
  pub readonly entries: List<Entry>,
  pub readonly folders: List<Folder>,  // those that aren't hidden, each after its parent
}

// `entries` lists everything in the branch, in any order.
pub fn Branch.new(name: Str, take entries: List<Entry>) -> Branch {
  entries.sort_by(entry => entry.path[..])
  var subfolders = Map<Text, List<Text>>()
  for entry in entries {
    if entry.is_folder and not trees.is_hidden(entry.path) {
      subfolders.get_or_insert(trees.parent_of(entry.path), []).push(trees.name_of(entry.path))
    }
  }

  var folders = List<Folder>()
  add_subfolders(edit folders, subfolders, none)
  Branch { name, entries, folders }
}

fn add_subfolders(
  edit folders: List<Folder>,
  subfolders: Map<Text, List<Text>>,
  parent: FolderId?,
) {
  path: Text = if parent is some(id) { folders[id].path } else { "" }
  period = if parent is some(id) { folders[id].label.period } else { Period {} }
  siblings = subfolders.get(path) else return
  around = Surroundings(period, siblings.map(name => name[..]))
  for name in siblings {
    folders.push(Folder {
      path: trees.join(path, name),
      parent,
      label: names.read_label(name, around),
    })

    add_subfolders(edit folders, subfolders, folders.size - 1)
  }
}
