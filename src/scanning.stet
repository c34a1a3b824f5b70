// Reads the branches from the disk. It lists names, and never opens a file or follows a link.
import io
import ./branches { Branch }
import ./lines { quote }
import ./trees { Entry }

pub fn entries_in(branch: io.Folder) -> List<Entry> {
  branch
    .walk("", _ => true)
    .map(entry => Entry { path: entry.name, is_folder: entry.stat.kind is :folder })
}

// Each folder in `root` is a branch, unless its name starts with a dot.
pub fn read_branches(root: Path) -> List<Branch> {
  chain = io.Folder.open_to_read(root)
  var found = List<Branch>()
  for entry in chain.list() {
    if trees.has_dot_name(entry.name) { continue }
    if entry.stat.kind is :link {
      io.print_error("mender: skipped {quote(entry.name)}, which is a link")
    }

    if entry.stat.kind is not :folder { continue }
    folder = chain.subfolder(entry.name)
    _lock = folder.lock(shared: true)  // This waits for any plan that's being carried out.
    found.push(Branch(entry.name, entries_in(folder)))
  }

  found
}
