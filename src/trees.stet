// Paths inside one branch, such as "Finance/Invoices". The branch's own folder is "".

// Anything that isn't a folder counts as a file, including a link to a folder.
pub data Entry { path: Text, is_folder: Bool }

pub fn parent_of(path: Str) -> Str { path[..path.find_last('/') else 0] }

pub fn name_of(path: Str) -> Str { path.cut_last('/').1 else path }

pub fn join(folder: Str, name: Str) -> Text {
  if folder.is_empty() { name } else { "{folder}/{name}" }
}

// Is `path` this folder, or below it?
pub fn is_within(path: Str, folder: Str) -> Bool {
  rest = path.strip_prefix(folder) else return false
  folder.is_empty() or rest.is_empty() or rest.starts_with("/")
}

// Does a name in this path start with a dot? Such a folder belongs to a program, so it's no branch
// and is never merged.
pub fn has_dot_name(path: Str) -> Bool { path.starts_with(".") or path.contains("/.") }

// What's hidden is never learned from or matched. Windows hides two files that have no dot name.
pub fn Entry.counts_for_layout(self) -> Bool {
  is_windows_file = not @is_folder and name_of(@path).lower_ascii() is "desktop.ini" | "thumbs.db"
  not has_dot_name(@path) and not is_windows_file
}

test "a path comes apart and goes together again" {
  path = each("a", "a/b", "a/b/c.pdf")
  expect join(parent_of(path), name_of(path)) == path
  expect not name_of(path).has('/')
}

expect has_dot_name(".git/hooks") and has_dot_name("a/.DS_Store") and not has_dot_name("a.b/c.pdf")

test "only a file with just the name that Windows gives it is hidden" {
  expect not Entry {
    path: each("desktop.ini", "a/THUMBS.DB"),
    is_folder: false,
  }.counts_for_layout()

  expect Entry { path: each("my desktop.ini", "Thumbs.db/a"), is_folder: false }.counts_for_layout()
  expect Entry { path: "Thumbs.db", is_folder: true }.counts_for_layout()
}

expect is_within("a/b", "a")
  and is_within("a", "a")
  and is_within("a", "")
  and not is_within("ab", "a")
