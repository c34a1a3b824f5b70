// What a set of moves means, and when it can't be carried out.
import ./trees { Entry }

// A path below a branch's own folder, which it can't leave.
pub type InnerPath = Text where is_inner(it)

fn is_inner(path: Str) -> Bool {
  path.split('/')
    .all(name => not name.is_empty() and name != "." and name != ".." and not name.has(0))
}

// Where each folder goes, by its path before any of the moves. So their order doesn't matter, and a
// reviewer can delete one without changing the others. A folder takes along all that's in it,
// except the folders that have moves of their own.
pub data Moves { targets: Map<InnerPath, InnerPath> = Map() }

// Returns the folder whose move takes `path` along, if there is one.
pub fn Moves.carrier_of(self, path: Str) -> Text? {
  var folder = path
  while not folder.is_empty() {
    if @targets.has(folder) { return folder }
    folder = trees.parent_of(folder)
  }

  none
}

pub fn Moves.destination_of(self, path: Str) -> Text {
  source = @carrier_of(path) else return path
  "{@targets[source]}{path[source.size..]}"
}

// Returns the path in the folder `carrier` that its move takes to `target`, if something can be
// left there without getting mixed up in any other move.
pub fn Moves.stopover(self, target: Str, carrier: Str) -> Text? {
  arrival = try @targets.get(carrier)
  if target == arrival or not trees.is_within(target, arrival) { return none }
  path = "{carrier}{target[arrival.size..]}"
  if @carrier_of(path) != carrier or @targets.any((source, _) => trees.is_within(source, path)) {
    return none
  }

  path
}

pub table Obstacle | description: Str {
  missing          | "there's no such folder"
  blocked          | "a file or a link is in the way"
  refilled         | "the plan would also put something in it"
}

// Returns the moves that can't be made in a branch with these entries. If there are none, then
// nothing ends up in a folder that moves, so a second run only does what the first one didn't.
pub fn Moves.obstacles(self, entries: [Entry]) -> Map<Text, Obstacle> {
  var found = Map<Text, Obstacle>()
  var folders = Set<Text>(), files = Set<Text>()  // as they'll be afterwards
  for entry in entries {
    destination = @destination_of(entry.path)
    if @carrier_of(destination) is some(source) { found[source] = :refilled }
    if not entry.is_folder and @targets.has(entry.path) { found[entry.path] = :missing }
    if entry.is_folder { folders.add(destination) } else { files.add(destination) }
  }

  for source, target in @targets {
    if found.has(source) { continue }

    // A folder that has gone counts as moved already, as long as its target is there.
    if not folders.has(target) { found[source] = :missing }
    var step = target[..]
    while not step.is_empty() {
      if files.has(step) { found[source] = :blocked }
      step = trees.parent_of(step)
    }
  }

  found
}

// What one move does, for its reviewer.
pub data Effect {
  files: Int = 0,  // all that are in the folder now, even in subfolders with moves of their own
  is_merge: Bool = false,
  clashes: Int = 0,  // the names that it brings which something else will have too
}

// Two folders of one name become one, unless they're hidden. Mixing two of those could break the
// program that keeps them.
pub fn can_merge(entry: Entry) -> Bool {
  entry.is_folder and not trees.has_dot_name(trees.name_of(entry.path))
}

pub fn Moves.effects(self, entries: [Entry]) -> Map<Text, Effect> {
  var arrivals = Map<Text, List<Bool>>()  // whether each can merge
  for entry in entries {
    arrivals.get_or_insert(@destination_of(entry.path), []).push(can_merge(entry))
  }

  var effects = Map<Text, Effect>()
  for entry in entries {
    source = @carrier_of(entry.path) else continue
    var holder: Text? = source
    while not entry.is_folder and holder is some(folder) {
      effects.get_or_insert(folder, Effect {}).files += 1
      holder = @carrier_of(trees.parent_of(folder))
    }

    edit effect = effects.get_or_insert(source, Effect {})
    together = arrivals[@destination_of(entry.path)]
    if together.size == 1 or trees.has_dot_name(trees.parent_of(entry.path)) { continue }
    if entry.path == source {
      effect.is_merge = true
    } else if together.has(false) {
      effect.clashes += 1
    }
  }

  effects
}
