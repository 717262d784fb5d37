// The tree that is being shipped, as a flat list of entries.
import system { FileTime }

// An entry's position in its tree's list.
pub type EntryId = Size

pub const root: EntryId = 0

// The read, write and execute bits.
pub type Mode = Int where 0 <= it <= 0o777

pub type Kind = folder | file(size: Size) | link(target: List<u8>)

// The root is a folder with no name, and is its own parent.
pub data Entry { parent: EntryId, name: Text, kind: Kind, mode: Mode, modified: FileTime }

// Returns the number of bytes to ship, which is 0 for anything but a file.
pub fn Entry.size(self) -> Size {
  if @kind is :file(size) { size } else { 0 }
}

// The entries are sorted by parent and then by name, so no two have the same path.
pub type Tree { pub readonly entries: List<Entry>, pub readonly total_size: Size }
  claim @entries.size > 0 and @entries[0].kind is :folder and @entries[0].parent == 0
  // Everything is in an earlier folder, and never below a file or a link.
  claim every id in 1..@entries.size {
    @entries[id].parent < id and @entries[@entries[id].parent].kind is :folder
  }
  // No name leads out of its folder.
  claim every id in 1..@entries.size {
    name = @entries[id].name
    name != "" and name != "." and name != ".." and not name.has('/')
  }

// Returns none unless the entries form a tree. They may come from a stranger's drive, so this is
// what keeps a name from leading out of the destination.
pub fn Tree.of(take entries: List<Entry>) -> Tree? {
  top = try entries.first()
  if top.kind is not :folder or top.parent != root or not top.name.is_empty() { return none }
  if not every id in 1..entries.size { is_in_place(entries, id) } { return none }

  var total_size: Size = 0
  for entry in entries { total_size = try Size.of(total_size + entry.size()) }

  Tree { entries, total_size }
}

fn is_in_place(entries: [Entry], id: EntryId) -> Bool {
  require 0 < id < entries.size

  entry = entries[id]
  previous = entries[id - 1]
  entry.parent < id
    and entries[entry.parent].kind is :folder
    and is_single_name(entry.name)
    and (previous.parent, previous.name[..]) < (entry.parent, entry.name[..])
}

fn is_single_name(name: Str) -> Bool {
  name is not "" | "." | ".."
    and not name.has('/')
    and not name.has(0)
    and system.encode_file_name(name) is not none
}

// Returns the names that are directly in the root, in order.
pub fn Tree.top_names(self) -> List<Text> {
  @entries[1..].filter(entry => entry.parent == root).map(entry => copy entry.name)
}

// Returns the entry and the folders above it, ending with the root.
pub fn Tree.up_to_root(self, id: EntryId) -> List<EntryId> {
  var steps: List<EntryId> = [id], at = id
  while at != root {
    at = @entries[at].parent
    steps.push(at)
  }

  steps
}

// Returns the entry's path below the root, such as a/b.txt. The root's is empty.
pub fn Tree.path(self, id: EntryId) -> Text {
  @up_to_root(id).reversed()[1..].map(step => @entries[step].name[..]).join("/")
}

// Returns, for each entry, the one that has the same path in the other tree, whatever its kind.
pub fn Tree.counterparts(self, other: Tree) -> List<EntryId?> {
  var by_place = Map<(EntryId, Text), EntryId>()
  for id, entry in other.entries { by_place[(entry.parent, entry.name)] = id }

  var found: List<EntryId?> = [root]
  for entry in @entries[1..] {
    found.push(
      if found[entry.parent] is some(parent) { by_place.get((parent, entry.name)) } else { none }
    )
  }

  found
}
