// Helpers that make values for the other modules' tests.
import system { FileTime }
import ./tree { Entry, EntryId, Kind, Tree }

pub fn entry(parent: EntryId, name: Str, take kind: Kind) -> Entry {
  Entry { parent, name, kind, mode: 0o755, modified: FileTime.from_seconds(0) }
}

// Makes the tree that holds these files, each a path and a size.
pub fn tree_of(files: [(Text, Size)]) -> Tree {
  var entries: List<Entry> = [entry(tree.root, "", :folder)], prefixes: List<Text> = [""], at = 0
  while at < entries.size {
    prefix = copy prefixes[at]
    var children = Map<Text, Kind>()
    for (path, size) in files {
      (name, below) = (path.strip_prefix(prefix) else continue).cut('/')
      children[name] = if below is none { :file(size) } else { :folder }
    }

    for name in children.keys().sorted() {
      entries.push(entry(at, name, children[name]))
      prefixes.push("{prefix}{name}/")
    }

    at += 1
  }

  Tree.of(entries) else panic("the sample isn't a tree")
}

pub fn id_of(tree: Tree, path: Str) -> EntryId {
  for id in 0..tree.entries.size {
    if tree.path(id) == path { return id }
  }

  panic("the sample has no such path")
}
