// Reads the tree that is to be shipped.
import error
import file_details
import io
import unix { Metadata }
import ./tree { Entry, EntryId, Kind, Tree }

// Lists everything below a folder, without following links. Anything that can't be read fails the
// scan, since a set that quietly lacks a file is worse than none.
pub fn scan(top: io.Folder) -> Tree {
  var entries: List<Entry> = [entry_of(tree.root, "", :folder, file_details.metadata_of(top))]
  var waiting = Deque<(EntryId, Text)>()
  waiting.push_back((tree.root, ""))
  while waiting.pop_front() is some((parent, folder)) {
    for name in top.list_names(folder).sorted() {
      path = if folder.is_empty() { name } else { "{folder}/{name}" }
      metadata = file_details.metadata_in(top, path) else fail top.error(path, :missing)
      kind = kind_of(top, path, metadata) else continue
      if kind is :folder { waiting.push_back((entries.size, path)) }
      entries.push(entry_of(parent, name, kind, metadata))
    }
  }

  Tree.of(entries) else fail error.other("the tree has over 64 PiB, or a folder lists a name twice")
}

// Returns none, with a warning, for what has no contents to ship.
fn kind_of(top: io.Folder, path: Str, metadata: Metadata) -> Kind? {
  match metadata.kind {
    :folder => :folder
    :file => :file(Size.of(metadata.size) else fail top.error(path, :too_large))
    :link => :link(file_details.link_target_in(top, path))
    :pipe | :socket | :char_device | :block_device => {
      Log.line("spread: left out {top.name_of(path)}, which is a pipe, a socket or a device")
      none
    }
    :unknown => fail top.error(path, :unsupported)
  }
}

fn entry_of(parent: EntryId, name: Str, take kind: Kind, metadata: Metadata) -> Entry {
  Entry { parent, name, kind, mode: metadata.mode & 0o777, modified: metadata.modified }
}

// Returns whether something that exists is the folder or is below it. `io.is_within` would need
// the limits to let the program edit the source.
pub fn contains(folder: Path, path: Path) -> Bool {
  io.stat(path) is not none
    and "{io.real_path(path)}/".starts_with("{io.real_path(folder).trim_suffix("/")}/")
}
