// The names that files have on a drive. A drive mirrors its part of the tree, so that a person can
// browse it, but FAT and exFAT refuse some names and ignore case. Those names, and the pieces of
// cut files, get stand-ins. Every stand-in has a ~ and its entry's number, and no name that's kept
// has a ~, so they never collide.
import unicode
import ./plans { Assignment }
import ./tree { EntryId, Tree }

pub type StoredNames { names: List<Text> }

pub fn StoredNames.new(tree: Tree) -> StoredNames {
  var taken = Set<(EntryId, Text)>(), names = List<Text>()
  for id, entry in tree.entries {
    key = (entry.parent, unicode.fold_simple(entry.name))
    is_kept = is_portable(entry.name) and not taken.has(key)
    names.push(if is_kept { entry.name } else { stand_in(entry.name, id) })
    taken.add(key)
  }

  StoredNames { names }
}

// Returns the path of a folder or a whole file, below the drive's copy of the root.
pub fn StoredNames.path(self, tree: Tree, id: EntryId) -> Text {
  tree.up_to_root(id).reversed()[1..].map(step => @names[step][..]).join("/")
}

// Returns the path of one piece of a cut file.
pub fn StoredNames.piece_path(self, tree: Tree, file: EntryId, number: Size) -> Text {
  entry = tree.entries[file]
  name = piece_name(tree, file, number)
  if entry.parent == 0 { name } else { "{@path(tree, entry.parent)}/{name}" }
}

fn piece_name(tree: Tree, file: EntryId, number: Size) -> Text {
  "{stand_in(tree.entries[file].name, file)}.part{number + 1}"
}

// Returns the name that each piece of each entry has on its drive.
pub fn of_pieces(assignment: Assignment) -> List<List<Text>> {
  stored = StoredNames(assignment.tree)
  List.filled_by(
    assignment.pieces.size,
    id => List.filled_by(assignment.pieces[id].size, number => {
      if assignment.is_cut(id) {
        piece_name(assignment.tree, id, number)
      } else {
        copy stored.names[id]
      }
    }),
  )
}

fn is_portable(name: Str) -> Bool {
  name.size <= 255
    and not name.ends_with(".")
    and not name.ends_with(" ")
    and name.chars.all(c => is_portable_char(c))
}

// Bytes that aren't UTF-8 appear as the characters from U+10FE00 on.
fn is_portable_char(c: Char) -> Bool {
  ' ' <= c and Int(c) < 0x10_fe00 and c is not '"' | '*' | ':' | '<' | '>' | '?' | '\\' | '|' | '~'
}

fn stand_in(name: Str, id: EntryId) -> Text {
  var stem = ""
  for c in name.first_bytes(200).chars {
    stem.push_char(if is_portable_char(c) { c } else { '_' })
  }

  "{stem}~{id}"
}
