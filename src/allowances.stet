// What the claims mean by a load, and by a file that fits alone. This follows NOTES.md, and calls
// none of the code that works these out, so a slip there can't change it too.
import ./drives { Drive }
import ./tree { Tree }

pub spec fn in_blocks(size: Int, drive: Drive) -> Int {
  claim result >= size

  (size + drive.block - 1) / drive.block * drive.block
}

spec fn name_room(name_size: Int) -> Int { 256 + 4 * name_size }

// The room that `size` bytes of an entry take on a drive. The root stands for the index, and for
// the two folders that hold it and the tree.
pub spec fn room(tree: Tree, id: Int, size: Int, drive: Drive, index_room: Int) -> Int {
  entry = tree.entries.get(id) else return 0
  if id == 0 {
    in_blocks(index_room, drive)
      + name_room("index".size)
      + 2 * drive.block
      + name_room("spread".size)
      + name_room("drive".size)
  } else if entry.kind is :folder {
    drive.block + name_room(entry.name.size)
  } else {
    in_blocks(size, drive) + name_room(entry.name.size)
  }
}

// The room that a whole entry takes with the folders above it and the index.
pub spec fn room_alone(tree: Tree, id: Int, drive: Drive, index_room: Int) -> Int {
  decreases id

  entry = tree.entries.get(id) else return 0
  above = if id == 0 { 0 } else { room_alone(tree, entry.parent, drive, index_room) }
  above + room(tree, id, size_of(tree, id), drive, index_room)
}

pub spec fn size_of(tree: Tree, id: Int) -> Int {
  if tree.entries.get(id) is some(entry) and entry.kind is :file(size) { size } else { 0 }
}

pub spec fn is_too_large(tree: Tree, file: Int, drive: Drive, index_room: Int) -> Bool {
  size_of(tree, file) > drive.max_file or room_alone(tree, file, drive, index_room) > drive.capacity
}
