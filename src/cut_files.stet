// Puts a cut file together from the pieces that have arrived. Each piece is removed once it's in
// the joined file, so this needs room for only one piece more than the file.
import io
import ./attributes
import ./indexes { Index, PieceId }
import ./ranges
import ./tree { EntryId }
import ./work_folders

// Gives a cut file its real name. Call it when every piece has arrived. If one has been damaged
// since then, this returns its number instead, and it counts as missing again.
pub fn assemble(folder: io.Folder, index: Index, file: EntryId) -> Size? {
  // What's named is the very file in which every piece has been read back and has matched.
  claim before io.Folder.rename_new(place, from, to, _, into) {
    place.name == folder.name
      and into is none
      and to == index.plan.assignment.tree.path(file)
      and ranges.has_every_piece(folder.name_of(from), index, file)
  }

  // It has nothing after those pieces, and would survive a power cut.
  claim before io.Folder.rename_new(_, from, _, _, _) {
    is_synced_at_size(folder.name_of(from), index.plan.assignment.tree.entries[file].size())
  }

  // Bytes that have matched stay as they are, since a file is only added to, or cut off after them.
  claim before io.Folder.rename_new(_, _, _, _, _) {
    keeps_summed_bytes(index.plan.assignment.tree.entries[file].size())
  }

  claim never uses files except [
    files.read,
    io.File.add,
    io.File.resize,
    io.File.sync,
    io.File.close,
    attributes.stamp,
    io.Folder.open_to_write,
    io.Folder.remove,
    io.Folder.rename_new,
  ]

  joined_path = work_folders.joined_path(index, file)
  joined = folder.open_to_write(joined_path, mode: 0o600)
  pieces = index.plan.assignment.pieces[file]
  for number, piece in pieces {
    invariant every ranges.checksum(_, offset, size) returned _ {
      every later in number..pieces.size { offset + size <= pieces[later].offset }
    }

    invariant number == 0 or (file < index.checksums.size and number <= index.checksums[file].size)

    piece_path = work_folders.piece_path(index, PieceId { file, number })
    if folder.exists(piece_path) {
      append(joined, piece.offset, folder.open(piece_path), piece.size)
    }

    is_intact = ranges.checksum(joined, piece.offset, piece.size) == index.checksums[file][number]
    if not is_intact { joined.resize(piece.offset) }
    joined.sync()
    folder.remove(piece_path)
    if not is_intact { return number }
  }

  // If an earlier run stopped here, the file may have been added to since.
  joined.resize(index.plan.assignment.tree.entries[file].size())
  attributes.stamp(joined, index, file)
  joined.sync()
  joined.close()
  folder.rename_new(joined_path, index.plan.assignment.tree.path(file))
  none
}

spec fn is_synced_at_size(name: Str, size: Int) -> Bool {
  (last io.File.resize(resized, end) returned _ and resized.name == name and end == size)
    and (after io.File.resize returned _ { is_synced(name) })
    and (after io.File.add returned _ { io.File.resize returned _ })
}

spec fn is_synced(name: Str) -> Bool {
  any io.File.sync(synced) returned _ { synced.name == name }
}

spec fn keeps_summed_bytes(file_size: Int) -> Bool {
  after ranges.checksum(_, offset, size) returned _ {
    every io.File.resize(_, end) returned _ { end >= offset + size or end == file_size }
  }
}

// Whatever an earlier run left past `offset` is dropped first, since it may not be on the disk.
fn append(joined: io.File, offset: Size, piece: io.File, size: Size) {
  joined.resize(offset)
  piece.read_with(0, size, chunk => joined.add(chunk))
}

// Turns a file that's partly joined back into waiting pieces, since a newer plan may keep only some
// of them. Going backward needs room for only one piece more.
pub fn take_apart(folder: io.Folder, index: Index, file: EntryId) {
  joined_path = work_folders.joined_path(index, file)
  if not folder.exists(joined_path) { return }

  joined = folder.open_to_write(joined_path)
  for number, piece in reverse index.plan.assignment.pieces[file] {
    if joined.size() < piece.offset + piece.size { continue }

    piece_path = work_folders.piece_path(index, PieceId { file, number })
    if not folder.exists(piece_path) {
      folder.save_with(
        piece_path,
        mode: 0o600,
        add => joined.read_with(piece.offset, piece.size, add),
      )
    }

    joined.resize(piece.offset)
  }

  folder.remove(joined_path)
}
