// Puts a cut file together from the pieces that have arrived. Each piece is removed once it's in
// the joined file, so this needs room for only one piece more than the file.
import io
import ./destinations
import ./indexes { Index, PieceId }
import ./ranges
import ./tree { EntryId }

// Gives a cut file its real name. Call it when every piece has arrived. If one has been damaged
// since then, this returns its number instead, and it counts as missing again.
pub fn assemble(folder: io.Folder, index: Index, file: EntryId) -> Size? {
  // The name is given only after every piece has been read back and has matched its checksum.
  claim before io.Folder.rename_new(_, _, _, _, _) {
    every number, piece in index.plan.assignment.pieces[file] {
      any ranges.checksum(_, offset, size) returned sum {
        offset == piece.offset and size == piece.size and sum == index.checksums[file][number]
      }
    }
  }

  joined_path = destinations.joined_path(index, file)
  joined = folder.open_to_write(joined_path, mode: 0o600)
  for number, piece in index.plan.assignment.pieces[file] {
    piece_path = destinations.piece_path(index, PieceId { file, number })
    if folder.exists(piece_path) {
      append(joined, piece.offset, folder.open(piece_path), piece.size)
    }

    is_intact = ranges.checksum(joined, piece.offset, piece.size) == index.checksums[file][number]
    if not is_intact { joined.resize(piece.offset) }
    joined.sync()
    folder.remove(piece_path)
    if not is_intact { return number }
  }

  destinations.stamp(joined, index, file)
  joined.close()
  folder.rename_new(joined_path, index.plan.assignment.tree.path(file))
  none
}

// Whatever an earlier run left past `offset` is dropped first, since it may not be on the disk.
fn append(joined: io.File, offset: Size, piece: io.File, size: Size) {
  joined.resize(offset)
  piece.read_with(0, size, chunk => joined.add(chunk))
}
