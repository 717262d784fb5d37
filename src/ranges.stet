// Reads ranges of open files a chunk at a time.
import io
import sha256
import ./indexes { Checksum, Index }
import ./tree { EntryId }

// Passes the range's bytes to `add`, and returns their checksum, or none if the file ends too soon.
pub fn read(file: io.File, offset: Size, size: Size, add: fn([u8]) fails io.Error) -> Checksum? {
  var hash = sha256.Sha256.new(), passed = 0
  file.read_with(offset, size, chunk => {
    hash.add(chunk)
    add(chunk)
    passed += chunk.size
  })

  if passed == size { hash.digest() } else { none }
}

pub fn checksum(file: io.File, offset: Size, size: Size) -> Checksum? {
  read(file, offset, size, _ => {})
}

pub fn has_checksums(file: io.File, index: Index, id: EntryId) -> Bool {
  claim if succeeds and result { has_every_piece(file.name, index, id) }

  for number, piece in index.plan.assignment.pieces[id] {
    if checksum(file, piece.offset, piece.size) != index.checksums[id][number] { return false }
  }

  true
}

// Each piece's range has been read from the file with this name, and has matched its checksum.
pub spec fn has_every_piece(name: Str, index: Index, file: EntryId) -> Bool {
  every number, piece in index.plan.assignment.pieces[file] {
    any checksum(summed, offset, size) returned sum {
      summed.name == name
        and offset == piece.offset
        and size == piece.size
        and sum == index.checksums[file][number]
    }
  }
}
