// The index of a set: the tree, the plan and a checksum for each piece. The plan file is an index,
// and every drive gets a copy of it.
//
// It's stored as a line that names the format, the SHA-256 of the rest, and then a `Saved`.
import bytes { Bytes }
import codec
import error
import io
import sha256
import ./drives { Drive, DriveId }
import ./plans { Assignment, Piece, Plan }
import ./tree { Entry, EntryId, Tree }

pub type Checksum = [u8; 32]

// `checksums` has a list for each entry. A file's has a checksum for each of its pieces.
pub type Index {
  pub readonly plan: Plan,
  pub readonly checksums: List<List<Checksum>>,
  pub readonly encoded: List<u8>,
}
  // The index fits in the room that the loads allow for it.
  claim @encoded.size <= @plan.assignment.index_room

const first_line = "spread index 1\n"
const header_size = first_line.size + 32

// Only the files' pieces are saved, and the root's, which say what drives are in use. The other
// folders' follow from those.
data Saved {
  entries: List<Entry>,
  drives: List<Drive>,
  index_room: Size,
  pieces: List<List<Piece>>,
  checksums: List<List<Checksum>>,
}

Saved is Bytes { is_saved = true }

// Returns an upper bound on the size of any index for this tree, which has to be known before the
// planning starts.
pub fn room_needed(tree: Tree, drives: [Drive]) -> Size {
  no_pieces = Saved {
    entries: tree.entries,
    drives,
    index_room: Size.largest(),
    pieces: tree.entries.map(_ => List<Piece>()),
    checksums: tree.entries.map(_ => List<Checksum>()),
  }

  // Each file has a last piece. Any other piece either fills its drive, or is as large as the drive
  // allows. Each drive also has a piece of the root.
  files = tree.entries.count(entry => entry.kind is :file(_))
  at_limit = drives.sum(drive => min(drive.capacity, tree.total_size) / max(drive.full_piece(), 1))
  widest = Piece { drive: drives.size, offset: tree.total_size, size: tree.total_size }
  header_size
    + bytes.encode(no_pieces).size
    + (files + 2 * drives.size + at_limit) * room_of(widest)
}

// Returns how much an index grows when an entry gets this as its first piece.
fn room_of(piece: Piece) -> Int {
  without = Saved { entries: [], drives: [], index_room: 0, pieces: [[]], checksums: [[]] }
  with_piece = Saved { ..without, pieces: [[piece]], checksums: [[[255; 32]]] }
  bytes.encode(with_piece).size - bytes.encode(without).size
}

pub fn Index.new(take plan: Plan, take checksums: List<List<Checksum>>) -> Index {
  assignment = plan.assignment
  body = bytes.encode(Saved {
    entries: assignment.tree.entries,
    drives: assignment.drives,
    index_room: assignment.index_room,
    pieces: List.filled_by(assignment.pieces.size, id => {
      is_saved = id == tree.root or assignment.tree.entries[id].kind is :file(_)
      if is_saved { copy assignment.pieces[id] } else { [] }
    }),
    checksums,
  })

  encoded = concat([first_line, sha256.sha256(body), body])
  if encoded.size > assignment.index_room { panic("the index outgrew the room that was set aside") }

  Index { plan, checksums, encoded }
}

// Returns none if the bytes are damaged, or don't describe a sound plan.
fn decode(take encoded: List<u8>) -> Index? {
  if encoded.size < header_size or not encoded.starts_with(first_line) { return none }

  body = encoded[header_size..]
  if encoded[first_line.size..header_size] != sha256.sha256(body) { return none }

  Saved { entries, drives, index_room, pieces, checksums } = try bytes.try_decode<Saved>(body)
  if encoded.size > index_room or pieces.size != entries.size or checksums.size != entries.size {
    return none
  }

  for id, entry in entries {
    if entry.kind is :file(_) and checksums[id].size != pieces[id].size { return none }
  }

  tree = try Tree.of(entries)
  with_folders = plans.add_folders(tree, pieces)
  plan = try Plan.of(Assignment { tree, drives, index_room, pieces: with_folders })
  Index { plan, checksums, encoded }
}

pub fn read(file: io.File) -> Index {
  // This keeps a large file that was named by mistake from being read whole.
  if file.read_exact(0, first_line.size) != first_line.bytes {
    fail error.other("{file.name} isn't an index that this version can read")
  }

  decode(file.read_all())
    else fail error.other("the index {file.name} is damaged: any written drive has a copy")
}

// Returns the set's name, which differs for any two indexes.
pub fn Index.set_name(self) -> Text { codec.hex(@encoded[first_line.size..][..8]) }

// One piece of a file. A file that isn't cut has only piece 0.
pub data PieceId { file: EntryId, number: Size }

pub fn Index.piece(self, id: PieceId) -> Piece { @plan.assignment.pieces[id.file][id.number] }

pub fn Index.checksum(self, id: PieceId) -> Checksum { @checksums[id.file][id.number] }

pub fn Index.drives_in_use(self) -> List<DriveId> {
  @plan.assignment.pieces[tree.root].map(piece => piece.drive).sorted()
}

pub spec fn Index.is_piece(self, id: PieceId) -> Bool {
  assignment = @plan.assignment
  id.file < assignment.pieces.size
    and assignment.tree.entries[id.file].kind is :file(_)
    and id.number < assignment.pieces[id.file].size
}

pub spec fn Index.is_piece_on(self, id: PieceId, drive: DriveId) -> Bool {
  @is_piece(id) and @plan.assignment.pieces[id.file][id.number].drive == drive
}

pub fn Index.pieces_on(self, drive: DriveId) -> List<PieceId> {
  claim every id: PieceId { result.has(id) == @is_piece_on(id, drive) }

  var found = List<PieceId>()
  for file, entry in @plan.assignment.tree.entries {
    if entry.kind is not :file(_) { continue }
    for number, piece in @plan.assignment.pieces[file] {
      invariant every id: PieceId {
        found.has(id)
          == (@is_piece_on(id, drive)
            and (id.file < file or (id.file == file and id.number < number)))
      }

      if piece.drive == drive { found.push(PieceId { file, number }) }
    }
  }

  found
}
