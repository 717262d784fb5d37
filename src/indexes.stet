// The index of a set: the tree, the plan and a checksum for each piece. The plan file is an index,
// and every drive gets a copy of it.
//
// It's stored as a line that names the format, the SHA-256 of the rest, and then a `Saved`. A plan
// that was made from an earlier one has another first line, and a `SavedNewer`.
import bytes { Bytes }
import codec
import error
import io
import sha256
import ./carryovers { Carryover }
import ./drives { Drive, DriveId }
import ./plans { Assignment, Fate, Piece, Plan }
import ./tree { Entry, EntryId, Tree }

pub type Checksum = [u8; 32]

// The beginning of an index's own checksum.
pub type SetId = u64

// Where a plan came from. A first plan has no ancestors.
pub data History {
  // The earlier sets, oldest first.
  ancestors: List<SetId> = [],
  // The number of drives in the first of them.
  first_drives: Size = 0,
  // For each piece on a kept drive, in the tree's order, its id in that drive's own index.
  origins: List<PieceId> = [],
}

// `checksums` has a list for each entry. A file's has a checksum for each of its pieces.
pub type Index {
  pub readonly plan: Plan,
  pub readonly checksums: List<List<Checksum>>,
  pub readonly history: History,
  pub readonly encoded: List<u8>,
  origins: Map<PieceId, PieceId>,
}
  // The index fits in the room that the loads allow for it.
  claim @encoded.size <= @plan.assignment.index_room

const first_line = "spread index 1\n"
const newer_first_line = "spread index 2\n"
const header_size = first_line.size + 32

// Only the files' pieces are saved, and the root's, which say what drives are in use. The other
// folders' follow from those.
data Saved {
  entries: List<Entry>,
  drives: List<Drive>,
  index_room: Size,
  pieces: List<List<Piece>>,
  checksums: List<List<Checksum>>,
}

Saved is Bytes { is_saved = true }

data SavedNewer { saved: Saved, fates: List<Fate>, history: History }

SavedNewer is Bytes { is_saved = true }

// Returns an index's first line, and what follows its checksum.
fn encode(take saved: Saved, fates: [Fate], history: History) -> (Text, List<u8>) {
  if history.ancestors.is_empty() {
    (first_line, bytes.encode(saved))
  } else {
    (newer_first_line, bytes.encode(SavedNewer { saved, fates, history }))
  }
}

fn decode_body(line: [u8], body: [u8]) -> SavedNewer? {
  if line == first_line.bytes {
    SavedNewer { saved: try bytes.try_decode<Saved>(body), fates: [], history: History {} }
  } else if line == newer_first_line.bytes {
    bytes.try_decode<SavedNewer>(body)
  } else {
    none
  }
}

// Returns an upper bound on the size of any index for this tree, which has to be known before the
// planning starts. `drives` are the new ones.
pub fn room_needed(tree: Tree, drives: [Drive], carryover: Carryover = Carryover {}) -> Size {
  all_drives = carryover.drives + drives
  no_pieces = Saved {
    entries: tree.entries,
    drives: all_drives,
    index_room: Size.largest(),
    pieces: tree.entries.map(_ => List<Piece>()),
    checksums: tree.entries.map(_ => List<Checksum>()),
  }

  // Each gap has a last piece. Any other new piece either fills its drive, or is as large as the
  // drive allows. Each drive also has a piece of the root.
  var kept_or_last = tree.entries.count(entry => entry.kind is :file(_))
  for file, kept in carryover.pieces {
    kept_or_last += kept.size + carryover.gaps(tree, file).size - 1
  }

  at_limit = drives.sum(drive => min(drive.capacity, tree.total_size) / max(drive.full_piece(), 1))
  widest = Piece { drive: all_drives.size, offset: tree.total_size, size: tree.total_size }
  header_size
    + encode(no_pieces, carryover.fates, carryover.history).1.size
    + (kept_or_last + all_drives.size + drives.size + at_limit) * room_of(widest)
}

// Returns how much an index grows when an entry gets this as its first piece.
fn room_of(piece: Piece) -> Int {
  without = Saved { entries: [], drives: [], index_room: 0, pieces: [[]], checksums: [[]] }
  with_piece = Saved { ..without, pieces: [[piece]], checksums: [[[255; 32]]] }
  bytes.encode(with_piece).size - bytes.encode(without).size
}

pub fn Index.new(
  take plan: Plan,
  take checksums: List<List<Checksum>>,
  take history: History = History {},
) -> Index {
  assignment = plan.assignment
  saved = Saved {
    entries: assignment.tree.entries,
    drives: assignment.drives,
    index_room: assignment.index_room,
    pieces: List.filled_by(assignment.pieces.size, id => {
      is_saved = id == tree.root or assignment.tree.entries[id].kind is :file(_)
      if is_saved { copy assignment.pieces[id] } else { [] }
    }),
    checksums,
  }

  (line, body) = encode(saved, assignment.fates, history)
  encoded = concat([line, sha256.sha256(body), body])
  if encoded.size > assignment.index_room { panic("the index outgrew the room that was set aside") }

  origins = pair_origins(assignment, history) else panic("each kept piece has an origin")
  Index { plan, checksums, history, encoded, origins }
}

// Returns none unless the history has one origin for each kept piece.
fn pair_origins(assignment: Assignment, history: History) -> Map<PieceId, PieceId>? {
  var origins = Map<PieceId, PieceId>()
  for file, entry in assignment.tree.entries {
    if entry.kind is not :file(_) { continue }
    for number, piece in assignment.pieces[file] {
      if assignment.is_new(piece.drive) { continue }
      origins[PieceId { file, number }] = try history.origins.get(origins.size)
    }
  }

  if origins.size == history.origins.size { origins } else { none }
}

// Returns none if the bytes are damaged, or don't describe a sound plan.
fn decode(take encoded: List<u8>) -> Index? {
  if encoded.size < header_size { return none }

  body = encoded[header_size..]
  if encoded[first_line.size..header_size] != sha256.sha256(body) { return none }

  SavedNewer { saved, fates, history } = try decode_body(encoded[..first_line.size], body)
  Saved { entries, drives, index_room, pieces, checksums } = take saved
  if encoded.size > index_room or pieces.size != entries.size or checksums.size != entries.size {
    return none
  }

  for id, entry in entries {
    if entry.kind is :file(_) and checksums[id].size != pieces[id].size { return none }
  }

  tree = try Tree.of(entries)
  with_folders = plans.add_folders(tree, pieces)
  plan = try Plan.of(Assignment { tree, drives, index_room, pieces: with_folders, fates })
  origins = try pair_origins(plan.assignment, history)
  Index { plan, checksums, history, encoded, origins }
}

pub fn read(file: io.File) -> Index {
  // This keeps a large file that was named by mistake from being read whole.
  line = file.read_exact(0, first_line.size)
  if line != first_line.bytes and line != newer_first_line.bytes {
    fail error.other("{file.name} isn't an index that this version can read")
  }

  decode(file.read_all())
    else fail error.other("the index {file.name} is damaged: any written drive has a copy")
}

fn Index.set_id(self) -> SetId { @encoded.be64(first_line.size) else panic("it has a header") }

// Returns the set's name, which differs for any two indexes.
pub fn Index.set_name(self) -> Text { name_of(@set_id()) }

// Returns the name of the set that this plan's line began with, which for a first plan is its own.
pub fn Index.first_set_name(self) -> Text { name_of(@history.ancestors.first() else @set_id()) }

fn name_of(set: SetId) -> Text { codec.hex(set.be_bytes()) }

pub fn is_set_name(text: Str) -> Bool { codec.from_hex(text)?.size == 8 }

// A plan's place in its line: the sets that it descends from, oldest first, and its own.
pub data Lineage { ancestors: List<SetId>, own: SetId }

fn Lineage.sets(self) -> List<SetId> { @ancestors + [@own] }

// Returns whether this plan was made from the other, however many came between.
pub fn Lineage.descends_from(self, other: Lineage) -> Bool { @ancestors.starts_with(other.sets()) }

pub fn Index.lineage(self) -> Lineage { Lineage { ancestors: @history.ancestors, own: @set_id() } }

pub fn Index.descends_from(self, other: Index) -> Bool {
  claim if result { @first_set_name() == other.first_set_name() }

  @lineage().descends_from(other.lineage())
}

// Returns the history of a plan that's made from this one.
pub fn Index.next_history(self, take origins: List<PieceId>) -> History {
  is_first = @history.ancestors.is_empty()
  History {
    ancestors: @lineage().sets(),
    first_drives: if is_first { @plan.assignment.drives.size } else { @history.first_drives },
    origins,
  }
}

// One piece of a file. A file that isn't cut has only piece 0.
pub data PieceId { file: EntryId, number: Size }

pub fn Index.piece(self, id: PieceId) -> Piece { @plan.assignment.pieces[id.file][id.number] }

pub fn Index.checksum(self, id: PieceId) -> Checksum { @checksums[id.file][id.number] }

pub fn Index.cut_files(self) -> List<EntryId> {
  ids = List.filled_by(@plan.assignment.pieces.size, id => EntryId(id))
  ids.filter(id => @plan.assignment.is_cut(id))
}

pub fn Index.pieces_of(self, file: EntryId) -> List<PieceId> {
  List.filled_by(@plan.assignment.pieces[file].size, number => PieceId { file, number })
}

// Returns the id that a piece has in its own drive's index.
pub fn Index.origin(self, id: PieceId) -> PieceId { @origins.get(id) else id }

// Returns the drives that are written with this index.
pub fn Index.drives_in_use(self) -> List<DriveId> {
  drives = @plan.assignment.pieces[tree.root].map(piece => piece.drive)
  drives.filter(drive => @plan.assignment.is_new(drive)).sorted()
}

pub spec fn Index.is_piece(self, id: PieceId) -> Bool {
  assignment = @plan.assignment
  id.file < assignment.pieces.size
    and assignment.tree.entries[id.file].kind is :file(_)
    and id.number < assignment.pieces[id.file].size
}

pub spec fn Index.is_piece_on(self, id: PieceId, drive: DriveId) -> Bool {
  @is_piece(id) and @plan.assignment.pieces[id.file][id.number].drive == drive
}

pub fn Index.pieces_on(self, drive: DriveId) -> List<PieceId> {
  claim every id: PieceId { result.has(id) == @is_piece_on(id, drive) }

  var found = List<PieceId>()
  for file, entry in @plan.assignment.tree.entries {
    if entry.kind is not :file(_) { continue }
    for number, piece in @plan.assignment.pieces[file] {
      invariant every id: PieceId {
        found.has(id)
          == (@is_piece_on(id, drive)
            and (id.file < file or (id.file == file and id.number < number)))
      }

      if piece.drive == drive { found.push(PieceId { file, number }) }
    }
  }

  found
}
