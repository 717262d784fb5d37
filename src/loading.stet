// The planner's working state: what has been put on each drive so far, and the room that's left.
// It has only the new drives, which it numbers from 0.
import ./carryovers { Carryover, Gap }
import ./drives { Drive, DriveId }
import ./plans { Assignment, Piece }
import ./tree { EntryId, Tree }

pub type Loading {
  pub readonly assignment: Assignment,
  pub readonly free: List<Int>,
  carryover: Frozen<Carryover>,
}

pub fn Loading.new(
  tree: Tree,
  drives: [Drive],
  index_room: Size,
  carryover: Carryover = Carryover {},
) -> Loading {
  pieces = List.filled(tree.entries.size, List<Piece>())
  Loading {
    assignment: Assignment { tree, drives, index_room, pieces },
    free: drives.map(drive => Int(drive.capacity)),
    carryover: Frozen.of(carryover),
  }
}

// Returns the ranges of a file that are to be placed.
pub fn Loading.gaps(self, file: EntryId) -> List<Gap> { @carryover.gaps(@assignment.tree, file) }

fn Loading.cost(self, id: EntryId, size: Size, drive: DriveId) -> Int {
  plans.cost(@assignment.tree, id, size, @assignment.drives[drive], @assignment.index_room)
}

// Returns the folders above an entry that aren't on the drive yet.
fn Loading.missing_folders(self, id: EntryId, drive: DriveId) -> List<EntryId> {
  var missing = List<EntryId>(), at = id
  while at != tree.root {
    at = @assignment.tree.entries[at].parent
    if @assignment.is_on(at, drive) { break }
    missing.push(at)
  }

  missing
}

// Returns the room that a drive has for an entry, once the folders above it are paid for.
pub fn Loading.room_for(self, id: EntryId, drive: DriveId) -> Int {
  @free[drive] - @missing_folders(id, drive).sum(folder => @cost(folder, 0, drive))
}

// Puts a piece on its drive, along with the folders above it.
pub fn Loading.put(edit self, id: EntryId, piece: Piece) {
  for folder in @missing_folders(id, piece.drive) { @charge(folder, Piece { drive: piece.drive }) }
  @charge(id, piece)
}

fn Loading.charge(edit self, id: EntryId, piece: Piece) {
  @free[piece.drive] -= @cost(id, piece.size, piece.drive)
  @assignment.pieces[id].push(piece)
}

// Puts all of a file's gaps on one drive, in as few pieces as its format allows. Returns what
// `take_back` needs to undo that.
pub fn Loading.put_whole(edit self, file: EntryId, drive: DriveId) -> List<EntryId> {
  size = @assignment.drives[drive].full_piece()
  var added = @missing_folders(file, drive)
  for gap in @gaps(file) {
    (full_pieces, rest) = @assignment.drives[drive].divide(gap.size)
    for number in 0..full_pieces {
      @put(file, Piece { drive, offset: gap.offset + number * size, size })
    }

    @put(file, Piece { drive, offset: gap.offset + full_pieces * size, size: rest })
    added.grow_by(full_pieces + 1, file)
  }

  added
}

// Undoes the latest calls of `put_whole`.
pub fn Loading.take_back(edit self, added: [EntryId]) {
  for id in added {
    piece = @assignment.pieces[id].pop() else panic("the entry wasn't placed")
    @free[piece.drive] += @cost(id, piece.size, piece.drive)
  }
}

// Returns the room that these entries take on each drive.
pub fn Loading.room_held(self, entries: [EntryId]) -> List<Int> {
  var held = List.filled(@free.size, 0)
  for id in entries {
    for piece in @assignment.pieces[id] { held[piece.drive] += @cost(id, piece.size, piece.drive) }
  }

  held
}

// Takes a branch off every drive, along with any folder above it that's left empty there. The
// branch's entries begin with its top.
pub fn Loading.remove(edit self, branch: [EntryId], children: [List<EntryId>]) {
  for drive, held in @room_held(branch) { @free[drive] += held }
  vacated = @assignment.pieces[branch[0]].map(piece => piece.drive)
  for id in branch { @assignment.pieces[id].clear() }

  above = @assignment.tree.up_to_root(branch[0])[1..]
  for drive in vacated {
    for folder in above {
      if children[folder].any(child => @assignment.is_on(child, drive)) { break }
      @assignment.pieces[folder].retain(piece => piece.drive != drive)
      @free[drive] += @cost(folder, 0, drive)
    }
  }
}

// Returns the drives with room for an entry, best first. `need` gives the room that it would take
// on a drive, or none if the drive can't store it. The drive that has the most of the entry's path
// is best, and then the tightest fit, which leaves the large spaces for others.
pub fn Loading.drives_for(self, id: EntryId, need: fn(Drive) -> Int?) -> List<DriveId> {
  var ranked = List<(Int, Int, DriveId)>()
  for drive_id, drive in @assignment.drives {
    needed = need(drive) else continue
    if needed > @free[drive_id] { continue }

    left = @room_for(id, drive_id) - needed
    distance = if @assignment.is_on(id, drive_id) {
      -1
    } else {
      @missing_folders(id, drive_id).size
    }

    if left >= 0 { ranked.push((distance, left, drive_id)) }
  }

  ranked.sorted().map(rank => rank.2)
}

// Returns the drives with room for this many bytes of a file as one piece, best first.
pub fn Loading.drives_for_piece(self, file: EntryId, size: Size) -> List<DriveId> {
  name = @assignment.tree.entries[file].name
  @drives_for(file, drive => if size <= drive.max_file {
    drive.file_cost(name, size)
  } else {
    none
  })
}

// Returns the most whole blocks of a file that one piece could hold, in bytes.
pub fn Loading.largest_piece(self, file: EntryId, drive: DriveId) -> Size {
  Drive { block, max_file, .. } = @assignment.drives[drive]
  room = min(@room_for(file, drive) - @cost(file, 0, drive), max_file)
  if room > 0 { room - room % block } else { 0 }
}
