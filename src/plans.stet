// Which bytes go on which drive. A Plan can only be made by checking an assignment, so the planner
// needs no proof of its own, and an index from a drive is held to the same rules.
import ./allowances
import ./drives { Drive, DriveId }
import ./tree { Entry, EntryId, Tree }

part proofs/plans

// A range of a file's bytes, on one drive. A file that isn't cut has one piece. A folder has an
// empty piece on each drive where it appears, and a link has none, since the index holds all of it.
pub data Piece { drive: DriveId, offset: Size = 0, size: Size = 0 }

// What has become of a drive of an earlier plan.
pub type Fate = kept | retired

// `pieces` has a list for each of the tree's entries. `index_room` is the number of bytes that are
// set aside for the index on each new drive. The drives of earlier plans come first, and each of
// those has a fate.
pub data Assignment {
  tree: Tree,
  drives: List<Drive>,
  index_room: Size,
  pieces: List<List<Piece>>,
  fates: List<Fate> = [],
}

pub type Plan { pub readonly assignment: Assignment }
  claim @assignment.pieces.size == @assignment.tree.entries.size
  // Every byte of every file is assigned to exactly one drive.
  claim every id in 0..@assignment.pieces.size {
    covers_once(@assignment.pieces[id], allowances.size_of(@assignment.tree, id))
      and every piece in @assignment.pieces[id] { piece.drive < @assignment.drives.size }
  }
  claim every pieces in @assignment.pieces { is_in_order(pieces) }
  // No new drive's planned load exceeds its stated capacity. Nothing is added to the others.
  claim every id, drive in @assignment.drives {
    id < @assignment.fates.size or planned_load(@assignment, id) <= drive.capacity
  }
  // Nothing is on a retired drive, and some new drive carries the index.
  claim every pieces in @assignment.pieces {
    every piece in pieces { @assignment.fates.get(piece.drive) is not :retired }
  }
  claim any piece in @assignment.pieces[0] { piece.drive >= @assignment.fates.size }
  // Wherever a piece is, its folder is too, and so is counted in that load.
  claim every id, entry in @assignment.tree.entries {
    every piece in @assignment.pieces[id] { appears_on(@assignment, entry.parent, piece.drive) }
  }
  // No piece is over its drive's limit for one file.
  claim every pieces in @assignment.pieces {
    every piece in pieces { is_within_limit(@assignment, piece) }
  }
  // A file is cut only if it keeps a piece, or is too large for every new drive.
  claim every id, entry in @assignment.tree.entries {
    if entry.kind is :file(_) and @assignment.pieces[id].size > 1 {
      (any piece in @assignment.pieces[id] { piece.drive < @assignment.fates.size })
        or every number, drive in @assignment.drives {
          number < @assignment.fates.size
            or allowances.is_too_large(@assignment.tree, id, drive, @assignment.index_room)
        }
    }
  }

spec fn covers_once(pieces: [Piece], size: Int) -> Bool {
  every byte: Int {
    holders(pieces, byte) == if 0 <= byte < size { 1 } else { 0 }
  }
}

pub spec fn is_in_order(pieces: [Piece]) -> Bool {
  every later, piece in pieces {
    every earlier in 0..later {
      pieces[earlier].offset + pieces[earlier].size <= piece.offset
    }
  }
}

spec fn holders(pieces: [Piece], byte: Int) -> Int {
  pieces.count(piece => piece.offset <= byte < piece.offset + piece.size)
}

spec fn appears_on(assignment: Assignment, id: Int, drive: Int) -> Bool {
  0 <= id < assignment.pieces.size and any piece in assignment.pieces[id] { piece.drive == drive }
}

spec fn is_within_limit(assignment: Assignment, piece: Piece) -> Bool {
  assignment.drives.get(piece.drive) is some(drive) and piece.size <= drive.max_file
}

spec fn planned_load(assignment: Assignment, drive: Int) -> Int {
  range_list(0, assignment.pieces.size).sum(id => planned_room(assignment, id, drive))
}

spec fn planned_room(assignment: Assignment, id: Int, drive_id: Int) -> Int {
  pieces = assignment.pieces.get(id) else return 0
  drive = assignment.drives.get(drive_id) else return 0
  pieces.sum(piece => if piece.drive == drive_id {
    allowances.room(assignment.tree, id, piece.size, drive, assignment.index_room)
  } else {
    0
  })
}

// Whatever the allowances are, a new drive that has anything on it can hold its bytes and the
// index.
pub proof fn bytes_fit(plan: Plan, id: EntryId, drive: DriveId) {
  require appears_on(plan.assignment, id, drive) and drive >= plan.assignment.fates.size
  claim drive < plan.assignment.drives.size
    and plan.assignment.index_room + file_bytes(plan.assignment, drive)
      <= plan.assignment.drives[drive].capacity

  assignment = plan.assignment
  root_appears(plan, id, drive)
  room_covers_bytes(assignment, 0, drive)

  // The root's room covers the index, and each other entry's covers its own bytes.
  prove every other in 1..assignment.pieces.size {
    bytes_on(assignment, other, drive) <= planned_room(assignment, other, drive)
  } by {
    // The lemma is about one entry, so it's used for each.
    room_covers_bytes(assignment, other, drive)
  }

  rest = range_list(1, assignment.pieces.size)
  sum_le(
    rest,
    other => bytes_on(assignment, other, drive),
    other => planned_room(assignment, other, drive),
  )
}

spec fn file_bytes(assignment: Assignment, drive: Int) -> Int {
  range_list(1, assignment.pieces.size).sum(id => bytes_on(assignment, id, drive))
}

spec fn bytes_on(assignment: Assignment, id: Int, drive: Int) -> Int {
  pieces = assignment.pieces.get(id) else return 0
  if assignment.tree.entries.get(id)?.kind is not :file(_) { return 0 }
  pieces.sum(piece => if piece.drive == drive { piece.size } else { 0 })
}

// Puts each folder on every drive that has something below it.
pub fn add_folders(tree: Tree, take pieces: List<List<Piece>>) -> List<List<Piece>> {
  for id in reverse 1..pieces.size {
    parent = tree.entries[id].parent
    for drive in pieces[id].map(piece => piece.drive) {
      pieces[parent].push_unique(Piece { drive })
    }
  }

  pieces
}

// Returns none if the assignment breaks a rule.
pub fn Plan.of(take assignment: Assignment) -> Plan? {
  claim if result is some(plan) { identical(plan.assignment, old assignment) }

  count = assignment.tree.entries.size
  if assignment.pieces.size != count { return none }
  if not assignment.pieces[tree.root].any(piece => assignment.is_new(piece.drive)) { return none }
  if not every id in 0..count { assignment.is_whole(id) } { return none }
  if not every id in 0..count { assignment.is_storable(id) } { return none }
  if not every id in 0..count { not assignment.is_cut_needlessly(id) } { return none }
  if not every id in 0..assignment.drives.size { not assignment.is_overloaded(id) } { return none }

  Plan { assignment }
}

fn Assignment.is_whole(self, id: EntryId) -> Bool {
  is_tiling(@pieces[id], @tree.entries[id].size())
    and @pieces[id].all(piece => piece.drive < @drives.size and not @is_retired(piece.drive))
}

// Returns whether the pieces follow each other, from a file's first byte to its last.
fn is_tiling(pieces: [Piece], size: Size) -> Bool {
  claim if result { covers_once(pieces, size) and is_in_order(pieces) }

  var end: Size = 0
  for at, piece in pieces {
    invariant covers_once(pieces[..at], end) and is_in_order(pieces[..at])
    invariant every done in pieces[..at] { done.offset + done.size <= end }

    if piece.offset != end or piece.size > size - end { return false }
    end += piece.size
  }

  end == size
}

// A piece needs its folder on the same drive, which is how a load comes to include every folder
// above each file.
fn Assignment.is_storable(self, id: EntryId) -> Bool {
  claim if result {
    every piece in @pieces[id] {
      appears_on(self, @tree.entries[id].parent, piece.drive) and is_within_limit(self, piece)
    }
  }

  entry = @tree.entries[id]
  pieces = @pieces[id]
  has_right_count = match entry.kind {
    :file(_) => pieces.size == 1 or (pieces.size > 1 and pieces.all(piece => piece.size > 0))
    :folder => Set.of(pieces.map(piece => piece.drive)).size == pieces.size
    :link(_) => pieces.is_empty()
  }

  has_right_count
    and pieces.all(
      piece => piece.size <= @drives[piece.drive].max_file and @is_on(entry.parent, piece.drive)
    )
}

fn Assignment.is_cut_needlessly(self, id: EntryId) -> Bool {
  @is_cut(id) and @pieces[id].all(piece => @is_new(piece.drive)) and any number, drive in @drives {
    @is_new(number) and fits_alone(@tree, id, drive, @index_room)
  }
}

fn Assignment.is_overloaded(self, drive: DriveId) -> Bool {
  @is_new(drive) and @load(drive) > @drives[drive].capacity
}

// Returns whether a file would fit on the drive with only the index and the folders above it.
pub fn fits_alone(tree: Tree, file: EntryId, drive: Drive, index_room: Size) -> Bool {
  claim result == not allowances.is_too_large(tree, file, drive, index_room)

  size = tree.entries[file].size()
  var needed = cost(tree, file, size, drive, index_room), at = file
  while at != 0 {
    invariant allowances.room_alone(tree, file, drive, index_room)
      == needed
        + allowances.room_alone(tree, at, drive, index_room)
        - allowances.room(tree, at, allowances.size_of(tree, at), drive, index_room)

    at = tree.entries[at].parent
    needed += cost(tree, at, tree.entries[at].size(), drive, index_room)
  }

  size <= drive.max_file and needed <= drive.capacity
}

// Returns the room that a piece of this size takes. The root stands for the drive being in use.
pub fn cost(tree: Tree, id: EntryId, size: Size, drive: Drive, index_room: Size) -> Int {
  claim result == allowances.room(tree, id, size, drive, index_room)

  // Whatever the overheads, a file is never charged for less than its bytes in whole blocks.
  claim result > 0
  claim if id != 0 and tree.entries[id].kind is :file(_) {
    result >= (size + drive.block - 1) / drive.block * drive.block
  }

  entry = tree.entries[id]
  if id == 0 { return drive.base_cost(index_room) }

  if entry.kind is :folder {
    drive.folder_cost(entry.name)
  } else {
    drive.file_cost(entry.name, size)
  }
}

fn entry_load(assignment: Assignment, id: EntryId, drive: DriveId) -> Int {
  claim result == planned_room(assignment, id, drive)

  var load = 0
  for piece in assignment.pieces[id] {
    if piece.drive != drive { continue }
    load += cost(assignment.tree, id, piece.size, assignment.drives[drive], assignment.index_room)
  }

  load
}

// Returns the room that all of a drive's share takes, with the index.
pub fn Assignment.load(self, drive: DriveId) -> Int {
  claim result == planned_load(self, drive)

  var load = 0
  for id in 0..@pieces.size { load += entry_load(self, id, drive) }

  load
}

// Returns whether the drive is this plan's own, and not an earlier plan's.
pub fn Assignment.is_new(self, drive: DriveId) -> Bool { drive >= @fates.size }

pub fn Assignment.is_retired(self, drive: DriveId) -> Bool { @fates.get(drive) is :retired }

// Returns whether the drive is no earlier plan's, and this one puts nothing on it.
pub fn Assignment.is_unused(self, drive: DriveId) -> Bool {
  @is_new(drive) and not @is_on(tree.root, drive)
}

pub fn Assignment.is_on(self, id: EntryId, drive: DriveId) -> Bool {
  @pieces[id].any(piece => piece.drive == drive)
}

pub fn Assignment.is_cut(self, id: EntryId) -> Bool {
  @tree.entries[id].kind is :file(_) and @pieces[id].size > 1
}
