// Chooses a drive for everything. It first searches for a packing that splits only the folders that
// are too large for every drive. A file that has to be cut stays with its folder if that fits on a
// drive. The other cut files come last, and fill what's left.
//
// Failing that, branches are placed largest first, whole if they fit and split into their children
// if they don't. That can leave a large file with nowhere to go, since it may not be cut. The
// planner then starts again, and seats the large files before the branches, more of them each time.
// That scatters their folders, so last of all it gathers those that some drive has room for.
//
// Each of those two stages ends with a packing that goes by block sizes, if all else has failed.
//
// A newer plan packs only what its kept drives lack. A file that keeps some of its pieces is cut
// already, so it counts as oversized.
import ./carryovers { Carryover, Gap }
import ./drives { Drive, DriveId }
import ./loading { Loading }
import ./plans { Piece, Plan }
import ./tree { EntryId, Tree }

// No room was found for this entry. For the root, that means for the index.
pub data NoRoom { entry: EntryId }

// `drives` are the new ones.
pub fn plan(
  tree: Tree,
  drives: [Drive],
  index_room: Size,
  carryover: Carryover = Carryover {},
) -> Plan {
  claim if succeeds {
    identical(result.assignment.tree, tree)
      and result.assignment.drives == carryover.drives + drives
      and result.assignment.fates == carryover.fates
      and result.assignment.index_room == index_room
  }

  var whole = List<EntryId>(), oversized = List<EntryId>()
  for id in files_by_size(tree) {
    if carryover.pieces.has(id) {
      if not carryover.gaps(tree, id).is_empty() { oversized.push(id) }
      continue
    }

    fits = drives.any(drive => plans.fits_alone(tree, id, drive, index_room))
    if fits { whole.push(id) } else { oversized.push(id) }
  }

  empty = Loading(tree, drives, index_room, carryover)
  pieces = with_kept(tree, arrange(empty, whole, oversized).assignment.pieces, carryover)
  assignment = plans.Assignment {
    tree,
    drives: carryover.drives + drives,
    index_room,
    pieces,
    fates: carryover.fates,
  }

  Plan.of(assignment) else panic("the planner broke a rule")
}

// Numbers the new drives on from the earlier ones, and adds the pieces that those keep.
fn with_kept(
  tree: Tree,
  take pieces: List<List<Piece>>,
  carryover: Carryover,
) -> List<List<Piece>> {
  for edit placed in pieces {
    for edit piece in placed { piece.drive += carryover.drives.size }
  }

  for file, kept in carryover.pieces {
    pieces[file].extend(kept)
    pieces[file].sort_by(piece => piece.offset)
  }

  plans.add_folders(tree, pieces)
}

// Both lists of files are in order of size, largest first.
fn arrange(empty: Loading, whole: [EntryId], oversized: [EntryId]) -> Loading {
  everything = Branches(empty, whole, oversized)
  keep_folders_whole(empty, everything, whole, oversized) catch NoRoom(_) {
    var loading = split_folders(empty, whole, oversized)
    gather(edit loading, everything)
    loading
  }
}

// Splits only the folders that are too large for every drive.
fn keep_folders_whole(
  empty: Loading,
  everything: Branches,
  whole: [EntryId],
  oversized: [EntryId],
) -> Loading {
  tops = Set.of(largest_that_fit(empty, everything))
  loose = oversized.filter(file => tops.has(file))
  if not loose.is_empty() {
    // It's best if the rest of a loose file's folder stays together too.
    rest = Branches(empty, whole, oversized.filter(file => not tops.has(file)))
    {
      return pack(empty, rest, largest_that_fit(empty, rest), loose)
    } catch NoRoom(_) {}
  }

  wanted = tops.difference(Set.of(loose)).keys()
  pack(empty, everything, wanted, loose) catch failure {
    pack_thriftily(empty, everything, wanted, loose) else fail failure
  }
}

// Lets every cut file leave its folder, and then the other files too.
fn split_folders(empty: Loading, whole: [EntryId], oversized: [EntryId]) -> Loading {
  uncut = Branches(empty, whole, [])
  if not oversized.is_empty() {
    {
      return pack(empty, uncut, largest_that_fit(empty, uncut), oversized)
    } catch NoRoom(_) {}
  }

  split_as_needed(empty, uncut, whole, oversized) catch failure {
    pack_thriftily(empty, uncut, whole, oversized) else fail failure
  }
}

// Puts each wanted branch on one drive, and the loose files in what's left.
fn pack(empty: Loading, branches: Branches, wanted: [EntryId], loose: [EntryId]) -> Loading {
  var loading = copy empty
  seat(edit loading, branches, wanted)
  place_last(edit loading, loose)
  loading
}

// Like `pack`, but chooses drives by their block size, since the tightest fit is often the drive
// where a branch wastes most. Returns none if there's no room.
fn pack_thriftily(
  empty: Loading,
  branches: Branches,
  wanted: [EntryId],
  loose: [EntryId],
) -> Loading? {
  drives = empty.assignment.drives
  finest = try drives.min_by(drive => drive.block)
  coarsest = try drives.max_by(drive => drive.block)

  // Branches that large blocks hardly swell go first, and take those. The others follow, and take
  // the small blocks, beginning with the one that swells most.
  var dense = List<EntryId>(), wasteful = List<(F64, EntryId)>()
  for branch in wanted {
    swelling = F64(branches.cost(branch, coarsest)) / F64(branches.cost(branch, finest))
    if swelling < slight_swelling { dense.push(branch) } else { wasteful.push((-swelling, branch)) }
  }

  var loading = copy empty
  for branch in dense {
    drive = try drives_for_branch(loading, branches, branch).min_by(id => -drives[id].block)
    put_branch(edit loading, branches, branch, drive)
  }

  for (_, branch) in wasteful.sorted_by(pair => pair.0) {
    drive = try drives_for_branch(loading, branches, branch).min_by(id => drives[id].block)
    put_branch(edit loading, branches, branch, drive)
  }

  place_last(edit loading, loose) catch NoRoom(_) { return none }
  loading
}

const slight_swelling = 1.1

fn put_branch(edit loading: Loading, branches: Branches, branch: EntryId, drive: DriveId) {
  for file in branches.files(branch) { _ = loading.put_whole(file, drive) }
}

// Returns the branches that fit on an empty drive and aren't inside one that does, largest first.
// A file counts even if it doesn't fit.
fn largest_that_fit(empty: Loading, branches: Branches) -> List<EntryId> {
  if branches.children[tree.root].is_empty() { return [] }

  var found = List<EntryId>(), waiting: List<EntryId> = [tree.root]
  while waiting.pop() is some(branch) {
    if branches.children[branch].is_empty()
        or not drives_for_branch(empty, branches, branch).is_empty() {
      found.push(branch)
    } else {
      waiting.extend(branches.children[branch])
    }
  }

  found.sorted_by(branch => (-branches.cost(branch, empty.assignment.drives[0]), branch))
}

fn split_as_needed(
  empty: Loading,
  branches: Branches,
  whole: [EntryId],
  oversized: [EntryId],
) -> Loading {
  var seated = 0
  loop {
    var loading = copy empty
    seat(edit loading, branches, whole[..seated])
    place_rest(edit loading, whole[seated..], oversized) catch failure {
      if seated == whole.size { fail failure }

      // Take in the file that was left out. Doubling keeps the attempts few.
      reach = (whole.find(failure.entry) else 0) + 1
      seated = min(max(reach, 2 * seated), whole.size)
      continue
    }

    return loading
  }
}

fn place_rest(edit loading: Loading, whole: [EntryId], oversized: [EntryId]) {
  branches = Branches(loading, whole, [])
  place_branches(edit loading, branches)
  place_last(edit loading, oversized)
}

fn place_last(edit loading: Loading, oversized: [EntryId]) {
  for file in oversized {
    for gap in loading.gaps(file) { place_in_pieces(edit loading, file, gap) }
  }

  if loading.assignment.pieces[tree.root].is_empty() { place_index(edit loading) }
}

// Moves split folders whole onto one drive, until no drive has room for any.
fn gather(edit loading: Loading, branches: Branches) {
  loop {
    var has_moved = false
    for branch in 0..branches.children.size {
      if branches.children[branch].is_empty() or loading.assignment.pieces[branch].size < 2 {
        continue
      }

      drive = drive_to_gather_on(loading, branches, branch) else continue
      loading.remove(branches.entries(branch), branches.children)
      put_branch(edit loading, branches, branch, drive)
      has_moved = true
    }

    if not has_moved { return }
  }
}

fn drive_to_gather_on(loading: Loading, branches: Branches, branch: EntryId) -> DriveId? {
  var held = List<Int>()
  for id, drive in loading.assignment.drives {
    need = branches.need(branch, drive, loading.assignment.index_room) else continue
    if need > drive.capacity { continue }
    if held.is_empty() { held = loading.room_held(branches.entries(branch)) }
    if need <= loading.room_for(branch, id) + held[id] { return id }
  }

  none
}

// Packing is NP-hard, so a search gives up once it has taken back this many files.
const max_backtracks = 500_000

// One branch's place in a search: the rank of the drive that it's on, and how to take it off again.
type Seat { rank: Size, files: Size, added: List<EntryId> }

// Puts each of these branches, which may be single files, whole on its best drive. It goes back on
// earlier choices when one has no room.
fn seat(edit loading: Loading, branches: Branches, wanted: [EntryId]) {
  var seats = List<Seat>(), rank: Size = 0, furthest = 0, backtracks = 0
  while wanted.get(seats.size) is some(branch) {
    furthest = max(furthest, seats.size)
    if drives_for_branch(loading, branches, branch).get(rank) is some(drive) {
      files = branches.files(branch)
      var added = List<EntryId>()
      for file in files { added.append(loading.put_whole(file, drive)) }
      seats.push(Seat { rank, files: files.size, added })
      rank = 0
      continue
    }

    last = seats.pop() else fail NoRoom { entry: wanted[furthest] }
    backtracks += last.files
    if backtracks > max_backtracks { fail NoRoom { entry: wanted[furthest] } }
    loading.take_back(last.added)
    rank = last.rank + 1
  }
}

// Returns the files, largest first.
fn files_by_size(tree: Tree) -> List<EntryId> {
  var files = List<EntryId>()
  for id, entry in tree.entries {
    if entry.kind is :file(_) { files.push(id) }
  }

  files.sort_by_int(id => -tree.entries[id].size())
  files
}

// Some of a tree's files, with the folders above them.
type Branches {
  children: List<List<EntryId>>,
  largest_uncut: List<Size>,
  // The room that each branch takes, for each format that's in use.
  costs: Map<Drive, List<Int>>,
}

fn format_of(drive: Drive) -> Drive { Drive { ..drive, capacity: 0 } }

// Only the oversized files may be cut.
fn Branches.new(loading: Loading, whole: [EntryId], oversized: [EntryId]) -> Branches {
  tree = loading.assignment.tree
  count = tree.entries.size
  var branches = Branches {
    children: List.filled(count, List<EntryId>()),
    largest_uncut: tree.entries.map(_ => Size(0)),
    costs: Map.of(
      Set.of(loading.assignment.drives.map(format_of)).keys(),
      format => (format, List.filled(count, 0)),
    ),
  }

  var is_chosen = List.filled(count, false)
  for file in whole + oversized { is_chosen[file] = true }
  for file in whole { branches.largest_uncut[file] = tree.entries[file].size() }

  // Going backward finishes each branch before it's added to its parent.
  for id in reverse 1..count {
    if not is_chosen[id] and branches.children[id].is_empty() { continue }

    entry = tree.entries[id]
    branches.children[entry.parent].push(id)
    branches.largest_uncut[entry.parent] =
      max(branches.largest_uncut[entry.parent], branches.largest_uncut[id])
    for format, edit costs in branches.costs {
      costs[id] += loading.gaps(id).sum(gap => cost_on_one_drive(tree, id, gap.size, format))
      costs[entry.parent] += costs[id]
    }
  }

  branches
}

fn cost_on_one_drive(tree: Tree, id: EntryId, size: Size, drive: Drive) -> Int {
  (full_pieces, rest) = drive.divide(size)
  full_pieces * plans.cost(tree, id, drive.full_piece(), drive, 0)
    + plans.cost(tree, id, rest, drive, 0)
}

fn Branches.cost(self, branch: EntryId, drive: Drive) -> Int { @costs[format_of(drive)][branch] }

// Returns the room that a branch takes on a drive, or none if a file that may not be cut is over
// the drive's limit. The root's includes the index.
fn Branches.need(self, branch: EntryId, drive: Drive, index_room: Size) -> Int? {
  if @largest_uncut[branch] > drive.max_file { return none }

  @cost(branch, drive) + if branch == tree.root { drive.base_cost(index_room) } else { 0 }
}

// Returns a branch's top, and then everything below it.
fn Branches.entries(self, branch: EntryId) -> List<EntryId> {
  var entries = List<EntryId>(), waiting: List<EntryId> = [branch]
  while waiting.pop() is some(id) {
    entries.push(id)
    waiting.extend(@children[id])
  }

  entries
}

fn Branches.files(self, branch: EntryId) -> List<EntryId> {
  @entries(branch).filter(id => @children[id].is_empty())
}

fn place_branches(edit loading: Loading, branches: Branches) {
  if branches.children[tree.root].is_empty() { return }

  // Largest first, and then in the tree's order.
  var waiting = Heap<(Int, EntryId)>()
  waiting.push((0, tree.root), (a, b) => a < b)
  while waiting.pop((a, b) => a < b) is some((_, branch)) {
    if drives_for_branch(loading, branches, branch).first() is some(drive) {
      put_branch(edit loading, branches, branch, drive)
      continue
    }

    if branches.children[branch].is_empty() { fail NoRoom { entry: branch } }
    for child in branches.children[branch] {
      waiting.push((-branches.cost(child, loading.assignment.drives[0]), child), (a, b) => a < b)
    }
  }
}

fn drives_for_branch(loading: Loading, branches: Branches, branch: EntryId) -> List<DriveId> {
  loading.drives_for(branch, drive => branches.need(branch, drive, loading.assignment.index_room))
}

// Cuts a range of a file into as few pieces as it can, by filling the largest space first.
fn place_in_pieces(edit loading: Loading, file: EntryId, gap: Gap) {
  var offset = gap.offset
  loop {
    rest = gap.offset + gap.size - offset
    if loading.drives_for_piece(file, rest).first() is some(drive) {
      return loading.put(file, Piece { drive, offset, size: rest })
    }

    spaces = List.filled_by(loading.free.size, drive => loading.largest_piece(file, drive))
    drive = spaces.find_max_by(space => space) else fail NoRoom { entry: file }
    if spaces[drive] == 0 { fail NoRoom { entry: file } }

    loading.put(file, Piece { drive, offset, size: spaces[drive] })
    offset += spaces[drive]
  }
}

// A tree with no files still needs one drive, for the index.
fn place_index(edit loading: Loading) {
  index_room = loading.assignment.index_room
  choices = loading.drives_for(tree.root, drive => drive.base_cost(index_room))
  loading.put(tree.root, Piece { drive: choices.first() else fail NoRoom { entry: tree.root } })
}
