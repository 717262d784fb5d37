// A drive that has been written. It has one folder:
//
//   spread/index       the index of the whole set
//   spread/drive-N/    drive N's part of the tree
import error
import io
import system
import ./drives { DriveId }
import ./indexes { Index, PieceId }
import ./ranges
import ./stored_names { StoredNames }
import ./report

pub const top_name = "spread"
pub const index_name = "index"

// Returns the name that the folder has instead while this plan writes it, or clears it off.
pub fn draft_name(index: Index) -> Text { "spread-unfinished-{index.set_name()}" }

pub fn files_name(drive: DriveId) -> Text { "drive-{drive + 1}" }

// `name` is where the drive is mounted. `index` is the plan that it's read by, and `paths` says
// where that plan's pieces are.
pub type Volume {
  pub readonly name: Text,
  pub readonly index: Index,
  pub readonly drive: DriveId,
  files: io.Folder,
  paths: Map<PieceId, Text>,
}

// `mount` is the folder that the drive was written to.
pub fn open(mount: io.Folder) -> Volume {
  if not mount.exists(top_name) { fail error.other("{mount.name} isn't a drive of a set") }

  top = mount.subfolder(top_name)
  index = indexes.read(top.open(index_name))
  [drive] = index.drives_in_use().filter(drive => top.exists(files_name(drive)))[..]
    else fail error.other("{top.name} should have exactly one drive-N folder")

  names = StoredNames(index.plan.assignment.tree)
  paths = Map.of(index.pieces_on(drive), id => (id, stored_path(index, names, id)))
  Volume { name: mount.name, index, drive, files: top.subfolder(files_name(drive)), paths }
}

// Returns the drive as a newer plan sees it, with only the pieces that are still taken from it.
pub fn Volume.under(take self, take newer: Index) -> Volume {
  var paths = Map<PieceId, Text>()
  for id in newer.pieces_on(@drive) {
    paths[id] = @paths.get(newer.origin(id))
      else fail error.other("drive {@drive + 1} lacks what set {newer.set_name()} takes from it")
  }

  Volume { name: @name, index: newer, drive: @drive, files: take @files, paths }
}

pub fn stored_path(index: Index, names: StoredNames, id: PieceId) -> Text {
  assignment = index.plan.assignment
  if assignment.is_cut(id.file) {
    names.piece_path(assignment.tree, id.file, id.number)
  } else {
    names.path(assignment.tree, id.file)
  }
}

// Returns the paths of the folders in a drive's part of the tree, each after its parent.
pub fn stored_folders(index: Index, names: StoredNames, drive: DriveId) -> List<Text> {
  assignment = index.plan.assignment
  var paths = List<Text>()
  for id in 1..assignment.pieces.size {
    if assignment.tree.entries[id].kind is :folder and assignment.is_on(id, drive) {
      paths.push(names.path(assignment.tree, id))
    }
  }

  paths
}

// What the user may have done to a drive. `edited` names each of its files that differs from what
// was written or can't be read, since an edit can't be told from damage. `added` names the first
// thing that it wasn't written with.
pub data Changes { edited: List<Text>, added: Text? }

// Reads all that's in the drive's folder. `mount` is where the drive was opened.
pub fn Volume.find_changes(self, mount: io.Folder) -> Changes {
  claim if succeeds and result.edited.is_empty() and result.added is none { has_no_edits(self) }

  top = mount.subfolder(top_name)
  written = @written()
  intact = @read_intact_files(top, written)

  // Reading a drive takes long enough for the user to change it, so it's listed again.
  var changes = Changes { edited: [], added: none }
  for entry in list_top(top, written) {
    if written.get(entry.name)?.kind() != entry.stat.kind {
      if changes.added is none { changes.added = top.name_of(entry.name) }
    } else if entry.stat.kind is :file and intact.get(entry.name) != entry.stat {
      changes.edited.push(top.name_of(entry.name))
    }
  }

  changes
}

// What `write` put at a path in the drive's folder.
type Written = folder | index | piece(PieceId)

fn Written.kind(self) -> system.FileKind {
  if self is :folder { :folder } else { :file }
}

// Returns all that the drive was written with, by its path in the drive's folder.
fn Volume.written(self) -> Map<Text, Written> {
  claim has_right_paths(self, result)

  share = files_name(@drive)
  var written = Map.of(@paths.keys(), id => (@path_in_top(id), Written.piece(id)))
  written[index_name] = :index
  written[share] = :folder
  for path in stored_folders(@index, StoredNames(@index.plan.assignment.tree), @drive) {
    written["{share}/{path}"] = :folder
  }

  written
}

spec fn has_right_paths(volume: Volume, written: Map<Text, Written>) -> Bool {
  every path, what in written {
    match what {
      :folder => true
      :index => path == index_name
      :piece(id) => path == volume.path_in_top(id)
    }
  }
}

// Lists the drive's folder, without going into any folder that the user has added.
fn list_top(top: io.Folder, written: Map<Text, Written>) -> List<io.Entry> {
  top.walk("", path => written.get(path) is :folder)
}

// Returns the files that are as they were written, each with its size and time from before it was
// read. The index passed its own checksum when the drive was opened.
fn Volume.read_intact_files(
  self,
  top: io.Folder,
  written: Map<Text, Written>,
) -> Map<Text, io.Stat> {
  proved require has_right_paths(self, written)

  var intact = Map<Text, io.Stat>()
  for entry in list_top(top, written) {
    invariant every path, _ in intact { path == index_name or is_checked(self, path) }

    is_intact = entry.stat.kind is :file and match written.get(entry.name) {
      :index => true
      :piece(id) => @is_piece_intact(id)
      :folder | none => false
    }

    if is_intact { intact[entry.name] = entry.stat }
  }

  intact
}

// Why a piece fails doesn't matter here. One that can't be read may have been edited too, so it's
// named with the others, and the search goes on so that the user hears of them all at once.
fn Volume.is_piece_intact(self, id: PieceId) -> Bool {
  @check_piece(id) catch _ { return false }
  true
}

// Every file that the latest listing found, apart from the index, has been read as a piece of the
// drive, and had its size and checksum.
pub spec fn has_no_edits(volume: Volume) -> Bool {
  last io.Folder.walk returned found and every entry in found {
    if entry.stat.kind is :file and entry.name != index_name { is_checked(volume, entry.name) }
  }
}

spec fn is_checked(volume: Volume, path: Str) -> Bool {
  any Volume.check_piece(checked, id) returned _ {
    identical(checked.index, volume.index) and checked.path_in_top(id) == path
  }
}

fn Volume.path_in_top(self, id: PieceId) -> Text { "{files_name(@drive)}/{@paths[id]}" }

// A piece on a drive can't be read, or isn't what was planned. The other pieces may be fine.
pub data BadPiece { reason: Text }

// The piece's bytes were read from its file on the drive, and had the checksum that the index
// gives.
pub spec fn has_read_piece(volume: Volume, id: PieceId) -> Bool {
  any ranges.read(file, offset, size) returned sum {
    file.name == volume.name_of(id)
      and offset == 0
      and size == volume.index.plan.assignment.pieces[id.file][id.number].size
      and sum == volume.index.checksums[id.file][id.number]
  }
}

fn Volume.name_of(self, id: PieceId) -> Text { @files.name_of(@paths[id]) }

// Passes a piece's bytes to `add`, and only then fails if they were wrong. A failure of `add`
// itself is passed on as it is.
pub fn Volume.read_piece(self, id: PieceId, add: fn([u8]) fails io.Error) {
  claim if succeeds { has_read_piece(self, id) }

  var is_adding = false
  checksum = {
    file = @files.open(@paths[id])
    ranges.read(file, 0, @index.piece(id).size, chunk => {
      is_adding = true
      add(chunk)
      is_adding = false
    })
  } catch e {
    if is_adding { fail e }
    fail BadPiece { reason: "{e}" }
  }

  if checksum != @index.checksum(id) { fail BadPiece { reason: "its checksum is wrong" } }
}

pub fn Volume.log_bad_piece(self, id: PieceId, bad: BadPiece) {
  label = report.piece_label(@index.plan.assignment, id.file, id.number)
  Log.line("spread: drive {@drive + 1}: {system.unquoted_line("{label}: {bad.reason}")}")
}

// A join can do with a file that has grown, since it takes only the bytes that were planned. But
// such a file isn't intact.
fn Volume.check_piece(self, id: PieceId) {
  claim if succeeds { has_read_piece(self, id) }
  claim if succeeds {
    any io.File.size(file) returned size {
      file.name == @name_of(id) and size == @index.plan.assignment.pieces[id.file][id.number].size
    }
  }

  @read_piece(id, _ => {})
  if @files.open(@paths[id]).size() != @index.piece(id).size {
    fail BadPiece { reason: "bytes have been added to its end" }
  }
}

// Reads every piece, and fails after naming those that are damaged.
pub fn Volume.check(self) {
  claim if succeeds {
    every id: PieceId {
      if @index.is_piece_on(id, @drive) { Volume.check_piece(self, id) returned _ }
    }
  }

  var damaged = 0
  pieces = @index.pieces_on(@drive)
  for at, id in pieces {
    invariant if damaged == 0 {
      every checked in pieces[..at] { Volume.check_piece(self, checked) returned _ }
    }

    @check_piece(id) catch BadPiece(bad) {
      @log_bad_piece(id, bad)
      damaged += 1
    }
  }

  if damaged > 0 {
    fail error.other("drive {@drive + 1} is damaged: remove its spread folder, and write it again")
  }
}
