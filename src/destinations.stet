// The folder that a set is reassembled in. There's no record of progress to go stale: what has
// arrived is whatever is there. Until the tree is complete, it has a work folder:
//
//   .spread-SET/index       the set's index
//   .spread-SET/incoming/   files that are being copied, which count for nothing
//   .spread-SET/F.N         piece N of the cut file F, which has passed its checksum
//   .spread-SET/F.joined    the first pieces of F, while it's being put together
import file_details
import io
import ./drives { DriveId }
import ./indexes { Index, PieceId }
import ./ranges
import ./tree { EntryId }

const work_prefix = ".spread-"

// The tree can't have this name in it, since the name comes from a hash of the tree.
pub fn work_name(index: Index) -> Text { "{work_prefix}{index.set_name()}" }

pub fn is_work_name(name: Str) -> Bool { name.starts_with(work_prefix) }

pub fn piece_path(index: Index, id: PieceId) -> Text { "{work_name(index)}/{id.file}.{id.number}" }

pub fn incoming_path(index: Index) -> Text { "{work_name(index)}/incoming" }

pub fn draft_path(index: Index, id: PieceId) -> Text {
  "{incoming_path(index)}/{id.file}.{id.number}"
}

pub fn joined_path(index: Index, file: EntryId) -> Text { "{work_name(index)}/{file}.joined" }

// `is_present` says which entries are there under their real names.
pub data Progress { is_present: List<Bool>, missing: Set<PieceId> }

// How to tell that a file is the set's. Its size and time will do only in a folder that began
// empty.
pub type Evidence = size_and_time | checksums

// Something else has the name that an entry needs.
pub data InTheWay { path: Text }

pub fn survey(folder: io.Folder, index: Index, evidence: Evidence) -> Progress {
  assignment = index.plan.assignment
  var progress = Progress { is_present: [true], missing: Set() }
  for id in 1..assignment.pieces.size {
    entry = assignment.tree.entries[id]
    is_present = progress.is_present[entry.parent] and has_entry(folder, index, id, evidence)
    progress.is_present.push(is_present)
    if is_present or entry.kind is not :file(_) { continue }

    for number in 0..assignment.pieces[id].size {
      piece = PieceId { file: id, number }
      if not (assignment.is_cut(id) and has_piece(folder, index, piece)) {
        progress.missing.add(piece)
      }
    }
  }

  progress
}

fn has_piece(folder: io.Folder, index: Index, id: PieceId) -> Bool {
  piece = index.piece(id)
  folder.exists(piece_path(index, id))
    or (folder.stat(joined_path(index, id.file)) is some(joined)
      and joined.size >= piece.offset + piece.size)
}

fn has_entry(folder: io.Folder, index: Index, id: EntryId, evidence: Evidence) -> Bool {
  entry = index.plan.assignment.tree.entries[id]
  path = index.plan.assignment.tree.path(id)
  found = folder.stat(path) else return false
  is_same = match entry.kind {
    :folder => found.kind is :folder
    :link(target) => found.kind is :link and file_details.link_target_in(folder, path) == target
    :file(size) => found.kind is :file
      and found.size == size
      and ((evidence is :size_and_time and found.modified == entry.modified)
        or has_checksums(folder.open(path), index, id))
  }

  if not is_same { fail InTheWay { path: folder.name_of(path) } }

  true
}

fn has_checksums(file: io.File, index: Index, id: EntryId) -> Bool {
  index.plan.assignment.pieces[id].map(piece => ranges.checksum(file, piece.offset, piece.size))
    == index.checksums[id]
}

// Returns the drives that have something that's missing, in order.
pub fn Progress.needed_drives(self, index: Index) -> List<DriveId> {
  Set.of(@missing.keys().map(id => index.piece(id).drive)).keys().sorted()
}

pub fn Progress.is_complete(self) -> Bool { @is_present.all(is_present => is_present) }

// Returns the cut files that have all their pieces, but not yet their names.
pub fn Progress.ready_files(self, index: Index) -> List<EntryId> {
  assignment = index.plan.assignment
  var ready = List<EntryId>()
  for file, pieces in assignment.pieces {
    if @is_present[file] or not assignment.is_cut(file) { continue }
    if every number in 0..pieces.size { not @missing.has(PieceId { file, number }) } {
      ready.push(file)
    }
  }

  ready
}

// Gives a file its time, which lets a survey recognize it without reading it.
pub fn stamp(file: io.File, index: Index, id: EntryId) {
  modified = index.plan.assignment.tree.entries[id].modified
  _ = is_allowed(() => file_details.set_metadata(file, modified: modified))
}

// Some disks, such as FAT and many network shares, have no modes or won't set times. That's no
// reason to withhold the files.
pub fn is_allowed(change: fn() fails io.Error) -> Bool {
  change() catch io.Error { reason: :denied | :unsupported, .. } { return false }
  true
}
