// What has arrived in a reassembly. There's no record of progress to go stale: what has arrived is
// whatever is there.
import file_details
import io
import system { FileTime }
import ./drives { DriveId }
import ./indexes { Index, PieceId }
import ./ranges
import ./tree { EntryId, Tree }
import ./work_folders

// `is_present` says which entries are there under their real names.
pub data Progress { is_present: List<Bool>, missing: Set<PieceId> }

// How to tell that a file is the set's. Its size and time will do only to say which drives are
// still needed, in a folder that began empty.
pub type Evidence = size_and_time | checksums

// Something else has the name that an entry needs.
pub data InTheWay { path: Text }

// What has the name of an `outdated` entry is an older plan's, so that entry counts as absent.
pub fn survey(
  folder: io.Folder,
  index: Index,
  evidence: Evidence,
  outdated: Set<EntryId> = Set(),
) -> Progress {
  claim if succeeds {
    result.is_present.size == index.plan.assignment.pieces.size
      and result.is_present[0]
      and every id in 1..result.is_present.size {
        if outdated.has(id) {
          not result.is_present[id]
        } else {
          is_entry_judged(result.is_present, folder, index, id, evidence)
        }
      }
  }

  claim if succeeds {
    every id: PieceId { is_piece_judged(result, folder, index, id) }
  }

  claim if succeeds {
    every id in result.missing { index.is_piece(id) and not result.is_present[id.file] }
  }

  claim if succeeds and not result.missing.is_empty() {
    any is_present in result.is_present { not is_present }
  }

  assignment = index.plan.assignment
  var progress = Progress { is_present: [true], missing: Set() }
  for id in 1..assignment.pieces.size {
    // The entries before this one have been judged, and its folder is among them.
    invariant progress.is_present.size == id and progress.is_present[0]

    entry = assignment.tree.entries[id]
    is_present = progress.is_present[entry.parent]
      and not outdated.has(id)
      and has_entry(folder, index, id, evidence)
    progress.is_present.push(is_present)
    if is_present or entry.kind is not :file(_) { continue }

    for number in 0..assignment.pieces[id].size {
      invariant every piece: PieceId {
        if piece.file < id or (piece.file == id and piece.number < number) {
          is_piece_judged(progress, folder, index, piece)
        } else {
          not progress.missing.has(piece)
        }
      }

      piece = PieceId { file: id, number }
      if not (assignment.is_cut(id) and has_piece(folder, index, piece)) {
        progress.missing.add(piece)
      }
    }
  }

  progress
}

// An entry counts as present only if it was found, and as absent only if it or its folder wasn't.
spec fn is_entry_judged(
  is_present: [Bool],
  folder: io.Folder,
  index: Index,
  id: Int,
  evidence: Evidence,
) -> Bool {
  (not is_present[id] and not is_present[index.plan.assignment.tree.entries[id].parent])
    or any has_entry(place, set, entry, by) returned found {
      place.name == folder.name
        and identical(set, index)
        and entry == id
        and by == evidence
        and found == is_present[id]
    }
}

// What's missing is just the pieces of absent files, apart from those that wait in the work folder.
spec fn is_piece_judged(progress: Progress, folder: io.Folder, index: Index, id: PieceId) -> Bool {
  if not index.is_piece(id) or progress.is_present[id.file] {
    not progress.missing.has(id)
  } else if index.plan.assignment.pieces[id.file].size == 1 {
    progress.missing.has(id)
  } else {
    any has_piece(place, set, piece) returned found {
      place.name == folder.name
        and identical(set, index)
        and piece == id
        and found != progress.missing.has(id)
    }
  }
}

fn has_piece(folder: io.Folder, index: Index, id: PieceId) -> Bool {
  piece = index.piece(id)
  folder.exists(work_folders.piece_path(index, id))
    or (folder.stat(work_folders.joined_path(index, id.file)) is some(joined)
      and joined.size >= piece.offset + piece.size)
}

// Fails if something else is there.
pub fn has_entry(folder: io.Folder, index: Index, id: EntryId, evidence: Evidence) -> Bool {
  claim if succeeds {
    last io.Folder.stat(place, path) returned stat
      and place.name == folder.name
      and path == index.plan.assignment.tree.path(id)
      and if stat is some(found) {
        result and is_match(found, folder.name_of(path), index, id, evidence)
      } else {
        not result
      }
  }

  // Until the end, a file is read only if its time is too far from the planned one.
  claim before io.Folder.open(_, _) {
    evidence is :checksums
      or (last io.Folder.stat returned some(found)
        and not is_within_two_seconds(
          found.modified,
          index.plan.assignment.tree.entries[id].modified,
        ))
  }

  entry = index.plan.assignment.tree.entries[id]
  path = index.plan.assignment.tree.path(id)
  found = folder.stat(path) else return false
  is_same = match entry.kind {
    :folder => found.kind is :folder
    :link(target) => found.kind is :link and file_details.link_target_in(folder, path) == target
    :file(size) => found.kind is :file
      and found.size == size
      and ((evidence is :size_and_time and is_near(found.modified, entry.modified))
        or ranges.has_checksums(folder.open(path), index, id))
  }

  if not is_same { fail InTheWay { path: folder.name_of(path) } }

  true
}

spec fn is_match(found: io.Stat, name: Str, index: Index, id: EntryId, evidence: Evidence) -> Bool {
  entry = index.plan.assignment.tree.entries[id]
  match entry.kind {
    :folder => found.kind is :folder
    :link(target) => found.kind is :link and file_details.link_target_in returned target
    :file(size) => found.kind is :file
      and found.size == size
      and ((evidence is :size_and_time and is_within_two_seconds(found.modified, entry.modified))
        or ranges.has_every_piece(name, index, id))
  }
}

// Disks round times, FAT to as much as two seconds.
fn is_near(a: FileTime, b: FileTime) -> Bool { (nanos_of(a) - nanos_of(b)).abs() <= 2_000_000_000 }

// `FileTime.to_nanos` reaches only the year 2262.
fn nanos_of(time: FileTime) -> i128 { i128(time.seconds) * 1_000_000_000 + time.subsecond_nanos }

spec fn is_within_two_seconds(a: FileTime, b: FileTime) -> Bool {
  nanos = (a.seconds - b.seconds) * 1_000_000_000 + a.subsecond_nanos - b.subsecond_nanos
  -2_000_000_000 <= nanos <= 2_000_000_000
}

// Each entry's folder has listed its very name. On a disk that ignores case, two paths can lead to
// one thing, but it's listed only once.
pub spec fn has_own_names(folder: io.Folder, tree: Tree) -> Bool {
  every id in 1..tree.entries.size {
    is_listed(folder, tree, tree.entries[id].parent, tree.entries[id].name)
  }
}

pub spec fn is_listed(folder: io.Folder, tree: Tree, parent: EntryId, name: Str) -> Bool {
  any io.Folder.list_names(place, path) returned names {
    place.name == folder.name and path == tree.path(parent) and names.has(name)
  }
}

// Returns the drives that have something that's missing, in order.
pub fn Progress.needed_drives(self, index: Index) -> List<DriveId> {
  proved require every id in @missing { index.is_piece(id) }
  claim @lacks_just(index, result)
  claim result.is_empty() == @missing.is_empty()

  Set.of(@missing.keys().map(id => index.piece(id).drive)).keys().sorted()
}

pub spec fn Progress.lacks_just(self, index: Index, drives: [DriveId]) -> Bool {
  every drive: DriveId {
    drives.has(drive) == any id in @missing { index.is_piece_on(id, drive) }
  }
}

pub fn Progress.is_complete(self) -> Bool { @is_present.all(is_present => is_present) }

// Returns the cut files that have all their pieces, but not yet their names.
pub fn Progress.ready_files(self, index: Index) -> List<EntryId> {
  assignment = index.plan.assignment
  var ready = List<EntryId>()
  for file, pieces in assignment.pieces {
    if @is_present[file] or not assignment.is_cut(file) { continue }
    if every number in 0..pieces.size { not @missing.has(PieceId { file, number }) } {
      ready.push(file)
    }
  }

  ready
}
