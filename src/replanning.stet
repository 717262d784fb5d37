// What `replan` adds to `plan`: which drives are kept, and which of their pieces are still right.
import error
import io
import ./carryovers { Carryover }
import ./drives { DriveId }
import ./indexes { Index, PieceId }
import ./plans { Fate }
import ./ranges
import ./tree { EntryId, Tree }
import ./work_folders

// The plan that a newer one is made from, and what's to become of each of its drives.
pub type Basis { index: Index, fates: List<Fate> }
  claim @fates.size == @index.plan.assignment.drives.size

pub fn Basis.new(take index: Index, keep: [DriveId]) -> Basis {
  assignment = index.plan.assignment
  for drive in keep {
    if drive >= assignment.drives.size { fail cant_keep(drive, "isn't in the plan") }
    if assignment.is_retired(drive) { fail cant_keep(drive, "is retired") }
    if assignment.is_unused(drive) { fail cant_keep(drive, "is unused") }
  }

  fates = List.filled_by(assignment.drives.size, drive => if keep.has(drive) {
    Fate.kept
  } else {
    Fate.retired
  })

  // The kept drives alone would finish the older tree, and a finished tree is never updated.
  // Nothing on them can stand in for a retired drive's files: see `upgrading.is_superseded`.
  retires_files = any drive, fate in fates {
    fate is :retired and not index.pieces_on(drive).is_empty()
  }

  if not keep.is_empty() and not retires_files {
    fail error.other("that keeps every drive that the plan takes files from: retire at least one")
  }

  Basis { index, fates }
}

fn cant_keep(drive: DriveId, reason: LogLine) -> error.Error {
  error.other("can't keep drive {drive + 1}, which {reason}")
}

// `tree` is the source as it is now, and `top` is its folder.
pub fn Basis.carry_over(self, top: io.Folder, tree: Tree) -> Carryover {
  claim if succeeds { result.fates.size == result.drives.size }

  for name in tree.top_names() {
    if work_folders.is_name_in_line(@index, name) {
      fail error.other("join would take {top.name_of(name)} for its own work folder: move it away")
    }
  }

  older = @index.plan.assignment
  var carryover = Carryover { drives: older.drives, fates: @fates }, origins = List<PieceId>()
  for file, counterpart in tree.counterparts(older.tree) {
    for id in @kept_pieces(top, tree, file, counterpart else continue) {
      piece = @index.piece(id)
      carryover.pieces.get_or_insert(file, []).push(piece)
      carryover.checksums[(file, piece.offset)] = @index.checksum(id)
      origins.push(@index.origin(id))
    }
  }

  carryover.history = @index.next_history(origins)
  carryover
}

// Returns the older plan's pieces that a file can keep. Neither its size nor its time can show that
// it's unchanged, so all of it is read.
fn Basis.kept_pieces(
  self,
  top: io.Folder,
  tree: Tree,
  file: EntryId,
  counterpart: EntryId,
) -> List<PieceId> {
  claim if succeeds and not result.is_empty() {
    tree.entries[file].size() == @index.plan.assignment.tree.entries[counterpart].size()
      and ranges.has_every_piece(top.name_of(tree.path(file)), @index, counterpart)
  }

  claim if succeeds {
    every id in result {
      id.file == counterpart and @fates[@index.piece(id).drive] is :kept
    }
  }

  older = @index.plan.assignment
  kind = tree.entries[file].kind
  if kind is not :file(_) or kind != older.tree.entries[counterpart].kind { return [] }

  kept = @index.pieces_of(counterpart).filter(id => @fates[@index.piece(id).drive] is :kept)
  if kept.is_empty() or not ranges.has_checksums(top.open(tree.path(file)), @index, counterpart) {
    return []
  }

  kept
}
