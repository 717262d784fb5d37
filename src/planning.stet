// The `plan` and `replan` commands.
import error
import io
import system
import ./carryovers { Carryover }
import ./drives { Description, Drive }
import ./fat32
import ./indexes { Checksum, Index }
import ./planner
import ./plans { Plan }
import ./ranges
import ./replanning { Basis }
import ./source
import ./stored_names
import ./tree { EntryId, Tree }

// Plans a folder. With `out`, it also reads every file for its checksums, and saves the index
// there. Not even an earlier plan is replaced, since that looks just like a written drive's index.
pub fn plan_folder(
  folder: Path,
  descriptions: [Description],
  out: Path?,
  basis: Basis? = none,
) -> Plan {
  claim never uses files except [files.read, io.save_new]

  // The index is a file too, so it's within each new drive's limit for one.
  claim if succeeds { has_room_for_index(result) }

  // No plan is made or saved that puts more in a folder of a FAT32 drive than it can hold.
  claim if succeeds { suits_formats(result, descriptions) }
  claim before Index.new(saved, _) { suits_formats(saved, descriptions) }

  // The save would refuse this too, but only after every file had been read.
  if out is some(path) and io.exists(path) {
    fail error.other("--out names something that already exists: remove it, or use a new name")
  }

  top = io.Folder.open_to_read(folder)
  tree = source.scan(top)
  carryover = if basis is some(older) { older.carry_over(top, tree) } else { Carryover {} }
  plan = plan_tree(tree, descriptions.map(description => description.drive), carryover)
  check_formats(top, plan, descriptions)
  if out is some(path) {
    checksums =
      List.filled_by(plan.assignment.pieces.size, id => read_checksums(top, plan, id, carryover))
    io.save_new(path, Index(plan, checksums, carryover.history).encoded)
  }

  plan
}

spec fn has_room_for_index(plan: Plan) -> Bool {
  every id, drive in plan.assignment.drives {
    id < plan.assignment.fates.size or plan.assignment.index_room <= drive.max_file
  }
}

spec fn suits_formats(plan: Plan, descriptions: [Description]) -> Bool {
  every number, description in descriptions {
    drive = plan.assignment.fates.size + number
    if description.is_fat32 {
      fat32.can_hold(plan.assignment, stored_names.of_pieces(plan.assignment), drive)
    }
  }
}

fn check_formats(top: io.Folder, plan: Plan, descriptions: [Description]) {
  claim succeeds == suits_formats(plan, descriptions)

  if not descriptions.any(description => description.is_fat32) { return }

  names = stored_names.of_pieces(plan.assignment)
  for number, description in descriptions {
    drive = plan.assignment.fates.size + number
    if description.is_fat32 and fat32.find_crowded(plan.assignment, names, drive) is some(crowded) {
      folder = system.unquoted_line(top.name_of(plan.assignment.tree.path(crowded)))
      fail error.other(
        "{folder} has too many names for drive {drive + 1}, which is FAT32: use exfat"
      )
    }
  }
}

fn read_checksums(top: io.Folder, plan: Plan, id: EntryId, carryover: Carryover) -> List<Checksum> {
  entry = plan.assignment.tree.entries[id]
  :file(size) = entry.kind else return []

  file = top.open(plan.assignment.tree.path(id))
  checksums = plan.assignment.pieces[id].map(piece => {
    carryover.checksums.get((id, piece.offset))
      else ranges.checksum(file, piece.offset, piece.size)
      else fail file.error(:changed)
  })

  now = file.stat()
  if now.size != size or now.modified != entry.modified { fail file.error(:changed) }

  checksums
}

fn plan_tree(tree: Tree, drives: [Drive], carryover: Carryover) -> Plan {
  proved require carryover.fates.size == carryover.drives.size
  claim if succeeds { has_room_for_index(result) }

  kept = carryover.pieces.values().sum(pieces => pieces.sum(piece => piece.size))
  shortfall = drives.sum(drive => -i128(drive.capacity)) + tree.total_size - kept
  if shortfall > 0 {
    fail error.other("the files alone need {Int(shortfall)} more bytes than the drives have")
  }

  index_room = indexes.room_needed(tree, drives, carryover)
  if drives.find_where(drive => drive.max_file < index_room) is some(number) {
    drive = carryover.drives.size + number
    fail error.other(
      "the index may need {index_room} bytes, which is over drive {drive + 1}'s limit for one file"
    )
  }

  planner.plan(tree, drives, index_room, carryover) catch e {
    if e.entry == 0 { fail error.other("no drive has room for the index") }
    fail error.other("found no room for {tree.path(e.entry)}: add a drive, or use a larger one")
  }
}
