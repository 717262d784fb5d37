// FAT32's limit on the entries in one folder. Only a new plan is held to it, so that older plans
// and their drives can still be read.
import ./drives { DriveId }
import ./plans { Assignment }
import ./tree { EntryId }

// No folder on the drive has more entries than FAT32 allows. `names` has the stored name of each
// piece of each entry.
pub spec fn can_hold(assignment: Assignment, names: [List<Text>], drive: Int) -> Bool {
  count = assignment.pieces.size
  every folder in 0..count {
    entries_in(assignment, names, folder, drive, count) <= 65_536
  }
}

// A folder's own two entries, and those for what it holds of the tree's first `end` entries.
spec fn entries_in(
  assignment: Assignment,
  names: [List<Text>],
  folder: Int,
  drive: Int,
  end: Int,
) -> Int {
  2 + range_list(1, end).sum(id => if assignment.tree.entries.get(id)?.parent == folder {
    entries_for(assignment, names, id, drive)
  } else {
    0
  })
}

// Each name takes an entry, and one more for every 13 UTF-16 units, rounded up.
spec fn entries_for(assignment: Assignment, names: [List<Text>], id: Int, drive: Int) -> Int {
  pieces = assignment.pieces.get(id) else return 0
  stored = names.get(id) else return 0
  range_list(0, pieces.size).sum(number => {
    if pieces.get(number)?.drive == drive and stored.get(number) is some(name) {
      1 + (name.utf16_size() + 12) / 13
    } else {
      0
    }
  })
}

const max_entries = 65_536

// Returns a folder that has more entries on this drive than FAT32 allows, if there is one.
pub fn find_crowded(assignment: Assignment, names: [List<Text>], drive: DriveId) -> EntryId? {
  claim (result is none) == can_hold(assignment, names, drive)

  count_entries(assignment, names, drive).find_where(entries => entries > max_entries)
}

// Returns the number of entries that each folder has on the drive.
fn count_entries(assignment: Assignment, names: [List<Text>], drive: DriveId) -> List<Int> {
  claim result.size == assignment.pieces.size
  claim every folder, entries in result {
    entries == entries_in(assignment, names, folder, drive, result.size)
  }

  var counts = List.filled(assignment.pieces.size, 2)
  for id in 1..assignment.pieces.size {
    // Every entry has a count, so every folder does.
    invariant counts.size == assignment.pieces.size

    // Each count covers the entries before this one.
    invariant every folder, entries in counts {
      entries == entries_in(assignment, names, folder, drive, id)
    }

    counts[assignment.tree.entries[id].parent] += count_for(assignment, names, id, drive)
  }

  counts
}

fn count_for(assignment: Assignment, names: [List<Text>], id: EntryId, drive: DriveId) -> Int {
  claim result == entries_for(assignment, names, id, drive)

  var count = 0
  for number, piece in assignment.pieces[id] {
    if piece.drive == drive { count += 1 + names[id][number].utf16_size().ceil_div(13) }
  }

  count
}
