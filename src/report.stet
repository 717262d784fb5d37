// What the commands print. Drives are numbered from 1 here.
import printf
import unicode
import ./drives { DriveId }
import ./plans { Assignment }
import ./tree { EntryId, Tree }

pub fn size_text(bytes: Int) -> Text { printf.format_size(bytes, :decimal) }

// Returns a table with a line for each drive.
pub fn loads(assignment: Assignment) -> Text {
  var rows: List<List<Text>> = [["drive", "capacity", "load", "files", "pieces"]]
  for id, drive in assignment.drives {
    rows.push(["{id + 1}", size_text(drive.capacity)] + load_cells(assignment, id))
  }

  unicode.format_table(rows, List.filled(5, unicode.Align.right))
}

fn load_cells(assignment: Assignment, drive: DriveId) -> List<Text> {
  if assignment.is_retired(drive) { return ["retired"] }
  if assignment.is_unused(drive) { return ["unused"] }

  var files = 0, pieces = 0
  for id, entry in assignment.tree.entries {
    if entry.kind is not :file(_) { continue }
    here = assignment.pieces[id].count(piece => piece.drive == drive)
    if assignment.is_cut(id) { pieces += here } else { files += here }
  }

  load = if assignment.is_new(drive) { size_text(assignment.load(drive)) } else { "kept" }
  [load, files.with_commas(), pieces.with_commas()]
}

// Lists what each drive holds. A branch that's whole on a drive takes one line.
pub fn contents(assignment: Assignment) -> Text {
  var lines = assignment.drives.map(_ => List<Text>())
  for id, pieces in assignment.pieces {
    entry = assignment.tree.entries[id]
    is_in_whole_branch = id != tree.root and assignment.pieces[entry.parent].size == 1
    is_split_folder = entry.kind is :folder and pieces.size > 1
    if (is_in_whole_branch and not assignment.is_cut(id)) or is_split_folder { continue }

    for number, piece in pieces { lines[piece.drive].push(piece_label(assignment, id, number)) }
  }

  var text = ""
  for drive, held in lines {
    if not held.is_empty() { text.add("\ndrive {drive + 1}:\n") }
    for line in held.sorted() { text.add("  {printf.replace_control_chars(line)}\n") }
  }

  text
}

pub fn piece_label(assignment: Assignment, id: EntryId, number: Size) -> Text {
  path = assignment.tree.path(id)
  if id == tree.root {
    "everything"
  } else if assignment.tree.entries[id].kind is :folder {
    "{path}/"
  } else if assignment.is_cut(id) {
    "{path} (piece {number + 1} of {assignment.pieces[id].size})"
  } else {
    path
  }
}

pub fn needed(drives: [DriveId]) -> Text {
  noun = if drives.size == 1 { "drive" } else { "drives" }
  "still needs {noun} {drives.map(drive => "{drive + 1}").join(", ")}\n"
}

pub fn arrived(tree: Tree, is_present: [Bool]) -> Text {
  var files = 0, present = 0
  for id, entry in tree.entries {
    if entry.kind is not :file(_) { continue }
    files += 1
    if is_present[id] { present += 1 }
  }

  "has {present.with_commas()} of {files.with_commas()} files\n"
}
