// What the commands print. Drives are numbered from 1 here.
import printf
import unicode
import ./drives { DriveId }
import ./plans { Assignment }
import ./tree

pub fn size_text(bytes: Int) -> Text { printf.format_size(bytes, :decimal) }

// Returns a table with a line for each drive.
pub fn loads(assignment: Assignment) -> Text {
  var rows: List<List<Text>> = [["drive", "capacity", "load", "files", "pieces"]]
  for id, drive in assignment.drives {
    rows.push(["{id + 1}", size_text(drive.capacity)] + load_cells(assignment, id))
  }

  unicode.format_table(rows, List.filled(5, unicode.Align.right))
}

fn load_cells(assignment: Assignment, drive: DriveId) -> List<Text> {
  if not assignment.is_on(tree.root, drive) { return ["unused"] }

  var files = 0, pieces = 0
  for id, entry in assignment.tree.entries {
    if entry.kind is not :file(_) { continue }
    here = assignment.pieces[id].count(piece => piece.drive == drive)
    if assignment.is_cut(id) { pieces += here } else { files += here }
  }

  [size_text(assignment.load(drive)), files.with_commas(), pieces.with_commas()]
}
