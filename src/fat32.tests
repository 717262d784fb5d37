import io
import system { Disk, FakeDisk, Fs }
import unix { FileControl, FileInfo }
import ./drives { Description }
import ./indexes
import ./planner
import ./planning
import ./samples { tree_of }
import ./stored_names
import ./tree { Tree }
import ./writing

fn crowded_on(tree: Tree, descriptions: [Text], drive: DriveId) -> Text? {
  drives = descriptions.map(description => drives.parse(description))
  assignment = planner.plan(tree, drives, 1000).assignment
  tree.path(try find_crowded(assignment, stored_names.of_pieces(assignment), drive))
}

// 3,120 names of 21 entries, and the folder's own two, leave 14 entries for one more name.
fn crowd(folder: Str, size: Size, last: Str) -> Tree {
  tree_of(
    List.filled_by(3121, n => ("{folder}{if n < 3120 { n.zero_pad(255) } else { last }}", size))
  )
}

test "a folder may have 65,536 entries, and no more" {
  (folder, prefix) = each(("", ""), ("a/b", "a/b/"))
  expect crowded_on(crowd(prefix, 0, "x".repeat(169)), ["1GB,fat32"], 0) is none
  expect crowded_on(crowd(prefix, 0, "x".repeat(170)), ["1GB,fat32"], 0) == folder
}

test "only a drive's own share of a folder counts" {
  tree = crowd("a/", 1, "x".repeat(170))
  expect crowded_on(tree, ["60MB,fat32", "60MB,fat32"], each(0, 1)) is none
}

// These differ in their bytes and UTF-16 units. A name with the last gets a stand-in.
table Letter | text: Str {
  plain      | "a"
  accented   | "é"
  wide       | "語"
  paired     | "😀"
  refused    | "?"
}

type Length = Int where 1 <= it <= 30
type Place = top | a | a_b
type Kind = small | large | empty_folder

test "a folder's count is that of the names that are written to it" (
  sample: [(Place, Letter, Length, Kind); 6],
) with Fs, Disk, FileInfo, FileControl = FakeDisk.new() {
  for n, (place, letter, length, kind) in sample {
    folder = if place is :top { "" } else { "{place.name.replace("_", "/")}/" }
    path = "src/{folder}{letter.text.repeat(length)}{n}"
    match kind {
      :small => Fs.files[path] = [1]
      :large => Fs.files[path] = List.filled(30_000, u8(1))
      :empty_folder => io.make_folders(system.any_path(path))
    }
  }

  descriptions = List.filled(10, Description("40kB,fat32,block=512,max-file=9000"))
  assignment = planning.plan_folder("src", descriptions, "plan").assignment
  index = indexes.read(io.open("plan"))
  for drive in index.drives_in_use() {
    io.make_folders("d{drive}")
    writing.write_drive(index, drive, "src", "d{drive}")
    written = io.Folder.open_to_read("d{drive}/spread/drive-{drive + 1}")
    counts = count_entries(assignment, stored_names.of_pieces(assignment), drive)
    for id, entry in assignment.tree.entries {
      if entry.kind is not :folder { continue }

      // Only an empty folder has a stand-in here, and no drive has one of those.
      path = assignment.tree.path(id)
      names = if written.exists(path) { written.list_names(path) } else { [] }
      expect counts[id] == 2 + names.sum(name => 1 + name.to_utf16().size.ceil_div(13))
    }
  }
}
