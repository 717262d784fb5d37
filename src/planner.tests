import random
import ./samples { id_of, tree_of }

const mb = 1_000_000

fn plan_in_mb(files: [(Text, Int)], capacities: [Int], max_file: Size = Size.largest()) -> Plan {
  tree = tree_of(files.map(((path, size)) => (copy path, Size(size * mb))))

  // Each drive has a little more, for the overheads.
  plan(tree, capacities.map(size => Drive { capacity: size * mb + 200_000, max_file }), 1000)
}

fn drives_of(plan: Plan, path: Str) -> List<Int> {
  plan.assignment.pieces[id_of(plan.assignment.tree, path)].map(piece => Int(piece.drive))
}

test "a tree that fits on one drive goes on the smallest such" {
  expect drives_of(plan_in_mb([("a/1", 3), ("b/1", 4)], [5, 20, 8]), "") == [2]
}

test "branches stay whole where they fit" {
  planned = plan_in_mb([("a/1", 4), ("a/2", 1), ("b/1", 4), ("b/c/2", 3)], [5, 8])
  expect drives_of(planned, "a") == [0] and drives_of(planned, "b") == [1]
}

test "a branch that fits nowhere is split, and its own branches stay whole" {
  planned = plan_in_mb([("a/x/1", 3), ("a/x/2", 3), ("a/y/1", 4), ("a/y/2", 1)], [7, 7])
  expect drives_of(planned, "a/x") == [0] and drives_of(planned, "a/y") == [1]
}

test "a file too large for every drive fills the largest spaces, and its folder's rest stays together" {
  planned = plan_in_mb([("a/big", 14), ("a/1", 1), ("a/2", 1)], [3, 10, 2, 5])
  expect drives_of(planned, "a/big") == [1, 3]
  expect drives_of(planned, "a/1") == [2] and drives_of(planned, "a/2") == [2]
}

test "a file that would fit on a drive isn't cut to make room" {
  expect plan_in_mb([("a", 6), ("b", 6), ("c", 6)], [10, 10]) fails NoRoom { .. }
}

test "a branch gives way to a file that needs its drive" {
  planned =
    plan_in_mb([("a/x/1", 2), ("a/x/2", 2), ("a/3", 4), ("b/big", 7), ("b/4", 1)], [9, 4, 4])
  expect drives_of(planned, "b") == [0] and drives_of(planned, "a/x").size == 1
}

test "a packing is found even where the tightest fits lead nowhere" {
  sizes = [5, 4, 3, 3, 3, 2]
  planned = plan_in_mb(List.filled_by(6, n => ("{n}", sizes[n])), [10, 10])
  expect drives_of(planned, "0") != drives_of(planned, "1")
}

test "branches stay whole even where the tightest fits would split one" {
  files: List<(Text, Int)> = [
    ("a/1", 5),
    ("b/1", 4),
    ("c/1", 3),
    ("d/1", 3),
    ("e/1", 3),
    ("f/1", 1),
    ("f/2", 1),
  ]
  expect drives_of(plan_in_mb(files, [10, 10]), "f").size == 1
}

test "a hopeless search ends" {
  set_time_limit(120s)
  expect plan_in_mb(List.filled_by(21, n => ("{n}", 4)), List.filled(10, 11)) fails NoRoom { .. }
}

test "a file over a format's limit goes to a drive that can hold it, or else is cut" {
  tree = tree_of([("film", 10 << 30)])
  stick = drives.parse("64GB,fat32")
  expect drives_of(plan(tree, [stick, drives.parse("1TB")], 1000), "film") == [1]
  expect drives_of(plan(tree, [stick], 1000), "film") == [0, 0, 0]
}

test "a folder that fits on a FAT32 drive stays whole, though its film is cut" {
  tree = tree_of([("video/film", 10 << 30), ("video/notes", 3)])
  planned = plan(tree, [drives.parse("64GB,fat32"), drives.parse("32GB,fat32")], 1000)
  expect drives_of(planned, "") == [1] and drives_of(planned, "video/film") == [1, 1, 1]
}

test "a folder isn't split for the sake of one that has to be split anyway" {
  files: List<(Text, Int)> = [("a/big", 9), ("a/1", 4), ("a/2", 4), ("b/1", 3), ("b/2", 3)]
  expect drives_of(plan_in_mb(files, [8, 4, 4, 4, 4]), "b") == [0]
}

test "block rounding decides what fits" {
  tree = tree_of(List.filled_by(100, n => ("{n}", Size(1))))
  expect drives_of(plan(tree, [drives.parse("1MB,fat32"), drives.parse("2MB")], 1000), "") == [1]
  expect plan(tree, [drives.parse("1MB,fat32")], 1000) fails NoRoom { .. }
}

test "small files don't waste a drive with large blocks when its room is needed" {
  tree = tree_of(List.filled_by(1000, n => ("docs/{n}", Size(1))) + [("film", Size(200 * mb))])
  planned = plan(tree, [drives.parse("140MB,exfat"), drives.parse("140MB")], 1000)
  expect drives_of(planned, "docs") == [1]
}

test "a tree with no files takes one drive, if there's room for the index" {
  expect drives_of(plan_in_mb([], [1, 5]), "") == [0]
  expect plan(tree_of([]), [Drive { capacity: 20_000 }], 10_000) fails NoRoom { entry: 0 }
}

type Place = top | a | a_x | a_y | b
type Format = small_blocks | large_blocks | limited

fn generated_tree(files: [(Place, u8)]) -> Tree {
  tree_of(List.filled_by(files.size, n => {
    (place, size) = files[n]
    folder = if place is :top { "" } else { place.name.replace("_", "/") + "/" }
    ("{folder}{n}", Size(Int(size) * 301))
  }))
}

fn generated_drive(format: Format, size: u8) -> Drive {
  capacity = 5000 + Int(size) * 401
  match format {
    :small_blocks => Drive { capacity, block: 512 }
    :large_blocks => Drive { capacity, block: 4096 }
    :limited => Drive { capacity, block: 1024, max_file: 9999 }
  }
}

// The planner panics if its answer breaks a rule, so every plan here is checked in full as well.
test "any tree fits on drives with room to spare" (
  files: List<(Place, u8)>,
  owned: List<(Format, u8)>,
) {
  // Each of these holds any one file.
  spare = List.filled(files.size + 1, Drive { capacity: 90_000, block: 512 })
  _ = plan(generated_tree(files), owned.map(((f, size)) => generated_drive(f, size)) + spare, 700)
}

// Tries every way to put each file whole on one of the drives.
fn can_be_packed(sizes: [Int], take free: List<Int>) -> Bool {
  size = sizes.first() else return true
  for drive in 0..free.size {
    free[drive] -= size
    if free[drive] >= 0 and can_be_packed(sizes[1..], free) { return true }
    free[drive] += size
  }

  false
}

type Megabytes = Int where 1 <= it <= 6

test "a small set is planned whenever any packing exists" (
  files: [(Place, Megabytes); 6],
  extras: [Megabytes; 3],
) {
  capacities = extras.map(extra => 4 + extra)
  paths = List.filled_by(6, n => ("{files[n].0.name}/{n}", Int(files[n].1)))
  if paths.any(((_, size)) => capacities.all(capacity => size > capacity)) { return }

  if can_be_packed(paths.map(path => path.1), capacities) {
    _ = plan_in_mb(paths, capacities)
  } else {
    expect plan_in_mb(paths, capacities) fails NoRoom { .. }
  }
}

// Each comes before those inside it.
const folders: List<Text> = ["", "a/", "a/x/", "a/y/", "b/", "c/", "d/"]

// Draws a set that nearly fills three drives, since that's where folders get split.
fn tight_set(edit rng: random.Rng) -> (List<(Text, Int)>, List<Int>) {
  files = List.filled_by(8, n => ("{folders[rng.below(folders.size)]}{n}", 1 + rng.below(5)))
  total = files.sum(file => file.1) + rng.below(4)
  first = max(5, total / 3 + rng.below(4))
  second = total / 3 - rng.below(3)
  (files, [first, second, total - first - second].filter(size => size > 0))
}

fn size_below(files: [(Text, Int)], folder: Str) -> Int {
  files.sum(((path, size)) => if path.starts_with(folder) { size } else { 0 })
}

fn is_split(plan: Plan, files: [(Text, Int)], folder: Str) -> Bool {
  Set.of(
    files.filter(file => file.0.starts_with(folder)).flat_map(file => drives_of(plan, file.0))
  ).size > 1
}

// Returns the sizes of the largest branches that would fit on a drive.
fn branch_sizes(files: [(Text, Int)], largest: Int) -> List<Int> {
  var sizes = Map<Text, Int>()
  for (path, size) in files {
    top = folders.first_where(
      folder => path.starts_with(folder) and size_below(files, folder) <= largest
    )
    sizes.get_or_insert(top else path, 0) += size
  }

  sizes.values()
}

// With a limit, about half of the files have to be cut, as on FAT32.
table Limit | max_file: Size {
  unlimited | Size.largest()
  limited   | 2 << 20
}

test "a folder that would fit on a drive is split only if no packing keeps all such whole" (
  seed: u16,
  limit: Limit,
) {
  var rng = random.new(seed)
  for _ in 0..10 {
    (files, capacities) = tight_set(edit rng)
    largest = capacities.max() else panic("there's a drive")
    if not can_be_packed(branch_sizes(files, largest), capacities) { continue }

    planned = plan_in_mb(files, capacities, limit.max_file)
    for folder in folders {
      expect is_split(planned, files, folder) == (size_below(files, folder) > largest)
    }
  }
}

test "a file that spans drives splits no folder but those above it" (seed: u16) {
  var rng = random.new(seed)
  for _ in 0..10 {
    (others, capacities) = tight_set(edit rng)
    files = others + [("{folders[rng.below(folders.size)]}big", 30)]
    largest = capacities.max() else panic("there's a drive")
    sizes = branch_sizes(files, largest).filter(size => size <= largest)
    if not can_be_packed(sizes, capacities) { continue }

    planned = plan_in_mb(files, capacities + List.filled(30, 1))
    for folder in folders {
      expect is_split(planned, files, folder) == (size_below(files, folder) > largest)
    }
  }
}

fn bytes_on(plan: Plan, path: Str, drive: Int) -> Int {
  pieces = plan.assignment.pieces[id_of(plan.assignment.tree, path)]
  pieces.sum(piece => if piece.drive == drive { piece.size } else { 0 })
}

test "no drive has room for the rest of a folder that was split" (seed: u16, limit: Limit) {
  var rng = random.new(seed)
  for _ in 0..10 {
    (files, capacities) = tight_set(edit rng)
    if not can_be_packed(files.map(file => file.1), capacities) { continue }

    planned = plan_in_mb(files, capacities, limit.max_file)
    for folder in folders {
      if not is_split(planned, files, folder) { continue }
      for drive, capacity in capacities {
        with_folder = files.sum(((path, size)) => {
          if path.starts_with(folder) { size * mb } else { bytes_on(planned, path, drive) }
        })

        expect with_folder > capacity * mb
      }
    }
  }
}

// An index saves only the files' pieces, so a folder that's left on a drive with nothing in it
// would make the load that's printed differ from the one that's read back.
test "with cut files and mixed formats, a folder is on just the drives that have its files" (
  seed: u16,
) {
  var rng = random.new(seed)
  (files, capacities) = tight_set(edit rng)
  tree = tree_of((files + [("a/big", 20)]).map(((path, size)) => (copy path, Size(size * mb))))
  owned = (capacities + [7, 7, 7]).map(size => Drive {
    capacity: size * mb + 200_000,
    block: 512 << rng.below(6),
    max_file: (3 + rng.below(8)) * mb,
  })

  assignment = (plan(tree, owned, 1000) catch NoRoom(_) { return }).assignment
  for id, pieces in assignment.pieces {
    if tree.entries[id].kind is not :folder { continue }
    for piece in pieces {
      expect any child in 1..tree.entries.size {
        tree.entries[child].parent == id and assignment.is_on(child, piece.drive)
      }
    }
  }
}

// Each drive is made a tenth larger than a share that's drawn for it, so a packing is known.
test "a set that fits with room to spare is planned, whatever the block sizes" (seed: u16) {
  set_time_limit(120s)
  var rng = random.new(seed)
  var files = List<(Text, Size)>(), owned = List<Drive>(), film: Size = 0
  has_film = rng.below(2) == 0
  for _ in 0..2 + rng.below(3) {
    block = [4 << 10, 32 << 10, 128 << 10][rng.below(3)]
    small = if block == 4 << 10 { rng.below(60) } else { rng.below(3) }
    large = rng.below(3)
    for _ in 0..small {
      files.push(("{owned.size}-{rng.below(2)}/{files.size}", rng.below(4096)))
    }

    for _ in 0..large { files.push(("large{files.size}", 3 * mb)) }

    piece = if has_film { (5 + rng.below(3)) * mb } else { 0 }
    film += piece
    share = (small + 8) * (block + 400) + large * (3 * mb + block) + piece
    owned.push(Drive { capacity: share + share / 10, block })
  }

  // A film that some drive could hold may not be cut, and so wouldn't go where its shares are.
  if owned.all(drive => drive.capacity < film) { files.push(("film", film)) }
  _ = plan(tree_of(files), owned, 1000)
}

// Plans with drive 0 kept and drive 1 retired. Each of `kept` is a path, an offset and a size.
fn replan_in_mb(files: [(Text, Int)], kept: [(Text, Int, Int)], capacities: [Int]) -> Plan {
  tree = tree_of(files.map(((path, size)) => (copy path, Size(size * mb))))
  var carryover = Carryover {
    drives: List.filled(2, Drive { capacity: 100 * mb }),
    fates: [:kept, :retired],
  }

  for (path, offset, size) in kept {
    piece = Piece { drive: 0, offset: offset * mb, size: size * mb }
    carryover.pieces.get_or_insert(id_of(tree, path), []).push(piece)
  }

  plan(tree, capacities.map(size => Drive { capacity: size * mb + 200_000 }), 1000, carryover)
}

test "kept files take no room on the new drives, where the rest of a folder stays together" {
  files: List<(Text, Int)> = [("a/old", 50), ("a/1", 2), ("a/2", 2), ("b/empty", 0), ("c", 3)]
  planned = replan_in_mb(files, [("a/old", 0, 50), ("b/empty", 0, 0)], [3, 4])
  expect drives_of(planned, "a/old") == [0] and drives_of(planned, "b") == [0]
  expect drives_of(planned, "a").sorted() == [0, 3] and drives_of(planned, "c") == [2]
}

test "a new drive carries the index, even if every file is kept" {
  expect drives_of(replan_in_mb([("a", 5)], [("a", 0, 5)], [9, 1]), "").sorted() == [0, 3]
}

test "the gaps around kept pieces go on new drives, and are cut if they have to be" {
  kept: List<(Text, Int, Int)> = [("film", 2, 3), ("film", 6, 1)]
  expect drives_of(replan_in_mb([("film", 12)], kept, [50]), "film") == [2, 0, 2, 0, 2]
  expect drives_of(replan_in_mb([("film", 12)], kept, [3, 3, 2]), "film") == [4, 0, 2, 0, 3, 2]
  expect replan_in_mb([("film", 12)], kept, [3, 4]) fails NoRoom { .. }
}

test "a file that keeps nothing is cut if it's too large for the new drives" {
  expect drives_of(replan_in_mb([("film", 12)], [], [7, 7]), "film") == [2, 3]
}
