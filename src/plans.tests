import ./samples { tree_of }

const on_both: List<Piece> = [Piece { drive: 0 }, Piece { drive: 1 }]

fn halves(size: Size) -> List<Piece> {
  [Piece { drive: 0, size: size / 2 }, Piece { drive: 1, offset: size / 2, size: size / 2 }]
}

// One file, a/b, cut in half across two drives.
fn sample(capacity: Size) -> Assignment {
  drive = Drive { capacity, block: 1000 }
  Assignment {
    tree: tree_of([("a/b", 20_000)]),
    drives: [drive, drive],
    index_room: 1,
    pieces: [on_both, on_both, halves(20_000)],
  }
}

// The index, its two folders, the folder a, and half of b.
const half_load = 1276 + 1280 + 1276 + 1260 + 10_260

test "a load may equal the capacity, but not exceed it" {
  expect sample(half_load).load(each(0, 1)) == half_load
  expect Plan.of(sample(half_load)) is not none
  expect Plan.of(sample(half_load - 1)) is none
}

test "a file that would fit on a drive can't be cut" {
  expect Plan.of(sample(half_load + 9999)) is not none
  expect Plan.of(sample(half_load + 10_000)) is none
}

test "a drive's largest file counts as well as its capacity" {
  var assignment = sample(1_000_000)
  for edit drive in assignment.drives { drive.max_file = 10_000 }
  expect Plan.of(assignment) is not none

  assignment.drives[0].max_file = 9999
  expect Plan.of(assignment) is none
}

test "a gap, an overlap, a wrong end or an unknown drive is refused" {
  var assignment = sample(20_000)
  assignment.pieces[2][1] = each(
    Piece { drive: 1, offset: 10_001, size: 9999 },
    Piece { drive: 1, offset: 9999, size: 10_001 },
    Piece { drive: 1, offset: 10_000, size: 9999 },
    Piece { drive: 1, offset: 10_000, size: 10_001 },
    Piece { drive: 2, offset: 10_000, size: 10_000 },
  )
  expect Plan.of(assignment) is none
}

test "the index and the folders above a piece can't be left out of a load" {
  var assignment = sample(20_000)
  assignment.pieces[each(0, 1)].truncate(1)
  expect Plan.of(assignment) is none
}

test "an empty file can't be left out" {
  assignment = Assignment { ..sample(20_000), tree: tree_of([("a/b", 0)]) }
  expect Plan.of(Assignment { ..assignment, pieces: [on_both, on_both, [Piece { drive: 0 }]] })
    is not none
  expect Plan.of(Assignment { ..assignment, pieces: [on_both, on_both, []] }) is none
}

test "a file that keeps a piece stays cut, and a kept drive needs no room for the new index" {
  var assignment = Assignment { ..sample(1_000_000), fates: [:kept] }
  assignment.drives[0].capacity = 1
  expect Plan.of(assignment) is not none

  assignment.drives[1].capacity = half_load - 1
  expect Plan.of(assignment) is none
}

test "nothing is taken from a retired drive, and the index needs a new one" {
  expect Plan.of(Assignment { ..sample(20_000), fates: [:retired] }) is none
  expect Plan.of(Assignment { ..sample(20_000), fates: [:kept, :kept] }) is none
}

test "only the new drives decide whether a file may be cut" {
  var assignment = Assignment { ..sample(half_load), fates: [each(Fate.all)] }
  assignment.drives.insert(0, Drive { capacity: 1_000_000 })
  for edit pieces in assignment.pieces {
    for edit piece in pieces { piece.drive += 1 }
  }

  expect Plan.of(assignment) is not none

  assignment.drives[2].capacity = 1_000_000
  expect Plan.of(assignment) is none
}
