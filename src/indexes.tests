import ./planner
import ./samples { entry, tree_of }

fn index_of(tree: Tree, drives: [Drive], carryover: Carryover = Carryover {}) -> Index {
  plan = planner.plan(tree, drives, room_needed(tree, drives, carryover), carryover)
  checksums = List.filled_by(tree.entries.size, id => {
    count = if tree.entries[id].kind is :file(_) { plan.assignment.pieces[id].size } else { 0 }
    List.filled_by(count, piece => sha256.sha256("{id} {piece}"))
  })

  Index(plan, checksums, carryover.history)
}

fn sample() -> Index {
  tree = tree_of([("a/b/big", 30_000), ("a/small", 10), ("c", 0)])
  index_of(tree, List.filled(3, Drive { capacity: 20_000, block: 512 }))
}

// Changes the sample's contents, and gives the result a right checksum.
fn forged(change: fn(edit Saved)) -> List<u8> {
  var saved =
    bytes.try_decode<Saved>(sample().encoded[header_size..]) else panic("it was just made")
  change(edit saved)
  body = bytes.encode(saved)
  concat([first_line, sha256.sha256(body), body])
}

test "an index fits its room, and reads back with the same loads" (
  sizes: List<u16>,
  is_limited: Bool,
) {
  tree = tree_of(List.filled_by(sizes.size, n => ("{n % 3}/{n % 2}/{n}", Size(sizes[n]))))
  drive = Drive {
    capacity: 30_000 + 10_000 * sizes.size,
    block: 512,
    max_file: if is_limited { 3000 } else { Size.largest() },
  }

  index = index_of(tree, List.filled(20, drive))
  read_back = decode(index.encoded) else panic("it didn't read back")

  expect read_back.plan.assignment.tree == tree and read_back.checksums == index.checksums
  for id in 0..20 {
    expect read_back.plan.assignment.load(id) == index.plan.assignment.load(id)
  }
}

test "any changed byte, or a missing end, is noticed" {
  encoded = sample().encoded
  for at in 0..encoded.size {
    var damaged = copy encoded
    damaged[at] ^= 1
    expect decode(damaged) is none and decode(encoded[..at]) is none
  }
}

test "a forged index is held to the rules" {
  expect decode(forged(_ => {})) is not none
  expect decode(forged((edit saved) => saved.entries[1].name = "..")) is none
  expect decode(forged((edit saved) => saved.entries[2].kind = :file(1))) is none
  expect decode(forged((edit saved) => saved.pieces[2][0].drive = 3)) is none
  expect decode(forged((edit saved) => saved.pieces.truncate(2))) is none
  expect decode(forged((edit saved) => saved.checksums[2].clear())) is none
  expect decode(forged((edit saved) => saved.index_room = 0)) is none
}

test "a forged byte doesn't crash the reader" (position: u16, byte: u8) {
  var body = copy sample().encoded[header_size..]
  body[Int(position) % body.size] = byte
  _ = decode(concat([first_line, sha256.sha256(body), body]))
}

// Plans the same tree again. It keeps every piece whose bit is set in `mask`, counting round.
fn newer_of(older: Index, mask: u16, drives: [Drive]) -> Index {
  assignment = older.plan.assignment
  var carryover = Carryover {
    drives: assignment.drives,
    fates: assignment.drives.map(_ => Fate.kept),
  }

  var origins = List<PieceId>(), seen = 0
  for file, checksums in older.checksums {
    for number in 0..checksums.size {
      seen += 1
      if ((Int(mask) >> (seen % 16)) & 1) == 0 { continue }
      carryover.pieces.get_or_insert(file, []).push(assignment.pieces[file][number])
      origins.push(older.origin(PieceId { file, number }))
    }
  }

  carryover.history = older.next_history(origins)
  index_of(assignment.tree, drives, carryover)
}

const roomy: List<Drive> = [Drive { capacity: 10_000_000 }]

test "a newer index fits its room, and reads back the same" (sizes: [u16; 5], masks: [u16; 2]) {
  tree = tree_of(List.filled_by(5, n => ("{n % 3}/{n}", Size(sizes[n]))))
  drives = List.filled(20, Drive { capacity: 60_000, block: 512, max_file: 3000 })
  first = index_of(tree, drives)
  index = newer_of(newer_of(first, masks[0], roomy), masks[1], drives)
  read_back = decode(index.encoded) else panic("it didn't read back")

  expect read_back.history == index.history and read_back.history.first_drives == 20
  expect read_back.plan.assignment.fates == index.plan.assignment.fates
  expect read_back.drives_in_use().all(drive => drive > 20)
  for drive in 0..20 {
    for id in read_back.pieces_on(drive) {
      expect first.piece(read_back.origin(id)) == read_back.piece(id)
    }
  }
}

test "a plan descends from just those that it was made from" {
  first = sample()
  (second, sibling) = (newer_of(first, 1, roomy), newer_of(first, 2, roomy))
  line = [first, second, newer_of(second, 0, roomy)]
  for later in 0..3 {
    for earlier in 0..3 {
      expect line[later].descends_from(line[earlier]) == (later > earlier)
    }

    expect not line[later].descends_from(sibling)
    expect sibling.descends_from(line[later]) == (later == 0)
  }
}

test "a forged byte of a newer index doesn't crash the reader" (position: u16, byte: u8) {
  var body = copy newer_of(sample(), 0x5555, roomy).encoded[header_size..]
  body[Int(position) % body.size] = byte
  _ = decode(concat([newer_first_line, sha256.sha256(body), body]))
}
