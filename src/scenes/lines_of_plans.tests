// Whole lines of plans, with a source that changes between them, against a plain model.
import io
import random
import system
import server/scenarios { CommandResult, main_host, read_file_bytes, run_command, write_file }
import /src/indexes
import /src/main { with_source }
import /src/plans { Fate, Piece }
import ./helpers/answers { needs_all, retired_warning }
import ./helpers/machine {
  contents, damage, damage_in_place, describe, listing, long_ago, make_link, remove_tree, rename,
  set_mode, set_time,
}
import ./helpers/shipments { expect_source, ship, ship_again, write_to_new_stick }

// One plan, as a plain model sees it.
type Edition {
  files: Map<Text, List<u8>>,
  pieces: Map<Text, List<Piece>>,
  fates: List<Fate>,
  description: List<Text>,
}

fn edition_of(plan: Str) -> Edition {
  index = main_host().run_function(() => indexes.read(io.open(system.any_path(plan))))
  assignment = index.plan.assignment
  var edition = Edition {
    files: Map(),
    pieces: Map(),
    fates: assignment.fates,
    description: describe("src"),
  }

  for id, entry in assignment.tree.entries {
    if entry.kind is not :file(_) { continue }
    path = assignment.tree.path(id)
    edition.files[path] = read_file_bytes("src/{path}") else panic("it was just planned")
    edition.pieces[path] = assignment.pieces[id]
  }

  edition
}

const spots: List<Text> = ["a", "b", "b/c", "b/d", "b/d/e", "f", "f/g", "h"]

// Makes one change to the source. There are few contents, so a file often goes back to earlier
// ones.
fn change_source(edit rng: random.Rng) {
  spot = spots[rng.below(spots.size)]
  path = "src/{spot}"
  found = listing("src")
  if found.any(((name, kind)) => spot.starts_with("{name}/") and kind is not :folder) { return }

  is_file = found.has((spot, :file))
  match rng.below(10) {
    0 if is_file => set_mode(system.any_path(path), 0o600 + 0o140 * rng.below(2))
    1 if is_file => set_time(path, long_ago)
    2 if is_file and (read_file_bytes(path) else []).size > 5 => damage_in_place(path)
    3 => remove_tree(path)
    4 => {
      remove_tree(path)
      main_host().run_function(() => io.make_folders(system.any_path(path)))
      if rng.below(2) == 0 {
        remove_tree(path)
        make_link(path)
      }
    }
    else => {
      remove_tree(path)
      write_file(path, contents(spot, [0, 9000, 9000, 50_000][rng.below(4)]))
    }
  }
}

// Ships a tree that changes twice. Returns the editions, and the one that wrote each drive.
fn ship_editions(edit rng: random.Rng) -> (List<Edition>, Map<Int, Int>) {
  drives = " -d 40kB,block=512 -d 30kB,block=1024,max-file=12kB".repeat(8)
  for _ in 0..8 { change_source(edit rng) }
  expect run_command("plan src{drives} --out 0.plan").exit_code == 0
  var editions: List<Edition> = [edition_of("0.plan")], written = Map<Int, Int>()
  var live = Set.of(editions[0].pieces.values().flat_map(pieces => numbers_of(pieces))).keys()
  for number in live {
    write_to_new_stick("0.plan", number)
    written[number] = 0
  }

  for at in 1..=2 {
    older = copy editions[at - 1]
    for _ in 0..3 { change_source(edit rng) }

    // At least one drive that gives files is retired.
    giving = older.pieces.values().flat_map(pieces => numbers_of(pieces))
    retired = rng.choice(giving)
    keep = live.filter(number => retired is some(other) and number != other and rng.below(4) > 0)
    options = keep.map(number => " --keep {number}").join("") + drives
    added = ship_again("{at - 1}.plan", options.trim(), "{at}.plan")
    for number in added { written[number] = at }
    live = keep + added

    newer = edition_of("{at}.plan")
    for path, pieces in newer.pieces {
      is_unchanged = older.files.get(path) == newer.files[path]
      expect pieces.filter(piece => not added.has(piece.drive + 1))
        == if is_unchanged {
          older.pieces[path].filter(piece => keep.has(piece.drive + 1))
        } else {
          []
        }
    }

    editions.push(newer)
  }

  (editions, written)
}

fn numbers_of(pieces: [Piece]) -> List<Int> { pieces.map(piece => piece.drive + 1) }

// What a reassembly has, by the model. `planned` has the pieces of the last plan that it went by.
type Arrived {
  files: Map<Text, List<u8>> = Map(),
  waiting: List<(Text, Piece)> = [],
  planned: Map<Text, List<Piece>> = Map(),
}

// Returns the drives that are still needed.
fn Arrived.join(edit self, edition: Edition, number: Int) -> List<Int> {
  @files.retain((path, held) => edition.files.get(path) == held)
  for path, pieces in @planned {
    is_on_kept_drives = pieces.all(piece => edition.fates.get(piece.drive) is :kept)
    if is_on_kept_drives and edition.pieces.get(path) != pieces { _ = @files.swap_remove(path) }
  }

  @planned = edition.pieces
  @waiting.retain(((path, piece)) => edition.pieces.get(path) is some(all) and all.has(piece))

  var needed = Set<Int>()
  for path, pieces in edition.pieces {
    if @files.has(path) { continue }
    for piece in pieces {
      if piece.drive + 1 == number { @waiting.push((path, piece)) }
    }

    missing = pieces.filter(piece => not @waiting.has((path, piece)))
    needed.extend(numbers_of(missing))
    if missing.is_empty() {
      @files[path] = edition.files[path]
      @waiting.retain(piece => piece.0 != path)
    }
  }

  needed.keys()
}

// What has become of the file x when a plan is made. If it's moved, the drive that had its first
// piece is retired.
type Turn = gone | original | edited | moved

fn keeping(drives: [Int]) -> Text { drives.map(number => " --keep {number}").join("") }

// Each of these holds one small file, or a piece of a large one.
const small_drives = " -d 18kB,block=512".repeat(4)

// Plans again after each turn. Returns the drives that the last plan, `plan`, hasn't retired.
fn ship_turns(size: Size, turns: [Turn]) -> List<Int> {
  var live = giving_drives()
  for turn in turns {
    pieces = edition_of("plan").pieces
    live.retain(number => number != pieces["z"][0].drive + 1)
    if turn is :moved and pieces.get("x") is some(held) {
      live.retain(number => number != held[0].drive + 1)
    }

    remove_tree("src/x")
    if turn is not :gone { write_file("src/x", contents("x", size)) }
    if turn is :edited { damage("src/x") }
    live.extend(ship_again("plan", keeping(live) + small_drives, "next.plan"))
    rename("next.plan", "plan")
  }

  live
}

// Returns the drives that `plan` takes files from.
fn giving_drives() -> List<Int> {
  Set.of(edition_of("plan").pieces.values().flat_map(pieces => numbers_of(pieces))).keys().sorted()
}

test "drives of three plans, in any order, give the newest tree that has been met" (seed: u16)
    with scenarios {
  set_time_limit(300s)
  with_source([("z", 30_000), ("b/film", 70_000)], () => {
    var rng = random.new(seed)
    (editions, written) = ship_editions(edit rng)

    // Half of the orders begin with older drives, which leaves the most to clear away.
    var order = written.keys(), arrived = Arrived {}, newest = 0
    rng.shuffle(edit order)
    if rng.below(2) == 0 {
      order = order.sorted_by(number => written[number] + rng.below(2))
    }

    for number in order {
      newest = max(newest, written[number])
      needed = arrived.join(editions[newest], number)
      joined = run_command("join d{number} --into out")
      expect CommandResult { ..joined, stderr: "" } == needs_all(needed)
      expect joined.stderr == "" or joined.stderr == retired_warning(number)
      if needed.is_empty() {
        expect describe("out") == editions[newest].description
        return
      }

      expect run_command("status out").stdout.ends_with(joined.stdout)
    }

    panic("no tree was finished")
  })
}

test "whatever a file has been, and whichever drive is retired, the rest give the newest tree"
    with scenarios {
  set_time_limit(300s)
  (size, first_drives): (Size, Int) = each((9000, 2), (25_000, 3))
  turns = [each(Turn.all), each(Turn.all), each(Turn.all)]
  with_source([("x", size), ("z", 9000)], () => {
    ship(small_drives, first_drives)
    live = ship_turns(size, turns)
    giving = giving_drives()
    write_file("src/new", "new")
    for retired in giving {
      kept = live.filter(number => number != retired)
      added = ship_again("plan", "{keeping(kept)} -d 1MB", "newest.plan")

      // An older tree can be finished only before a new drive comes.
      for order in [kept + added, kept.reversed() + added] {
        expect order.any(number => run_command("join d{number} --into out").exit_code == 0)
        expect_source()
        remove_tree("out")
      }

      for path in ["newest.plan", "d{added[0]}"] { remove_tree(path) }
    }
  })
}
