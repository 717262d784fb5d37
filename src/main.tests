// These tests run the real main on a simulated machine. Those of one subject are in a file of their
// own in scenes/, with that subject's helpers at the top. Shared helpers are in scenes/helpers/.
import file_details
import random
import sim
import system
import unix { FileInfo }
import server/scenarios {
  CommandResult, main_host, read_file, read_file_bytes, remove_file, run_command, write_file,
}
import ./plans { Fate, Piece }
import ./scenes/helpers/answers {
  complete, edit_warning, finished_advice, finished_refusal, needs, needs_all, refusal,
  retired_warning,
}
import ./scenes/helpers/machine {
  Identities, Kind, add_entry, contents, damage, damage_in_place, describe, files_in, ignore_case,
  listing, long_ago, make_link, mode_of, remove_tree, rename, replace_entry, run_without_changing,
  set_mode, set_time, time_of,
}
import ./scenes/helpers/shipments {
  expect_source, office, reuse_command, ship, ship_again, with_drives, with_half_joined_film,
  with_old_copy_on_kept_drive, with_old_copy_on_retired_drive, with_stopped_upgrade, work_folder,
  write_to_new_stick,
}

// Runs a scene on a machine that has these files in src.
pub fn with_source(files: [(Text, Size)], scene: fn()) {
  scenarios.run(main, autostart: false, () => {
    for (path, size) in files { write_file("src/{path}", contents(path, size)) }
    scene()
  })
}

test "a mistake on the command line exits with 2" with scenarios {
  with_source(office, () => {
    expect run_command(each("", "plan src", "plan -d 1GB", "plan src -d big")).exit_code == 2
  })
}

test "a finished tree that has lost or changed anything isn't complete" with scenarios {
  is_removed = each(true, false)
  path = each("out/letters/ann.txt", "out/video/film.mov")
  with_drives(() => {
    expect run_command("join d1 d2 d3 --into out") == complete

    if is_removed { remove_file(path) } else { damage_in_place(path) }
    expect run_command("join d1 --into out")
      == if is_removed {
        refusal(`"out" isn't empty: name a new folder`)
      } else {
        finished_refusal(path)
      }
  })
}

test "after a newer drive, a kept one gives what's still right, and a retired one nothing"
    with scenarios {
  with_old_copy_on_kept_drive(() => {
    damage("d1/spread/drive-1/b.txt")
    expect run_command("check d1").exit_code == 1 and run_command("check d3").exit_code == 0

    expect run_command("join d3 --into out") == needs("drive 1")
    expect run_command("join d2 --into out")
      == CommandResult { ..needs("drive 1"), stderr: retired_warning(2) }
    expect run_command("status out").stdout.ends_with("has 3 of 4 files\nstill needs drive 1\n")
    expect run_command("join d1 --into out") == complete
    expect_source()
  })
}

test "a kept drive is read by the names that it was written with" with scenarios {
  with_drives(() => {
    // This changes the film's number, which is in its pieces' names.
    write_file("src/a", "new")
    expect ship_again("plan", "--keep 1 --keep 3 -d 30kB,block=512 -d 30kB,block=512", "two.plan")
      == [4, 5]
    expect run_command("join d5 d4 d3 --into out") == needs("drive 1")
    expect run_command("join d1 --into out") == complete
    expect_source()
  })
}

test "a finished tree is judged by the drive's own plan, and never updated" with scenarios {
  with_old_copy_on_kept_drive(() => {
    expect run_command("join d1 d2 --into older") == complete
    expect run_command("join d3 d1 --into out") == complete
    before = describe("older")
    expect run_command("join d3 --into older") == refusal(`"older" isn't empty: name a new folder`)
    expect run_command("join d1 --into out") == refusal(`"out" isn't empty: name a new folder`)
    expect run_command("join d3 --into out") == complete
    expect describe("older") == before
    expect_source()
  })
}

test "a newer plan that arrives partway keeps what's right, and replaces what's outdated"
    with scenarios, FileInfo = Identities {} {
  with_old_copy_on_kept_drive(() => {
    if each(true, false) {
      expect run_command("join d1 --into out") == needs("drive 2")
      expect run_command("join d3 --into out") == complete
    } else {
      expect run_command("join d2 --into out") == needs("drive 1")

      // What the retired drive gave is still right, so its damaged copy here isn't read.
      damage("d3/spread/drive-3/docs/2026/c.txt")
      expect run_command("join d3 --into out") == needs("drive 1")
      expect run_command("join d1 --into out") == complete
    }

    expect_source()
    expect mode_of("out") == mode_of("src")
  })
}

// Runs a scene in which x has arrived as one kind of entry, and drive 3's newer plan has another
// kind there, or nothing. Drive 2 is retired, and drive 3 has all that drive 1 didn't give.
fn with_changed_entry(was: Kind, now: Kind?, scene: fn()) {
  with_source([("a", 18_000), ("b", 35_000)], () => {
    add_entry("src/x", was)
    ship("-d 25kB,block=512 -d 50kB,block=512", 2)
    expect run_command("join d1 --into out") == needs("drive 2")
    expect listing("out").any(entry => entry.0 == "x")

    if now is some(kind) { replace_entry("src/x", kind) } else { remove_tree("src/x") }
    expect ship_again("plan", "--keep 1 -d 1MB", "two.plan") == [3]
    scene()
  })
}

test "a name may be dropped, or change its kind" with scenarios {
  with_changed_entry(each(Kind.all), each(none, :file, :empty_folder, :full_folder, :link), () => {
    expect run_command("join d3 --into out") == complete
    expect_source()
  })
}

test "what I've edited or added isn't removed as outdated, and the join goes on once it's moved"
    with scenarios {
  (was, path) = each(
    (Kind.file, "out/x"),
    (Kind.link, "out/x"),
    (Kind.full_folder, "out/x"),
    (Kind.full_folder, "out/x/inner"),
    (Kind.full_folder, "out/x/added"),
  )
  with_changed_entry(was, each(none, :file), () => {
    // It has the planned file's size, and nearly its time.
    remove_tree(path)
    write_file(path, "mine")
    set_time(path, time_of("src/a"))
    for drive in ["d3", "d1", "d2"] {
      joined = run_command("join {drive} --into out")
      expect joined.exit_code == 1
      expect joined.stderr.ends_with("spread: {path} isn't what the set has there: move it away\n")
      expect read_file(path) == "mine"
    }

    // The newer plan has been met, so the retired drive can't finish the older tree.
    rename(path, "aside")
    expect run_command("join d2 --into out").stdout == "still needs drive 3\n"
    expect run_command("join d3 --into out") == complete
    expect_source()
  })
}

test "a link of mine in an outdated folder's place isn't followed or removed" with scenarios {
  with_changed_entry(:full_folder, none, () => {
    rename("out/x", "aside")
    main_host().run_function(() => file_details.make_symlink("/here/aside", "out/x"))
    expect run_command("join d3 --into out")
      == refusal("out/x isn't what the set has there: move it away")
    expect read_file("aside/inner") == "same"
  })
}

test "a waiting piece stays only if its drive is kept and its file is unchanged" with scenarios {
  (keep, is_edited) = (each(2, 3), each(true, false))
  with_drives(() => {
    expect run_command("join d2 --into out") == needs("drives 1, 3")
    write_file("src/a", "new")
    if is_edited { damage_in_place("src/video/film.mov") }
    expect ship_again("plan", "--keep 1 --keep {keep} -d 1MB", "two.plan") == [4]

    // Either way, no piece is left under the older plan's name.
    has_film = keep == 2 or is_edited
    expect run_command("join d4 --into out") == needs_all(if has_film { [1] } else { [1, 3] })
    expect files_in("out").count(path => path.starts_with(".spread-") and path.contains("/7.")) == 0
    expect run_command("join d3 d1 --into out").stdout == "complete\n"
    expect_source()
  })
}

test "of a file that's partly put together, just the kept pieces still count" with scenarios {
  with_half_joined_film(() => {
    expect run_command("join d5 --into out") == needs("drives 3, 4")
    expect run_command("join d3 d4 --into out") == complete
    expect_source()
  })
}

test "a still newer plan takes over from one that was stopped" with scenarios {
  with_stopped_upgrade(() => {
    // The outdated file is right again, and so is mine.
    damage_in_place("src/a/1")
    write_file("src/a/2", "mine")
    expect ship_again("two.plan", "--keep 2 -d 1MB", "three.plan") == [5]
    remove_tree("d5/spread/drive-5/a")
    expect run_command("join d5 --into out") == needs("drive 2")
    expect run_command("join d4 d2 --into out")
      == CommandResult { ..complete, stderr: retired_warning(4) }
    expect_source()
  })
}

test "of the drives in one command the newest counts, wherever it comes" with scenarios {
  drives = each("d1 d2 d3", "d1 d3 d2", "d2 d1 d3", "d2 d3 d1", "d3 d1 d2", "d3 d2 d1")
  with_old_copy_on_kept_drive(() => {
    damage("d1/spread/drive-1/b.txt")
    for _ in 0..2 {
      expect run_command("join {drives} --into out")
        == CommandResult { ..complete, stderr: retired_warning(2) }
      expect_source()
    }
  })
}

test "an edited folder is shipped without writing its first drive again" with scenarios {
  with_source([], () => {
    write_file("src/a.txt", "stays\n")
    write_file("src/b.txt", "draft\n")
    write_file("src/docs/2026/c.txt", "report\n")
    ship("-d 22kB -d 27kB", 1)
    write_file("src/b.txt", "final\n")
    write_file("src/d.txt", "new\n")
    expect ship_again("plan", "--keep 1 -d 1MB", "two.plan") == [3]
    expect run_command("join d1 --into out") == needs("drive 2")
    expect run_command("join d3 --into out") == complete
    expect_source()
    expect run_command("join d3 --into other") == needs("drive 1")
  })
}

// One plan, as a plain model sees it.
type Edition {
  files: Map<Text, List<u8>>,
  pieces: Map<Text, List<Piece>>,
  fates: List<Fate>,
  description: List<Text>,
}

fn edition_of(plan: Str) -> Edition {
  index = main_host().run_function(() => indexes.read(io.open(system.any_path(plan))))
  assignment = index.plan.assignment
  var edition = Edition {
    files: Map(),
    pieces: Map(),
    fates: assignment.fates,
    description: describe("src"),
  }

  for id, entry in assignment.tree.entries {
    if entry.kind is not :file(_) { continue }
    path = assignment.tree.path(id)
    edition.files[path] = read_file_bytes("src/{path}") else panic("it was just planned")
    edition.pieces[path] = assignment.pieces[id]
  }

  edition
}

const spots: List<Text> = ["a", "b", "b/c", "b/d", "b/d/e", "f", "f/g", "h"]

// Makes one change to the source. There are few contents, so a file often goes back to earlier
// ones.
fn change_source(edit rng: random.Rng) {
  spot = spots[rng.below(spots.size)]
  path = "src/{spot}"
  found = listing("src")
  if found.any(((name, kind)) => spot.starts_with("{name}/") and kind is not :folder) { return }

  is_file = found.has((spot, :file))
  match rng.below(10) {
    0 if is_file => set_mode(system.any_path(path), 0o600 + 0o140 * rng.below(2))
    1 if is_file => set_time(path, long_ago)
    2 if is_file and (read_file_bytes(path) else []).size > 5 => damage_in_place(path)
    3 => remove_tree(path)
    4 => {
      remove_tree(path)
      main_host().run_function(() => io.make_folders(system.any_path(path)))
      if rng.below(2) == 0 {
        remove_tree(path)
        make_link(path)
      }
    }
    else => {
      remove_tree(path)
      write_file(path, contents(spot, [0, 9000, 9000, 50_000][rng.below(4)]))
    }
  }
}

// Ships a tree that changes twice. Returns the editions, and the one that wrote each drive.
fn ship_editions(edit rng: random.Rng) -> (List<Edition>, Map<Int, Int>) {
  drives = " -d 40kB,block=512 -d 30kB,block=1024,max-file=12kB".repeat(8)
  for _ in 0..8 { change_source(edit rng) }
  expect run_command("plan src{drives} --out 0.plan").exit_code == 0
  var editions: List<Edition> = [edition_of("0.plan")], written = Map<Int, Int>()
  var live = Set.of(editions[0].pieces.values().flat_map(pieces => numbers_of(pieces))).keys()
  for number in live {
    write_to_new_stick("0.plan", number)
    written[number] = 0
  }

  for at in 1..=2 {
    older = copy editions[at - 1]
    for _ in 0..3 { change_source(edit rng) }

    // At least one drive that gives files is retired.
    giving = older.pieces.values().flat_map(pieces => numbers_of(pieces))
    retired = rng.choice(giving)
    keep = live.filter(number => retired is some(other) and number != other and rng.below(4) > 0)
    options = keep.map(number => " --keep {number}").join("") + drives
    added = ship_again("{at - 1}.plan", options.trim(), "{at}.plan")
    for number in added { written[number] = at }
    live = keep + added

    newer = edition_of("{at}.plan")
    for path, pieces in newer.pieces {
      is_unchanged = older.files.get(path) == newer.files[path]
      expect pieces.filter(piece => not added.has(piece.drive + 1))
        == if is_unchanged {
          older.pieces[path].filter(piece => keep.has(piece.drive + 1))
        } else {
          []
        }
    }

    editions.push(newer)
  }

  (editions, written)
}

fn numbers_of(pieces: [Piece]) -> List<Int> { pieces.map(piece => piece.drive + 1) }

// What a reassembly has, by the model. `planned` has the pieces of the last plan that it went by.
type Arrived {
  files: Map<Text, List<u8>> = Map(),
  waiting: List<(Text, Piece)> = [],
  planned: Map<Text, List<Piece>> = Map(),
}

// Returns the drives that are still needed.
fn Arrived.join(edit self, edition: Edition, number: Int) -> List<Int> {
  @files.retain((path, held) => edition.files.get(path) == held)
  for path, pieces in @planned {
    is_on_kept_drives = pieces.all(piece => edition.fates.get(piece.drive) is :kept)
    if is_on_kept_drives and edition.pieces.get(path) != pieces { _ = @files.swap_remove(path) }
  }

  @planned = edition.pieces
  @waiting.retain(((path, piece)) => edition.pieces.get(path) is some(all) and all.has(piece))

  var needed = Set<Int>()
  for path, pieces in edition.pieces {
    if @files.has(path) { continue }
    for piece in pieces {
      if piece.drive + 1 == number { @waiting.push((path, piece)) }
    }

    missing = pieces.filter(piece => not @waiting.has((path, piece)))
    needed.extend(numbers_of(missing))
    if missing.is_empty() {
      @files[path] = edition.files[path]
      @waiting.retain(piece => piece.0 != path)
    }
  }

  needed.keys()
}

test "drives of three plans, in any order, give the newest tree that has been met" (seed: u16)
    with scenarios {
  set_time_limit(300s)
  with_source([("z", 30_000), ("b/film", 70_000)], () => {
    var rng = random.new(seed)
    (editions, written) = ship_editions(edit rng)

    // Half of the orders begin with older drives, which leaves the most to clear away.
    var order = written.keys(), arrived = Arrived {}, newest = 0
    rng.shuffle(edit order)
    if rng.below(2) == 0 {
      order = order.sorted_by(number => written[number] + rng.below(2))
    }

    for number in order {
      newest = max(newest, written[number])
      needed = arrived.join(editions[newest], number)
      joined = run_command("join d{number} --into out")
      expect CommandResult { ..joined, stderr: "" } == needs_all(needed)
      expect joined.stderr == "" or joined.stderr == retired_warning(number)
      if needed.is_empty() {
        expect describe("out") == editions[newest].description
        return
      }

      expect run_command("status out").stdout.ends_with(joined.stdout)
    }

    panic("no tree was finished")
  })
}

test "a tree that's finished but for its empty work folder isn't updated" with scenarios {
  with_old_copy_on_kept_drive(() => {
    expect run_command("join d1 d2 --into out") == complete
    before = describe("out")
    add_entry(work_folder(), :empty_folder)
    expect run_command("join d3 --into out")
      == refusal(`"out" isn't empty: join the drive that was interrupted again`)
    expect run_command("join d1 --into out") == complete
    expect describe("out") == before
  })
}

test "an outdated file that I edit while it's being read is kept" with scenarios {
  set_time_limit(300s)
  var lost = List<Int>()
  for operation in 1..=150 {
    with_old_copy_on_kept_drive(() => {
      _ = run_command("join d1 --into out")
      (_, was_edited) = sim.pause_at_file_operation(
        operation,
        1m,
        () => run_command("join d3 --into out"),
        _ => {
          is_outdated = read_file("out/b.txt") == "draft\n"
          if is_outdated { write_file("out/b.txt", "my own draft\n") }
          is_outdated
        },
      )

      if operation == 150 { expect was_edited != true }  // So no operation was left out.
      if was_edited == true and read_file("out/b.txt") != "my own draft\n" { lost.push(operation) }
    })
  }

  // No system call removes a file only if it's unchanged, so the removal itself can't be covered.
  expect lost.size == 1
}

// Runs a scene in which drive 1 has a and b. Then b was moved away for one plan, and put back for
// the next, which has c on drive 4 and b on drive 5.
fn with_returned_file(scene: fn()) {
  with_source([("a", 40_000), ("b", 40_000), ("c", 40_000)], () => {
    ship("-d 100kB -d 60kB", 1)
    rename("src/b", "b")
    expect ship_again("plan", "--keep 1 -d 60kB", "p2") == [3]
    rename("b", "src/b")
    expect ship_again("p2", "--keep 1 -d 60kB -d 60kB", "p3") == [4, 5]
    scene()
  })
}

test "kept drives don't finish an older tree with a file that had left it and come back"
    with scenarios {
  order = each([1, 4, 6], [1, 6, 4], [4, 1, 6], [4, 6, 1], [6, 1, 4], [6, 4, 1])
  with_returned_file(() => {
    write_file("src/b", contents("b", 40_000) + copy "edit\n".bytes)
    expect ship_again("p3", "--keep 1 --keep 4 -d 60kB", "p4") == [6]
    for number in order[..2] {
      expect run_command("join d{number} --into out").exit_code == 3
    }

    expect run_command("join d{order[2]} --into out") == complete
    expect_source()
  })
}

// What has become of the file x when a plan is made. If it's moved, the drive that had its first
// piece is retired.
type Turn = gone | original | edited | moved

fn keeping(drives: [Int]) -> Text { drives.map(number => " --keep {number}").join("") }

// Each of these holds one small file, or a piece of a large one.
const small_drives = " -d 18kB,block=512".repeat(4)

// Plans again after each turn. Returns the drives that the last plan, `plan`, hasn't retired.
fn ship_turns(size: Size, turns: [Turn]) -> List<Int> {
  var live = giving_drives()
  for turn in turns {
    pieces = edition_of("plan").pieces
    live.retain(number => number != pieces["z"][0].drive + 1)
    if turn is :moved and pieces.get("x") is some(held) {
      live.retain(number => number != held[0].drive + 1)
    }

    remove_tree("src/x")
    if turn is not :gone { write_file("src/x", contents("x", size)) }
    if turn is :edited { damage("src/x") }
    live.extend(ship_again("plan", keeping(live) + small_drives, "next.plan"))
    rename("next.plan", "plan")
  }

  live
}

// Returns the drives that `plan` takes files from.
fn giving_drives() -> List<Int> {
  Set.of(edition_of("plan").pieces.values().flat_map(pieces => numbers_of(pieces))).keys().sorted()
}

test "whatever a file has been, and whichever drive is retired, the rest give the newest tree"
    with scenarios {
  set_time_limit(300s)
  (size, first_drives): (Size, Int) = each((9000, 2), (25_000, 3))
  turns = [each(Turn.all), each(Turn.all), each(Turn.all)]
  with_source([("x", size), ("z", 9000)], () => {
    ship(small_drives, first_drives)
    live = ship_turns(size, turns)
    giving = giving_drives()
    write_file("src/new", "new")
    for retired in giving {
      kept = live.filter(number => number != retired)
      added = ship_again("plan", "{keeping(kept)} -d 1MB", "newest.plan")

      // An older tree can be finished only before a new drive comes.
      for order in [kept + added, kept.reversed() + added] {
        expect order.any(number => run_command("join d{number} --into out").exit_code == 0)
        expect_source()
        remove_tree("out")
      }

      for path in ["newest.plan", "d{added[0]}"] { remove_tree(path) }
    }
  })
}

test "a file that came back is taken from its new drive" with scenarios {
  with_returned_file(() => {
    expect run_command("join d1 --into out") == needs("drive 2")
    expect run_command("join d4 --into out") == needs("drive 5")
    expect run_command("status out").stdout.ends_with("has 2 of 3 files\nstill needs drive 5\n")
    expect run_command("join d5 --into out") == complete
    expect_source()
  })
}

test "my edit of a file that came back isn't removed with the kept drive's copy" with scenarios {
  with_returned_file(() => {
    expect run_command("join d1 --into out") == needs("drive 2")
    damage_in_place("out/b")
    edited = read_file_bytes("out/b")
    expect run_command("join d4 --into out")
      == refusal("out/b isn't what the set has there: move it away")
    expect read_file_bytes("out/b") == edited
  })
}

test "a kept drive that's joined again doesn't tell me to break the finished tree" with scenarios {
  with_old_copy_on_retired_drive(() => {
    expect run_command("join d3 d1 --into out") == complete
    expect run_without_changing("out", "join d1 --into out") == finished_refusal("out/docs/b.txt")
    expect run_command("join d3 --into out") == complete
  })
}

// Runs a scene in which out is the finished tree of a newer plan, and drive 1 is kept. The older
// plan had docs/x as this kind of entry, until `change` was made to the source.
fn with_finished_newer_tree(was: Kind, change: fn(), scene: fn()) {
  with_source([("a", 18_000), ("b", 35_000), ("docs/stays", 0)], () => {
    add_entry("src/docs/x", was)
    ship("-d 27kB,block=512 -d 50kB,block=512", 2)
    change()
    expect ship_again("plan", "--keep 1 -d 1MB", "two.plan") == [3]
    expect run_command("join d3 d1 --into out") == complete
    scene()
  })
}

test "whatever a newer plan has changed, an older drive names it and advises no move"
    with scenarios {
  (was, now, drive) = (each(Kind.all), each(Kind.file, :empty_folder, :link), each("d1", "d2"))
  if now == Kind.empty_folder and was is :empty_folder | :full_folder { return }

  with_finished_newer_tree(
    was,
    () => replace_entry("src/docs/x", now),
    () => {
      expect run_without_changing("out", "join {drive} --into out")
        == finished_refusal("out/docs/x")
    },
  )
}

test "an older drive doesn't advise renaming what a newer plan has spelled another way"
    with scenarios {
  with_finished_newer_tree(
    each(Kind.all),
    () => rename("src/docs/x", "src/docs/X"),
    () => {
      ignore_case()
      expect run_without_changing("out", "join d1 --into out")
        == refusal("docs/x is spelled another way in out: {finished_advice}")
    },
  )
}

test "a damaged drive, an edited stick and a newer tree are each refused in turn" with scenarios {
  with_old_copy_on_retired_drive(() => {
    write_file("d3/spread/index", "")
    expect run_command("join d1 d2 d3 --into out")
      == refusal(`"d3/spread/index" isn't an index that this version can read`)
    expect run_command("join d2 --into out") == needs("drive 1")

    write_file("d2/spread/drive-2/docs/b.txt", "draft\nmy note\n")
    expect run_command(reuse_command).stderr == edit_warning("d2/spread/drive-2/docs/b.txt")

    write_file("finished/a.txt", "stays\n")
    write_file("finished/docs/b.txt", "final\n")
    expect run_command("join d1 --into finished") == finished_refusal("finished/docs/b.txt")
  })
}
