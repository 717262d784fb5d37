// Joining the drives of one plan: their order, damage, files of mine, and how a file that has
// arrived is recognized.
import random
import sim
import system
import server/scenarios {
  CommandResult, main_host, read_file, read_file_bytes, remove_file, run_command, write_file,
}
import /src/main { with_source }
import ./helpers/answers { complete, needs, needs_all, refusal }
import ./helpers/machine {
  contents, damage, damage_in_place, files_in, set_mode, set_time, time_of,
}
import ./helpers/shipments {
  expect_tree, first_piece, letter_path, office, second_piece, ship, three_drives, uncut,
  with_drives, with_uncut_drives, write_to_new_stick,
}

// What the office's drives hold, by the drive and the file that each part belongs to.
table Part  | drive: Int | path: Str              | stored: Str {
  accounts  | 1          | "accounts/2026/q1.csv" | "d1/spread/drive-1/accounts/2026/q1.csv"
  letter    | 1          | "letters/ann.txt"      | "d1/spread/drive-1/letters/ann.txt"
  beginning | 2          | "video/film.mov"       | first_piece
  ending    | 3          | "video/film.mov"       | second_piece
}

type Number = Int where 1 <= it <= 3

type Step = join(Number) | join_damaged(Part) | remove(Part)

type Steps = List<Step> where it.size <= 8

type Folder = top | a | a_b | c

// Runs a scene in which the letter has arrived, and has a time other than the planned one.
fn with_retimed_letter(planned: system.FileTime, found: system.FileTime, scene: fn()) {
  with_source(office, () => {
    set_time("src/{letter_path}", planned)
    ship(three_drives, 3)
    expect run_command("join d1 --into out") == needs("drives 2, 3")
    set_time("out/{letter_path}", found)
    scene()
  })
}

test "join says what it still needs, and takes a drive twice without harm" with scenarios {
  with_uncut_drives(() => {
    for _ in 0..2 { expect run_command("join d2 --into out") == needs("drive 1") }
    for _ in 0..2 { expect run_command("join d1 --into out") == complete }
    expect_tree(uncut)
  })
}

test "the drives can come in any order, and the film has no name until its pieces are in"
    with scenarios {
  order = each([1, 2, 3], [1, 3, 2], [2, 1, 3], [2, 3, 1], [3, 1, 2], [3, 2, 1])
  with_drives(() => {
    rest = order[1..].sorted()
    expect run_command("join d{order[0]} --into out") == needs("drives {rest[0]}, {rest[1]}")
    expect read_file_bytes("out/video/film.mov") is none

    expect run_command("join d{order[1]} --into out") == needs("drive {order[2]}")
    expect (read_file_bytes("out/video/film.mov") is not none) == (order[2] == 1)

    expect run_command("join d{order[2]} --into out") == complete
    expect_tree(office)
  })
}

test "a file that's removed on the way is needed again" with scenarios {
  with_uncut_drives(() => {
    _ = run_command("join d1 --into out")
    remove_file("out/a/1")
    expect run_command("join d2 --into out") == needs("drive 1")
  })
}

test "any tree comes back the same, from its drives in any order" (
  sample: [(Folder, u16); 6],
  seed: u16,
) with scenarios {
  files = List.filled_by(6, n => {
    (folder, size) = sample[n]
    path = if folder is :top { "{n}" } else { "{folder.name.replace("_", "/")}/{n}" }
    (path, Size(size))
  })

  with_source(files, () => {
    drives = " -d 40kB,block=512 -d 30kB,block=1024,max-file=9000".repeat(12)
    loads = run_command("plan src --out plan{drives}")
    expect loads.exit_code == 0

    var waiting = List<Int>()
    for number, line in loads.stdout.lines() {
      if number == 0 or line.ends_with("unused") { continue }
      write_to_new_stick("plan", number)
      waiting.push(number)
    }

    var rng = random.new(seed)
    rng.shuffle(edit waiting)
    while waiting.pop() is some(number) {
      expect run_command("join d{number} --into out") == needs_all(waiting)
    }

    expect_tree(files)
  })
}

test "join asks for just the drives that a plain model says are needed" (steps: Steps)
    with scenarios {
  set_time_limit(300s)
  with_drives(() => {
    var missing = Part.all.list()
    for step in steps + [:join(1), :join(2), :join(3)] {
      (number, damaged): (Int, Part?) = match step {
        :join(number) => (number, none)
        :join_damaged(part) => (part.drive, some(part))
        :remove(removed) => {
          if missing.any(part => part.path == removed.path) { continue }
          remove_file("out/{removed.path}")
          missing.extend(Part.all.filter(part => part.path == removed.path))
          continue
        }
      }

      // Damaging a byte twice mends it.
      if damaged is some(part) { damage(part.stored) }
      result = run_command("join d{number} --into out")
      if damaged is some(part) { damage(part.stored) }

      missing.retain(part => part.drive != number or part == damaged)
      for part in Part.all {
        expect (read_file_bytes("out/{part.path}") is none)
          == missing.any(other => other.path == part.path)
      }

      if missing.is_empty() {
        expect result == complete
        return expect_tree(office)
      }

      expected = needs_all(Set.of(missing.map(part => part.drive)).keys()).stdout
      expect result.stdout == expected and run_command("status out").stdout.ends_with(expected)
      expect result.exit_code == if damaged is some(part) and missing.has(part) { 1 } else { 3 }
    }
  })
}

test "a damaged file gets no name, and its drive is still needed" with scenarios {
  with_uncut_drives(() => {
    damage("d1/spread/drive-1/a/1")
    expect run_command("join d1 d2 --into out") == CommandResult {
      exit_code: 1,
      stdout: "still needs drive 1\n",
      stderr: "spread: drive 1: a/1: its checksum is wrong\n",
    }

    expect read_file_bytes("out/a/1") is none and read_file_bytes("out/a/2") is not none

    write_file("d1/spread/drive-1/a/1", contents("a/1", 15_000))
    expect run_command("join d1 --into out") == complete
    expect_tree(uncut)
  })
}

test "a piece that's damaged on its drive keeps the film from its name" with scenarios {
  with_drives(() => {
    good = read_file_bytes(second_piece) else []
    if each(true, false) { damage(second_piece) } else { write_file(second_piece, good[..100]) }
    expect run_command("join d3 d2 d1 --into out") == CommandResult {
      exit_code: 1,
      stdout: "still needs drive 3\n",
      stderr: "spread: drive 3: video/film.mov (piece 2 of 2): its checksum is wrong\n",
    }

    expect read_file_bytes("out/video/film.mov") is none

    write_file(second_piece, good)
    expect run_command("join d3 --into out") == complete
    expect_tree(office)
  })
}

test "a piece that's damaged while it waits is asked for again" with scenarios {
  (first, second, number) = each((2, 3, 1), (3, 2, 2))
  with_drives(() => {
    _ = run_command("join d1 d{first} --into out")
    waiting = files_in("out").first_where(path => path.ends_with("/7.{number - 1}")) else "missing"
    damage("out/{waiting}")
    expect run_command("join d{second} --into out") == CommandResult {
      exit_code: 1,
      stdout: "still needs drive {first}\n",
      stderr: "spread: video/film.mov (piece {number} of 2) was damaged after it arrived\n",
    }

    expect read_file_bytes("out/video/film.mov") is none

    expect run_command("join d{first} --into out") == complete
    expect_tree(office)
  })
}

test "a joined file that grew while it waited is named without the extra bytes" with scenarios {
  with_drives(() => {
    _ = run_command("join d1 --into out")
    (work, _) = files_in("out")[0].cut('/')
    write_file("out/{work}/7.joined", contents("video/film.mov", 60_000) + [0])
    expect run_command("status out").stdout
      .ends_with("has every piece: join any drive again to finish\n")
    expect run_command("join d1 --into out") == complete
    expect_tree(office)
  })
}

test "a file that's damaged after it arrived keeps the tree from being complete" with scenarios {
  path = "out/letters/ann.txt"
  with_drives(() => {
    _ = run_command("join d1 d2 --into out")
    damage_in_place(path)
    expect run_command("join d3 --into out")
      == refusal("{path} isn't what the set has there: move it away")

    remove_file(path)
    expect run_command("join d3 --into out") == needs("drive 1")
    expect run_command("join d1 --into out") == complete
    expect_tree(office)
  })
}

test "join doesn't overwrite a file of mine, or take it for the set's" with scenarios {
  with_uncut_drives(() => {
    mine = List.filled(20_000, u8('x'))
    _ = run_command("join d1 --into out")
    main_host().edit_disk((edit disk) => disk.time += 1_000_000_000)
    write_file("out/b/3", mine)
    expect run_command("join d2 --into out")
      == refusal("out/b/3 isn't what the set has there: move it away")
    expect read_file_bytes("out/b/3") == mine

    expect run_command("join d1 --into d2") == refusal(`"d2" isn't empty: name a new folder`)
  })
}

test "a file of mine that appears during a join is kept, whenever it appears" with scenarios {
  set_time_limit(300s)
  with_drives(() => {
    _ = run_command("join d1 d2 --into out")
    operation = each(1..=300)
    (_, was_free) = sim.pause_at_file_operation(
      operation,
      1m,
      () => run_command("join d3 --into out"),
      _ => {
        is_free = read_file_bytes("out/video/film.mov") is none
        if is_free { write_file("out/video/film.mov", "mine") }
        is_free
      },
    )

    if operation == 300 { expect was_free != true }  // So no operation was left out.
    if was_free == true { expect read_file("out/video/film.mov") == "mine" }
  })
}

test "a file whose time the disk has rounded isn't read again for each drive" with scenarios {
  planned = system.FileTime.from_seconds(1_800_000_000, 123_456_789)
  with_retimed_letter(planned, system.FileTime.from_seconds(1_800_000_000, 123_456_700), () => {
    // Any attempt to read it now fails.
    set_mode(system.any_path("out/{letter_path}"), 0o000)
    expect run_command("status out").stdout.ends_with("has 4 of 5 files\nstill needs drives 2, 3\n")
    expect run_command("join d2 --into out") == needs("drive 3")
  })
}

test "a file is read before the end only if its time is over two seconds off" with scenarios {
  set_time_limit(300s)
  planned = each(1_800_000_000_999_999_999, 0, -1)
  offset = each(0, 1, 2_000_000_000, 2_000_000_001, 3_600_000_000_000) * each(1, -1)
  (from, to) = (system.FileTime.from_nanos(planned), system.FileTime.from_nanos(planned + offset))
  with_retimed_letter(from, to, () => {
    // Only reading the file can show that it's damaged.
    damage_in_place("out/{letter_path}")
    in_the_way = refusal("out/{letter_path} isn't what the set has there: move it away")
    is_near = offset.abs() <= 2_000_000_000
    expect run_command("status out").exit_code == if is_near { 3 } else { 1 }
    expect run_command("join d2 --into out") == if is_near { needs("drive 3") } else { in_the_way }
    expect run_command("join d2 d3 --into out") == in_the_way
  })
}

test "an intact file is recognized, however far off its time is" with scenarios {
  planned = system.FileTime.from_seconds(each(-30_000_000_000, 1, 30_000_000_000))
  with_retimed_letter(planned, system.FileTime.from_seconds(each(2, 30_000_000_001)), () => {
    expect run_command("join d2 d3 --into out") == complete
    expect time_of(system.any_path("out/{letter_path}")) == planned
  })
}
