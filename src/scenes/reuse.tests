// `write --reuse`: which drives it clears, what of mine stops it, and interruptions.
import io
import sim
import system
import server/scenarios {
  CommandResult, check_concurrent, main_host, power_loss, read_file, read_file_bytes, remove_file,
  run_command, write_file,
}
import /src/main { with_source }
import ./helpers/answers {
  complete, edit_warning, refusal, set_name, set_of, table_heading, written,
}
import ./helpers/machine {
  Kind, add_entry, contents, damage_in_place, files_in, long_ago, make_link, remove_tree, rename,
  run_without_changing, set_mode, set_time,
}
import ./helpers/shipments {
  expect_source, office, reuse_command, ship, ship_again, three_drives, with_drives,
  with_old_copy_on_kept_drive, with_old_copy_on_retired_drive, with_source_edited_since_plan,
}

// The path of everything on a stick, with a file's contents.
type Holdings = List<(Text, List<u8>?)>

fn holdings(stick: Path) -> Holdings {
  main_host().run_function(() => {
    folder = io.Folder.open_to_read(stick)
    folder.walk("", _ => true).map(entry => {
      (copy entry.name, if entry.stat.kind is :file { some(folder.read(entry.name)) } else { none })
    })
  })
}

// The stick d2 has what d3 has, which was empty when drive 3 was written to it.
fn expect_reused() { expect holdings("d2") == holdings("d3") }

// If d2 passes `check`, it has just what it had before, or just what d3 has.
fn expect_whole_or_refused(before: Holdings) {
  // This comes first, since a simulation may cut the power after any command.
  now = holdings("d2")
  checked = run_command("check d2")
  if checked.exit_code == 0 {
    expect now == if checked.stdout.starts_with("drive 2 ") { before } else { holdings("d3") }
  } else {
    expect checked == refusal(`"d2" isn't a drive of a set`)
  }
}

fn expect_reuse_to_finish() {
  expect run_command(reuse_command) == written(3)
  power_loss()
  expect_reused()
}

// What I may do to one of a drive's own files.
type Change = leave | touch | remove | alter | lengthen | shorten | lock

fn apply_change(path: Str, change: Change) {
  held = read_file_bytes(path) else panic("there's no such file")
  match change {
    :leave => {}
    :touch => set_time(path, long_ago)
    :remove => remove_file(path)
    :alter => damage_in_place(path)
    :lengthen => write_file(path, held + [0])
    :shorten => write_file(path, held[1..])
    :lock => set_mode(system.any_path(path), 0o000)
  }
}

// Unlike `holdings`, this can read a file whatever its permissions are.
fn stored_bytes(stick: Str) -> Holdings {
  files_in(stick).map(path => (copy path, read_file_bytes("{stick}/{path}")))
}

// Returns at how many of a reuse's file operations something that I write to `path` would be lost.
// The retired drive has the file a, and then a film of this size.
fn chances_to_lose(path: Str, film_size: Size) -> Int {
  var lost = 0
  for operation in 1..=120 {
    with_source([("a", 10), ("film", film_size)], () => {
      ship("-d 1MB", 1)
      remove_file("src/film")
      expect run_command("replan plan --from src -d 1MB --out two.plan").exit_code == 0
      (_, was_edited) = sim.pause_at_file_operation(
        operation,
        1m,
        () => run_command("write two.plan 2 --from src --to d1 --reuse"),
        _ => {
          is_there = read_file_bytes("d1/spread/drive-1/a") is not none
          if is_there { write_file(path, "my own draft\n") }
          is_there
        },
      )

      if operation == 120 { expect was_edited != true }  // So no operation was left out.
      if was_edited == true and read_file(path) != "my own draft\n" { lost += 1 }
    })
  }

  lost
}

test "an edited folder is shipped on the same two sticks" with scenarios {
  with_source([], () => {
    write_file("src/a.txt", "stays\n")
    write_file("src/docs/b.txt", "draft\n")
    write_file("usb1/label.txt", "red\n")
    write_file("usb2/label.txt", "blue\n")
    expect run_command("plan src -d 18kB -d 22kB --out one.plan").stdout == table_heading + """
          1   18.0 kB  17.5 kB      1       0
          2   22.0 kB  21.9 kB      1       0

      """
    expect run_command("write one.plan 1 --from src --to usb1 --reuse") == written(1)
    expect run_command("write one.plan 2 --from src --to usb2") == written(2)

    write_file("src/docs/b.txt", "final\n")
    expect run_command("replan one.plan --from src --keep 1 -d 22kB --out two.plan").stdout
      == table_heading + """
            1   18.0 kB     kept      1       0
            2   22.0 kB  retired
            3   22.0 kB  21.9 kB      1       0

        """

    set = set_of("one.plan")
    expect run_command("write two.plan 3 --from src --to usb2")
      == refusal("\"usb2\" already holds drive 2 of {set} (retired): add --reuse to clear it off")
    expect run_command("write two.plan 3 --from src --to usb1 --reuse")
      == refusal("\"usb1\" already holds drive 1 of {set} (kept): use another stick")
    expect run_command("write two.plan 3 --from src --to usb2 --reuse") == written(3)
    expect files_in("usb2") == ["label.txt", "spread/drive-3/docs/b.txt", "spread/index"]
    expect run_command("check usb2").stdout == "drive 3 of {set_of("two.plan")} is intact\n"
    expect run_command("join usb1 usb2 --into out") == complete
    expect_source()
  })
}

test "free space is judged after the clearing" with scenarios {
  (needed, is_enough) = each((9000, true), (30_000, false))
  with_drives(() => {
    remove_tree("src")
    write_file("src/new", contents("new", needed))
    _ = run_command("replan plan --from src -d 1MB,block=512 --out two.plan")
    main_host().edit_disk((edit disk) => disk.free_bytes = 0)
    result = run_command("write two.plan 4 --from src --to d1 --reuse")
    if is_enough {
      expect result == written(4)
    } else {
      expect result.exit_code == 1 and result.stderr.contains("bytes free, and needs")
      expect files_in("d1") == ["mine"]
    }
  })
}

test "a retired drive is cleared though some is missing, or it has an unfinished write beside it"
    with scenarios {
  with_old_copy_on_kept_drive(() => {
    match each(1..=3) {
      1 => remove_file("d2/spread/drive-2/docs/2026/c.txt")
      2 => remove_tree("d2/spread/drive-2/docs")
      else => write_file("d2/spread-unfinished-{set_name("two.plan")}/index", "")
    }

    expect run_command(reuse_command) == written(3)
    expect_reused()
  })
}

test "pieces, stand-ins and empty folders are known as the retired drive's own" with scenarios {
  with_source(office + [("why?/a~", 10), ("Video/b", 10)], () => {
    add_entry("src/empty/nested", :empty_folder)
    make_link("src/link")
    ship(three_drives, 3)
    _ = run_command("replan plan --from src -d 1MB --out two.plan")
    for number in 1..=3 {
      expect run_command("write two.plan 4 --from src --to d{number} --reuse") == written(4)
    }
  })
}

// Each stick is named for the drive that it holds.
test "of all the drives of four plans, a plan clears just those that it has retired"
    with scenarios {
  set_time_limit(300s)
  (plan, number, kept, retired): (Str, Int, List<Text>, List<Text>) = each(
    ("plan", 2, [], []),
    ("two.plan", 3, ["d1"], ["d2"]),
    ("sibling.plan", 3, ["d2"], ["d1"]),
    ("three.plan", 4, ["d1"], ["d2", "d3"]),
  )
  option = each("", " --reuse")
  with_source_edited_since_plan(() => {
    expect ship_again("plan", "--keep 2 -d 1MB", "sibling.plan") == [3]
    rename("d3", "sibling3")
    expect ship_again("plan", "--keep 1 -d 1MB", "two.plan") == [3]
    expect ship_again("two.plan", "--keep 1 -d 22kB -d 27kB", "three.plan") == [4, 5]
    for (stick, own_plan, own_number) in [
      ("d1", "plan", 1),
      ("d2", "plan", 2),
      ("d3", "two.plan", 3),
      ("sibling3", "sibling.plan", 3),
      ("d4", "three.plan", 4),
      ("d5", "three.plan", 5),
    ] {
      command = "write {plan} {number} --from src --to {stick}{option}"
      if retired.has(stick) and option != "" {
        expect run_command(command) == written(number)
        expect run_command("check {stick}").stdout == "drive {number} of {set_of(plan)} is intact\n"
        continue
      }

      holds = "\"{stick}\" already holds drive {own_number} of {set_of(own_plan)}"
      expected = if own_plan == plan and own_number == number {
        written(number)
      } else if retired.has(stick) {
        refusal("{holds} (retired): add --reuse to clear it off")
      } else if kept.has(stick) and option != "" {
        refusal("{holds} (kept): use another stick")
      } else {
        refusal(holds)
      }

      expect run_without_changing(system.any_path(stick), command) == expected
    }
  })
}

test "a drive from outside the plan's line isn't cleared, though its number is retired"
    with scenarios {
  with_old_copy_on_kept_drive(() => {
    // This plan retires drives 1 to 3 of its own line, which shares only the first two.
    _ = run_command("replan plan --from src --keep 2 -d 1MB --out sibling.plan")
    _ = run_command("replan sibling.plan --from src -d 1MB --out niece.plan")
    expect run_without_changing("d3", "write niece.plan 4 --from src --to d3 --reuse")
      == refusal("\"d3\" already holds drive 3 of {set_of("two.plan")}")

    _ = run_command("plan src -d 1MB -d 1MB --out other.plan")
    _ = run_command("replan other.plan --from src -d 1MB --out stranger.plan")
    expect run_without_changing("d2", "write stranger.plan 3 --from src --to d2 --reuse")
      == refusal("\"d2\" already holds drive 2 of {set_of("plan")}")
  })
}

test "a retired drive isn't cleared if its index can't be read" with scenarios {
  with_old_copy_on_kept_drive(() => {
    write_file("d2/spread/index", (read_file_bytes("plan") else [])[..100])
    expect run_without_changing("d2", reuse_command)
      == refusal("the index d2/spread/index is damaged: any written drive has a copy")

    remove_file("d2/spread/index")
    expect run_without_changing("d2", reuse_command)
      == refusal(`"d2/spread/index": no such file or folder`)
  })
}

test "nothing is cleared for a drive that can't be written" with scenarios {
  with_source_edited_since_plan(() => {
    _ = run_command("replan plan --from src --keep 1 -d 1MB -d 1kB --out two.plan")
    for (arguments, message) in [
      ("1 --from src", "drive 1 is kept from an earlier plan, and stays as it is"),
      ("2 --from src", "drive 2 is retired, and is no longer needed"),
      ("4 --from src", "the plan puts nothing on drive 4"),
      ("5 --from src", "the plan puts nothing on drive 5"),
      ("3 --from nothing", `"nothing": no such file or folder`),
    ] {
      expect run_without_changing("d2", "write two.plan {arguments} --to d2 --reuse")
        == refusal(message)
    }
  })
}

test "a source that's inside the retired drive isn't cleared with it" with scenarios {
  with_old_copy_on_kept_drive(() => {
    for from in ["d2/spread", "d2/spread/drive-2", "d1/../d2/spread/drive-2/docs"] {
      expect run_without_changing("d2", "write two.plan 3 --from {from} --to d2 --reuse")
        == refusal("the source can't be inside the drive that's to be cleared")
    }

    rename("src", "d2/spreadsheets")
    expect run_command("write two.plan 3 --from d2/spreadsheets --to d2 --reuse") == written(3)
  })
}

test "of several reasons not to clear a stick, the drive's fate comes first and the source last"
    with scenarios {
  with_old_copy_on_kept_drive(() => {
    for stick in ["d1", "d2"] { write_file("{stick}/spread/notes", "mine") }
    expect run_without_changing("d1", "write two.plan 3 --from d1/spread --to d1 --reuse")
      == refusal("\"d1\" already holds drive 1 of {set_of("plan")} (kept): use another stick")
    expect run_without_changing("d2", "write two.plan 3 --from d2/spread --to d2 --reuse")
      == refusal("d2/spread/notes isn't part of drive 2: move it away")
  })
}

test "nothing of mine is cleared with a retired drive, and the write goes on once it's moved"
    with scenarios {
  path = "d2/spread/" + each("notes", "drive-1", "drive-2/a.txt", "drive-2/docs/2026/notes")
  kind = each(Kind.all)
  with_old_copy_on_kept_drive(() => {
    add_entry(path, kind)
    expect run_without_changing("d2", reuse_command).exit_code == 1

    // With two drive-N folders, it can't be told which drive this is.
    expect run_command(reuse_command) == refusal(
      if path == "d2/spread/drive-1" {
        `"d2/spread" should have exactly one drive-N folder`
      } else {
        "{path} isn't part of drive 2: move it away"
      }
    )

    rename(path, "aside")
    expect run_command(reuse_command) == written(3)
    expect_reused()
  })
}

test "something of mine isn't cleared because it has taken the name of another kind of entry"
    with scenarios {
  (below, kind): (Str, Kind) = each(
    ("docs", :file),
    ("docs", :link),
    ("docs/2026/c.txt", :full_folder),
    ("docs/2026/c.txt", :link),
  )
  path = "d2/spread/drive-2/{below}"
  with_old_copy_on_kept_drive(() => {
    remove_tree(path)
    add_entry(path, kind)
    expect run_without_changing("d2", reuse_command)
      == refusal("{path} isn't part of drive 2: move it away")
  })
}

test "my edit on a retired drive isn't cleared, and the write goes on once it's moved"
    with scenarios {
  path = "d2/spread/drive-2/docs/b.txt"
  with_old_copy_on_retired_drive(() => {
    write_file(path, "draft\nmy note\n")
    expect run_without_changing("d2", reuse_command)
      == CommandResult { exit_code: 1, stderr: edit_warning(path) }

    rename(path, "aside")
    expect run_command(reuse_command) == written(3)
    expect_reused()
  })
}

test "a retired drive is cleared just if all that's left of it is as written, and the rest is named" (
  changes: [Change; 4],
  has_added: Bool,
) with scenarios {
  set_time_limit(300s)
  with_source([("a", 10), ("film", 15_000), ("why?/b", 10)], () => {
    ship("-d 1MB,max-file=9000", 1)
    expect run_command("replan plan --from src -d 1MB --out two.plan").exit_code == 0

    // These are a plain file, two pieces, and a file below a stand-in.
    stored = files_in("d1/spread/drive-1").map(path => "d1/spread/drive-1/{path}")
    expect stored.size == changes.size

    var warnings = ""
    for at, change in changes {
      apply_change(stored[at], change)
      if change is not :leave | :touch | :remove { warnings.add(edit_warning(stored[at])) }
    }

    if has_added {
      write_file("d1/spread/notes", "mine")
      warnings.add("spread: d1/spread/notes isn't part of drive 1: move it away\n")
    }

    before = stored_bytes("d1")
    result = run_command("write two.plan 2 --from src --to d1 --reuse")
    if warnings.is_empty() {
      expect result == written(2)
    } else {
      expect result == CommandResult { exit_code: 1, stderr: warnings }
      expect stored_bytes("d1") == before
    }
  })
}

test "what I edit or add while a retired drive is being read is kept" with scenarios {
  set_time_limit(300s)
  path = "d1/spread/drive-1/" + each("a", "notes")

  // Only the instant after the last look can't be covered, however much there is to read.
  expect chances_to_lose(path, 300_000) == chances_to_lose(path, 0)
}

test "whatever fails in a reuse, no half drive passes check, and running it again finishes"
    with scenarios {
  set_time_limit(300s)
  with_old_copy_on_kept_drive(() => {
    before = holdings("d2")
    simulate(() => { _ = run_command(reuse_command) })
    expect_whole_or_refused(before)
    expect_reuse_to_finish()
  })
}

test "a reuse that's killed as it puts the drive aside can lose power when it's run again"
    with scenarios {
  set_time_limit(300s)
  with_old_copy_on_kept_drive(() => {
    before = holdings("d2")

    // This is the rename, without the sync that would have followed it.
    draft = "spread-unfinished-{set_name("two.plan")}"
    main_host().run_function(() => io.rename("d2/spread", "d2/{draft}", durable: false))
    simulate(() => { _ = run_command(reuse_command) })
    expect_whole_or_refused(before)
    expect_reuse_to_finish()
  })
}

test "of two reuses of one stick, the second doesn't clear what the first wrote" with scenarios {
  set_time_limit(300s)
  with_source_edited_since_plan(() => {
    _ = run_command("replan plan --from src --keep 1 -d 22kB -d 27kB --out two.plan")
    check_concurrent(
      reuse_command,
      each(reuse_command, "write two.plan 4 --from src --to d2 --reuse"),
      reads: ["check d2"],
    )
  })
}
