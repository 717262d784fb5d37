// Joining the drives of a newer plan, and of the plans before it.
import file_details
import sim
import unix { FileInfo }
import server/scenarios {
  CommandResult, main_host, read_file, read_file_bytes, run_command, write_file,
}
import /src/main { with_source }
import ./helpers/answers { complete, needs, needs_all, refusal, retired_warning }
import ./helpers/machine {
  Identities, Kind, add_entry, contents, damage, damage_in_place, files_in, listing, mode_of,
  remove_tree, rename, replace_entry, set_time, time_of,
}
import ./helpers/shipments {
  expect_source, ship, ship_again, with_drives, with_half_joined_film, with_old_copy_on_kept_drive,
  with_stopped_upgrade,
}

// Runs a scene in which x has arrived as one kind of entry, and drive 3's newer plan has another
// kind there, or nothing. Drive 2 is retired, and drive 3 has all that drive 1 didn't give.
fn with_changed_entry(was: Kind, now: Kind?, scene: fn()) {
  with_source([("a", 18_000), ("b", 35_000)], () => {
    add_entry("src/x", was)
    ship("-d 25kB,block=512 -d 50kB,block=512", 2)
    expect run_command("join d1 --into out") == needs("drive 2")
    expect listing("out").any(entry => entry.0 == "x")

    if now is some(kind) { replace_entry("src/x", kind) } else { remove_tree("src/x") }
    expect ship_again("plan", "--keep 1 -d 1MB", "two.plan") == [3]
    scene()
  })
}

// Runs a scene in which drive 1 has a and b. Then b was moved away for one plan, and put back for
// the next, which has c on drive 4 and b on drive 5.
fn with_returned_file(scene: fn()) {
  with_source([("a", 40_000), ("b", 40_000), ("c", 40_000)], () => {
    ship("-d 100kB -d 60kB", 1)
    rename("src/b", "b")
    expect ship_again("plan", "--keep 1 -d 60kB", "p2") == [3]
    rename("b", "src/b")
    expect ship_again("p2", "--keep 1 -d 60kB -d 60kB", "p3") == [4, 5]
    scene()
  })
}

test "an edited folder is shipped without writing its first drive again" with scenarios {
  with_source([], () => {
    write_file("src/a.txt", "stays\n")
    write_file("src/b.txt", "draft\n")
    write_file("src/docs/2026/c.txt", "report\n")
    ship("-d 22kB -d 27kB", 1)
    write_file("src/b.txt", "final\n")
    write_file("src/d.txt", "new\n")
    expect ship_again("plan", "--keep 1 -d 1MB", "two.plan") == [3]
    expect run_command("join d1 --into out") == needs("drive 2")
    expect run_command("join d3 --into out") == complete
    expect_source()
    expect run_command("join d3 --into other") == needs("drive 1")
  })
}

test "after a newer drive, a kept one gives what's still right, and a retired one nothing"
    with scenarios {
  with_old_copy_on_kept_drive(() => {
    damage("d1/spread/drive-1/b.txt")
    expect run_command("check d1").exit_code == 1 and run_command("check d3").exit_code == 0

    expect run_command("join d3 --into out") == needs("drive 1")
    expect run_command("join d2 --into out")
      == CommandResult { ..needs("drive 1"), stderr: retired_warning(2) }
    expect run_command("status out").stdout.ends_with("has 3 of 4 files\nstill needs drive 1\n")
    expect run_command("join d1 --into out") == complete
    expect_source()
  })
}

test "a kept drive is read by the names that it was written with" with scenarios {
  with_drives(() => {
    // This changes the film's number, which is in its pieces' names.
    write_file("src/a", "new")
    expect ship_again("plan", "--keep 1 --keep 3 -d 30kB,block=512 -d 30kB,block=512", "two.plan")
      == [4, 5]
    expect run_command("join d5 d4 d3 --into out") == needs("drive 1")
    expect run_command("join d1 --into out") == complete
    expect_source()
  })
}

test "of the drives in one command the newest counts, wherever it comes" with scenarios {
  drives = each("d1 d2 d3", "d1 d3 d2", "d2 d1 d3", "d2 d3 d1", "d3 d1 d2", "d3 d2 d1")
  with_old_copy_on_kept_drive(() => {
    damage("d1/spread/drive-1/b.txt")
    for _ in 0..2 {
      expect run_command("join {drives} --into out")
        == CommandResult { ..complete, stderr: retired_warning(2) }
      expect_source()
    }
  })
}

test "a newer plan that arrives partway keeps what's right, and replaces what's outdated"
    with scenarios, FileInfo = Identities {} {
  with_old_copy_on_kept_drive(() => {
    if each(true, false) {
      expect run_command("join d1 --into out") == needs("drive 2")
      expect run_command("join d3 --into out") == complete
    } else {
      expect run_command("join d2 --into out") == needs("drive 1")

      // What the retired drive gave is still right, so its damaged copy here isn't read.
      damage("d3/spread/drive-3/docs/2026/c.txt")
      expect run_command("join d3 --into out") == needs("drive 1")
      expect run_command("join d1 --into out") == complete
    }

    expect_source()
    expect mode_of("out") == mode_of("src")
  })
}

test "a kept drive's outdated file stays if I've already made it what the newer plan has"
    with scenarios {
  with_old_copy_on_kept_drive(() => {
    expect run_command("join d1 --into out") == needs("drive 2")
    write_file("out/b.txt", "final\n")

    // The new drive's copy isn't needed, so it isn't read.
    damage("d3/spread/drive-3/b.txt")
    expect run_command("join d3 --into out") == complete
    expect_source()
  })
}

test "a name may be dropped, or change its kind" with scenarios {
  with_changed_entry(each(Kind.all), each(none, :file, :empty_folder, :full_folder, :link), () => {
    expect run_command("join d3 --into out") == complete
    expect_source()
  })
}

test "a waiting piece stays only if its drive is kept and its file is unchanged" with scenarios {
  (keep, is_edited) = (each(2, 3), each(true, false))
  with_drives(() => {
    expect run_command("join d2 --into out") == needs("drives 1, 3")
    write_file("src/a", "new")
    if is_edited { damage_in_place("src/video/film.mov") }
    expect ship_again("plan", "--keep 1 --keep {keep} -d 1MB", "two.plan") == [4]

    // Either way, no piece is left under the older plan's name.
    has_film = keep == 2 or is_edited
    expect run_command("join d4 --into out") == needs_all(if has_film { [1] } else { [1, 3] })
    expect files_in("out").count(path => path.starts_with(".spread-") and path.contains("/7.")) == 0
    expect run_command("join d3 d1 --into out").stdout == "complete\n"
    expect_source()
  })
}

test "of a file that's partly put together, just the kept pieces still count" with scenarios {
  with_half_joined_film(() => {
    expect run_command("join d5 --into out") == needs("drives 3, 4")
    expect run_command("join d3 d4 --into out") == complete
    expect_source()
  })
}

test "a still newer plan takes over from one that was stopped" with scenarios {
  with_stopped_upgrade(() => {
    // The outdated file is right again, and so is mine.
    damage_in_place("src/a/1")
    write_file("src/a/2", "mine")
    expect ship_again("two.plan", "--keep 2 -d 1MB", "three.plan") == [5]
    remove_tree("d5/spread/drive-5/a")
    expect run_command("join d5 --into out") == needs("drive 2")
    expect run_command("join d4 d2 --into out")
      == CommandResult { ..complete, stderr: retired_warning(4) }
    expect_source()
  })
}

test "what I've edited or added isn't removed as outdated, and the join goes on once it's moved"
    with scenarios {
  (was, path) = each(
    (Kind.file, "out/x"),
    (Kind.link, "out/x"),
    (Kind.full_folder, "out/x"),
    (Kind.full_folder, "out/x/inner"),
    (Kind.full_folder, "out/x/added"),
  )
  with_changed_entry(was, each(none, :file), () => {
    // It has the planned file's size, and nearly its time.
    remove_tree(path)
    write_file(path, "mine")
    set_time(path, time_of("src/a"))
    for drive in ["d3", "d1", "d2"] {
      joined = run_command("join {drive} --into out")
      expect joined.exit_code == 1
      expect joined.stderr.ends_with("spread: {path} isn't what the set has there: move it away\n")
      expect read_file(path) == "mine"
    }

    // The newer plan has been met, so the retired drive can't finish the older tree.
    rename(path, "aside")
    expect run_command("join d2 --into out").stdout == "still needs drive 3\n"
    expect run_command("join d3 --into out") == complete
    expect_source()
  })
}

test "a link of mine in an outdated folder's place isn't followed or removed" with scenarios {
  with_changed_entry(:full_folder, none, () => {
    rename("out/x", "aside")
    main_host().run_function(() => file_details.make_symlink("/here/aside", "out/x"))
    expect run_command("join d3 --into out")
      == refusal("out/x isn't what the set has there: move it away")
    expect read_file("aside/inner") == "same"
  })
}

test "an outdated file that I edit while it's being read is kept" with scenarios {
  set_time_limit(300s)
  var lost = List<Int>()
  for operation in 1..=150 {
    with_old_copy_on_kept_drive(() => {
      _ = run_command("join d1 --into out")
      (_, was_edited) = sim.pause_at_file_operation(
        operation,
        1m,
        () => run_command("join d3 --into out"),
        _ => {
          is_outdated = read_file("out/b.txt") == "draft\n"
          if is_outdated { write_file("out/b.txt", "my own draft\n") }
          is_outdated
        },
      )

      if operation == 150 { expect was_edited != true }  // So no operation was left out.
      if was_edited == true and read_file("out/b.txt") != "my own draft\n" { lost.push(operation) }
    })
  }

  // No system call removes a file only if it's unchanged, so the removal itself can't be covered.
  expect lost.size == 1
}

test "a file that came back is taken from its new drive" with scenarios {
  with_returned_file(() => {
    expect run_command("join d1 --into out") == needs("drive 2")
    expect run_command("join d4 --into out") == needs("drive 5")
    expect run_command("status out").stdout.ends_with("has 2 of 3 files\nstill needs drive 5\n")
    expect run_command("join d5 --into out") == complete
    expect_source()
  })
}

test "my edit of a file that came back isn't removed with the kept drive's copy" with scenarios {
  with_returned_file(() => {
    expect run_command("join d1 --into out") == needs("drive 2")
    damage_in_place("out/b")
    edited = read_file_bytes("out/b")
    expect run_command("join d4 --into out")
      == refusal("out/b isn't what the set has there: move it away")
    expect read_file_bytes("out/b") == edited
  })
}

test "kept drives don't finish an older tree with a file that had left it and come back"
    with scenarios {
  order = each([1, 4, 6], [1, 6, 4], [4, 1, 6], [4, 6, 1], [6, 1, 4], [6, 4, 1])
  with_returned_file(() => {
    write_file("src/b", contents("b", 40_000) + copy "edit\n".bytes)
    expect ship_again("p3", "--keep 1 --keep 4 -d 60kB", "p4") == [6]
    for number in order[..2] {
      expect run_command("join d{number} --into out").exit_code == 3
    }

    expect run_command("join d{order[2]} --into out") == complete
    expect_source()
  })
}
