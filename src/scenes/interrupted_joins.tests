// Joins that are killed, lose power, meet a failing disk or run at the same time.
import file_details
import unix { FileInfo }
import server/scenarios {
  check_concurrent, main_host, power_loss, read_file_bytes, remove_file, run_command, write_file,
}
import /src/main { with_source }
import ./helpers/answers { complete, needs }
import ./helpers/machine {
  Identities, Mode, contents, damage_in_place, describe, kill_at, mode_of, remove_tree,
}
import ./helpers/shipments {
  add_work_folder, expect_source, expect_tree, is_under_way, letter_path, office, ship, ship_again,
  with_drives, with_half_joined_film, with_old_copy_on_kept_drive,
}

// A file is either not there, or right.
fn expect_no_wrong_file() {
  for (path, size) in office {
    if read_file_bytes("out/{path}") is some(found) { expect found == contents(path, size) }
  }
}

// Runs a scene with these modes in a tree that an administrator has shipped on one drive. The
// scene's user is an ordinary one, whom a mode can lock out.
fn with_modes(folder_mode: Int, file_mode: Int, scene: fn()) {
  with_source([("a", 10), ("b/c", 10)], () => {
    main_host().edit_disk((edit disk) => disk.ignores_modes = true)
    main_host().run_function(() => {
      file_details.chmod("src/b/c", file_mode)
      file_details.chmod("src/b", folder_mode)
    })

    ship("-d 1MB", 1)
    main_host().edit_disk((edit disk) => disk.ignores_modes = false)
    scene()
  })
}

// Runs a scene in which drives 1 and 2 of the office have been joined. A newer plan retires drive
// 1, drops a folder and changes a file. It still needs the piece that's waiting, and drive 3.
fn with_changed_office(scene: fn()) {
  with_drives(() => {
    expect run_command("join d1 d2 --into out") == needs("drive 3")
    remove_tree("src/accounts/2026")
    write_file("src/accounts/2026", "now a file")
    damage_in_place("src/{letter_path}")
    expect ship_again("plan", "--keep 2 --keep 3 -d 1MB", "two.plan") == [4]
    scene()
  })
}

// Each drive in turn is the one that's interrupted: the first starts the folder, the second
// completes the film, and the third completes the tree.
test "whatever fails in a join, no wrong file has its name, and joining again finishes"
    with scenarios, FileInfo = Identities {} {
  set_time_limit(300s)
  interrupted = each(0..3)
  with_drives(() => {
    for turn, (drive, expected) in [
      ("d3", needs("drives 1, 2")),
      ("d2", needs("drive 1")),
      ("d1", complete),
    ] {
      command = "join {drive} --into out"
      if turn == interrupted {
        simulate(() => { _ = run_command(command) })
        expect_no_wrong_file()
      }

      result = run_command(command)
      expect result.exit_code == expected.exit_code and result.stdout == expected.stdout

      // Once a join has taken a drive, the drive may be put away.
      power_loss()
      expect_no_wrong_file()
    }

    expect_tree(office)
  })
}

test "a join that's killed after locking a folder carries on" with scenarios {
  set_time_limit(300s)
  with_modes(0o000, 0o644, () => {
    operation = each(1..=300)
    _ = kill_at(operation, "join d1 --into out")
    if operation == 300 { expect not is_under_way() }  // So no operation was left out.
    if is_under_way() { expect run_command("join d1 --into out") == complete }
  })
}

test "no permissions that a join has set can keep it from finishing" (
  folder_mode: Mode,
  file_mode: Mode,
  is_file_lost: Bool,
) with scenarios {
  with_modes(folder_mode, file_mode, () => {
    expect run_command("join d1 --into out") == complete

    // With its work folder back, it's as if the join had stopped just after setting every mode.
    main_host().edit_disk((edit disk) => disk.ignores_modes = true)
    add_work_folder()
    if is_file_lost { remove_file("out/b/c") }
    main_host().edit_disk((edit disk) => disk.ignores_modes = false)
    expect run_command("join d1 --into out") == complete

    main_host().edit_disk((edit disk) => disk.ignores_modes = true)
    expect_tree([("a", 10), ("b/c", 10)])
    expect mode_of("out/b") == folder_mode and mode_of("out/b/c") == file_mode
  })
}

test "two joins at once act as if one ran after the other" with scenarios {
  set_time_limit(300s)
  with_drives(() => {
    _ = run_command("join d1 --into out")
    check_concurrent("join d2 --into out", each("join d3 --into out", "status out"))
  })
}

test "two joins may start the same folder at once" with scenarios {
  set_time_limit(300s)
  with_drives(() => check_concurrent("join d1 --into out", "join d2 --into out"))
}

test "whatever fails as a newer plan arrives, the join carries on with any drive" with scenarios {
  set_time_limit(300s)
  next = each("d1", "d2", "d4")
  with_changed_office(() => {
    // The source's own times haven't been synced, so a power cut can change them.
    planned = describe("src")
    simulate(() => { _ = run_command("join d4 --into out") })
    for command in ["status out", "join {next} --into out"] {
      answer = run_command(command)
      expect answer.exit_code == 3
      expect ["drive 3\n", "drives 3, 4\n"].any(drives => answer.stdout.ends_with(drives))
    }

    expect run_command("join d4 --into out") == needs("drive 3")
    power_loss()
    expect run_command("join d3 --into out") == complete
    expect describe("out") == planned
  })
}

test "whatever fails as a half-joined file is taken apart, its kept piece still counts"
    with scenarios {
  set_time_limit(300s)
  with_half_joined_film(() => {
    simulate(() => { _ = run_command("join d5 --into out") })
    expect run_command("join d5 --into out") == needs("drives 3, 4")
    expect run_command("join d3 d4 --into out") == complete
    expect_source()
  })
}

test "a first join that's killed anywhere carries on with a drive of the other plan"
    with scenarios {
  set_time_limit(300s)
  (first, next) = each(("d1", "d3"), ("d3", "d1"))
  operation = each(1..=300)
  with_old_copy_on_kept_drive(() => {
    was_running = kill_at(operation, "join {first} --into out")
    if operation == 300 { expect not was_running }  // So no operation was left out.
    expect run_command("join {next} --into out").stderr == ""
    expect run_command("join d1 d3 --into out") == complete
    expect_source()
  })
}

test "permissions that an interrupted join has set don't keep outdated files in place"
    with scenarios {
  with_modes(0o500, 0o000, () => {
    expect run_command("join d1 --into out") == complete
    main_host().edit_disk((edit disk) => disk.ignores_modes = true)
    add_work_folder()
    remove_tree("src/b")
    expect ship_again("plan", "-d 1MB", "two.plan") == [2]
    main_host().edit_disk((edit disk) => disk.ignores_modes = false)
    expect run_command("join d2 --into out") == complete
    expect_source()
  })
}

test "a newer and an older drive may be joined at once" with scenarios {
  set_time_limit(300s)
  with_changed_office(() => {
    check_concurrent("join d4 --into out", each("join d2 --into out", "status out"))
  })
}
