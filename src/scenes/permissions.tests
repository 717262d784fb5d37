// The permissions that the destination ends with, and those of the folders in it.
import file_details
import io
import sim
import system
import unix { FileInfo }
import server/scenarios { main_host, run_command, write_file }
import /src/main { with_source }
import ./helpers/answers { complete, needs, refusal }
import ./helpers/machine {
  Births, Identities, Mode, contents, files_in, kill_at, long_ago, make_my_folder, mode_of,
  remove_tree, rename, set_mode, time_of,
}
import ./helpers/shipments {
  add_work_folder, expect_source, expect_tree, is_under_way, office, ship, ship_again, three_drives,
  uncut, with_old_copy_on_retired_drive, work_folder,
}

// Runs a scene with a tree on two drives, whose top has this mode.
fn with_top_mode(mode: Int, scene: fn()) {
  with_source(uncut, () => {
    set_mode("src", mode)
    ship(three_drives, 2)
    scene()
  })
}

// With the set-id and sticky bits.
type FullMode = Int where 0 <= it <= 0o7777

test "a private folder or a team's folder isn't thrown open" with scenarios {
  mode = each(0o700, 0o2770)
  with_top_mode(0o777, () => {
    make_my_folder("out", mode)
    expect run_command("join d1 d2 --into out") == complete
    expect mode_of("out") == mode
  })
}

test "the destination has the top's permissions if join made it, and otherwise mine" (
  top: Mode,
  mine: FullMode?,
  earlier_runs: [Bool; 2],
  later: FullMode,
) with scenarios, FileInfo = Identities {} {
  set_time_limit(300s)
  with_source(uncut, () => {
    // A folder can be planned only if it can be read, and joined into only if it can be written.
    set_mode("src", top | 0o500)
    ship(three_drives, 2)
    own = mine.map(mode => mode | 0o700)
    if own is some(mode) { make_my_folder("out", mode) }

    for does_run in earlier_runs {
      if not does_run { continue }
      expect run_command("join d2 --into out") == needs("drive 1")
      expect mode_of("out") == (own else 0o700)
    }

    expect run_command("join d1 d2 --into out") == complete
    expect mode_of("out") == (own else (top | 0o500))
    expect time_of("out") == time_of("src")

    set_mode("out", later | 0o500)
    main_host().run_function(() => file_details.set_times("out", long_ago, long_ago))
    expect run_command("join d1 --into out") == complete
    expect mode_of("out") == (later | 0o500) and time_of("out") == time_of("src")
  })
}

test "a finished tree that I've made private stays private" with scenarios {
  with_top_mode(0o777, () => {
    expect run_command("join d1 d2 --into out") == complete
    for path in ["out", "out/a"] { set_mode(system.any_path(path), 0o700) }
    expect run_command("join d1 --into out") == complete
    expect mode_of("out") == 0o700 and mode_of("out/a") == 0o700
  })
}

test "whatever fails in a join, my folder keeps its permissions"
    with scenarios, FileInfo = Identities {} {
  set_time_limit(300s)
  with_top_mode(0o777, () => {
    make_my_folder("out", 0o3750)
    main_host().run_function(() => io.sync("out"))
    simulate(() => { _ = run_command("join d1 d2 --into out") })
    expect mode_of("out") == 0o3750
    expect run_command("join d1 d2 --into out").stdout == "complete\n"
    expect mode_of("out") == 0o3750
  })
}

test "a folder of mine keeps its permissions if I move a reassembly into it"
    with scenarios, FileInfo = Identities {} {
  with_top_mode(0o777, () => {
    expect run_command("join d1 --into first") == needs("drive 2")
    make_my_folder("out", 0o700)
    main_host().run_function(() => {
      for name in io.list_names("first") { io.rename("first/{name}", "out/{name}") }
    })

    expect run_command("join d2 --into out") == complete
    expect mode_of("out") == 0o700
  })
}

test "a folder of mine keeps its permissions, whatever its disk says of it"
    with scenarios,
      FileInfo = Identities { births: each(Births.all), reuses_numbers: each(true, false) } {
  (mode, name) = (each(0o700, 0o2770), each("out", "private"))
  with_top_mode(0o755, () => {
    expect run_command("join d1 --into out") == needs("drive 2")
    rename("out", "hold")
    make_my_folder(system.any_path(name), mode)
    for entry in main_host().run_function(() => io.list_names("hold")) {
      rename("hold/{entry}", "{name}/{entry}")
    }

    remove_tree("hold")
    expect run_command("join d2 --into {name}") == complete
    expect mode_of(system.any_path(name)) == mode
  })
}

test "a reassembly that an older version began is finished, and its folder keeps what it has"
    with scenarios, FileInfo = Identities {} {
  mode = each(0o700, 0o2770)
  with_top_mode(0o777, () => {
    make_my_folder("out", mode)
    add_work_folder()

    // One version had no record of who made the folder, and the next had just an inode number.
    inode = main_host().run_function(() => io.stat("out")?.inode) else panic("it was just made")
    if each(true, false) { write_file("{work_folder()}/made", "{inode}\n") }
    write_file("out/b/3", contents("b/3", 20_000))
    expect run_command("join d1 --into out") == complete
    expect_tree(uncut)
    expect mode_of("out") == mode
  })
}

test "a later run knows join's folder only by its creation time, and the run that made it always does"
    with scenarios, FileInfo = Identities { births: each(Births.all) } {
  with_top_mode(0o751, () => {
    expect run_command("join d1 d2 --into together") == complete
    expect mode_of("together") == 0o751

    expect run_command("join d1 --into first") == needs("drive 2")
    rename("first", "out")
    expect run_command("join d2 --into out") == complete
    expect mode_of("out") == if FileInfo.births is :known { 0o751 } else { 0o700 }
  })
}

test "a folder that join made gets the top's permissions, wherever a later run is killed"
    with scenarios, FileInfo = Identities {} {
  set_time_limit(300s)
  with_top_mode(0o751, () => {
    expect run_command("join d2 --into out") == needs("drive 1")
    operation = each(1..=400)
    _ = kill_at(operation, "join d1 --into out")
    if operation == 400 { expect not is_under_way() }  // So no operation was left out.
    expect run_command("join d1 --into out") == complete
    expect mode_of("out") == 0o751
  })
}

test "a folder that one join made gets the top's permissions, even if another fills it"
    with scenarios, FileInfo = Identities {} {
  set_time_limit(300s)
  with_top_mode(0o751, () => {
    operation = each(1..=60)
    (first, was_started) = sim.pause_at_file_operation(
      operation,
      1s,  // A much longer pause would make the first join give up on the lock.
      () => run_command("join d1 --into out"),
      _ => {
        is_started = not files_in("out").is_empty()
        if not is_started {
          expect run_command("join d1 d2 --into out").stdout == "complete\n"
        }

        is_started
      },
    )

    if operation == 60 { expect was_started == true }  // So no operation was left out.
    expect first.exit_code != 1
    expect run_command("join d2 --into out") == complete
    expect mode_of("out") == 0o751
  })
}

test "a read-only folder is filled from several drives, and only then locked"
    with scenarios, FileInfo = Identities {} {
  with_source(office, () => {
    main_host().run_function(() => {
      file_details.chmod("src/video/film.mov", 0o440)
      file_details.chmod("src/video", 0o550)
      file_details.chmod("src", 0o555)
    })

    ship(three_drives, 3)
    _ = run_command("join d2 --into out")
    expect mode_of("out") == 0o700

    expect run_command("join d1 d3 --into out") == complete
    expect [mode_of("out"), mode_of("out/video"), mode_of("out/video/film.mov")]
      == [0o555, 0o550, 0o440]
  })
}

test "a folder that I put in the place of one of the tree's gets its planned permissions"
    with scenarios {
  with_old_copy_on_retired_drive(() => {
    expect run_command("join d1 --into out") == needs("drive 2")
    remove_tree("out/docs")
    make_my_folder("out/docs", 0o700)
    expect run_command("join d2 --into out") == complete
    expect mode_of("out/docs") == 0o755
  })
}

test "a folder that I added to a reassembly isn't opened up by a newer plan that has its name" (
  mine: FullMode,
  planned: Mode,
  is_deep: Bool,
  was_file: Bool,
) with scenarios {
  set_time_limit(300s)
  name = if is_deep { "a/x" } else { "x" }
  (own, from, to) = (mine | 0o700, system.any_path("src/{name}"), system.any_path("out/{name}"))
  with_source(uncut, () => {
    if was_file { write_file("src/{name}", "same") }
    ship(three_drives, 2)
    expect run_command("join d1 --into out") == needs("drive 2")
    for top in ["src", "out"] { remove_tree("{top}/{name}") }
    make_my_folder(to, own)
    make_my_folder(from, planned | 0o500)
    expect ship_again("plan", "--keep 1 -d 1MB", "two.plan") == [4]

    if (planned & ~own) != 0 {
      expect run_command("join d4 --into out")
        == refusal("out/{name} isn't what the set has there: move it away")
      expect mode_of(to) == own
      rename("out/{name}", "aside")
    }

    expect run_command("join d4 --into out") == complete
    expect_source()
  })
}
