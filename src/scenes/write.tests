// The `write` and `check` commands, apart from `--reuse`.
import server/scenarios {
  CommandResult, check_all_or_nothing, check_concurrent, main_host, read_file_bytes, remove_file,
  run_command, write_file,
}
import ./helpers/answers { complete, refusal }
import ./helpers/machine { Kind, add_entry, contents, damage, files_in, rename }
import ./helpers/shipments {
  expect_tree, first_piece, office, second_piece, with_drives, with_plan,
  with_source_edited_since_plan, write_command,
}

test "each drive gets its share and the whole index" with scenarios {
  with_drives(() => {
    expect files_in("d1") == [
      "mine",
      "spread/drive-1/accounts/2026/q1.csv",
      "spread/drive-1/accounts/2026/q2.csv",
      "spread/drive-1/accounts/empty",
      "spread/drive-1/letters/ann.txt",
      "spread/index",
    ]
    expect (read_file_bytes(first_piece) else []) + (read_file_bytes(second_piece) else [])
      == contents("video/film.mov", 60_000)
    for number in 1..=3 {
      expect read_file_bytes("d{number}/spread/index") == read_file_bytes("plan")
    }
  })
}

test "a written drive isn't overwritten" with scenarios {
  with_drives(() => {
    expect run_command(write_command(1)).exit_code == 0
    expect run_command("write plan 2 --from src --to d1").stderr.contains("already holds drive 1")

    _ = run_command("plan src -d 1GB --out other.plan")
    expect run_command("write other.plan 1 --from src --to d1").stderr
      .contains("already holds drive 1")
    expect run_command("check d1").exit_code == 0
  })
}

test "write refuses a drive that's unplanned, too full or inside the source" with scenarios {
  with_plan(() => {
    expect run_command(write_command(4)) == refusal("the plan puts nothing on drive 4")
    expect run_command("write plan 1 --from src --to src/video")
      == refusal("the drive can't be inside the source")

    main_host().edit_disk((edit disk) => disk.free_bytes = 30_000)
    expect run_command(write_command(1)).stderr.contains("has 30000 bytes free")
  })
}

test "write refuses a kept or a retired drive, and says which it is" with scenarios {
  with_source_edited_since_plan(() => {
    _ = run_command("replan plan --from src --keep 1 -d 1MB --out two.plan")
    expect run_command("write two.plan 1 --from src --to d1")
      == refusal("drive 1 is kept from an earlier plan, and stays as it is")
    expect run_command("write two.plan 2 --from src --to d2")
      == refusal("drive 2 is retired, and is no longer needed")
  })
}

test "a file that changed after planning stops the write, which leaves nothing" with scenarios {
  with_plan(() => {
    letter = contents("letters/ann.txt", 12_000)
    write_file("src/letters/ann.txt", each(letter + [0], letter[1..] + [0], letter[..5] + []))
    expect run_command(write_command(1)).stderr.contains("has changed since the plan was made")
    expect files_in("d1") == ["mine"]
  })
}

test "write advises replan when a file has changed or gone, or has become something else"
    with scenarios {
  path = each("src/letters", "src/letters/ann.txt")
  replacement: Kind? = each(none, :file, :empty_folder, :link)
  with_plan(() => {
    rename(path, "aside")
    if replacement is some(kind) { add_entry(path, kind) }
    what = if path.ends_with(".txt") and replacement == :file { "changed" } else { "gone" }
    expect run_command(write_command(1)) == refusal(
      "\"src/letters/ann.txt\" has {what} since the plan was made: use replan, which can keep written drives"
    )
    expect files_in("d1") == ["mine"]
  })
}

test "check names what's damaged or missing" with scenarios {
  with_drives(() => {
    expect run_command("check d1").stdout.ends_with(" is intact\n")
    expect run_command("check src") == refusal(`"src" isn't a drive of a set`)

    damage("d1/spread/drive-1/letters/ann.txt")
    remove_file("d1/spread/drive-1/accounts/empty")
    expect run_command("check d1") == CommandResult {
      exit_code: 1,
      stderr: """
        spread: drive 1: accounts/empty: "d1/spread/drive-1/accounts/empty": no such file or folder
        spread: drive 1: letters/ann.txt: its checksum is wrong
        spread: drive 1 is damaged: remove its spread folder, and write it again

        """,
    }
  })
}

test "a file that has grown isn't intact, though join can still take its planned bytes"
    with scenarios {
  (number, path, label) = each(
    (1, "d1/spread/drive-1/letters/ann.txt", "letters/ann.txt"),
    (1, "d1/spread/drive-1/accounts/empty", "accounts/empty"),
    (2, first_piece, "video/film.mov (piece 1 of 2)"),
  )
  with_drives(() => {
    write_file(path, (read_file_bytes(path) else panic("there's no such file")) + [0])
    for command in ["check d{number}", write_command(number)] {
      expect run_command(command) == CommandResult {
        exit_code: 1,
        stderr: """
          spread: drive {number}: {label}: bytes have been added to its end
          spread: drive {number} is damaged: remove its spread folder, and write it again

          """,
      }
    }

    expect run_command("join d1 d2 d3 --into out") == complete
    expect_tree(office)
  })
}

test "whatever fails, a drive is either written or not" with scenarios {
  set_time_limit(300s)
  with_plan(() => check_all_or_nothing(write_command(1), reads: ["check d1"]))
}

test "of two writes to one drive, one wins" with scenarios {
  set_time_limit(300s)
  with_plan(() => {
    check_concurrent(write_command(1), "write plan 2 --from src --to d1", reads: ["check d1"])
  })
}
