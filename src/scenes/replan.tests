// The `replan` command.
import server/scenarios { CommandResult, run_command, write_file }
import /src/main { with_source }
import ./helpers/answers { refusal, table_heading }
import ./helpers/machine { add_entry, contents, set_mode }
import ./helpers/shipments { ship, with_drives, with_source_edited_since_plan, work_folder }

test "replan keeps what's unchanged on a kept drive, and puts the rest on new ones" with scenarios {
  older = each("plan", "d2/spread/index")
  with_source_edited_since_plan(() => {
    expect run_command("show plan").stdout.contains(
      "{table_heading}    1   22.0 kB  21.9 kB      2       0\n    2   27.0 kB  26.2 kB      1       0\n"
    )

    set_mode("src/a.txt", 0o400)
    loads = table_heading + """
          1   22.0 kB     kept      1       0
          2   27.0 kB  retired
          3    1.0 MB  35.0 kB      3       0

      """
    for out in ["", " --out two.plan"] {
      expect run_command("replan {older} --from src --keep 1 -d 1MB{out}")
        == CommandResult { stdout: loads }
    }

    expect run_command("show two.plan").stdout
      .ends_with("{loads}\ndrive 1:\n  a.txt\n\ndrive 3:\n  b.txt\n  d.txt\n  docs/\n")
    expect run_command("replan plan --from src -d 1MB --out two.plan")
      == refusal("--out names something that already exists: remove it, or use a new name")
  })
}

test "a cut file keeps its pieces only if all of it is unchanged" with scenarios {
  with_drives(() => {
    command = "replan plan --from src --keep 1 --keep 2 -d 1MB"
    expect run_command(command).stdout == table_heading + """
          1   40.0 kB     kept      4       0
          2   40.0 kB     kept      0       1
          3   40.0 kB  retired
          4    1.0 MB  42.4 kB      0       1

      """

    // The change is in the piece that's retired.
    write_file("src/video/film.mov", contents("video/film.mov", 59_999) + [0])
    expect run_command(command).stdout == table_heading + """
          1   40.0 kB     kept      4       0
          2   40.0 kB     kept      0       0
          3   40.0 kB  retired
          4    1.0 MB  79.2 kB      1       0

      """
  })
}

test "replan counts only what the new drives have to hold, and names them by their numbers"
    with scenarios {
  with_drives(() => {
    command = "replan plan --from src --keep 2 --keep 3"
    expect run_command("{command} -d 20kB")
      == refusal("the files alone need 8000 more bytes than the drives have")
    expect run_command("{command} -d 1MB -d 1MB,block=512,max-file=512").stderr
      .contains("over drive 5's limit for one file")
  })
}

test "replan refuses to keep a drive that it can't, or all of them" with scenarios {
  with_source_edited_since_plan(() => {
    _ = run_command("replan plan --from src --keep 1 -d 1MB -d 1kB --out two.plan")
    for (keep, message) in [
      ("2", "can't keep drive 2, which is retired"),
      ("4", "can't keep drive 4, which is unused"),
      ("1 --keep 5", "can't keep drive 5, which isn't in the plan"),
      ("1 --keep 3", "that keeps every drive that the plan takes files from: retire at least one"),
    ] {
      expect run_command("replan two.plan --from src --keep {keep} -d 1MB") == refusal(message)
    }

    expect run_command("replan two.plan --from src --keep 3 --keep 3 -d 1MB").stdout
      == table_heading + """
            1   22.0 kB  retired
            2   27.0 kB  retired
            3    1.0 MB     kept      3       0
            4    1.0 kB  retired
            5    1.0 MB  17.5 kB      1       0

        """
  })
}

test "a tree with no files can be planned again, but not on the drive that would finish it"
    with scenarios {
  with_source([], () => {
    add_entry("src/empty", :empty_folder)
    ship("-d 1MB", 1)
    expect run_command("replan plan --from src -d 1MB").exit_code == 0
    expect run_command("replan plan --from src --keep 1 -d 1MB").stderr
      .contains("retire at least one")
  })
}

test "replan refuses a tree that would pass for a reassembly of its own line" with scenarios {
  with_source_edited_since_plan(() => {
    name = work_folder().trim_prefix("out/") + each("", "-0123456789abcdef")
    write_file("src/{name} copy/index", "mine")
    write_file("src/docs/{name}/index", "mine")
    expect run_command("replan plan --from src -d 1MB").exit_code == 0

    write_file("src/{name}/index", "mine")
    expect run_command("replan plan --from src -d 1MB")
      == refusal("join would take src/{name} for its own work folder: move it away")
  })
}
