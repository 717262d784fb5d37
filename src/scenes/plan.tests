// The `plan` and `show` commands.
import sim
import server/scenarios {
  CommandResult, check_all_or_nothing, read_file_bytes, run_command, write_file,
}
import /src/main { with_source }
import ./helpers/answers { refusal }
import ./helpers/shipments { office, three_drives, with_drives }

test "plan prints each drive's load" with scenarios {
  with_source(office, () => {
    expect run_command("plan src {three_drives} -d 1kB") == CommandResult {
      stdout: """
        drive  capacity     load  files  pieces
            1   40.0 kB  35.6 kB      4       0
            2   40.0 kB  39.8 kB      0       1
            3   40.0 kB  29.6 kB      0       1
            4    1.0 kB   unused

        """,
    }
  })
}

test "plan says why a tree doesn't fit" with scenarios {
  with_source(office, () => {
    expect run_command("plan src -d 80kB")
      == refusal("the files alone need 8000 more bytes than the drives have")
    expect run_command("plan src -d 50kB -d 50kB")
      == refusal("found no room for video/film.mov: add a drive, or use a larger one")
    expect run_command("plan nothing -d 1GB") == refusal(`"nothing": no such file or folder`)
  })
}

test "plan refuses a drive whose limit for one file is too small for the index" with scenarios {
  with_source(office, () => {
    planned = run_command("plan src -d 1kB -d 1MB,block=512,max-file=512")
    expect planned.exit_code == 1 and planned.stderr.contains("over drive 2's limit for one file")
  })
}

test "show lists each drive's whole branches and pieces" with scenarios {
  with_source(office, () => {
    loads = run_command("plan src {three_drives} --out plan").stdout
    (heading, rest) = run_command("show plan").stdout.cut('\n')
    expect heading.starts_with("set ")
    expect rest == loads + """

      drive 1:
        accounts/
        letters/

      drive 2:
        video/film.mov (piece 1 of 2)

      drive 3:
        video/film.mov (piece 2 of 2)

      """

    _ = run_command("plan src -d 1GB --out other.plan")
    expect run_command("show other.plan").stdout.ends_with("drive 1:\n  everything\n")
  })
}

test "a damaged plan, or another kind of file, is refused" with scenarios {
  with_source(office, () => {
    _ = run_command("plan src -d 1GB --out plan")
    write_file("plan", (read_file_bytes("plan") else [])[..100])
    expect run_command("show plan")
      == refusal("the index plan is damaged: any written drive has a copy")
    expect run_command("show src/accounts/empty")
      == refusal(`"src/accounts/empty" isn't an index that this version can read`)
  })
}

test "a plan overwrites nothing, in the source, on a drive or anywhere else" with scenarios {
  path = each("src/letters/ann.txt", "d1/mine", "d1/spread/index", "plan")
  with_drives(() => {
    before = read_file_bytes(path)
    expect run_command("plan src -d 1GB --out {path}")
      == refusal("--out names something that already exists: remove it, or use a new name")
    expect read_file_bytes(path) == before
  })
}

test "of two plans with one name, the first to be saved is kept" with scenarios {
  set_time_limit(300s)
  with_source([("a", 10)], () => {
    operation = each(1..=30)
    (first, second) = sim.pause_at_file_operation(
      operation,
      1m,
      () => run_command("plan src -d 1GB --out plan"),
      _ => run_command("plan src -d 2GB --out plan"),
    )

    if operation == 30 { expect second is none }  // So no operation was left out.

    [saved] = [first, second else refusal("")].filter(run => run.exit_code == 0)[..]
      else panic("just one of them should succeed")
    expect run_command("show plan").stdout.contains(saved.stdout)
  })
}

test "whatever fails, a plan is either saved or not" with scenarios {
  set_time_limit(300s)
  with_source([("a", 10)], () => {
    check_all_or_nothing("plan src -d 1GB --out plan", reads: ["show plan"])
  })
}
