// These tests run the real main on a simulated machine.
import server/scenarios { CommandResult, read_file_bytes, run_command, write_file }

// Returns bytes that differ from file to file, and from one part of a file to the next.
fn contents(path: Str, size: Size) -> List<u8> {
  List.filled_by(size, at => u8((at + at / 251 + path.bytes.sum(byte => Int(byte))) % 256))
}

// On three drives of 40 kB, the film has to be cut.
const office: List<(Text, Size)> = [
  ("accounts/2026/q1.csv", 9000),
  ("accounts/2026/q2.csv", 7000),
  ("accounts/empty", 0),
  ("letters/ann.txt", 12_000),
  ("video/film.mov", 60_000),
]

const three_drives = "-d 40kB,block=512 -d 40kB,block=512 -d 40kB,block=512"

// Runs a scene on a machine that has these files in src.
fn with_source(files: [(Text, Size)], scene: fn()) {
  scenarios.run(main, autostart: false, () => {
    for (path, size) in files { write_file("src/{path}", contents(path, size)) }
    scene()
  })
}

fn refusal(message: Str) -> CommandResult {
  CommandResult { exit_code: 1, stderr: "spread: {message}\n" }
}

test "plan prints each drive's load" with scenarios {
  with_source(office, () => {
    expect run_command("plan src {three_drives} -d 1kB") == CommandResult {
      stdout: """
        drive  capacity     load  files  pieces
            1   40.0 kB  35.6 kB      4       0
            2   40.0 kB  39.8 kB      0       1
            3   40.0 kB  29.6 kB      0       1
            4    1.0 kB   unused

        """,
    }
  })
}

test "plan says why a tree doesn't fit" with scenarios {
  with_source(office, () => {
    expect run_command("plan src -d 80kB")
      == refusal("the files alone need 8000 more bytes than the drives have")
    expect run_command("plan src -d 50kB -d 50kB")
      == refusal("found no room for video/film.mov: add a drive, or use a larger one")
    expect run_command("plan nothing -d 1GB") == refusal(`"nothing": no such file or folder`)
  })
}

test "a mistake on the command line exits with 2" with scenarios {
  with_source(office, () => {
    expect run_command(each("", "plan src", "plan -d 1GB", "plan src -d big")).exit_code == 2
  })
}

test "show lists each drive's whole branches and pieces" with scenarios {
  with_source(office, () => {
    loads = run_command("plan src {three_drives} --out plan").stdout
    (heading, rest) = run_command("show plan").stdout.cut('\n')
    expect heading.starts_with("set ")
    expect rest == loads + """

      drive 1:
        accounts/
        letters/

      drive 2:
        video/film.mov (piece 1 of 2)

      drive 3:
        video/film.mov (piece 2 of 2)

      """

    _ = run_command("plan src -d 1GB --out plan")
    expect run_command("show plan").stdout.ends_with("drive 1:\n  everything\n")
  })
}

test "a plan isn't saved in its own source" with scenarios {
  with_source(office, () => {
    expect run_command("plan src -d 1GB --out src/letters/ann.txt")
      == refusal("the plan can't be saved inside the folder that it describes")
  })
}

test "a damaged plan, or another kind of file, is refused" with scenarios {
  with_source(office, () => {
    _ = run_command("plan src -d 1GB --out plan")
    write_file("plan", (read_file_bytes("plan") else [])[..100])
    expect run_command("show plan") == refusal("the index plan is damaged")
    expect run_command("show src/accounts/empty")
      == refusal(`"src/accounts/empty" isn't an index that this version can read`)
  })
}
