// These tests run the real main on a simulated machine. Those of one subject are in a file of their
// own in scenes/, with that subject's helpers at the top. Shared helpers are in scenes/helpers/.
import server/scenarios { CommandResult, read_file, run_command, write_file }
import ./scenes/helpers/answers {
  complete, edit_warning, finished_refusal, needs, refusal, table_heading, written,
}
import ./scenes/helpers/machine { contents }
import ./scenes/helpers/shipments { office, reuse_command, with_old_copy_on_retired_drive }

// Runs a scene on a machine that has these files in src.
pub fn with_source(files: [(Text, Size)], scene: fn()) {
  scenarios.run(main, autostart: false, () => {
    for (path, size) in files { write_file("src/{path}", contents(path, size)) }
    scene()
  })
}

test "a mistake on the command line exits with 2" with scenarios {
  with_source(office, () => {
    expect run_command(each("", "plan src", "plan -d 1GB", "plan src -d big")).exit_code == 2
  })
}

test "a block size that isn't a power of two is a mistake on the command line" with scenarios {
  with_source(office, () => {
    planned = run_command("plan src -d 1MB,block=1000")
    expect planned.exit_code == 2 and planned.stdout == ""
    expect planned.stderr.contains("power of two")
  })
}

test "a cut file with a damaged piece comes back once that piece is mended" with scenarios {
  film = List.filled_by(500, frame => "frame {frame.zero_pad(3)}\n").join("")
  piece = "usb2/spread/drive-2/film.txt~1.part2"
  with_source([], () => {
    write_file("src/film.txt", film)
    write_file("usb1/label.txt", "red\n")
    write_file("usb2/label.txt", "blue\n")
    expect run_command("plan src -d 18kB -d 18kB -d 1kB --out film.plan") == CommandResult {
      stdout: table_heading + """
            1   18.0 kB  17.5 kB      0       1
            2   18.0 kB  17.5 kB      0       1
            3    1.0 kB   unused

        """,
    }

    for number in 1..=2 {
      expect run_command("write film.plan {number} --from src --to usb{number}") == written(number)
    }

    write_file(piece, film[4096..].replace("frame 499", "frame 500"))
    warning = "spread: drive 2: film.txt (piece 2 of 2): its checksum is wrong\n"
    checked = run_command("check usb2")
    expect checked.exit_code == 1 and checked.stdout == "" and checked.stderr.starts_with(warning)
    expect run_command("join usb2 usb1 --into out")
      == CommandResult { exit_code: 1, stdout: "still needs drive 2\n", stderr: warning }

    write_file(piece, film[4096..])
    expect run_command("join usb2 --into out") == complete
    expect read_file("out/film.txt") == film
    expect run_command("status out") == refusal("no reassembly is under way in out")
  })
}

test "a damaged drive, an edited stick and a newer tree are each refused in turn" with scenarios {
  with_old_copy_on_retired_drive(() => {
    write_file("d3/spread/index", "")
    expect run_command("join d1 d2 d3 --into out")
      == refusal(`"d3/spread/index" isn't an index that this version can read`)
    expect run_command("join d2 --into out") == needs("drive 1")

    write_file("d2/spread/drive-2/docs/b.txt", "draft\nmy note\n")
    expect run_command(reuse_command).stderr == edit_warning("d2/spread/drive-2/docs/b.txt")

    write_file("finished/a.txt", "stays\n")
    write_file("finished/docs/b.txt", "final\n")
    expect run_command("join d1 --into finished") == finished_refusal("finished/docs/b.txt")
  })
}
