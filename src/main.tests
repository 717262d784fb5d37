// These tests run the real main on a simulated machine. Those of one subject are in a file of their
// own in scenes/, with that subject's helpers at the top. Shared helpers are in scenes/helpers/.
import server/scenarios { run_command, write_file }
import ./scenes/helpers/answers { edit_warning, finished_refusal, needs, refusal }
import ./scenes/helpers/machine { contents }
import ./scenes/helpers/shipments { office, reuse_command, with_old_copy_on_retired_drive }

// Runs a scene on a machine that has these files in src.
pub fn with_source(files: [(Text, Size)], scene: fn()) {
  scenarios.run(main, autostart: false, () => {
    for (path, size) in files { write_file("src/{path}", contents(path, size)) }
    scene()
  })
}

test "a mistake on the command line exits with 2" with scenarios {
  with_source(office, () => {
    expect run_command(each("", "plan src", "plan -d 1GB", "plan src -d big")).exit_code == 2
  })
}

test "a damaged drive, an edited stick and a newer tree are each refused in turn" with scenarios {
  with_old_copy_on_retired_drive(() => {
    write_file("d3/spread/index", "")
    expect run_command("join d1 d2 d3 --into out")
      == refusal(`"d3/spread/index" isn't an index that this version can read`)
    expect run_command("join d2 --into out") == needs("drive 1")

    write_file("d2/spread/drive-2/docs/b.txt", "draft\nmy note\n")
    expect run_command(reuse_command).stderr == edit_warning("d2/spread/drive-2/docs/b.txt")

    write_file("finished/a.txt", "stays\n")
    write_file("finished/docs/b.txt", "final\n")
    expect run_command("join d1 --into finished") == finished_refusal("finished/docs/b.txt")
  })
}
