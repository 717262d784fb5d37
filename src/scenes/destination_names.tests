// The ways to spell the destination's name.
import file_details
import io
import system
import unix { FileInfo }
import server/scenarios { CommandResult, main_host, power_loss, run_command, write_file }
import /src/main { with_source }
import ./helpers/answers { complete, needs, refusal }
import ./helpers/machine {
  Identities, describe, ignore_case, listing, make_link, make_my_folder, mode_of,
  run_without_changing, set_mode,
}
import ./helpers/shipments {
  expect_source, ship, with_old_copy_on_retired_drive, with_uncut_drives,
}

// Returns names for spelled/out. Each starts as one, and takes up to two detours that lead back.
fn spellings() -> List<Text> {
  detours = ["", "/", "/.", "/../out", "/docs/..", "/../../shortcut"]
  var names = List<Text>()
  for start in ["spelled/out", "./spelled/out", "/here/spelled/out", "./shortcut"] {
    for first in detours {
      for second in detours { names.push_unique("{start}{first}{second}") }
    }
  }

  names
}

// A name can go through docs only once that's there.
fn usable(name: Str) -> Text {
  if mode_of("spelled/out/docs") is none { name.replace("/docs/..", "/.") } else { name }
}

fn make_shortcut() {
  main_host().run_function(() => {
    io.make_folders("spelled")
    file_details.make_symlink("spelled/out", "shortcut")
  })
}

// Leaves out the words of a message that are paths.
fn without_paths(result: CommandResult) -> CommandResult {
  words = result.stderr.words().filter(word => not word.has('/'))
  CommandResult { ..result, stderr: words.join(" ") }
}

// Returns the mode of everything below a folder.
fn modes(top: Path) -> List<Int?> {
  listing(top).map(((path, _)) => mode_of(top.inside(path) else panic("it was listed")))
}

type Destination = empty | cluttered | begun | finished

test "the destination may be named by a dot, or from a folder inside it" with scenarios {
  with_old_copy_on_retired_drive(() => {
    expect run_command("join d1 --into out") == needs("drive 2")
    expect run_command("join d3 --into out/.") == complete
    expect run_command("join d3 --into out/docs/..") == complete
    expect_source()

    expect run_without_changing("/here", "join d1 d3 --into .")
      == refusal(`"." isn't empty: name a new folder`)
    expect run_without_changing("/here", "join d1 d3 --into nosuch/.")
      == refusal(`"nosuch/.": no such file or folder`)
  })
}

test "a join does the same by any names for its destination as by the plain one"
    with scenarios, FileInfo = Identities {} {
  set_time_limit(300s)

  // An older drive comes first, then the newer plan, and the last two meet a finished tree.
  drives = [2, 3, 1, 1, 3]
  (destination, all_names) = (each(Destination.all), spellings())
  names = each(all_names.chunks(drives.size).list())
  with_old_copy_on_retired_drive(() => {
    make_shortcut()
    main_host().run_function(() => io.make_folders("plain"))
    for out in ["plain/out", "spelled/out"] {
      match destination {
        :empty => make_my_folder(system.any_path(out), 0o2770)
        :cluttered => write_file("{out}/docs/mine", "keep")
        :begun => expect run_command("join d2 --into {out}") == needs("drive 1")
        :finished => expect run_command("join d1 d3 --into {out}") == complete
      }
    }

    for turn, name in names {
      (command, before) = ("join d{drives[turn]} --into", describe("spelled"))
      expected = run_command("{command} plain/out")
      expect without_paths(run_command("{command} {usable(name)}")) == without_paths(expected)
      expect listing("spelled") == listing("plain") and modes("spelled") == modes("plain")
      if expected.exit_code == 0 { expect describe("spelled") == describe("plain") }
      if expected.exit_code == 1 { expect describe("spelled") == before }
    }
  })
}

test "my folder stays, with its permissions, by any name that a join is refused under"
    with scenarios {
  with_source([("Docs/a", 10), ("docs/b", 10)], () => {
    ship("-d 1MB", 1)
    make_shortcut()
    make_my_folder("spelled/out", 0o2770)
    ignore_case()
    expected = without_paths(run_command("join d1 --into spelled/out"))
    expect expected.stderr.contains("ignores case")
    for name in spellings() {
      expect without_paths(run_command("join d1 --into {usable(name)}")) == expected
      expect listing("spelled/out").is_empty() and mode_of("spelled/out") == 0o2770
    }
  })
}

test "a finished join survives a power cut, by any name for a folder that I've just made"
    with scenarios {
  set_time_limit(300s)
  name = each(spellings())
  with_old_copy_on_retired_drive(() => {
    make_shortcut()
    main_host().run_function(() => file_details.make_folder("spelled/out", 0o700, durable: false))
    expect run_command("join d1 d3 --into {usable(name)}") == complete
    power_loss()
    expect describe("spelled/out") == describe("src")
  })
}

test "a name that leads to no folder fails, and makes nothing" with scenarios {
  name =
    "{each("nosuch", "shortcut", "plan")}/{each(".", "..", "../out", "x/.")}{each("", "/", "/.")}"
  with_uncut_drives(() => {
    make_shortcut()
    result = run_without_changing("/here", "join d1 d2 --into {name}")
    reason = if name.starts_with("plan") { "it isn't a folder" } else { "no such file or folder" }
    expect without_paths(result) == without_paths(refusal("{name}: {reason}"))
  })
}

test "a new folder is made, and removed on a refusal, whatever dots and slashes its name has"
    with scenarios {
  name = each("new/", "new//", "./new", "src/../new", "new.", "new..", "...", ".new")
  path = system.any_path(name)
  with_source([("a", 10)], () => {
    make_link("src/latest")
    set_mode("src", 0o751)
    ship("-d 1MB", 1)

    main_host().edit_disk((edit disk) => disk.supports_links = false)
    expect run_command("join d1 --into {name}").stderr.contains("can't hold links")
    expect mode_of(path) is none

    main_host().edit_disk((edit disk) => disk.supports_links = true)
    expect run_command("join d1 --into {name}") == complete
    expect describe(path) == describe("src") and mode_of(path) == 0o751
  })
}
