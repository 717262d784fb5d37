// Disks that ignore case, have no links or won't set modes.
import file_details
import io
import system { Disk, Fs }
import unix { FileControl, FileInfo }
import server/scenarios { CommandResult, main_host, read_file, run_command, write_file }
import /src/drives { Description }
import /src/indexes
import /src/joining
import /src/main { with_source }
import /src/planning
import /src/writing
import ./helpers/answers { complete, needs, refusal }
import ./helpers/machine {
  Kind, add_entry, contents, files_in, ignore_case, listing, make_link, make_my_folder, mode_of,
  rename, set_time,
}
import ./helpers/shipments {
  add_work_folder, expect_tree, office, ship, ship_again, three_drives, with_drives, with_plan,
  with_source_edited_since_plan, write_command,
}

fn case_refusal(first: Str, second: Str) -> CommandResult {
  refusal(
    "\"out\" ignores case, so it can't hold both {first} and {second}: join onto another disk"
  )
}

fn link_refusal(path: Str) -> CommandResult {
  refusal("\"out\" can't hold links, and {path} is one: join onto another disk")
}

type Depth = Int where 1 <= it <= 3

// Each pair is in the order of a listing.
table Names | first: Str | second: Str | are_twins: Bool {
  ascii     | "DOCS"     | "Docs"      | true
  accented  | "É"        | "é"         | true
  composed  | "e\u{301}" | "é"         | true
  unrelated | "Doc"      | "docs"      | false
  lookalike | "2"        | "²"         | false
}

test "join refuses just the disks that can't hold the tree, and leaves them as they were" (
  names: Names,
  kinds: [Kind; 2],
  depth: Depth,
  ignores_case: Bool,
  supports_links: Bool,
  is_mine: Bool,
) with scenarios {
  set_time_limit(300s)
  above = "deep/".repeat(depth - 1)
  (first, second) = ("{above}{names.first}", "{above}{names.second}")

  // One name sorts between the twins, and one in another folder is no twin of theirs.
  with_source([("{above}DOc_/other/docs", 10), ("{above}z", 10)], () => {
    add_entry("src/{first}", kinds[0])
    add_entry("src/{second}", kinds[1])
    ship("-d 1MB", 1)
    if is_mine { make_my_folder("out", 0o2770) }
    main_host().edit_disk((edit disk) => {
      disk.ignores_case = ignores_case
      disk.supports_links = supports_links
    })

    expected = if ignores_case and names.are_twins {
      case_refusal(first, second)
    } else if not supports_links and kinds.has(:link) {
      link_refusal(if kinds[0] is :link { first } else { second })
    } else {
      complete
    }

    expect run_command("join d1 --into out") == expected
    if expected == complete {
      expect listing("out") == listing("src")
    } else if is_mine {
      expect listing("out").is_empty() and mode_of("out") == 0o2770
    } else {
      expect mode_of("out") is none
    }
  })
}

test "on a disk that ignores case, a file doesn't pass for its twin" with scenarios {
  with_source([("Report", 20_000), ("report", 20_000)], () => {
    for path in ["src/Report", "src/report"] { set_time(path, system.FileTime.from_seconds(1)) }
    ship(three_drives, 2)
    ignore_case()
    expect run_command("join d1 d2 --into out") == case_refusal("Report", "report")
  })
}

test "a disk that would merge two folders is refused" with scenarios {
  with_source([("Docs/a", 10), ("docs/b", 10)], () => {
    ship("-d 1MB", 1)
    ignore_case()
    expect run_command("join d1 --into out") == case_refusal("Docs", "docs")
    expect files_in("out").is_empty()
  })
}

test "a refusal names long paths in full" with scenarios {
  above = "{"x".repeat(200)}/".repeat(15)
  with_source([("{above}A", 10), ("{above}a", 10)], () => {
    ship("-d 1MB", 1)
    ignore_case()
    message = run_command("join d1 --into out").stderr
    expect message.contains("{above}A") and message.contains("{above}a")
    expect message.ends_with("join onto another disk\n")
  })
}

test "folders that an older version has merged aren't called complete" with scenarios {
  (above, is_finished) = (each("", "a/b/"), each(true, false))
  with_source([("{above}Docs/x", 10), ("{above}docs/y", 10)], () => {
    ship("-d 1MB", 1)
    write_file("out/{above}Docs/x", contents("{above}Docs/x", 10))
    write_file("out/{above}Docs/y", contents("{above}docs/y", 10))
    if not is_finished { add_work_folder() }
    ignore_case()

    before = listing("out")
    expect run_command("join d1 --into out") == case_refusal("{above}Docs", "{above}docs")
    expect listing("out") == before
  })
}

test "an entry whose name has changed its case isn't there under its own name" with scenarios {
  (path, renamed) = each(("a/1.txt", "a/1.TXT"), ("a", "A"))
  with_source([("a/1.txt", 20_000), ("b", 20_000)], () => {
    ship(three_drives, 2)
    expect run_command("join d1 --into out") == needs("drive 2")
    rename("out/{path}", "out/{renamed}")
    ignore_case()
    expect run_command("join d2 --into out")
      == refusal("{path} is spelled another way in out: rename it, or join onto another disk")

    rename("out/{renamed}", "aside")
    rename("aside", "out/{path}")
    expect run_command("join d2 --into out") == complete
  })
}

test "a disk that can't hold a link is refused" with scenarios {
  with_source([("a/b", 10)], () => {
    make_link("src/a/latest")
    ship("-d 1MB", 1)
    main_host().edit_disk((edit disk) => disk.supports_links = false)
    expect run_command("join d1 --into out") == link_refusal("a/latest")
    expect files_in("out").is_empty()
  })
}

test "a disk can't hold links, whichever way its driver says so"
    with Fs, Disk, FileInfo, FileControl = system.FakeDisk.new() {
  Fs.files["src/a"] = []
  file_details.make_symlink("/here/src/a", "src/link")
  _ = planning.plan_folder("src", [Description("1MB")], "plan")
  io.make_folders("d1")
  writing.write_drive(indexes.read(io.open("plan")), 0, "src", "d1")

  FileControl.any_link_in.answer_next(:failed(each(:unsupported, :denied, :other)))
  _ = joining.join(["d1"], "out", typed: "out") catch e {
    expect "{e}".contains("can't hold links")
    return
  }

  panic("the join wasn't refused")
}

test "a newer tree that the disk can't hold leaves the reassembly as it was" with scenarios {
  is_link = each(true, false)
  with_source_edited_since_plan(() => {
    if is_link { make_link("src/link") } else { write_file("src/D.txt", "twin") }
    _ = ship_again("plan", "--keep 1 -d 1MB", "two.plan")
    _ = run_command("join d1 --into out")
    main_host().edit_disk((edit disk) => (disk.ignores_case, disk.supports_links) = (true, false))

    before = listing("out")
    expect run_command("join d3 --into out")
      == if is_link { link_refusal("link") } else { case_refusal("D.txt", "d.txt") }
    expect listing("out") == before and read_file("out/b.txt") == "draft\n"
    expect run_command("join d2 --into out") == complete
  })
}

test "a disk that won't set modes still gets the files" with scenarios {
  with_drives(() => {
    main_host().edit_disk((edit disk) => disk.fixed_mode = 0o755)
    expect run_command("join d1 d2 d3 --into out").stdout == "complete\n"
    expect_tree(office)
  })
}

test "drives can be written and joined on a disk that can do as little as FAT" with scenarios {
  with_plan(() => {
    main_host().edit_disk((edit disk) => {
      disk.supports_links = false
      disk.supports_new_renames = false
      disk.can_sync_folders = false
      disk.ignores_case = true
      disk.fixed_mode = 0o755
    })

    for number in 1..=3 { expect run_command(write_command(number)).exit_code == 0 }
    expect run_command("join d1 d2 d3 --into out").stdout == "complete\n"
    expect_tree(office)
  })
}

test "twins go through a FAT32 drive, and come back apart on an ordinary disk" with scenarios {
  with_source([], () => {
    files = [
      ("Docs/a.txt", "upper\n"),
      ("Report", "same\n"),
      ("docs/a.txt", "lower\n"),
      ("report", "same\n"),
    ]
    for (path, text) in files { write_file("src/{path}", text) }
    for path in ["usb/mine.txt", "taken/mine.txt"] { write_file(path, "keep\n") }
    loads = CommandResult {
      stdout: "drive  capacity      load  files  pieces\n    1    1.0 MB  297.4 kB      4       0\n",
    }

    expect run_command("plan src -d 1MB,fat32 --out src.plan") == loads
    expect run_command("write src.plan 1 --from src --to usb").stdout == "drive 1 is written\n"
    for _ in 0..2 { expect run_command("join usb --into out") == complete }
    for (path, text) in files { expect read_file("out/{path}") == text }
    expect run_command("plan out -d 1MB,fat32") == loads
    expect run_command("join usb --into taken") == refusal(`"taken" isn't empty: name a new folder`)
    expect run_command("plan src -d 1MB,fat32 --out src.plan")
      == refusal("--out names something that already exists: remove it, or use a new name")
  })
}

test "whatever fails, twins and links still join on an ordinary disk" with scenarios {
  set_time_limit(300s)
  with_source([("A", 10), ("a", 10)], () => {
    make_link("src/link")
    ship("-d 1MB", 1)
    planned = listing("src")
    simulate(() => {
      expect not run_command("join d1 --into out").stderr.contains("ignores case")
    })

    expect run_command("join d1 --into out").stdout == "complete\n"
    expect listing("out") == planned
  })
}
