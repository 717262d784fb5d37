// Joining into a tree that's finished already.
import server/scenarios { remove_file, run_command }
import /src/main { with_source }
import ./helpers/answers { complete, finished_advice, finished_refusal, refusal }
import ./helpers/machine {
  Kind, add_entry, damage_in_place, describe, ignore_case, rename, replace_entry,
  run_without_changing,
}
import ./helpers/shipments {
  expect_source, ship, ship_again, with_drives, with_old_copy_on_kept_drive,
  with_old_copy_on_retired_drive, work_folder,
}

// Runs a scene in which out is the finished tree of a newer plan, and drive 1 is kept. The older
// plan had docs/x as this kind of entry, until `change` was made to the source.
fn with_finished_newer_tree(was: Kind, change: fn(), scene: fn()) {
  with_source([("a", 18_000), ("b", 35_000), ("docs/stays", 0)], () => {
    add_entry("src/docs/x", was)
    ship("-d 27kB,block=512 -d 50kB,block=512", 2)
    change()
    expect ship_again("plan", "--keep 1 -d 1MB", "two.plan") == [3]
    expect run_command("join d3 d1 --into out") == complete
    scene()
  })
}

test "a finished tree that has lost or changed anything isn't complete" with scenarios {
  is_removed = each(true, false)
  path = each("out/letters/ann.txt", "out/video/film.mov")
  with_drives(() => {
    expect run_command("join d1 d2 d3 --into out") == complete

    if is_removed { remove_file(path) } else { damage_in_place(path) }
    expect run_command("join d1 --into out")
      == if is_removed {
        refusal(`"out" isn't empty: name a new folder`)
      } else {
        finished_refusal(path)
      }
  })
}

test "a finished tree is judged by the drive's own plan, and never updated" with scenarios {
  with_old_copy_on_kept_drive(() => {
    expect run_command("join d1 d2 --into older") == complete
    expect run_command("join d3 d1 --into out") == complete
    before = describe("older")
    expect run_command("join d3 --into older") == refusal(`"older" isn't empty: name a new folder`)
    expect run_command("join d1 --into out") == refusal(`"out" isn't empty: name a new folder`)
    expect run_command("join d3 --into out") == complete
    expect describe("older") == before
    expect_source()
  })
}

test "a tree that's finished but for its empty work folder isn't updated" with scenarios {
  with_old_copy_on_kept_drive(() => {
    expect run_command("join d1 d2 --into out") == complete
    before = describe("out")
    add_entry(work_folder(), :empty_folder)
    expect run_command("join d3 --into out")
      == refusal(`"out" isn't empty: join the drive that was interrupted again`)
    expect run_command("join d1 --into out") == complete
    expect describe("out") == before
  })
}

test "a kept drive that's joined again doesn't tell me to break the finished tree" with scenarios {
  with_old_copy_on_retired_drive(() => {
    expect run_command("join d3 d1 --into out") == complete
    expect run_without_changing("out", "join d1 --into out") == finished_refusal("out/docs/b.txt")
    expect run_command("join d3 --into out") == complete
  })
}

test "whatever a newer plan has changed, an older drive names it and advises no move"
    with scenarios {
  (was, now, drive) = (each(Kind.all), each(Kind.file, :empty_folder, :link), each("d1", "d2"))
  if now == Kind.empty_folder and was is :empty_folder | :full_folder { return }

  with_finished_newer_tree(
    was,
    () => replace_entry("src/docs/x", now),
    () => {
      expect run_without_changing("out", "join {drive} --into out")
        == finished_refusal("out/docs/x")
    },
  )
}

test "an older drive doesn't advise renaming what a newer plan has spelled another way"
    with scenarios {
  with_finished_newer_tree(
    each(Kind.all),
    () => rename("src/docs/x", "src/docs/X"),
    () => {
      ignore_case()
      expect run_without_changing("out", "join d1 --into out")
        == refusal("docs/x is spelled another way in out: {finished_advice}")
    },
  )
}
