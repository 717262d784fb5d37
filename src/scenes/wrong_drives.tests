// A drive that `join` can't identify, or that's of another set.
import server/scenarios { CommandResult, read_file_bytes, remove_file, run_command, write_file }
import ./helpers/answers { complete, needs, refusal, written }
import ./helpers/machine { describe, mode_of, remove_tree, rename }
import ./helpers/shipments {
  ship_again, with_drives, with_old_copy_on_kept_drive, with_old_copy_on_retired_drive,
  with_uncut_drives,
}

// What keeps a stick from being a known drive of the set.
type Flaw = missing | blank | no_index | empty_index | short_index | no_share | stranger | sibling

// Gives the stick `odd` this flaw.
fn make_odd_stick(flaw: Flaw) {
  plan = match flaw {
    :missing => return
    :stranger => "plan src -d 1MB"
    :sibling => "replan plan --from src --keep 1 -d 1MB"
    else => "replan plan --from src --keep 1 -d 22kB"
  }

  write_file("odd/mine", "keep")
  number = if flaw is :stranger { 1 } else { 3 }
  expect run_command("{plan} --out odd.plan").exit_code == 0
  expect run_command("write odd.plan {number} --from src --to odd") == written(number)
  match flaw {
    :blank => remove_tree("odd/spread")
    :no_index => remove_file("odd/spread/index")
    :empty_index => write_file("odd/spread/index", "")
    :short_index => write_file("odd/spread/index", (read_file_bytes("odd.plan") else [])[..100])
    :no_share => remove_tree("odd/spread/drive-3")
    else => {}
  }
}

test "a drive of another set is refused" with scenarios {
  with_uncut_drives(() => {
    _ = run_command("join d1 --into out")
    write_file("other/mine", "keep")
    _ = run_command("plan src -d 1GB --out other.plan")
    _ = run_command("write other.plan 1 --from src --to other")
    expect run_command("join other --into out").stderr.contains("from another set")
    expect run_command("join d2 --into out") == complete
  })
}

test "two plans that were made from one are different sets" with scenarios {
  with_old_copy_on_kept_drive(() => {
    rename("d3", "sibling")
    _ = ship_again("plan", "--keep 1 -d 2MB", "other.plan")
    expect run_command("join d3 --into out") == needs("drive 1")
    expect run_command("join sibling --into out").stderr.contains("from another set")
    expect run_command("join d1 --into out") == complete
  })
}

test "a drive's damaged index can be replaced with another drive's" with scenarios {
  with_drives(() => {
    index = read_file_bytes("d1/spread/index") else []
    write_file("d2/spread/index", index[..200])
    expect run_command("join d2 --into out").stderr.contains("any written drive has a copy")

    write_file("d2/spread/index", index)
    expect run_command("join d2 d1 d3 --into out") == complete
  })
}

test "a newer drive whose index is damaged doesn't let the older tree be finished" with scenarios {
  with_old_copy_on_kept_drive(() => {
    write_file("d3/spread/index", (read_file_bytes("two.plan") else [])[..100])
    expect run_command("join d1 d2 d3 --into out").stderr.contains("d3/spread/index is damaged")
    expect run_command("join d1 d2 nothing --into out")
      == refusal(`"nothing": no such file or folder`)
    expect mode_of("out") is none
  })
}

test "a newer drive whose index is empty or gone isn't passed over" with scenarios {
  is_removed = each(true, false)
  with_old_copy_on_retired_drive(() => {
    if is_removed { remove_file("d3/spread/index") } else { write_file("d3/spread/index", "") }
    joined = run_command("join d1 d2 d3 --into out")
    expect joined.exit_code == 1 and joined.stdout == ""
    expect joined.stderr.contains("d3/spread/index")
    expect mode_of("out") is none
  })
}

test "no drive is taken if one is unknown or of another set, wherever it comes" with scenarios {
  set_time_limit(300s)
  (flaw, place) = (each(Flaw.all), each(0..=3))
  earlier = each("", "d2", "d3", "d1 d3")
  with_old_copy_on_retired_drive(() => {
    make_odd_stick(flaw)
    if earlier != "" { _ = run_command("join {earlier} --into out") }
    before = if earlier == "" { [] } else { describe("out") }

    var drives: List<Text> = ["d1", "d2", "d3"]
    drives.insert(place, "odd")
    joined = run_command("join {drives.join(" ")} --into out")
    expect joined.exit_code == 1 and joined.stdout == "" and joined.stderr.contains("odd")
    expect if earlier == "" { mode_of("out") is none } else { describe("out") == before }
  })
}

test "join names every drive that it can't take" with scenarios {
  with_old_copy_on_retired_drive(() => {
    make_odd_stick(:stranger)
    write_file("d3/spread/index", "")
    expect run_command("join d1 odd nothing d3 d2 --into out") == CommandResult {
      exit_code: 1,
      stderr: """
        spread: "nothing": no such file or folder
        spread: "d3/spread/index" isn't an index that this version can read
        spread: "odd" is from another set than d1

        """,
    }

    expect run_command("join d1 --into out") == needs("drive 2")
    expect run_command("join odd --into out").stderr.ends_with("which odd holds\n")
  })
}
