// The `status` command.
import file_details
import system
import server/scenarios { CommandResult, main_host, read_file_bytes, run_command, write_file }
import ./helpers/answers { edit_refusal, refusal, set_of }
import ./helpers/machine { describe, rename }
import ./helpers/shipments { three_drives, with_drives, with_plan, with_stopped_upgrade }

// Ships the office with whatever else is in src, and asks for the status after each drive.
fn expect_status_to_agree_with_join() {
  expect run_command("plan src {three_drives} --out outer.plan").exit_code == 0
  heading = set_of("outer.plan")
  for number in 1..=3 {
    expect run_command("write outer.plan {number} --from src --to d{number}").exit_code == 0
    joined = run_command("join d{number} --into out{number}")
    described = run_command("status out{number}")
    expect joined.exit_code == 3 and described.exit_code == 3
    expect described.stdout.lines()[0] == heading and described.stdout.ends_with(joined.stdout)
  }
}

type Lookalike = absent | file | link | other_set | other_file | other_folder

test "status says what's needed, with no drive at hand" with scenarios {
  with_drives(() => {
    _ = run_command("join d3 d1 --into out")
    heading = set_of("d1/spread/index")
    expect run_command("status out") == CommandResult {
      exit_code: 3,
      stdout: "{heading}\nhas 4 of 5 files\nstill needs drive 2\n",
    }

    _ = run_command("join d2 --into out")
    expect run_command("status out") == refusal("no reassembly is under way in out")
  })
}

test "status goes by a newer plan from the moment that it's met" with scenarios {
  with_stopped_upgrade(() => {
    expect run_command("status out") == edit_refusal

    rename("out/a/2", "aside")
    before = describe("out")
    heading = set_of("two.plan")
    expect run_command("status out").stdout
      == "{heading}\nhas 0 of 3 files\nstill needs drives 2, 4\n"
    expect describe("out") == before
  })
}

test "status isn't misled by another set's work folder that was shipped in the tree"
    with scenarios {
  with_plan(() => {
    write_file("src/.spread-0000000000000000/index", read_file_bytes("plan") else [])
    expect_status_to_agree_with_join()
  })
}

test "nothing in the tree passes for the work folder" with scenarios {
  set_time_limit(300s)

  // One name sorts before the work folder's, and one after it.
  lookalikes = [("0", each(Lookalike.all)), ("f", each(Lookalike.all))]
  with_plan(() => {
    for (digit, lookalike) in lookalikes {
      path = "src/.spread-{digit.repeat(16)}"
      match lookalike {
        :absent => {}
        :file => write_file(path, "mine")
        :link => main_host().run_function(() => {
          file_details.make_symlink("/here/src/letters", system.any_path(path))
        })
        :other_set => write_file("{path}/index", read_file_bytes("plan") else [])
        :other_file => write_file("{path}/index", "mine")
        :other_folder => write_file("{path}/index/mine", "mine")
      }
    }

    expect_status_to_agree_with_join()
  })
}
