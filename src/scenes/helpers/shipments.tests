// Sample trees, and scenes that several subjects start from. The source is src, the first plan is
// plan, drive N is written to dN, and the destination is out.
import server/scenarios { read_file_bytes, run_command, write_file }
import /src/main { with_source }
import ./answers { edit_refusal, needs, set_name, written }
import ./machine {
  contents, damage, damage_in_place, describe, files_in, set_mode, set_time, time_of,
}

// On three drives of 40 kB, the film has to be cut.
pub const office: List<(Text, Size)> = [
  ("accounts/2026/q1.csv", 9000),
  ("accounts/2026/q2.csv", 7000),
  ("accounts/empty", 0),
  ("letters/ann.txt", 12_000),
  ("video/film.mov", 60_000),
]

pub const letter_path = "letters/ann.txt"

pub const three_drives = "-d 40kB,block=512 -d 40kB,block=512 -d 40kB,block=512"

pub const first_piece = "d2/spread/drive-2/video/film.mov~7.part1"

pub const second_piece = "d3/spread/drive-3/video/film.mov~7.part2"

// This takes two drives, and nothing is cut. Drive 1 has a, and drive 2 has b.
pub const uncut: List<(Text, Size)> = [("a/1", 15_000), ("a/2", 9000), ("b/3", 20_000)]

pub fn write_command(number: Int) -> Text { "write plan {number} --from src --to d{number}" }

// Mounts a stick as dN, with only a file of the user's on it.
pub fn add_stick(number: Int) { write_file("d{number}/mine", "keep") }

pub fn write_to_new_stick(plan: Str, number: Int) {
  add_stick(number)
  expect run_command("write {plan} {number} --from src --to d{number}") == written(number)
}

// Plans src for these drives, and writes the first `count` of them.
pub fn ship(drives: Str, count: Int) {
  expect run_command("plan src {drives} --out plan").exit_code == 0
  for number in 1..=count { write_to_new_stick("plan", number) }
}

// Makes a newer plan, and writes each new drive that it uses. Returns their numbers.
pub fn ship_again(older: Str, options: Str, newer: Str) -> List<Int> {
  loads = run_command("replan {older} --from src {options} --out {newer}")
  expect loads.exit_code == 0

  var numbers = List<Int>()
  for number, line in loads.stdout.lines() {
    if number == 0 or ["kept", "retired", "unused"].any(word => line.contains(word)) { continue }
    write_to_new_stick(newer, number)
    numbers.push(number)
  }

  numbers
}

// Runs a scene with the office planned, and three sticks that haven't been written.
pub fn with_plan(scene: fn()) {
  with_source(office, () => {
    ship(three_drives, 0)
    for number in 1..=3 { add_stick(number) }
    scene()
  })
}

// Runs a scene with the office on three drives.
pub fn with_drives(scene: fn()) {
  with_source(office, () => {
    ship(three_drives, 3)
    scene()
  })
}

pub fn with_uncut_drives(scene: fn()) {
  with_source(uncut, () => {
    ship(three_drives, 2)
    scene()
  })
}

// Runs a scene in which drive 1 has a.txt and b.txt, and drive 2 has docs/2026/c.txt. Since then
// b.txt has been edited, without changing its size or its time, and d.txt has been added.
pub fn with_source_edited_since_plan(scene: fn()) {
  with_source([], () => {
    write_file("src/a.txt", "stays\n")
    write_file("src/b.txt", "draft\n")
    write_file("src/docs/2026/c.txt", "report\n")
    ship("-d 22kB -d 27kB", 2)

    modified = time_of("src/b.txt")
    write_file("src/b.txt", "final\n")
    set_time("src/b.txt", modified)
    write_file("src/d.txt", "new\n")
    scene()
  })
}

// Runs a scene in which drive 1 is kept for a.txt, and also has the draft of b.txt. Drive 2 is
// retired, though its file hasn't changed. Drive 3 has the final b.txt, and the rest.
pub fn with_old_copy_on_kept_drive(scene: fn()) {
  with_source_edited_since_plan(() => {
    expect ship_again("plan", "--keep 1 -d 1MB", "two.plan") == [3]
    scene()
  })
}

// Runs a scene in which drive 1 is kept for a.txt. Drive 2 is retired, and has a draft of
// docs/b.txt. Drive 3 has the final one.
pub fn with_old_copy_on_retired_drive(scene: fn()) {
  with_source([], () => {
    write_file("src/a.txt", "stays\n")
    write_file("src/docs/b.txt", "draft\n")
    set_mode("src", 0o755)
    ship("-d 18kB -d 22kB", 2)
    write_file("src/docs/b.txt", "final\n")
    expect ship_again("plan", "--keep 1 -d 22kB", "two.plan") == [3]
    scene()
  })
}

// This writes the newer drive over the retired one, after either scene with an old copy.
pub const reuse_command = "write two.plan 3 --from src --to d2 --reuse"

// Runs a scene in which the film's pieces from drives 1 and 2 have been put together, and the one
// from drive 3 was found damaged. A newer plan keeps drives 2 and 3, and drive 1's piece is on the
// new drives 4 and 5.
pub fn with_half_joined_film(scene: fn()) {
  with_source([("film", 90_000)], () => {
    ship(three_drives, 3)
    expect run_command("join d2 d3 --into out") == needs("drive 1")
    damage("{work_folder()}/1.2")
    expect run_command("join d1 --into out").stdout == "still needs drive 3\n"
    expect read_file_bytes("{work_folder()}/1.joined") is not none

    write_file("src/a", "new")
    drives = "-d 30kB,block=512 -d 30kB,block=512"
    expect ship_again("plan", "--keep 2 --keep 3 {drives}", "two.plan") == [4, 5]
    scene()
  })
}

// Runs a scene in which an edit of mine has stopped the move to drive 4's plan, which changes both
// a/1 and a/2. The outdated a/1 is still there, and has the size and the time of the newer one.
pub fn with_stopped_upgrade(scene: fn()) {
  with_uncut_drives(() => {
    expect run_command("join d1 --into out") == needs("drive 2")
    for path in ["src/a/1", "src/a/2"] { damage_in_place(path) }
    expect ship_again("plan", "--keep 2 -d 1MB", "two.plan") == [4]
    write_file("out/a/2", "mine")
    expect run_command("join d4 --into out") == edit_refusal
    scene()
  })
}

pub fn work_folder() -> Text { "out/.spread-{set_name("plan")}" }

// Makes out look like a reassembly that's under way.
pub fn add_work_folder() {
  write_file("{work_folder()}/index", read_file_bytes("plan") else [])
}

pub fn is_under_way() -> Bool { files_in("out").any(path => path.starts_with(".spread-")) }

pub fn expect_tree(files: [(Text, Size)]) {
  expect files_in("out") == files.map(((path, _)) => copy path).sorted()
  for (path, size) in files { expect read_file_bytes("out/{path}") == contents(path, size) }
}

pub fn expect_source() { expect describe("out") == describe("src") }
