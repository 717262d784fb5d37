// The command line. Each command's work is in a module of its own.
import cli
import error
import io
import ./cut_files
import ./drives { Description }
import ./indexes
import ./joining
import ./planning
import ./receiving
import ./replanning { Basis }
import ./report
import ./status
import ./surveys { InTheWay }
import ./upgrading
import ./volumes
import ./writing

// Only these change the disk, and each has claims that say what it may replace or remove.
claim never uses files except [
  files.read,
  io.Folder.lock,
  planning.plan_folder,
  writing.write_drive,
  joining.join,
]

// A name is given only by the steps whose claims say when it may be.
claim never uses io.Folder.rename_new except [
  receiving.receive,
  cut_files.assemble,
  upgrading.begin,
  writing.write_drive,
]

// Divides a tree among small drives, and reassembles it from them in any order.
type Command =
  | plan(source: cli.File, PlanOptions)  // decide what goes on each drive
  | replan(plan: cli.File, ReplanOptions)  // plan again, keeping drives that are written
  | show(plan: cli.File)  // list what goes on each drive
  | write(plan: cli.File, number: DriveNumber, WriteOptions)  // copy one drive's share onto it
  | check(drive: cli.File)  // test a written drive against its checksums
  | join(drives: Mounts, JoinOptions)  // reassemble what these drives hold
  | status(folder: cli.File)  // say which drives a reassembly still needs

Command is cli.Cli

data PlanOptions {
  drives: Descriptions,  // a capacity such as 16GB, then any of ,fat32 ,exfat ,block=N ,max-file=N
  out: cli.File?,        // save the plan as a new file, which reads every file for its checksum
}

type Descriptions = List<Text> where it.size > 0, "is needed, once for each drive"

PlanOptions is cli.Cli { drives as "-d --drive SIZE", out as "-o --out PLAN" }

type DriveNumber = Int where 1 <= it <= Size.largest()

data ReplanOptions {
  from: cli.File,           // the folder that was planned, as it is now
  keep: List<DriveNumber>,  // a written drive that stays as it is: the others are retired
  drives: Descriptions,     // a new drive, as for plan
  out: cli.File?,           // save the newer plan as a new file
}

ReplanOptions is cli.Cli {
  from as "--from SOURCE"
  keep as "--keep N"
  drives as "-d --drive SIZE"
  out as "-o --out NEW"
}

data WriteOptions {
  from: cli.File,  // the folder that was planned
  to: cli.File,    // where the drive is mounted
  reuse: Bool,     // if it holds a drive that the plan has retired, clear that off first
}

WriteOptions is cli.Cli { from as "--from SOURCE", to as "--to DRIVE" }

type Mounts = List<cli.File> where it.size > 0

data JoinOptions {
  into: cli.File,  // a new or empty folder, the same for every drive
}

JoinOptions is cli.Cli { into as "--into FOLDER" }

// The exit code of a reassembly that's going well, but isn't finished.
const incomplete: u8 = 3

fn parse_drives(descriptions: [Text]) -> List<Description> {
  descriptions.map(description => Description(description) catch e {
    fail cli.invalid("spread", "--drive {description}: {e.message}")
  })
}

// Returns the exit code.
fn join(mounts: Mounts, options: JoinOptions) -> u8 {
  // It says "complete" only when nothing is missing, and otherwise names just the drives needed.
  claim before io.write_stdout(text) {
    if text == "complete\n".bytes {
      joining.is_still_needed([])
    } else {
      last report.needed(named) returned line
        and text == line.bytes
        and not named.is_empty()
        and joining.is_still_needed(named)
    }
  }

  claim if succeeds {
    io.write_stdout.calls.size == 1 and (result == 0) == joining.is_still_needed([])
  }

  into = options.into
  outcome = joining.join(mounts.map(mount => mount.path()), into.path(), into.text())
  if not outcome.needed.is_empty() {
    io.write_stdout(report.needed(outcome.needed))
    return if outcome.has_met_damage { 1 } else { incomplete }
  }

  io.write_stdout("complete\n")
  0
}

// Returns the exit code.
fn run(command: Command) -> u8 {
  claim if succeeds and command is :check(_) { volumes.Volume.check returned _ }
  claim if succeeds and command is :join(_, _) {
    join returned result and io.write_stdout.calls.size == 1
  }

  match command {
    :plan(source, options) => {
      plan = planning.plan_folder(source.path(), parse_drives(options.drives), options.out?.path())
      io.write_stdout(report.loads(plan.assignment))
    }
    :replan(older, options) => {
      drives = parse_drives(options.drives)
      basis = Basis(indexes.read(io.open(older.path())), options.keep.map(number => number - 1))
      plan = planning.plan_folder(options.from.path(), drives, options.out?.path(), basis)
      io.write_stdout(report.loads(plan.assignment))
    }
    :show(plan) => {
      index = indexes.read(io.open(plan.path()))
      assignment = index.plan.assignment
      io.write_stdout(
        "set {index.set_name()}\n{report.loads(assignment)}{report.contents(assignment)}"
      )
    }
    :write(plan, number, options) => {
      index = indexes.read(io.open(plan.path()))
      writing.write_drive(index, number - 1, options.from.path(), options.to.path(), options.reuse)
      io.write_stdout("drive {number} is written\n")
    }
    :check(drive) => {
      volume = volumes.open(io.Folder.open_to_read(drive.path()))
      volume.check()
      io.write_stdout("drive {volume.drive + 1} of set {volume.index.set_name()} is intact\n")
    }
    :join(mounts, options) => return join(mounts, options)
    :status(folder) => {
      io.write_stdout(status.describe(folder.path()))
      return incomplete
    }
  }

  0
}

fn main() -> u8 {
  run(cli.read<Command>("spread")) catch failure {
    match failure {
      cli.Error(e) => cli.report(e)
      io.Error(e) => io.report(1, "spread: {e}")
      InTheWay(e) => io.report(1, "spread: {e.path} isn't what the set has there: move it away")
      error.Error(e) => io.report(1, "spread: {e}")
    }
  }
}
