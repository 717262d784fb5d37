// The command line. Each command's work is in a module of its own.
import cli
import error
import io
import ./drives { Drive }
import ./planning
import ./report

// Divides a tree among small drives, and reassembles it from them in any order.
type Command =
  | plan(source: cli.File, PlanOptions)  // decide what goes on each drive

Command is cli.Cli

data PlanOptions {
  drives: Descriptions,  // a capacity such as 16GB, then any of ,fat32 ,exfat ,block=N ,max-file=N
}

type Descriptions = List<Text> where it.size > 0, "is needed, once for each drive"

PlanOptions is cli.Cli { drives as "-d --drive SIZE" }

fn parse_drives(descriptions: [Text]) -> List<Drive> {
  descriptions.map(description => drives.parse(description) catch e {
    fail cli.invalid("spread", "--drive {description}: {e.message}")
  })
}

// Returns the exit code.
fn run(command: Command) -> u8 {
  match command {
    :plan(source, options) => {
      plan = planning.plan_folder(source.path(), parse_drives(options.drives))
      io.write_stdout(report.loads(plan.assignment))
    }
  }

  0
}

fn main() -> u8 {
  run(cli.read<Command>("spread")) catch failure {
    match failure {
      cli.Error(e) => cli.report(e)
      io.Error(e) => io.report(1, "spread: {e}")
      error.Error(e) => io.report(1, "spread: {e}")
    }
  }
}
