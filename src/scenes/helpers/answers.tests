// What the program is expected to print.
import server/scenarios { CommandResult, run_command }

pub fn refusal(message: Str) -> CommandResult {
  CommandResult { exit_code: 1, stderr: "spread: {message}\n" }
}

pub const table_heading = "drive  capacity     load  files  pieces\n"

// Returns the words that the program has for a plan's set, such as "set 0123456789abcdef".
pub fn set_of(plan: Str) -> Text { run_command("show {plan}").stdout.lines()[0] }

pub fn set_name(plan: Str) -> Text { set_of(plan).trim_prefix("set ") }

pub fn written(number: Int) -> CommandResult {
  CommandResult { stdout: "drive {number} is written\n" }
}

pub const complete = CommandResult { stdout: "complete\n" }

pub fn needs(drives: Str) -> CommandResult {
  CommandResult { exit_code: 3, stdout: "still needs {drives}\n" }
}

pub fn needs_all(drives: [Int]) -> CommandResult {
  numbers = drives.sorted().map(number => "{number}").join(", ")
  match drives.size {
    0 => complete
    1 => needs("drive {numbers}")
    else => needs("drives {numbers}")
  }
}

pub fn retired_warning(number: Int) -> Text {
  "spread: skipped drive {number}, which a newer plan has retired\n"
}

pub fn edit_warning(path: Str) -> Text { "spread: {path} isn't as it was written: move it away\n" }

pub const edit_refusal = refusal("out/a/2 isn't what the set has there: move it away")

pub const finished_advice = "join a drive of the newest plan, or name a new folder"

pub fn finished_refusal(path: Str) -> CommandResult {
  refusal("{path} isn't what this drive's plan has there: {finished_advice}")
}
