// The `plan` command.
import error
import io
import ./drives { Drive }
import ./planner
import ./plans { Plan }
import ./source
import ./tree { Tree }

pub fn plan_folder(folder: Path, drives: [Drive]) -> Plan {
  plan_tree(source.scan(io.Folder.open_to_read(folder)), drives)
}

fn plan_tree(tree: Tree, drives: [Drive]) -> Plan {
  shortfall = drives.sum(drive => -i128(drive.capacity)) + tree.total_size
  if shortfall > 0 {
    fail error.other("the files alone need {Int(shortfall)} more bytes than the drives have")
  }

  planner.plan(tree, drives, 0) catch e {
    if e.entry == 0 { fail error.other("no drive has room for the index") }
    fail error.other("found no room for {tree.path(e.entry)}: add a drive, or use a larger one")
  }
}
