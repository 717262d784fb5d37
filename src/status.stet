// The `status` command, which changes nothing and needs no drive.
import error
import io
import ./destinations
import ./indexes
import ./report

// Describes a reassembly that's under way.
pub fn describe(into: Path) -> Text {
  claim before report.needed(drives) {
    last destinations.survey(_, index, _) returned progress and progress.lacks_just(index, drives)
  }

  claim if succeeds {
    last destinations.survey returned progress
      and (progress.missing.is_empty() or report.needed called)
  }

  folder = io.Folder.open_to_read(into)
  _lock = folder.lock(shared: true)
  for name in folder.list_names() {
    if not destinations.is_work_name(name) or not folder.exists("{name}/index") { continue }

    index = indexes.read(folder.open("{name}/index"))
    progress = destinations.survey(folder, index, :size_and_time)
    needed = progress.needed_drives(index)
    next = if needed.is_empty() {
      "has every piece: join any drive again to finish\n"
    } else {
      report.needed(needed)
    }

    return "set {index.set_name()}\n{report.arrived(index.plan.assignment.tree, progress.is_present)}{next}"
  }

  fail error.other("no reassembly is under way in {folder.name}")
}
