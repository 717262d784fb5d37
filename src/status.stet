// The `status` command, which changes nothing and needs no drive.
import error
import io
import ./reassemblies
import ./report
import ./surveys
import ./upgrading
import ./work_folders

// Describes a reassembly that's under way.
pub fn describe(into: Path) -> Text {
  claim before report.needed(drives) {
    last surveys.survey(_, index, _) returned progress and progress.lacks_just(index, drives)
  }

  claim if succeeds {
    last surveys.survey returned progress and (progress.missing.is_empty() or report.needed called)
  }

  folder = io.Folder.open_to_read(into)
  _lock = folder.lock(shared: true)
  work = work_folders.find_by_index(folder)
    else fail error.other("no reassembly is under way in {folder.name}")
  index = reassemblies.newest_plan(folder, work)
  outdated = match reassemblies.older_plan(folder, work) {
    some(older) => upgrading.find_outdated(folder, older, index)
    none => Set()
  }

  progress = surveys.survey(folder, index, :size_and_time, outdated)
  needed = progress.needed_drives(index)
  next = if needed.is_empty() {
    "has every piece: join any drive again to finish\n"
  } else {
    report.needed(needed)
  }

  "set {index.set_name()}\n{report.arrived(index.plan.assignment.tree, progress.is_present)}{next}"
}
