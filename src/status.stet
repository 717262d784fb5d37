// The `status` command, which changes nothing and needs no drive.
import error
import io
import ./destinations
import ./indexes
import ./reassemblies
import ./report
import ./upgrading

// Describes a reassembly that's under way.
pub fn describe(into: Path) -> Text {
  claim before report.needed(drives) {
    last destinations.survey(_, index, _) returned progress and progress.lacks_just(index, drives)
  }

  claim if succeeds {
    last destinations.survey returned progress
      and (progress.missing.is_empty() or report.needed called)
  }

  folder = io.Folder.open_to_read(into)
  _lock = folder.lock(shared: true)
  work = find_work(folder) else fail error.other("no reassembly is under way in {folder.name}")
  index = reassemblies.newest_plan(folder, work)
  outdated = match reassemblies.older_plan(folder, work) {
    some(older) => upgrading.find_outdated(folder, older, index)
    none => Set()
  }

  progress = destinations.survey(folder, index, :size_and_time, outdated)
  needed = progress.needed_drives(index)
  next = if needed.is_empty() {
    "has every piece: join any drive again to finish\n"
  } else {
    report.needed(needed)
  }

  "set {index.set_name()}\n{report.arrived(index.plan.assignment.tree, progress.is_present)}{next}"
}

// Returns the work folder's name. The tree may have folders that look like it, and even other sets'
// work folders, but those are listed in its index.
fn find_work(folder: io.Folder) -> Text? {
  var names = folder.list_names().filter(name => {
    destinations.is_work_name(name)
      and folder.stat(name)?.kind is :folder
      and folder.exists("{name}/index")
  })

  if names.size > 1 {
    var shipped = Set<Text>()
    for name in names {
      // A lookalike's index may be anything. If it's the real one that fails, several names remain.
      index = indexes.read(folder.open("{name}/index")) catch _ { continue }
      shipped.extend(index.plan.assignment.tree.top_names())
    }

    names.retain(name => not shipped.has(name))
  }

  if names.size > 1 {
    fail error.other("can't tell which set {folder.name} is being joined from")
  }

  names.pop()
}
