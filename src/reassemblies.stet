// Which plan a reassembly goes by. Its work folder is named for the newest one that it has met.
import error
import io
import ./destinations
import ./indexes { Index }
import ./volumes { Volume }

// Returns the name of the work folder, if the destination has one of this plan or of a relative.
pub fn find_work(folder: io.Folder, names: [Text], index: Index) -> Text? {
  var found = names.filter(name => destinations.is_work_name_in_line(index, name))
  if found.size > 1 {
    fail error.other("can't tell which set {folder.name} is being joined from")
  }

  found.pop()
}

// Returns the newest plan that a reassembly has met.
pub fn newest_plan(folder: io.Folder, work: Str) -> Index {
  next = destinations.next_path(work, work)
  indexes.read(folder.open(if folder.exists(next) { next } else { "{work}/index" }))
}

// Returns the plan that the destination's entries came by, if it has yet to be cleared of what the
// newest plan makes outdated.
pub fn older_plan(folder: io.Folder, work: Str) -> Index? {
  if not folder.exists(destinations.next_path(work, work)) { return none }

  indexes.read(folder.open("{work}/index"))
}

// Returns the reassembly's newest plan, if it has one other than a drive's own. It fails if they're
// different sets.
pub fn other_plan(own: Volume, folder: io.Folder, work: Str) -> Index? {
  claim if succeeds and result is some(met) {
    destinations.work_name(met) == work
      and (met.descends_from(own.index) or own.index.descends_from(met))
  }

  if work == destinations.work_name(own.index) { return none }

  // A join was interrupted before it began, or else as it cleared up after finishing the tree.
  if not folder.exists("{work}/index") {
    if folder.list_names().size == 1 { return none }
    fail error.other("{folder.name} isn't empty: join the drive that was interrupted again")
  }

  met = newest_plan(folder, work)
  is_related = met.descends_from(own.index) or own.index.descends_from(met)
  if not is_related or destinations.work_name(met) != work { fail another_set(folder, own) }

  met
}

pub fn another_set(folder: io.Folder, own: Volume) -> error.Error {
  set = own.index.set_name()
  error.other(
    "{folder.name} is being reassembled from another set than {set}, which {own.name} holds"
  )
}
