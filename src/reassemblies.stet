// Which plan a reassembly goes by. Its work folder is named for the newest one that it has met.
import error
import io
import ./indexes { Index }
import ./volumes { Volume }
import ./work_folders

// Returns the newest plan that a reassembly has met.
pub fn newest_plan(folder: io.Folder, work: Str) -> Index {
  next = work_folders.newer_index_path(work)
  indexes.read(folder.open(if folder.exists(next) { next } else { work_folders.index_path(work) }))
}

// Returns the plan that the destination's entries came by, if it has yet to be cleared of what the
// newest plan makes outdated.
pub fn older_plan(folder: io.Folder, work: Str) -> Index? {
  if not folder.exists(work_folders.newer_index_path(work)) { return none }

  indexes.read(folder.open(work_folders.index_path(work)))
}

// Returns the reassembly's newest plan, if it has one other than a drive's own. It fails if they're
// different sets.
pub fn other_plan(own: Volume, folder: io.Folder, work: Str) -> Index? {
  claim if succeeds and result is some(met) {
    work_folders.name_for(met) == work
      and (met.descends_from(own.index) or own.index.descends_from(met))
  }

  if work == work_folders.name_for(own.index) { return none }

  // A join was interrupted before it began, or else as it cleared up after finishing the tree.
  if not folder.exists(work_folders.index_path(work)) {
    if folder.list_names().size == 1 { return none }
    fail error.other("{folder.name} isn't empty: join the drive that was interrupted again")
  }

  met = newest_plan(folder, work)
  is_related = met.descends_from(own.index) or own.index.descends_from(met)
  if not is_related or work_folders.name_for(met) != work { fail another_set(folder, own) }

  met
}

pub fn another_set(folder: io.Folder, own: Volume) -> error.Error {
  set = own.index.set_name()
  error.other(
    "{folder.name} is being reassembled from another set than {set}, which {own.name} holds"
  )
}
