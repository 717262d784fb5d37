// The `join` command. Every step can be cut short and run again.
import error
import file_details
import io
import system
import unix { FileControl }
import ./attributes
import ./cut_files
import ./destinations { Destination }
import ./disks
import ./drives { DriveId }
import ./folders
import ./indexes { Index }
import ./lineups { Lineup }
import ./reassemblies
import ./receiving
import ./report
import ./surveys { InTheWay, Progress }
import ./upgrading
import ./volumes { Volume }
import ./work_folders

// `finished` is the plan whose tree is complete, if it is.
pub data Outcome { needed: List<DriveId>, has_met_damage: Bool = false, finished: Index? = none }

// By the latest look at the destination, these are just the drives with something missing. There
// are none only if every file, folder and link is there under its own name, and each file has
// passed its checksums.
pub spec fn is_still_needed(drives: [DriveId]) -> Bool {
  last surveys.survey(folder, index, evidence) returned progress
    and (evidence is :checksums or not drives.is_empty())
    and (surveys.has_own_names(folder, index.plan.assignment.tree) or not drives.is_empty())
    and drives.is_empty() == (every is_present in progress.is_present { is_present })
    and progress.lacks_just(index, drives)
}

// Takes what's still needed from each drive in turn, and stops once the tree is complete. The
// destination is `into`, and `typed` is its name as the user gave it.
pub fn join(mounts: [Path], into: Path, typed: Str) -> Outcome {
  proved require mounts.size > 0
  claim if succeeds { is_still_needed(result.needed) }

  // No drive is taken, and no answer given, until every one that's named has been identified.
  claim before join_drive(_, _) {
    every mount in mounts { lineups.is_identified(mount) }
  }

  claim if succeeds {
    every mount in mounts { lineups.is_identified(mount) }
  }

  // Each drive goes into the folder that was named, which counts as new only if this run made it.
  claim before join_drive(_, destination) {
    destination.path == into
      and (not destination.is_new or file_details.make_folder(into) returned _)
      and any io.Folder.open_to_edit(named) returned opened {
        named == into and opened.name == destination.folder.name
      }
  }

  claim never uses files except [
    files.read,
    file_details.make_folder,
    io.sync_parent,
    io.Folder.open_to_edit,
    join_drive,
  ]

  Lineup { newest, others } = lineups.identify(mounts)
  destination = destinations.open(into, typed)
  var outcome = join_drive(newest, destination)
  for other in others {
    if outcome.finished is some(index) {
      warn_if_retired(index, other.drive)
      continue
    }

    latest = join_drive(volumes.open(io.Folder.open_to_read(other.mount)), destination)
    outcome = Outcome { ..latest, has_met_damage: outcome.has_met_damage or latest.has_met_damage }
  }

  outcome
}

fn warn_if_retired(index: Index, drive: DriveId) {
  if index.plan.assignment.is_retired(drive) {
    Log.line("spread: skipped drive {drive + 1}, which a newer plan has retired")
  }
}

// Takes one drive. Its claims cover all of its steps, which follow it in the order that they run.
fn join_drive(take own: Volume, destination: Destination) -> Outcome {
  claim if succeeds { is_still_needed(result.needed) }
  claim before surveys.survey(place, index, _) {
    is_plan_for(own.index, index) and place.name == destination.folder.name
  }

  claim before surveys.survey(_, _, _, outdated) { outdated.is_empty() }

  // Permissions are set only on the tree's entries, and on a destination that a join made.
  claim before file_details.set_metadata(_, path, mode, _, _, _, _) {
    mode is none
      or path != ""
      or destination.is_new
      or destinations.is_recorded_as_made returned true
  }

  claim before destinations.record_as_made(_, _) { destination.is_new }

  // Nothing is copied, and no newer plan is taken up, until the disk has been tried out.
  claim before receiving.receive(_, _, _) { disks.try_out returned _ }
  claim before upgrading.begin(_, work, _, _) {
    is_work(own.index, work) and disks.try_out returned _
  }

  // Nor is anything copied, or the tree finished, while an older plan has yet to be cleared away.
  claim before receiving.receive(_, _, _) { is_up_to_date() }
  claim before Destination.finish(_, _) { is_up_to_date() }

  // The destination itself is removed only if it's empty, and this run made it.
  claim before io.remove_folder_if_empty(path, _) {
    path == destination.path and destination.is_new
  }

  // Files are written and removed only in the work folder, apart from the entries that a newer plan
  // has made outdated. Nothing else that it calls replaces one.
  claim before io.Folder.save(_, path, _, _, _) { is_work(own.index, path) }
  claim before io.Folder.save_with(_, path, _, _, _) { is_work(own.index, path) }
  claim before io.Folder.create_new(_, path, _, _, _) { is_work(own.index, path) }
  claim before io.Folder.open_to_write(_, path, _, _, _) { is_work(own.index, path) }
  claim before io.Folder.remove(place, path, _) {
    is_work(own.index, path) or upgrading.is_as_older_plan_had_it(place, path)
  }

  claim before io.Folder.remove_folder_if_empty(place, path, _) {
    upgrading.is_as_older_plan_had_it(place, path)
  }

  claim before io.Folder.remove_tree(_, path, _) { is_work(own.index, path) }
  claim never uses files except [
    files.read,
    io.Folder.save,
    io.Folder.save_with,
    io.Folder.create_new,
    io.Folder.open_to_write,
    io.Folder.remove,
    io.Folder.remove_folder_if_empty,
    io.Folder.remove_tree,
    io.Folder.rename_new,
    io.Folder.lock,
    io.Folder.make_folders,
    io.Folder.sync,
    io.Folder.sync_all,
    io.Folder.sync_tree,
    io.File.add,
    io.File.resize,
    io.File.sync,
    io.File.close,
    io.remove_folder_if_empty,
    file_details.set_metadata,
    FileControl.any_link_in,
  ]

  folder = destination.folder
  _lock = folder.lock()
  names = folder.list_names()
  found = work_folders.find_by_name(folder, names, own.index)
  if not names.is_empty() and found is none {
    outcome = confirm_complete(folder, own, names)
    destination.finish_again(own.index)
    return outcome
  }

  work = found else work_folders.name_for(own.index)
  met = reassemblies.other_plan(own, folder, work)
  volume = under_newest_plan(own, met)
  warn_if_retired(volume.index, volume.drive)

  begin_if_disk_suits(destination, work, volume.index, was_empty: names.is_empty())
  adopt_plan(folder, work, met, volume.index)
  was_drive_damaged = copy_missing_pieces(folder, volume)
  was_piece_damaged = assemble_ready_files(folder, volume.index)
  finish_if_complete(destination, volume.index, was_drive_damaged or was_piece_damaged)
}

// A drive is read by its own plan, or by the reassembly's if that was made from it.
spec fn is_plan_for(own: Index, index: Index) -> Bool {
  identical(index, own) or any reassemblies.other_plan returned some(met) {
    identical(index, met) and met.descends_from(own)
  }
}

spec fn is_up_to_date() -> Bool {
  last reassemblies.older_plan returned older
    and (older is none or upgrading.clear_outdated returned _)
}

spec fn is_work(index: Index, path: Str) -> Bool { path.starts_with(work_folders.line_name(index)) }

// A folder that has files, and no work folder, is accepted only if it's the finished tree. This
// can't fail with `InTheWay`, since nothing would take the place of what the user then moved.
fn confirm_complete(folder: io.Folder, own: Volume, names: [Text]) -> Outcome
    fails io.Error | error.Error {
  claim if succeeds { is_still_needed(result.needed) }

  // This folder didn't begin empty, so a file's size and time aren't enough.
  claim before surveys.survey(_, _, evidence) { evidence is :checksums }

  // What differs from this drive's plan may be right by a newer one.
  advice: LogLine = "join a drive of the newest plan, or name a new folder"

  // A disk that ignores case may have a name without listing it, which `confirm_names` explains.
  index = own.index
  tree = index.plan.assignment.tree
  top_names = Set.of(tree.top_names())
  is_finished = (names.all(name => top_names.has(name))
      and top_names.all(name => folder.exists(name))
      and surveys.survey(folder, index, :checksums).is_complete()) catch InTheWay(entry) {
    path = system.unquoted_line(entry.path)
    fail error.other("{path} isn't what this drive's plan has there: {advice}")
  }

  if not is_finished {
    if names.any(name => work_folders.has_prefix(name)) {
      fail reassemblies.another_set(folder, own)
    }

    fail error.other("{folder.name} isn't empty: name a new folder")
  }

  disks.confirm_names(folder, tree, advice)
  Outcome { needed: [], finished: index }
}

// `met` is the reassembly's plan, if that isn't the drive's own.
fn under_newest_plan(take own: Volume, met: Index?) -> Volume {
  claim if succeeds {
    identical(result.index, (old own).index)
      or (met is some(newer)
        and identical(result.index, newer)
        and newer.descends_from((old own).index))
  }

  claim if succeeds {
    work_folders.line_name(result.index) == work_folders.line_name((old own).index)
  }

  if met is some(newer) and newer.descends_from(own.index) { own.under(newer) } else { own }
}

// Makes the work folder, and tries out the disk there.
fn begin_if_disk_suits(destination: Destination, work: Str, index: Index, was_empty: Bool) {
  destination.begin(work)
  disks.try_out(destination.folder, work, index.plan.assignment.tree) catch error.Error(refusal) {
    // Leave the destination as it was found, so that another tree can be joined there.
    if was_empty { destination.abandon(work) }
    fail refusal
  }
}

// Makes this the work folder's index, once nothing of an older plan's is left that it doesn't have.
// The folder was found as `found_as`, with the plan `met`.
fn adopt_plan(folder: io.Folder, found_as: Str, met: Index?, index: Index) {
  work = work_folders.name_for(index)
  if found_as != work { upgrading.begin(folder, found_as, met, index) }
  if reassemblies.older_plan(folder, work) is some(older) {
    attributes.unlock_entries(folder, older)
    upgrading.clear_outdated(folder, older, index)
  }

  folder.save(work_folders.index_path(work), index.encoded)
  folder.remove(work_folders.newer_index_path(work), durable: false)
}

// Makes the tree's folders and links, and copies what the drive has that hasn't arrived. Returns
// whether any of that was damaged.
fn copy_missing_pieces(folder: io.Folder, volume: Volume) -> Bool {
  index = volume.index
  attributes.unlock_entries(folder, index)
  progress = surveys.survey(folder, index, :size_and_time)
  make_folders_and_links(folder, index, progress)
  wanted = index.pieces_on(volume.drive).filter(id => progress.missing.has(id))
  has_met_damage = receiving.receive(folder, volume, wanted)
  folder.sync_tree()
  has_met_damage
}

// Folders stay private, and writable, until the tree is complete.
fn make_folders_and_links(folder: io.Folder, index: Index, progress: Progress) {
  tree = index.plan.assignment.tree
  for id, entry in tree.entries {
    if progress.is_present[id] { continue }
    match entry.kind {
      :folder => folders.make_one(folder, tree.path(id), 0o700)
      :link(target) => folders.make_link(folder, tree.path(id), target)
      :file(_) => {}
    }
  }
}

// Returns whether any piece had been damaged while it waited.
fn assemble_ready_files(folder: io.Folder, index: Index) -> Bool {
  var has_met_damage = false
  for file in surveys.survey(folder, index, :size_and_time).ready_files(index) {
    number = cut_files.assemble(folder, index, file) else continue
    label = report.piece_label(index.plan.assignment, file, number)
    Log.line("spread: {system.unquoted_line(label)} was damaged after it arrived")
    has_met_damage = true
  }

  has_met_damage
}

fn finish_if_complete(destination: Destination, index: Index, has_met_damage: Bool) -> Outcome {
  // Once the tree is called complete, the drives may be wiped. So every file is read back first.
  folder = destination.folder
  var progress = surveys.survey(folder, index, :size_and_time)
  if progress.missing.is_empty() { progress = surveys.survey(folder, index, :checksums) }
  needed = progress.needed_drives(index)
  if not needed.is_empty() { return Outcome { needed, has_met_damage } }

  // Someone may have removed a folder or a link during this run.
  if not progress.is_complete() { fail folder.error("", :changed) }
  disks.confirm_names(folder, index.plan.assignment.tree, "rename it, or join onto another disk")
  destination.finish(index)
  Outcome { needed, finished: index }
}
