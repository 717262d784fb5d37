// Moves a reassembly on to a newer plan. First the work folder gets the newer index beside its own,
// and then the newer plan's name. From that moment every join goes by the newer plan, and clears
// away what's outdated before it adds anything. Only then is the older index replaced.
import file_details
import io
import ./attributes
import ./cut_files
import ./folders
import ./indexes { Index }
import ./reassemblies
import ./surveys { InTheWay }
import ./tree { EntryId, Tree }
import ./work_folders

// `work` is the work folder's present name, and `met` is its plan. If it has none yet, nothing has
// arrived.
pub fn begin(folder: io.Folder, work: Str, met: Index?, newer: Index) {
  claim before io.Folder.rename_new(_, from, to, _, into) {
    from == work and to == work_folders.name_for(newer) and into is none
  }

  if met is some(older) {
    for file in older.cut_files() { cut_files.take_apart(folder, older, file) }
    folder.save(work_folders.staged_index_path(work, newer), newer.encoded)
  }

  folder.rename_new(work, work_folders.name_for(newer))

  // A plan that was still waiting for its turn is skipped.
  folder.remove(work_folders.overtaken_index_path(newer, work), durable: false)
}

// The latest entry to be looked at has this path, and was found to be what the reassembly's older
// plan has there. For a file, that was by its checksums.
pub spec fn is_as_older_plan_had_it(folder: io.Folder, path: Str) -> Bool {
  last surveys.has_entry(place, index, id, evidence) returned true
    and place.name == folder.name
    and path == index.plan.assignment.tree.path(id)
    and evidence is :checksums
    and any reassemblies.older_plan returned some(older) { identical(index, older) }
}

// Removes what the newer plan drops or changes. It fails at anything that the user has put there.
pub fn clear_outdated(folder: io.Folder, older: Index, newer: Index) {
  // Going backward empties a folder before it's reached.
  tree = older.plan.assignment.tree
  counterparts = tree.counterparts(newer.plan.assignment.tree)
  for id in reverse 1..tree.entries.size {
    match judge(folder, older, id, newer, counterparts[id]) {
      :unchanged | :absent => {}
      :right(other) => set_newer_time(folder, newer.plan.assignment.tree, other)
      :outdated(found) => remove_outdated(folder, tree.path(id), found)
    }
  }

  check_new_folders(folder, older, newer)

  still_wanted = Set.of(waiting_names(newer))
  for name in waiting_names(older) {
    if still_wanted.has(name) { continue }
    folder.remove(work_folders.waiting_path(newer, name), durable: false)
  }

  folder.sync_tree()
}

// With its newer time, a survey recognizes a file without reading it.
fn set_newer_time(folder: io.Folder, newer: Tree, id: EntryId) {
  modified = newer.entries[id].modified
  _ = attributes.is_allowed(() => file_details.set_metadata(folder, newer.path(id), none, modified))
}

// `found` is how the entry was when it was judged.
fn remove_outdated(folder: io.Folder, path: Str, found: io.Stat) {
  if found.kind is :folder {
    if folder.remove_folder_if_empty(path, durable: false) { return }
    name = folder.list_names(path).first() else fail folder.error(path, :changed)
    fail InTheWay { path: folder.name_of("{path}/{name}") }
  }

  // Reading a large file takes long enough for the user to edit it.
  if folder.stat(path) != found { fail InTheWay { path: folder.name_of(path) } }
  folder.remove(path, durable: false)
}

// No join has yet made a folder that only the newer plan has, so one that's there is the user's.
// It's in the way if its planned permissions would open it up.
fn check_new_folders(folder: io.Folder, older: Index, newer: Index) {
  (tree, older_tree) = (newer.plan.assignment.tree, older.plan.assignment.tree)
  for id, counterpart in tree.counterparts(older_tree) {
    entry = tree.entries[id]
    was_folder = counterpart is some(other) and older_tree.entries[other].kind is :folder
    if entry.kind is not :folder or was_folder { continue }

    path = tree.path(id)
    found = folders.unless_below_link(() => file_details.metadata_in(folder, path))
    if found is some(metadata) and (entry.mode & ~metadata.mode) != 0 {
      fail InTheWay { path: folder.name_of(path) }
    }
  }
}

// What the two indexes alone say of an older plan's entry. Each id is the newer plan's for that
// path.
type Change =
  | unchanged            // nothing needs to be done
  | dropped              // the newer plan has nothing there
  | changed(EntryId)     // it may still be right, such as a file that's only cut in other places
  | superseded(EntryId)  // the older plan's copy has to go, even if it's right

fn change_of(older: Index, id: EntryId, newer: Index, counterpart: EntryId?) -> Change {
  other = counterpart else return :dropped
  if is_superseded(older, id, newer, other) { return :superseded(other) }

  was = older.plan.assignment.tree.entries[id]
  now = newer.plan.assignment.tree.entries[other]
  is_same = was.kind == now.kind
    and (was.kind is not :file(_)
      or (older.checksums[id] == newer.checksums[other] and was.modified == now.modified))
  if is_same { :unchanged } else { :changed(other) }
}

// Returns whether the older plan has a file on drives that are all kept, and the newer one takes it
// from others. Such a copy is outdated even if the file has since changed back. `replan` retires a
// drive that the plan needs, and with this copy in its place the kept drives could finish the tree.
fn is_superseded(older: Index, id: EntryId, newer: Index, other: EntryId) -> Bool {
  pieces = older.plan.assignment.pieces[id]
  older.plan.assignment.tree.entries[id].kind is :file(_)
    and not pieces.any(piece => newer.plan.assignment.is_retired(piece.drive))
    and pieces != newer.plan.assignment.pieces[other]
}

// What's at the path of an older plan's entry. It's right if it's what the newer plan has there,
// and an unchanged one isn't looked at.
type Verdict = unchanged | absent | right(EntryId) | outdated(io.Stat)

// Fails if it's as neither plan has it.
fn judge(
  folder: io.Folder,
  older: Index,
  id: EntryId,
  newer: Index,
  counterpart: EntryId?,
) -> Verdict {
  change = change_of(older, id, newer, counterpart)
  if change is :unchanged { return :unchanged }

  path = older.plan.assignment.tree.path(id)
  found = folders.unless_below_link(() => folder.stat(path)) else return :absent

  // What's there may be as both plans have it. A changed entry then stays and a superseded one
  // goes, so the newer plan is tried first for the one, and last for the other.
  if change is :changed(other) and is_as_planned(folder, newer, other) { return :right(other) }

  is_there = surveys.has_entry(folder, older, id, :checksums) catch InTheWay(entry) {
    if change is :superseded(other) and is_as_planned(folder, newer, other) { return :right(other) }
    fail entry
  }

  if is_there { :outdated(found) } else { :absent }
}

fn is_as_planned(folder: io.Folder, index: Index, id: EntryId) -> Bool {
  surveys.has_entry(folder, index, id, :checksums) catch InTheWay(_) { false }
}

// Returns the newer plan's entries whose names something outdated still has. This changes nothing.
pub fn find_outdated(folder: io.Folder, older: Index, newer: Index) -> Set<EntryId> {
  var outdated = Set<EntryId>()
  for id, counterpart in older.plan.assignment.tree.counterparts(newer.plan.assignment.tree) {
    if judge(folder, older, id, newer, counterpart) is :outdated(_) and counterpart is some(other) {
      outdated.add(other)
    }
  }

  outdated
}

// Returns the names that the pieces of a plan's cut files wait under.
fn waiting_names(index: Index) -> List<Text> {
  index.cut_files()
    .flat_map(file => index.pieces_of(file))
    .map(id => work_folders.piece_name(index, id))
}
