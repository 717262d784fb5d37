// Whether a destination's disk can hold the tree. Disks have their own rules for which names are
// the same, so the disk itself is asked.
import error
import io
import system
import unicode
import ./folders
import ./surveys
import ./tree { EntryId, Tree }
import ./work_folders

// Fails if the disk would merge two of the tree's names, or can't hold its links. It tries them in
// the work folder, which has to be there.
pub fn try_out(folder: io.Folder, work: Str, tree: Tree) {
  groups = lookalikes(tree)
  link = tree.entries.find_where(entry => entry.kind is :link(_))
  if groups.is_empty() and link is none { return }

  trial = work_folders.trial_path(work)
  folder.remove_tree(trial, durable: false)
  folder.make_folders(trial, durable: false)
  refusal = find_refusal(folder, trial, tree, groups, link)
  folder.remove_tree(trial, durable: false)
  if refusal is some(reason) { fail reason }
}

fn find_refusal(
  folder: io.Folder,
  trial: Str,
  tree: Tree,
  groups: [List<EntryId>],
  link: EntryId?,
) -> error.Error? {
  for group in groups {
    if find_clash(folder, trial, tree, group) is some((first, second)) {
      return ignores_case(folder, tree, first, second)
    }
  }

  path = shown(tree, try link)
  if holds_links(folder, trial) { return none }

  error.other("{folder.name} can't hold links, and {path} is one: join onto another disk")
}

// Linux denies a link on FAT. A FUSE driver that has none gives the same reason as a failing disk,
// so the disk has to show that it still takes a file.
fn holds_links(folder: io.Folder, trial: Str) -> Bool {
  folders.make_link(folder, "{trial}/link", "nowhere") catch io.Error {
    reason: :unsupported | :denied | :other,
    ..,
  } {
    folder.create_new("{trial}/file", none).close()
    return false
  }

  true
}

// Returns each group of entries in one folder whose names some disk might take for the same.
// Trying only these keeps a join quick, and `confirm_names` catches any that this misses.
fn lookalikes(tree: Tree) -> List<List<EntryId>> {
  var groups = List<List<EntryId>>(), in_folder = Map<Text, List<EntryId>>()
  for id in 1..tree.entries.size {
    entry = tree.entries[id]
    in_folder.get_or_insert(loose_spelling(entry.name), []).push(id)
    if tree.entries.get(id + 1)?.parent == entry.parent { continue }

    groups.append(in_folder.values().filter(group => group.size > 1))
    in_folder = Map()
  }

  groups
}

// Some disks fold case, and others compare capitals, which also makes ı the same as i. Many ignore
// how an accent is encoded.
fn loose_spelling(name: Str) -> Text { unicode.name_key(unicode.upper(unicode.nfkd(name))) }

// Makes a file with each name in an empty folder, which it leaves empty unless two are the same.
fn find_clash(folder: io.Folder, trial: Str, tree: Tree, group: [EntryId]) -> (EntryId, EntryId)? {
  paths = group.map(id => "{trial}/{tree.entries[id].name}")
  for at, path in paths {
    // If the name is taken, its twin is the one whose removal frees it.
    if folder.exists(path) {
      for earlier in 0..at {
        folder.remove(paths[earlier], durable: false)
        if not folder.exists(path) { return (group[earlier], group[at]) }
      }
    }

    folder.create_new(path, none).close()
  }

  for path in paths { folder.remove(path, durable: false) }
  none
}

fn ignores_case(folder: io.Folder, tree: Tree, first: EntryId, second: EntryId) -> error.Error {
  (one, other) = (shown(tree, min(first, second)), shown(tree, max(first, second)))
  error.other(
    "{folder.name} ignores case, so it can't hold both {one} and {other}: join onto another disk"
  )
}

// A message would cut a long path short if it quoted it, and twins differ only at their ends.
fn shown(tree: Tree, id: EntryId) -> LogLine { system.unquoted_line(tree.path(id)) }

// Fails unless each folder lists each of its entries, by its very name. This changes nothing.
// `advice` says what to do about an entry that's spelled another way.
pub fn confirm_names(folder: io.Folder, tree: Tree, advice: LogLine) {
  claim if succeeds { surveys.has_own_names(folder, tree) }

  var listed = Set<Text>()
  for id in 1..tree.entries.size {
    invariant every name in listed {
      surveys.is_listed(folder, tree, tree.entries[id - 1].parent, name)
    }

    entry = tree.entries[id]
    if id == 1 or entry.parent != tree.entries[id - 1].parent {
      listed = Set.of(folder.list_names(tree.path(entry.parent)))
    }

    if not listed.has(entry.name) { fail why_unlisted(folder, tree, id, listed, advice) }
  }
}

fn why_unlisted(
  folder: io.Folder,
  tree: Tree,
  id: EntryId,
  listed: Set<Text>,
  advice: LogLine,
) -> error.Error {
  path = tree.path(id)
  found = folder.stat(path) else fail folder.error(path, :changed)
  for other, entry in tree.entries {
    if entry.parent != tree.entries[id].parent or not listed.has(entry.name) { continue }
    if folder.stat(tree.path(other)) is some(twin) and twin.is_same_file(found) {
      return ignores_case(folder, tree, other, id)
    }
  }

  error.other("{shown(tree, id)} is spelled another way in {folder.name}: {advice}")
}
