// The work folder, which a destination has until its tree is complete. This module has every name
// in it, and the two ways to find it.
//
//   .spread-SET/index       the set's index
//   .spread-SET/next…       a newer plan's index, until what it makes outdated has been removed
//   .spread-SET/made        the destination's identity, if it was `join` that made it
//   .spread-SET/trial/      names and a link, while they're tried out on the disk
//   .spread-SET/incoming/   files that are being copied, which count for nothing
//   .spread-SET/F.N         piece N of the cut file F, which has passed its checksum
//   .spread-SET/F.joined    the first pieces of F, while it's being put together
//
// For a plan that was made from an earlier one, it's .spread-FIRST-SET, so that a drive of any plan
// in the line can find it. A parameter called `work` is the name that the folder has at present.
import error
import io
import ./indexes { Index, PieceId }
import ./tree { EntryId }

const prefix = ".spread-"

// Returns how the name begins for every plan of this one's line.
pub fn line_name(index: Index) -> Text { "{prefix}{index.first_set_name()}" }

// The tree can't have this name in it, since the name comes from a hash of the tree.
pub fn name_for(index: Index) -> Text {
  suffix = if index.history.ancestors.is_empty() { "" } else { "-{index.set_name()}" }
  "{line_name(index)}{suffix}"
}

// Returns whether some plan of the same line could have this name for its work folder. `replan`
// keeps such names out of a newer tree's top.
pub fn is_name_in_line(index: Index, name: Str) -> Bool {
  suffix = name.strip_prefix(line_name(index)) else return false
  suffix.is_empty() or (suffix.strip_prefix("-") is some(set) and indexes.is_set_name(set))
}

// Returns whether the name looks like any set's. The tree itself may have such names.
pub fn has_prefix(name: Str) -> Bool { name.starts_with(prefix) }

// Finds the work folder among the destination's `names`, for `join`. Its drive says which line to
// look for, and the tree has no name of that line, so the name is enough. It has to be, since an
// interrupted join can leave the folder without an index.
pub fn find_by_name(folder: io.Folder, names: [Text], index: Index) -> Text? {
  at_most_one(folder, names.filter(name => is_name_in_line(index, name)))
}

// Finds the work folder for `status`, which has no drive to say what the name is, and so looks for
// a folder with an index. The tree may have folders like that, and even other sets' work folders,
// but those are listed in the real one's index.
pub fn find_by_index(folder: io.Folder) -> Text? {
  var names = folder.list_names().filter(name => {
    has_prefix(name) and folder.stat(name)?.kind is :folder and folder.exists(index_path(name))
  })

  if names.size > 1 {
    var shipped = Set<Text>()
    for name in names {
      // A lookalike's index may be anything. If it's the real one that fails, several names remain.
      index = indexes.read(folder.open(index_path(name))) catch _ { continue }
      shipped.extend(index.plan.assignment.tree.top_names())
    }

    names.retain(name => not shipped.has(name))
  }

  at_most_one(folder, names)
}

fn at_most_one(folder: io.Folder, take names: List<Text>) -> Text? {
  if names.size > 1 {
    fail error.other("can't tell which set {folder.name} is being joined from")
  }

  names.pop()
}

pub fn index_path(work: Str) -> Text { "{work}/index" }

// A newer index is named after its own plan's work folder, and counts only while the folder has
// that name. So one rename both brings it into force and puts any earlier one out of force.
fn newer_index_name(plan_work: Str) -> Text { "next{plan_work}" }

// Returns where the newer index that's in force is, if there is one.
pub fn newer_index_path(work: Str) -> Text { "{work}/{newer_index_name(work)}" }

// Returns where a newer plan's index is put before the folder takes that plan's name.
pub fn staged_index_path(work: Str, newer: Index) -> Text {
  "{work}/{newer_index_name(name_for(newer))}"
}

// Returns where the index that was in force under `former_name` is left, once the folder has taken
// a still newer plan's name.
pub fn overtaken_index_path(newer: Index, former_name: Str) -> Text {
  "{name_for(newer)}/{newer_index_name(former_name)}"
}

pub fn made_path(work: Str) -> Text { "{work}/made" }

pub fn trial_path(work: Str) -> Text { "{work}/trial" }

pub fn incoming_path(index: Index) -> Text { "{name_for(index)}/incoming" }

pub fn draft_path(index: Index, id: PieceId) -> Text {
  "{incoming_path(index)}/{id.file}.{id.number}"
}

// A piece has the same name under every plan that keeps it, and no other piece of the line has that
// name. So after the first plan, F.N is followed by the drive's number.
pub fn piece_name(index: Index, id: PieceId) -> Text {
  PieceId { file, number } = index.origin(id)
  drive = index.piece(id).drive
  is_of_first_plan = index.history.ancestors.is_empty() or drive < index.history.first_drives
  if is_of_first_plan { "{file}.{number}" } else { "{file}.{number}.{drive + 1}" }
}

pub fn piece_path(index: Index, id: PieceId) -> Text { waiting_path(index, piece_name(index, id)) }

// Returns where the piece of this name waits, even if it's one that only an older plan has.
pub fn waiting_path(index: Index, name: Str) -> Text { "{name_for(index)}/{name}" }

pub fn joined_path(index: Index, file: EntryId) -> Text { "{name_for(index)}/{file}.joined" }
