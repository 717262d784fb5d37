// Calls on a folder that std doesn't have in the form that's needed here.
import io
import system
import unix { FileControl }

// Makes a folder whose parent exists, without a sync. Given the whole path, `make_folders` would
// look up every folder above it from the top, which takes minutes in a very deep tree.
pub fn make_one(top: io.Folder, path: Str, mode: Int? = none) {
  top.with_parent(path, (parent, name) => parent.make_folders(name, mode, durable: false))
}

// The link may lead anywhere, as it did in the source. No call on a Folder follows one.
pub fn make_link(folder: io.Folder, path: Str, target: [u8]) {
  folder.with_parent(path, (parent, name) => {
    made = FileControl.any_link_in(target, parent.handle, system.raw_name_bytes(name))
    if made is :failed(reason) { fail reason }
  })
}

// Returns what `look` finds at a path, or none if a link is in the place of a folder above it. The
// fault is then that folder's, and it's named when its own turn comes, or by the survey.
pub fn unless_below_link<T>(look: fn() -> T? fails io.Error) -> T? {
  look() catch io.Error { reason: :link, .. } { none }
}
