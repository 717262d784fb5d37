import io

// Makes a folder whose parent exists, without a sync. Given the whole path, `make_folders` would
// look up every folder above it from the top, which takes minutes in a very deep tree.
pub fn make_one(top: io.Folder, path: Str, mode: Int? = none) {
  top.with_parent(path, (parent, name) => parent.make_folders(name, mode, durable: false))
}
