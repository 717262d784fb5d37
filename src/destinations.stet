// The folder that a set is reassembled in.
import file_details
import io
import unix { FileInfo }
import ./indexes { Index }
import ./work_folders

// The record says which folder was made, since the user may move or copy it into one of their own.
// A removed folder's inode number is soon used again, so without a creation time there's no record.
// It leaves out the device, whose number can change when a disk is plugged in again.
fn made_record(folder: io.Folder) -> Text? {
  created = match FileInfo.id_of(folder.handle) {
    :ok(identity) => try identity.created
    :unsupported => return none
    :failed(reason) => fail folder.error("", reason)
  }

  // Some drivers give 0 for a time that they don't keep.
  if created == 0 { none } else { "{file_details.metadata_of(folder).inode} {created}\n" }
}

pub fn record_as_made(folder: io.Folder, work: Str) {
  if made_record(folder) is some(record) { folder.save(work_folders.made_path(work), record) }
}

pub fn is_recorded_as_made(folder: io.Folder, index: Index) -> Bool {
  path = work_folders.made_path(work_folders.name_for(index))
  folder.exists(path) and made_record(folder) is some(record) and folder.read(path) == record.bytes
}
