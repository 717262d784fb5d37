// Helpers that look at the simulated machine's files, and change them as a user might.
import codec
import file_details
import io
import sha256
import sim
import system
import unix { FileInfo }
import server/scenarios { CommandResult, main_host, read_file_bytes, run_command, write_file }

// Whether a disk says when a file was created. It may have no such time, or Linux may be too old.
pub type Births = known | unknown | zero | unsupported

// The simulated disk has no creation times, and never uses an inode number twice. This adds both.
pub shared type Identities { pub births: Births = :known, pub reuses_numbers: Bool = false }

pub Identities is FileInfo {
  forward stat,
    open_parent,
    read_folder,
    read_names,
    read_link_in,
    disk_space,
    get_attribute,
    read_attributes,
    check_access,
    has_writer_in,
    real_path_of,
    take_cause,
    forget_causes,
    are_new_files_private

  fn stat_of(self, file: system.OpenFile) -> FileInfo.stat_of {
    match FileInfo.stat_of(file) {
      :ok(found) if @reuses_numbers and found.kind is :folder =>
        :ok(unix.Metadata { ..found, inode: 2 })
      other => other
    }
  }

  fn id_of(self, file: system.OpenFile) -> FileInfo.id_of {
    match (FileInfo.stat_of(file), @births) {
      (:failed(reason), _) => :failed(reason)
      (:ok(found), :known) => :ok(unix.FileIdentity { mount: 1, created: found.inode })
      (_, :unknown) => :ok(unix.FileIdentity { mount: 1, created: none })
      (_, :zero) => :ok(unix.FileIdentity { mount: 1, created: 0 })
      (_, :unsupported) => :unsupported
    }
  }
}

pub type Mode = Int where 0 <= it <= 0o777

pub const long_ago = system.FileTime.from_seconds(1)

// Returns bytes that differ from file to file, and from one part of a file to the next.
pub fn contents(path: Str, size: Size) -> List<u8> {
  List.filled_by(size, at => u8((at + at / 251 + path.bytes.sum(byte => Int(byte))) % 256))
}

// Returns the paths of the files below a folder, in order.
pub fn files_in(folder: Str) -> List<Text> {
  paths = main_host().edit_disk((edit disk) => disk.files.keys())
  paths.filter_map(path => path.strip_prefix("{folder}/").map(below => Text(below))).sorted()
}

// Returns the path and the kind of everything below a folder.
pub fn listing(folder: Path) -> List<(Text, system.FileKind)> {
  main_host().run_function(() => {
    io.walk(folder, _ => true).map(entry => (copy entry.name, entry.stat.kind))
  })
}

// Returns a line for everything below a folder, with its mode, its time and what it holds.
pub fn describe(top: Path) -> List<Text> {
  main_host().run_function(() => {
    folder = io.Folder.open_to_read(top)
    folder.walk("", _ => true).map(entry => {
      held = match entry.stat.kind {
        :file => folder.read(entry.name)
        :link => file_details.link_target_in(folder, entry.name)
        else => []
      }

      mode = file_details.metadata_in(folder, entry.name)?.mode else 0
      "{entry.name} {entry.stat.kind} {mode} {entry.stat.modified} {codec.hex(sha256.sha256(held))}"
    })
  })
}

pub fn mode_of(path: Path) -> Int? {
  main_host().run_function(() => file_details.metadata(path, false)?.mode)
}

pub fn time_of(path: Path) -> system.FileTime {
  main_host().run_function(() => io.stat(path)?.modified) else panic("there's no such file")
}

pub fn set_mode(path: Path, mode: Int) {
  main_host().run_function(() => file_details.chmod(path, mode))
}

pub fn set_time(path: Str, modified: system.FileTime?) {
  main_host().run_function(() => {
    file_details.set_metadata(io.open_to_write(system.any_path(path)), modified: modified)
  })
}

pub fn make_my_folder(path: Path, mode: Int) {
  main_host().run_function(() => file_details.make_folder(path, 0o700))
  set_mode(path, mode)
}

pub fn make_link(path: Str) {
  main_host().run_function(() => file_details.make_symlink("/here/d1", system.any_path(path)))
}

pub fn rename(from: Str, to: Str) {
  main_host().run_function(() => io.rename(system.any_path(from), system.any_path(to)))
}

pub fn remove_tree(path: Str) {
  main_host().run_function(() => io.remove_tree(system.any_path(path)))
}

pub fn damage(path: Str) {
  var bytes = read_file_bytes(path) else panic("there's no such file")
  bytes[5] ^= 1
  write_file(path, bytes)
}

// The file keeps its size and its time.
pub fn damage_in_place(path: Str) {
  modified = main_host().run_function(() => io.stat(system.any_path(path))?.modified)
  damage(path)
  set_time(path, modified)
}

pub type Kind = file | empty_folder | full_folder | link

// Two entries of one kind have the same contents, so that nothing but its name tells them apart.
pub fn add_entry(path: Str, kind: Kind) {
  match kind {
    :file => write_file(path, "same")
    :empty_folder => main_host().run_function(() => io.make_folders(system.any_path(path)))
    :full_folder => write_file("{path}/inner", "same")
    :link => make_link(path)
  }
}

// Puts something there that differs from what `add_entry` makes.
pub fn replace_entry(path: Str, kind: Kind) {
  remove_tree(path)
  match kind {
    :file => write_file(path, "sane")
    :link =>
      main_host().run_function(() => file_details.make_symlink("/here/d2", system.any_path(path)))
    else => add_entry(path, kind)
  }
}

pub fn ignore_case() {
  main_host().edit_disk((edit disk) => disk.ignores_case = true)
}

// Returns whether the join was still running at that operation.
pub fn kill_at(operation: Int, command: Str) -> Bool {
  sim.pause_at_file_operation(
    operation,
    1m,
    () => run_command(command),
    process => sim.kill(process),
  ).1 is not none
}

// Returns what the command printed, having checked that it left the stick as it was.
pub fn run_without_changing(stick: Path, command: Str) -> CommandResult {
  before = describe(stick)
  result = run_command(command)
  expect describe(stick) == before
  result
}
