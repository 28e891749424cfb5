// Helpers that set up a fake disk. The scratch root is "root", and "outside" is beside it.
import file_details
import io
import system { FileTime, OpenFile }
import unix { FileInfo }
import ./folders { Folder }

pub fn open_folder(path: Path) -> Folder { Folder.of(io.Folder.open_to_edit(path).into_handle()) }

// Makes `depth` nested folders named "d", and calls `fill` for each of them.
pub fn make_chain(top: Path, depth: Int, fill: fn(io.Folder) fails io.Error) {
  var folder = io.Folder.open_or_create(top)
  for _ in 0..depth {
    folder.make_folders("d", durable: false)
    folder = folder.subfolder("d")
    fill(folder)
  }
}

pub fn make_file(path: Path, size: Int) {
  io.save(path, List.filled(size, u8('x')), durable: false)
}

pub fn set_modified(path: Path, when: Moment) {
  file_details.set_times(path, FileTime.of(when), FileTime.of(when))
}

pub fn mode_of(path: Path) -> Int? { file_details.metadata(path, false)?.mode }

// Plays a stray process that keeps a folder's listing from ever ending, by names that come and go.
// It works in each folder that has a file named "flood".
pub type Flood { pub batch_size: Int }

pub Flood is FileInfo {
  fn read_names(self, folder: OpenFile, start: Bool) -> FileInfo.read_names {
    if FileInfo.stat(folder.entry("flood"), false) is not :ok(_) {
      return FileInfo.read_names(folder, start)
    }

    :ok(List.filled(@batch_size, unix.Entry { name: "gone", kind: :file }))
  }

  forward stat,
    stat_of,
    id_of,
    open_parent,
    read_folder,
    read_link_in,
    disk_space,
    get_attribute,
    read_attributes,
    check_access,
    has_writer_in,
    real_path_of,
    take_cause,
    forget_causes,
    are_new_files_private
}

// Plays a stray process that's always a step ahead. Each time that a folder is about to be listed,
// it adds a subfolder that isn't empty, until it has done that `times` times. It dates each one
// 1970, as an unpacked archive may.
pub shared type Digger { pub times: Int }

pub Digger is FileInfo {
  fn read_names(edit self, folder: OpenFile, start: Bool) -> FileInfo.read_names {
    if start and @times > 0 {
      @times -= 1
      name = "dug {@times}"
      for path in [name, "{name}/end"] { _ = system.Fs.mkdir(folder.below(path), :default) }
      long_ago = FileTime.from_seconds(0)
      _ = unix.FileControl.set_times_in(folder, name, long_ago, long_ago)
    }

    FileInfo.read_names(folder, start)
  }

  forward stat,
    stat_of,
    id_of,
    open_parent,
    read_folder,
    read_link_in,
    disk_space,
    get_attribute,
    read_attributes,
    check_access,
    has_writer_in,
    real_path_of,
    take_cause,
    forget_causes,
    are_new_files_private
}
