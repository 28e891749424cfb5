// Helpers that set up a fake disk. The scratch root is "root", and "outside" is beside it.
import file_details
import io
import system { FileTime, OpenFile }
import unix { FileInfo }
import ./folders { Folder }

pub fn open_folder(path: Path) -> Folder { Folder.of(io.Folder.open_to_edit(path).into_handle()) }

// Makes `depth` nested folders named "d", and calls `fill` for each of them.
pub fn make_chain(top: Path, depth: Int, fill: fn(io.Folder) fails io.Error) {
  var folder = io.Folder.open_or_create(top)
  for _ in 0..depth {
    folder.make_folders("d", durable: false)
    folder = folder.subfolder("d")
    fill(folder)
  }
}

pub fn make_file(path: Path, size: Int) {
  io.save(path, List.filled(size, u8('x')), durable: false)
}

pub fn set_modified(path: Path, when: Moment) {
  details = file_details.metadata(path, false) else panic("it's missing")
  file_details.set_times(path, FileTime.of(when), details.accessed)
}

pub fn mode_of(path: Path) -> Int? { file_details.metadata(path, false)?.mode }

// Gives a disk that records creation times. The fake disk has none, but it sets the time of access
// as it makes a file or a folder, and then leaves that alone.
pub data CreationTimes {}

pub CreationTimes is FileInfo {
  fn id_of(self, f: OpenFile) -> FileInfo.id_of {
    match FileInfo.stat_of(f) {
      :ok(details) =>
        :ok(unix.FileIdentity { mount: details.device, created: details.accessed.to_nanos() })
      :failed(reason) => :failed(reason)
    }
  }

  forward stat,
    stat_of,
    open_parent,
    read_folder,
    read_names,
    read_link_in,
    disk_space,
    get_attribute,
    read_attributes,
    check_access,
    has_writer_in,
    real_path_of,
    take_cause,
    forget_causes,
    are_new_files_private
}

// Plays a stray process that keeps a folder's listing from ever ending, by names that come and go.
// It works in each folder that has a file named "flood".
pub type Flood { pub batch_size: Int }

pub Flood is FileInfo {
  fn read_names(self, folder: OpenFile, start: Bool) -> FileInfo.read_names {
    if FileInfo.stat(folder.entry("flood"), false) is not :ok(_) {
      return FileInfo.read_names(folder, start)
    }

    :ok(List.filled(@batch_size, unix.Entry { name: "gone", kind: :file }))
  }

  forward stat,
    stat_of,
    id_of,
    open_parent,
    read_folder,
    read_link_in,
    disk_space,
    get_attribute,
    read_attributes,
    check_access,
    has_writer_in,
    real_path_of,
    take_cause,
    forget_causes,
    are_new_files_private
}

// Plays a stray process that's always a step ahead. Each time that a folder is about to be listed,
// it adds a subfolder that isn't empty, until it has done that `times` times. It dates each one
// 1970, as an unpacked archive may.
pub shared type Digger { pub times: Int }

pub Digger is FileInfo {
  fn read_names(edit self, folder: OpenFile, start: Bool) -> FileInfo.read_names {
    if start and @times > 0 {
      @times -= 1
      name = "dug {@times}"
      for path in [name, "{name}/end"] { _ = system.Fs.mkdir(folder.below(path), :default) }
      long_ago = FileTime.from_seconds(0)
      _ = unix.FileControl.set_times_in(folder, name, long_ago, long_ago)
    }

    FileInfo.read_names(folder, start)
  }

  forward stat,
    stat_of,
    id_of,
    open_parent,
    read_folder,
    read_link_in,
    disk_space,
    get_attribute,
    read_attributes,
    check_access,
    has_writer_in,
    real_path_of,
    take_cause,
    forget_causes,
    are_new_files_private
}

// Gives a disk of 1,000 KiB, with 50 more that are reserved for root, and of 10,000 inodes. The
// fake disk's own figures have the space that's available, but don't count inodes.
// Each of `odd_answers` replaces one reading, by its number from 1.
pub shared type SmallDisk {
  pub odd_answers: Map<Int, FileInfo.disk_space> = Map(),
  pub readings: Int = 0,
}

pub SmallDisk is FileInfo {
  fn disk_space(edit self, path: Path) -> FileInfo.disk_space {
    @readings += 1
    if @odd_answers.get(@readings) is some(odd) { return odd }
    answer = FileInfo.disk_space(path)
    :ok(found) = answer else return answer
    used = count_inodes() catch _ { return :failed(:other) }
    :ok(unix.DiskSpace {
      total: 1050 * 1024,
      free: found.available + 50 * 1024,
      available: found.available,
      files: 10_000,
      files_free: 10_000 - used,
    })
  }

  forward stat,
    stat_of,
    id_of,
    open_parent,
    read_folder,
    read_names,
    read_link_in,
    get_attribute,
    read_attributes,
    check_access,
    has_writer_in,
    real_path_of,
    take_cause,
    forget_causes,
    are_new_files_private
}

// How many different files and folders there are below the working folder.
pub fn count_inodes() -> Int {
  var inodes = Set<Int>(), waiting: List<Folder> = [open_folder(".")]
  while waiting.pop() is some(folder) {
    for name in folder.list(0).names {
      details = folder.examine(name) else continue
      inodes.add(details.inode)
      if details.kind is :folder { waiting.push(folder.open(name)) }
    }
  }

  inodes.size
}
