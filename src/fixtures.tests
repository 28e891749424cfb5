// Helpers that set up a fake disk. The scratch root is "root", and "outside" is beside it.
import file_details
import io
import system { FileTime }
import ./folders { Folder }

pub fn open_folder(path: Path) -> Folder { Folder.of(io.Folder.open_to_edit(path).into_handle()) }

// Makes `depth` nested folders named "d", and calls `fill` for each of them.
pub fn make_chain(top: Path, depth: Int, fill: fn(io.Folder) fails io.Error) {
  var folder = io.Folder.open_or_create(top)
  for _ in 0..depth {
    folder.make_folders("d", durable: false)
    folder = folder.subfolder("d")
    fill(folder)
  }
}

pub fn make_file(path: Path, size: Int) {
  io.save(path, List.filled(size, u8('x')), durable: false)
}

pub fn set_modified(path: Path, when: Moment) {
  file_details.set_times(path, FileTime.of(when), FileTime.of(when))
}

pub fn mode_of(path: Path) -> Int? { file_details.metadata(path, false)?.mode }
