// Helpers that set up a fake disk. The scratch root is "root", and "outside" is beside it.
import io
import ./folders { Folder }

pub fn open_folder(path: Path) -> Folder { Folder.of(io.Folder.open_to_edit(path).into_handle()) }

// Makes `depth` nested folders named "d", and calls `fill` for each of them.
pub fn make_chain(top: Path, depth: Int, fill: fn(io.Folder) fails io.Error) {
  var folder = io.Folder.open_or_create(top)
  for _ in 0..depth {
    folder.make_folders("d", durable: false)
    folder = folder.subfolder("d")
    fill(folder)
  }
}
