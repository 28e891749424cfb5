// Reads the figures of the disk that holds the root.
import system { FsError }
import unix { DiskSpace, FileInfo }
import ./folders { Folder }

// These can only be asked for by a path, which may have come to lead to another disk. So the path
// is checked before and after. `named` is the one that the operator gave. Fails with an FsError.
pub fn figures(root: Folder, named: Path) -> DiskSpace {
  claim FileInfo.disk_space.calls.size <= 1
  claim if succeeds { last FileInfo.disk_space returned :ok(result) }
  claim before FileInfo.disk_space(path) { last leads_to(path, root) returned true }
  claim if succeeds {
    after FileInfo.disk_space(path) returned _ { leads_to(path, root) returned true }
  }

  path = path_of(root, named)
  disk = match FileInfo.disk_space(path) {
    :ok(found) => found
    :failed(reason) => fail reason
  }

  if not leads_to(path, root) { fail FsError.changed }
  disk
}

// The root's own path has no links in it, and follows a rename. But it takes /proc to find that,
// and the right to search each folder above the root to use it.
fn path_of(root: Folder, named: Path) -> Path {
  if FileInfo.real_path_of(root.handle) is :ok(text) {
    own = system.any_path(text)
    if leads_to(own, root) { return own }
  }

  if not leads_to(named, root) { fail FsError.changed }
  named
}

fn leads_to(path: Path, root: Folder) -> Bool {
  claim if result {
    any FileInfo.stat(at, _) returned :ok(details) {
      at == :path(path)
        and details.device == root.details.device
        and details.inode == root.details.inode
    }
  }

  FileInfo.stat(:path(path), true) is :ok(details) and folders.key_of(details) == root.key()
}
