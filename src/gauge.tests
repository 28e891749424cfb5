import file_details
import io
import system { Disk, FakeDisk, Fs }
import unix { FileControl }
import ./fixtures { open_folder }

with Fs, Disk, FileInfo, FileControl = FakeDisk.new()

// Opens "root" through the link "scratch".
fn open_by_link() -> Folder {
  for name in ["root", "other"] { io.make_folders("./{name}") }
  file_details.make_symlink("root", "scratch")
  open_folder("scratch")
}

fn change_link() {
  io.remove("scratch")
  file_details.make_symlink("other", "scratch")
}

fn paths_asked() -> List<Text> { FileInfo.disk_space.calls.map(call => "{call.args.path}") }

test "the root's disk is read, though its link is changed and it's renamed" {
  root = open_by_link()
  Fs.free_bytes = 12345
  change_link()
  expect figures(root, "scratch").available == 12345
  io.rename("root", "renamed")
  expect figures(root, "scratch").available == 12345
  expect paths_asked() == ["/here/root", "/here/renamed"]
}

test "if the root's own path is of no use, the operator's does, while it leads to the root" {
  root = open_by_link()
  answer = each<FileInfo.real_path_of>(:failed(:unsupported), :ok("/here/other"))
  FileInfo.real_path_of.answer_next(answer)
  expect figures(root, "scratch") succeeds

  change_link()
  FileInfo.real_path_of.answer_next(answer)
  expect figures(root, "scratch") fails :changed
  expect paths_asked() == ["scratch"]
}

test "figures don't count if the path led elsewhere just afterward" {
  root = open_by_link()
  other = open_folder("other")
  for folder in [root.details, other.details] { FileInfo.stat.answer_next(:ok(folder)) }
  expect figures(root, "scratch") fails :changed
}
