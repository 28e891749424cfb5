import file_details
import io
import system { FakeDisk, Fs }
import unix { FileInfo }
import ./fixtures { make_file, mode_of, open_folder }

with Fs, Disk, FileInfo, FileControl = FakeDisk.new()

fn make_root() -> Folder {
  io.make_folders("root/job/a/b")
  make_file("root/job/a/b/file", 1)
  make_file("root/job/a/file", 1)
  open_folder("root")
}

fn open_job(root: Folder) -> Custody { Custody.open(root, "job", root.open("job").identity()) }

test "a folder is hoisted and entered whatever its mode" {
  root = make_root()
  file_details.chmod("root/job/a/b", each(0o755, 0o555, 0o444, 0o111, 0))
  var custody = open_job(root)
  custody.enter("a")
  var name = copy "b".bytes
  custody.hoist(edit name)
  custody.leave()

  custody.enter(name)
  custody.remove("file")
  expect is_private_name(name) and custody.here().list(0).names == []
  expect io.list_names("root/job/a") == ["file"]
}

test "nothing is changed in a folder that has been moved out of the root" {
  root = make_root()
  var custody = open_job(root)
  custody.enter("a")
  moved: Path = if each(true, false) { "root/job" } else { "root/job/a" }
  io.rename(moved, "outside")
  file_details.make_symlink("/here/outside", moved)
  changes = Fs.changes_tried

  expect custody.remove("file") fails :changed
  var name = copy "b".bytes
  expect custody.hoist(edit name) fails :changed
  expect custody.create("new") fails :changed
  expect Fs.changes_tried == changes
}

test "a new folder with the old name doesn't hide a move, at any level" {
  root = make_root()
  file_details.chmod("root/job/a/b", 0o555)
  var custody = open_job(root)
  for name in ["a", "b"] { custody.enter(name) }
  expect custody.is_in_place()

  io.rename(system.any_path(each("root/job", "root/job/a")), "outside")
  io.make_folders("root/job/a/b")
  changes = Fs.changes_tried

  custody.make_writable()
  expect custody.remove("file") fails :changed
  expect custody.remove_top() fails :changed
  expect custody.rename_top() fails :changed
  expect custody.create("new") fails :changed
  expect Fs.changes_tried == changes
}

test "a folder that can't be opened keeps its mode while it has a name that a job knows" {
  root = make_root()
  file_details.chmod("root/job/a", 0)
  var custody = open_job(root)
  expect custody.enter("a") fails :denied
  expect mode_of("root/job/a") == 0
}

test "a hard link that takes an unreadable folder's private name keeps its mode" {
  root = make_root()
  make_file("outside", 1)
  file_details.chmod("outside", 0o400)
  file_details.make_hard_link("outside", "root/job/.cleaning-1111111111111111")
  expect open_job(root).make_readable(".cleaning-1111111111111111") fails :changed
  expect mode_of("outside") == 0o400
}

test "an unreadable mount keeps its mode" {
  root = make_root()
  io.make_folders("root/job/.cleaning-1111111111111111")
  Fs.mount("root/job/.cleaning-1111111111111111")
  file_details.chmod("root/job/.cleaning-1111111111111111", 0)
  var custody = open_job(root)
  expect custody.enter(".cleaning-1111111111111111") fails :denied
  expect mode_of("root/job/.cleaning-1111111111111111") == 0
}

test "only a folder's owner gains rights" {
  root = make_root()
  file_details.chmod("root/job/a", 0o510)
  var custody = open_job(root)
  custody.enter("a")
  expect mode_of("root/job/a") == 0o710
}

test "a tree that was replaced after it was measured isn't opened" {
  root = make_root()
  measured = root.open("job").identity()
  io.rename("root/job", "root/other")
  io.make_folders("root/job")
  expect Custody.open(root, "job", measured) fails :changed
}

test "a folder that's closed while an unreadable one is changed gets its mode back" {
  root = make_root()
  file_details.chmod("root/job", 0o775)
  io.make_folders("root/job/.cleaning-1111111111111111")
  file_details.chmod("root/job/.cleaning-1111111111111111", 0o050)
  custody = open_job(root)
  expect custody.make_readable(".cleaning-2222222222222222") fails :changed
  expect mode_of("root/job") == 0o775

  custody.make_readable(".cleaning-1111111111111111")
  expect mode_of("root/job") == 0o775 and mode_of("root/job/.cleaning-1111111111111111") == 0o750
}

test "an unreadable folder keeps its mode if the one that it's in can't be closed" {
  root = make_root()
  io.make_folders("root/job/.cleaning-1111111111111111")
  file_details.chmod("root/job/.cleaning-1111111111111111", 0)
  FileControl.chmod_in.answer_next(:failed(:denied))
  expect open_job(root).make_readable(".cleaning-1111111111111111") fails :denied
  expect mode_of("root/job/.cleaning-1111111111111111") == 0
}
