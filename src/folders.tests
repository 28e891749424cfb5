import file_details
import io
import system { FakeDisk, Fs }
import unix { FileControl }
import ./fixtures { Flood, make_file, open_folder }

with Fs, Disk, FileInfo, FileControl = FakeDisk.new()

test "only a real folder on the same disk is opened" {
  for name in ["plain", "mounted"] { io.make_folders("root/{name}") }
  Fs.mount("root/mounted")
  io.save("root/file", "")
  file_details.make_symlink("plain", "root/link")
  file_details.make_pipe("root/pipe", 0o600)

  root = open_folder("root")
  expect root.has("plain", root.open("plain").key())
  expect not root.has("link", root.open("plain").key())
  expect root.open("mounted") fails :cross_device
  for name in ["file", "link", "pipe", "gone"] { expect root.open(name) fails :changed }
}

test "a bind mount isn't opened, though it has its parent's device" {
  io.make_folders("root/bound")
  for mount in [7, 7, 8] {
    FileInfo.id_of.answer_next(:ok(unix.FileIdentity { mount, created: none }))
  }

  root = open_folder("root")
  expect root.open("bound") succeeds
  expect root.open("bound") fails :cross_device

  FileInfo.id_of.answer_next(:failed(:other))
  expect root.open("bound") fails :other
}

test "a folder that can't be read isn't taken for one that has changed" {
  io.make_folders("root/shut")
  file_details.chmod("root/shut", 0)
  expect open_folder("root").open("shut") fails :denied
}

test "a listing gives up on a folder whose names never end" {
  io.make_folders("root")
  make_file("root/flood", 0)
  root = open_folder("root")
  with FileInfo = Flood { batch_size: 10 } {
    listing = root.list(25)
    expect not listing.is_whole
    expect 25 < listing.names.size - root.details.size <= 35
  }
}

test "names that were there at the start are all listed, with no allowance for new ones" {
  io.make_folders("root")
  for number in 0..300 { make_file("root/{number}", 0) }
  listing = open_folder("root").list(0)
  expect listing.is_whole and Set.of(listing.names).size == 300
}
