import file_details
import io
import system { Disk, FakeDisk, Fs }
import unix { FakeProcess, FileControl, FileInfo, Process }
import ./fixtures { make_chain, open_folder }

with Fs, Disk, FileInfo, FileControl = FakeDisk.new(), Process = FakeProcess.new()

// Makes a chain that has a folder named "side" at each level, and returns its top.
fn make_top(depth: Int) -> Folder {
  make_chain("root", depth, folder => folder.make_folders("side", durable: false))
  open_folder("root")
}

fn trail_at_depth(top: Folder, depth: Int) -> Trail {
  var trail = Trail.new(top)
  for _ in 0..depth { trail.enter("d") }
  trail
}

test "coming back up a deep tree takes few descriptors and few opens" {
  depth = 300
  top = make_top(depth)
  var trail = trail_at_depth(top, depth)
  opens_before = Disk.open.calls.size
  for _ in 0..depth {
    trail.enter("side")
    expect Fs.open_count() <= 32
    trail.leave()
    trail.leave()
  }

  expect Disk.open.calls.size - opens_before < 4 * depth
}

test "the trail stays under the limit on open files" {
  Process.limits[:files] = (12, 12)
  top = make_top(20)
  var trail = trail_at_depth(top, 20)
  trail.enter("side")
  expect Fs.open_count() == 4
}

test "the trail closes folders when the system runs out of descriptors" {
  top = make_top(10)
  var trail = trail_at_depth(top, 10)
  for _ in 0..3 { Disk.open.answer_next(:failed(:too_many)) }
  trail.enter("side")
  expect Fs.open_count() == 9
}

test "it gives up when there's nothing left to close" {
  top = make_top(1)
  var trail = trail_at_depth(top, 1)
  Disk.open.answer_next(:failed(:too_many))
  expect trail.enter("side") fails :too_many
}

test "a closed folder isn't reopened through a link, or if another has its name" {
  top = make_top(100)
  var trail = trail_at_depth(top, 100)
  for _ in 0..99 { trail.leave() }
  expect trail.open.size == 1

  io.rename("root/d", "outside")
  if each(true, false) {
    file_details.make_symlink("../outside", "root/d")
  } else {
    io.make_folders("root/d/side")
  }

  expect trail.enter("side") fails :changed
}
