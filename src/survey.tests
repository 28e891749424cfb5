import io
import system { Disk, FakeDisk, FileTime, Fs }
import unix { FakeProcess, FileControl, FileInfo, Process }
import ./fixtures { Flood, make_file, open_folder }
import ./plan { FileKey, Identity, Usage }

with Fs, Disk, FileInfo, FileControl = FakeDisk.new(), Process = FakeProcess.new()

fn is_kept(last_used: FileTime, min_age: Duration) -> Bool {
  tree = Tree {
    name: "job",
    top: Identity { key: FileKey { device: 1, inode: 1 } },
    last_used,
    usage: Usage {},
  }

  is_too_fresh(tree, min_age, Clock.now())
}

test "a tree from a disk whose clock is ahead is kept only if there's a minimum age" {
  ahead = each(FileTime.of(Clock.now() + 1s), FileTime.from_seconds(Int.max_value()))
  expect is_kept(ahead, 1ms) and not is_kept(ahead, 0s)
}

test "the earliest date that a disk can store is old" {
  expect not is_kept(FileTime.from_seconds(Int.min_value()), 9000h)
}

test "a root whose names never end is refused" {
  io.make_folders("root/job")
  make_file("root/flood", 0)
  with FileInfo = Flood { batch_size: 100_000 } {
    expect run(open_folder("root"), Policy { lock_name: ".lock", min_age: 0s }) fails EndlessRoot {}
  }
}
