import file_details
import io
import system { Disk, FakeDisk, FileTime, Fs }
import unix { FakeProcess, FileControl, FileInfo, Process }
import ./fixtures { CreationTimes, Digger, Flood, make_chain, make_file, open_folder, set_modified }

with Fs, Disk, FileInfo, FileControl = FakeDisk.new(), Process = FakeProcess.new()

fn measure_job() -> Tree { tree("job", open_folder("job")) }

fn space_at(path: Path) -> Int {
  details = file_details.metadata(path, false) else panic("it's missing")
  details.blocks * 512
}

test "every level of a deep tree is counted, whichever way the walk turns first" {
  make_chain("job", 100, folder => {
    for side in ["a", "z"] {
      folder.make_folders(side, durable: false)
      folder.save("{side}/file", List.filled(4096, u8(1)), durable: false)
    }
  })

  found = measure_job()
  expect found.usage.own_bytes == 200 * 4096 + 301 * space_at("job")
  expect found.usage.own_inodes == 200 + 301
  expect not found.is_partly_measured
}

test "a link's target isn't counted, and a hard link is kept apart" {
  io.make_folders("job")
  io.make_folders("outside")
  make_file("outside/big", 65536)
  file_details.make_symlink("../outside", "job/link")
  file_details.make_hard_link("outside/big", "job/hard")

  usage = measure_job().usage
  expect usage.own_bytes == space_at("job") + space_at("job/link")
  expect usage.own_inodes == 2
  expect usage.shared is [SharedName { name_count: 2, bytes: 65536, .. }]
}

test "a sparse file counts for its blocks, and not its size" {
  io.make_folders("job")
  make_file("job/sparse", 1024)
  top = open_folder("job")

  // The fake disk reports a file's holes as blocks.
  details = top.examine("sparse") else panic("it's missing")
  FileInfo.stat.answer_next(:ok(Metadata { ..details, size: 1 << 40 }))
  expect tree("job", top).usage.own_bytes == space_at("job") + 1024
}

test "with no creation times, the newest entry dates a tree, and a future date is its last change" {
  now = Clock.now()
  io.make_folders("job/a")
  make_file("job/a/file", 1)
  set_modified("job/a/file", now - 2h)
  set_modified("job/a", now - 9h)
  set_modified("job", now - 5h)
  expect measure_job().last_used == FileTime.of(now - 2h)

  set_modified("job/a/file", now + 9000h)
  expect measure_job().last_used == file_details.metadata("job/a/file", false)?.changed
}

table Entry | path: Str {
  top       | "job"
  folder    | "job/folder"
  file      | "job/folder/file"
}

table Date | after_start: Duration {
  long_ago | -9000h
  recent   | 5h
  present  | 9h
  future   | 9000h
}

// What may be done to an entry without writing it.
type Handling = chmod | chown | link_elsewhere | unlink_elsewhere
type Handlings = List<(Entry, Handling)> where it.size <= 6

fn handle(entry: Entry, handling: Handling) {
  path = system.any_path(entry.path)
  match handling {
    :chmod => file_details.chmod(path, 0o700)
    :chown => file_details.chown(path, none, 50)
    :link_elsewhere => if entry is :file and not io.exists("elsewhere") {
      file_details.make_hard_link(path, "elsewhere")
    }
    :unlink_elsewhere => io.remove("elsewhere")
  }
}

fn set_disk_time(time: Moment) { Fs.time = time.micros() * 1000 }

// The entries are made an hour apart, and are given their dates nine hours after the start.
// The fake disk adds a fraction of a second for each call.
test "only writing makes a tree fresher, and a date in the future counts as the entry's creation" (
  dates: [Date; 3],
  handlings: Handlings,
) {
  start = Clock.now()
  for at, entry in Entry.all {
    set_disk_time(start + 1h * at)
    path = system.any_path(entry.path)
    if entry is :file { make_file(path, 1) } else { io.make_folders(path) }
  }

  set_disk_time(start + 9h)
  var expected = start
  for at, entry in Entry.all {
    date = start + dates[at].after_start
    set_modified(system.any_path(entry.path), date)
    expected = max(expected, if dates[at] is :future { start + 1h * at } else { date })
  }

  with FileInfo = CreationTimes {} {
    expect measure_job().last_used.seconds == expected.seconds()
    for at, (entry, handling) in handlings {
      set_disk_time(start + 10h + 1h * at)
      handle(entry, handling)
      expect measure_job().last_used.seconds == expected.seconds()
    }
  }
}

test "what's dated in the future and can't be opened counts as the latest that it can have been made" {
  start = Clock.now()
  io.make_folders("job")
  set_disk_time(start + 1h)
  if each(true, false) { make_file("job/shut", 1) } else { io.make_folders("job/shut") }
  set_modified("job/shut", start + 9000h)
  set_modified("job", start - 9000h)
  set_disk_time(start + 2h)
  file_details.chmod("job/shut", 0)
  with FileInfo = CreationTimes {} {
    expect measure_job().last_used.seconds == (start + 1h).seconds()
  }
}

test "a tree is no older than its top's creation, if the disk records that" {
  now = Clock.now()
  io.make_folders("job")
  make_file("job/file", 1)
  set_modified("job/file", now - 5h)
  set_modified("job", now - 9h)
  (made, last_used) =
    each<(Moment?, Moment)>((now - 2h, now - 2h), (now - 7h, now - 5h), (none, now - 5h))
  created = made.map(moment => moment.micros() * 1000)
  FileInfo.id_of.answer_next(:ok(unix.FileIdentity { mount: 1, created }))
  expect measure_job().last_used == FileTime.of(last_used)
}

test "a folder that can't be read is left as it is, and the tree is partly measured" {
  io.make_folders("job/shut")
  make_file("job/shut/file", 65536)
  file_details.chmod("job/shut", each(0o000, 0o400, 0o300))
  changes = Fs.changes_tried

  found = measure_job()
  expect found.is_partly_measured and found.usage.own_bytes < 65536
  expect Fs.changes_tried == changes
}

test "a folder that goes during the walk is left out, and the rest is measured" {
  for name in ["a", "b"] { io.make_folders("job/{name}/inner") }
  top = open_folder("job")
  Disk.open.answer_next(:failed(:missing))
  found = tree("job", top)
  expect found.is_partly_measured and found.usage.own_bytes == 4 * space_at("job")
}

test "a mount or a failing disk stops the measurement" {
  io.make_folders("job/a/proc")
  FileInfo.read_names.answer_next(:failed(:other))
  expect measure_job() fails :other

  Fs.mount("job/a/proc")
  expect measure_job() fails :cross_device
}

test "a tree that keeps getting deeper is only partly measured" {
  io.make_folders("job")
  Fs.time += 1_000_000_000_000  // What's made from here on is newer than the walk's start.
  with FileInfo = Digger { times: 1 << 40 } {
    expect tree("job", open_folder("job"), new_folders: 20).is_partly_measured
  }
}

test "a tree with a folder whose names never end is only partly measured" {
  io.make_folders("job/a")
  make_file(if each(true, false) { "job/flood" } else { "job/a/flood" }, 0)
  with FileInfo = Flood { batch_size: 100 } {
    expect tree("job", open_folder("job"), new_names: 20).is_partly_measured
  }
}

test "folders that were there at the start don't use up the allowance" {
  make_chain("job", 30, _ => {})
  expect not tree("job", open_folder("job"), new_folders: 0).is_partly_measured
}
