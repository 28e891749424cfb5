// Helpers for the tests in this folder, which run the real main on a simulated machine.
import file_details
import io
import unix { FileInfo }
import server/scenarios { CommandResult, main_host, run_command }
import ../fixtures { make_file, set_modified }
import ../main { with_cleaner, with_small_disk }

// Making trees

// Makes a job that takes this much space, with 4 KiB for its folder, and that was last used this
// many days after 1970 began.
pub fn make_job(name: Str, kib: Int, day: Int) {
  io.make_folders("root/{name}")
  make_file("root/{name}/file", (kib - 4) * 1024)
  set_day(name, day)
}

pub fn set_day(name: Str, day: Int) {
  for inner in io.list_names("root/{name}") {
    set_modified("root/{name}/{inner}", Moment.epoch() + 24h * day)
  }

  set_modified("root/{name}", Moment.epoch() + 24h * day)
}

// Makes a fresh tree of 8 KiB: 4 for its folder, and 4 for its file.
pub fn make_small_tree(name: Str) {
  io.make_folders("root/{name}")
  make_file("root/{name}/a.o", 4096)
}

// Keeps the job "old" from being finished, by a mount in its folder "shut". The survey can't see
// that once the folder is unreadable. The mount needs a file, since the fake disk lets an empty one
// be removed, which Linux doesn't.
pub fn hide_mount_in_old(unreadable: Path) {
  io.make_folders("root/old/shut/mount")
  make_file("root/old/shut/mount/file", 1)
  main_host().edit_disk(disk => disk.mount("root/old/shut/mount"))
  set_day("old", 1)
  file_details.chmod(unreadable, 0)
}

pub fn hold_lock(path: Path) -> io.File {
  file = io.open_to_write(path)
  file.lock()
  file
}

// Roots to start from

pub const leftover = ".cleaning-0123456789abcdef"
pub const other_leftover = ".cleaning-fedcba9876543210"

pub fn with_three_jobs(scene: fn()) {
  with_cleaner(() => {
    make_job("new", 64, 3)
    make_job("old", 16, 1)
    make_job("mid", 32, 2)
    scene()
  })
}

pub fn with_small_trees(names: [Str], scene: fn()) {
  with_cleaner(() => {
    for name in names { make_small_tree(name) }
    scene()
  })
}

// Has small trees with these names, and the tree "odd", whose lock can't be checked.
pub fn with_odd_trees(names: [Str], scene: fn()) {
  with_small_trees(names, () => {
    io.make_folders("root/odd/.lock")
    make_file("root/odd/.lock/pid", 2)
    scene()
  })
}

pub fn set_available(kib: Int) {
  main_host().edit_disk(disk => { disk.free_bytes = kib * 1024 })
}

// Makes the trees a, b and c, stalest first, on a disk that then has 150 KiB available. Each has a
// file of this size, and whatever `fill` adds. Folders take no space on this disk.
pub fn with_abc(
  kib: Int,
  fill: fn(Str),
  scene: fn(),
  odd_answers: [(Int, FileInfo.disk_space)] = [],
) {
  with_small_disk(odd_answers, () => {
    for day, name in ["a", "b", "c"] {
      make_job(name, kib + 4, day)
      fill(name)
      set_day(name, day)
    }

    set_available(150)
    scene()
  })
}

// Looking at the disk

// Lets the test read and move anything. The cleaner has only an owner's rights.
pub fn as_root<T: Owned>(f: fn() -> T fails io.Error) -> T {
  main_host().edit_disk(disk => { disk.ignores_modes = true })
  result = f()
  main_host().edit_disk(disk => { disk.ignores_modes = false })
  result
}

// The path and mode of a folder and of everything in it.
pub fn snapshot(top: Path) -> List<Text> {
  as_root(() => {
    folder = io.Folder.open_to_read(top)
    var found: List<Text> = ["{file_details.metadata_of(folder).mode}"]
    for entry in folder.walk("", _ => true) {
      found.push("{entry.name} {file_details.metadata_in(folder, entry.name)?.mode else -1}")
    }

    found
  })
}

// Reading the report

pub const nothing_to_do = CommandResult { stdout: "nothing to do: the disk has enough room\n" }
pub const skipped_new = `skipped "new": it was used too recently`
pub const skipped_odd = `skipped "odd": its lock file isn't a regular file`

// The line for a leftover that `make_small_tree` made.
pub fn removed_leftover(name: Str, verb: Str = "removed") -> Text {
  "{verb} \"{name}\": 8.0 KiB, left by an earlier run"
}

pub fn lines(each_line: [Str]) -> Text { each_line.join("\n") + "\n" }

pub fn last_line(result: CommandResult) -> Str { result.stdout.lines().last() else "" }

// The names of the trees that a run removed, or would remove.
pub fn removed_by(result: CommandResult) -> List<Text> {
  result.stdout.lines()
    .filter(line => line.starts_with("removed ") or line.starts_with("would remove "))
    .filter_map(line => line.split('"').get(1).map(name => "{name}"))
}

// What the history gets for these lines, in the first second of a test.
pub fn dated(each_line: [Str]) -> Text {
  each_line.map(line => "2027-03-01 09:00:00 {line}\n").join("")
}
