import file_details
import io
import system { Disk, FakeDisk, Fs, OpenFile }
import unix { FakeProcess, FileControl, FileInfo, Process }
import ./fixtures { Digger, Flood, make_chain, make_file, mode_of, open_folder }
import ./measure

with Fs, Disk, FileInfo, FileControl = FakeDisk.new(), Process = FakeProcess.new()

// What a folder and a short file or link take on the fake disk.
const folder_bytes = 4096
const block = 512

fn measure_job() -> Tree { measure.tree("job", open_folder("root/job")) }
fn remove_job() -> Removal { remove(open_folder("root"), measure_job(), ".lock") }

test "a deep tree is removed, and its space is counted" {
  make_chain("root/job", 100, folder => folder.save("file\n", "x", durable: false))
  expect remove_job() == Removal { outcome: :removed, bytes: 101 * folder_bytes + 100 * block }
  expect io.list_names("root") == []
}

test "read-only and unreadable folders are removed" {
  io.make_folders("root/job/a/b/c")
  make_file("root/job/a/b/c/file", 1)
  make_file("root/job/a/file", 1)
  mode = each(0o555, 0o444, 0o111, 0)
  file_details.chmod("root/job/a/b/c", mode)
  file_details.chmod("root/job/a/b", mode)
  file_details.chmod("root/job/a", mode)
  file_details.chmod("root/job", 0o555)
  expect remove_job() == Removal { outcome: :removed, bytes: 4 * folder_bytes + 2 * block }
}

test "what a link leads to keeps its contents and mode, and isn't counted" {
  io.make_folders("root/job")
  io.make_folders("outside")
  make_file("outside/file", 65536)
  file_details.make_hard_link("outside/file", "root/job/hard")
  file_details.make_symlink("/here/outside", "root/job/soft")
  file_details.chmod("outside/file", 0o400)
  file_details.chmod("outside", 0o500)

  expect remove_job() == Removal { outcome: :removed, bytes: folder_bytes + block }
  expect mode_of("outside") == 0o500 and mode_of("outside/file") == 0o400
  expect io.read("outside/file").size == 65536
}

test "a tree that was locked after it was measured is left as it is" {
  io.make_folders("root/job/a")
  tree = measure_job()
  _job = io.lock("root/job/.lock")
  expect remove(open_folder("root"), tree, ".lock") == Removal { outcome: :skipped(:locked) }
  expect io.list_names("root/job") == [".lock", "a"]
}

test "a lock that a job takes between two attempts ends the removal" {
  io.make_folders("root/job")
  make_file("root/job/file", 1)
  FileControl.remove_in.answer_next(:failed(:busy))
  (done, _job) = tasks.all(
    () => remove_job(),
    () => {
      _ = tasks.sleep(10ms)
      lock: Path = "root/{io.list_names("root")[0]}/.lock"
      io.remove(lock)
      io.lock(lock)
    },
  )

  :unfinished(:lock(:locked), left_as) = done.outcome else panic("the lock wasn't seen")
  expect io.list_names("root/{left_as.utf8_lossy()}") == [".lock", "file"]
}

test "a tree is left as it is if its lock file can't be made, unless the disk is full" {
  io.make_folders("root/job/a")
  (root, tree) = (open_folder("root"), measure_job())
  reason = each(FsError.other, :too_many, :full)
  Disk.open.answer_next(Disk.open(root.handle.entry("job"), :read, :private))
  Disk.open.answer_next(:failed(reason))
  outcome = remove(root, tree, ".lock").outcome
  expect outcome == if reason is :full { :removed } else { :skipped(:unknown_lock(reason)) }
}

test "the lock file stays for as long as anything else does, whatever its name" {
  io.make_folders("root/job")
  make_file("root/job/busy", 0)
  make_file("root/job/.lock", 0)
  tree = measure_job()
  for _ in 0..5 { FileControl.remove_in.answer_next(:failed(:other)) }
  :unfinished(obstacle, left_as) =
    remove(open_folder("root"), tree, "busy").outcome else panic("it wasn't stuck")
  expect obstacle == :stuck(name: ".lock", reason: :other)
  expect io.list_names("root/{left_as.utf8_lossy()}") == [".lock", "busy"]
}

test "a tree that can't be renamed is left as it is" {
  io.make_folders("root/job/a")
  reason = each(FsError.denied, :busy, :read_only)
  FileControl.rename_new_in.answer_next(:failed(reason))
  expect remove_job() == Removal { outcome: :skipped(:immovable(reason)) }
  expect io.exists("root/job/a")
}

test "a tree that's moved out between two attempts is reported as moved" {
  io.make_folders("root/job")
  make_file("root/job/file", 1)
  FileControl.remove_in.answer_next(:failed(:busy))
  (done, _) = tasks.all(
    () => remove_job(),
    () => {
      _ = tasks.sleep(10ms)
      io.rename("root/{io.list_names("root")[0]}", "outside")
    },
  )

  expect done.outcome is :unfinished(:moved, _) and done.bytes == 0
  expect io.list_names("outside") == [".lock", "file"]
}

test "a tree isn't reported as removed if its name can't be looked up" {
  io.make_folders("root")
  root = open_folder("root")
  FileInfo.stat.answer_next(:failed(:other))
  expect outcome_at(root, "job") is :unfinished(:stuck(_, :other), _)
}

test "a mount that appears after the tree was measured isn't entered" {
  io.make_folders("root/job/mount")
  make_file("root/job/mount/file", 1)
  make_file("root/job/other", 1)
  tree = measure_job()
  Fs.mount("root/job/mount")

  done = remove(open_folder("root"), tree, ".lock")
  :unfinished(:stuck(name, :cross_device), left_as) = done.outcome else panic("it wasn't stuck")
  expect done.bytes == block
  expect io.list_names("root/{left_as.utf8_lossy()}/{name.utf8_lossy()}") == ["file"]
}

fn remove_while_digging(times: Int) -> Outcome {
  make_chain("root/job", 30, _ => {})
  tree = measure_job()
  Fs.time += 1_000_000_000_000  // What's made from here on is newer than the removal's start.
  with FileInfo = Digger { times } {
    remove(open_folder("root"), tree, ".lock", new_folders: 20).outcome
  }
}

test "a tree that refills for a while is removed" {
  expect remove_while_digging(each(1..8)) == :removed
}

test "each attempt has its own allowance of new folders" {
  io.make_folders("root/job")
  tree = measure_job()
  Fs.time += 1_000_000_000_000
  make_chain("root/job", 7, _ => {})
  expect remove(open_folder("root"), tree, ".lock", new_folders: 3).outcome == :removed
}

test "a tree that keeps refilling is abandoned after a few attempts" {
  start = Clock.now()
  expect remove_while_digging(1 << 40) is :unfinished(:refilling, _)
  expect 750ms <= Clock.now() - start < 1s
}

test "a tree that grows as new folders are nested in it frees nothing" {
  make_chain("root/job", 30, _ => {})
  Fs.time += 1_000_000_000_000
  with FileInfo = Digger { times: 1 << 40 } {
    tree = measure.tree("job", open_folder("root/job"), new_folders: 20)
    done = remove(open_folder("root"), tree, ".lock", new_folders: 20)
    expect done.outcome is :unfinished(:refilling, _) and done.bytes == 0
  }
}

test "a tree with a folder whose names never end is abandoned" {
  io.make_folders("root/job/a")
  make_file(if each(true, false) { "root/job/flood" } else { "root/job/a/flood" }, 0)
  tree = measure_job()
  with FileInfo = Flood { batch_size: 100 } {
    done = remove(open_folder("root"), tree, ".lock", new_names: 20)
    expect done.outcome is :unfinished(:refilling, _)
  }
}

test "a name that keeps changing its kind is reported as refilling, and not as stuck" {
  io.make_folders("root/job/a")
  reason = each(FsError.not_folder, :is_folder)
  for _ in 0..5 { FileControl.remove_in.answer_next(:failed(reason)) }
  expect remove_job().outcome is :unfinished(:refilling, _)
}

test "a removal that fails once is tried again" {
  make_chain("root/job", 3, _ => {})
  FileControl.remove_in.answer_next(:failed(each(:other, :busy, :not_empty)))
  expect remove_job() == Removal { outcome: :removed, bytes: 4 * folder_bytes }
}

type Pages = Int where 0 <= it <= 4
type Refills = List<Pages> where it.size <= 14

// Plays a stray process that writes each "output" file again as soon as it's removed, with the next
// of these sizes, until they run out.
type Rewriter { sizes: List<Pages> }

Rewriter is FileControl {
  fn remove_in(edit self, folder: OpenFile, name: [u8]) -> FileControl.remove_in {
    result = FileControl.remove_in(folder, name)
    if name == "output" and @sizes.pop() is some(pages) {
      :ok(file) = Disk.open(folder.entry(name), :create_new, :default) else panic("it's there")
      _ = Disk.write_at(file, 0, List.filled(pages * 4096, u8('x')))
    }

    result
  }

  forward reopen,
    check_write_access_in,
    open_append,
    append,
    set_crash_log,
    set_crash_file,
    make_pipe_in,
    remove_folder_in,
    rename_new_in,
    swap_in,
    link_in,
    symlink_in,
    any_link_in,
    chmod_in,
    chown_in,
    set_times_in,
    flock,
    sync_filesystem,
    send_to_drive,
    set_attribute,
    clone_file
}

fn space_in_root() -> Int {
  root = io.Folder.open_to_read("root")
  root
    .walk("", _ => true)
    .sum(entry => (file_details.metadata_in(root, entry.name)?.blocks else 0) * block)
}

test "a tree frees just what it shrinks by, however it's refilled" (pages: Pages, sizes: Refills) {
  io.make_folders("root/job/a")
  for path in ["output", "a/output"] { make_file(system.any_path("root/job/{path}"), pages * 4096) }

  make_file("root/job/twice", 4096)
  before = space_in_root()

  // More names for a file add no space, whether its first is inside or outside.
  make_file("outside", 65536)
  file_details.make_hard_link("root/job/twice", "root/job/a/twice")
  file_details.make_hard_link("outside", "root/job/kept")

  done = with FileControl = Rewriter { sizes } { remove_job() }
  expect done.bytes == max(before - space_in_root(), 0)
}

// Every rename fails until `removals` things have been removed. A job that's waiting for space
// makes its lock file and locks it then.
type FullDisk { removals: Int, has_waiting_job: Bool = false, job_lock: OpenFile? = none }

FullDisk is FileControl {
  fn rename_new_in(
    self,
    from_folder: OpenFile,
    from: [u8],
    to_folder: OpenFile,
    to: [u8],
  ) -> FileControl.rename_new_in {
    if @removals > 0 { return :failed(:full) }
    FileControl.rename_new_in(from_folder, from, to_folder, to)
  }

  fn remove_in(edit self, folder: OpenFile, name: [u8]) -> FileControl.remove_in {
    result = FileControl.remove_in(folder, name)
    if result is :done { @removals -= 1 }
    if @has_waiting_job and @removals == 0 and @job_lock is none {
      :ok(file) = Disk.open(:path("root/job/.lock"), :create_new, :default) else panic("no room")
      _ = FileControl.flock(file, :exclusive)
      @job_lock = file
    }

    result
  }

  forward reopen,
    check_write_access_in,
    open_append,
    append,
    set_crash_log,
    set_crash_file,
    make_pipe_in,
    remove_folder_in,
    swap_in,
    link_in,
    symlink_in,
    any_link_in,
    chmod_in,
    chown_in,
    set_times_in,
    flock,
    sync_filesystem,
    send_to_drive,
    set_attribute,
    clone_file
}

test "a tree is removed from a disk that's too full for a rename" {
  make_chain("root/job", 10, folder => folder.save("file", "x", durable: false))
  file_details.chmod("root/job/d/d", 0o555)
  with FileControl = FullDisk { removals: each(1, 5, 999) } {
    expect remove_job() == Removal { outcome: :removed, bytes: 11 * folder_bytes + 10 * block }
  }
}

test "a deep tree that can't be renamed at all is reported as stuck" {
  make_chain("root/job", 70, _ => {})
  with FileControl = FullDisk { removals: 999 } {
    expect remove_job().outcome is :unfinished(:stuck(_, :full), _)
  }
}

test "a job that makes its lock file once a full disk has room loses nothing more" {
  io.make_folders("root/job/a")
  folder: Path = if each(true, false) { "root/job" } else { "root/job/a" }
  for name in ["x", "y", "z"] { make_file("{folder}/{name}", 1) }
  (root, tree) = (open_folder("root"), measure_job())

  // The tree opens, but the cleaner can't make a lock file, either at first or for its attempt.
  Disk.open.answer_next(Disk.open(root.handle.entry("job"), :read, :private))
  for _ in 0..2 { Disk.open.answer_next(:failed(:full)) }
  with FileControl = FullDisk { removals: 1, has_waiting_job: true } {
    expect remove(root, tree, ".lock")
      == Removal { outcome: :unfinished(:lock(:locked), left_as: "job"), bytes: block }
  }

  expect ["x", "y", "z"].count(name => io.exists("{folder}/{name}")) == 2
}

test "a retry doesn't lose the space in a folder that couldn't be measured" {
  io.make_folders("root/job/shut")
  make_file("root/job/shut/file", 65536)
  file_details.chmod("root/job/shut", 0)
  FileControl.remove_in.answer_next(:failed(:busy))
  expect remove_job() == Removal { outcome: :removed, bytes: 2 * folder_bytes + 65536 }
}

test "a refilling tree frees nothing if what's left of it can't all be measured" {
  io.make_folders("root/job/a")
  make_file("root/job/a/flood", 0)
  make_file("root/job/big", 65536)
  tree = measure_job()
  with FileInfo = Flood { batch_size: 100 } {
    done = remove(open_folder("root"), tree, ".lock", new_names: 20)
    expect done.outcome is :unfinished(:refilling, _) and done.bytes == 0
  }
}

// Plays a stray process that has always just renamed the folder "restless" when it's looked for.
type Renamer {}

Renamer is FileInfo {
  fn stat(self, at: system.At, follow: Bool) -> FileInfo.stat {
    if at is :below(_, name) and name == "restless" { return :failed(:missing) }
    FileInfo.stat(at, follow)
  }

  forward stat_of,
    id_of,
    open_parent,
    read_folder,
    read_names,
    read_link_in,
    disk_space,
    get_attribute,
    read_attributes,
    check_access,
    has_writer_in,
    real_path_of,
    take_cause,
    forget_causes,
    are_new_files_private
}

test "a tree that grows in a folder which keeps being renamed frees nothing" {
  io.make_folders("root/job/restless")
  make_file("root/job/big", 65536)
  tree = if each(true, false) {
    measure_job()
  } else {
    with FileInfo = Renamer {} { measure_job() }
  }

  make_file("root/job/restless/bigger", 1 << 20)
  with FileInfo = Renamer {} {
    done = remove(open_folder("root"), tree, ".lock")
    expect done.outcome is :unfinished(:refilling, _) and done.bytes == 0
  }
}

test "a stuck tree counts for what was removed, though it couldn't all be measured" {
  io.make_folders("root/job/shut/mount")
  make_file("root/job/shut/mount/file", 1)
  make_file("root/job/big", 65536)
  Fs.mount("root/job/shut/mount")
  file_details.chmod("root/job/shut", 0)
  done = remove_job()
  expect done.outcome is :unfinished(:stuck(_, _), _) and done.bytes >= 65536
}
