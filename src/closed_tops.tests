import file_details
import io
import system { Disk, FakeDisk, Fs }
import unix { FakeProcess, FileControl, FileInfo }
import ./fixtures { CreationTimes, mode_of, open_folder, set_modified }
import ./measure

with Fs, Disk, FileInfo, FileControl = FakeDisk.new(), Process = FakeProcess.new()

fn make_root(top_mode: Int) -> Folder {
  io.make_folders("root/job")
  file_details.chmod("root/job", top_mode)
  open_folder("root")
}

fn open_job(root: Folder) -> Custody? { open(root, "job", root.open("job").identity(), ".lock") }

test "only a closed top is opened, for its owner alone, and it gets its whole mode back" {
  (owner, others) = (each(4..8), each(0..8) * 0o1011)
  mode = owner * 0o100 + others
  root = make_root(mode)
  opened = open_job(root)
  expect mode_of("root/job") == if owner is 4 | 6 { 0o700 + others } else { mode }
  close(opened)
  expect mode_of("root/job") == mode
}

test "a top that's opened and closed keeps its age, whatever its date" {
  root = make_root(0o444)
  set_modified("root/job", Clock.now() + each(-9h, 1h, 9000h))
  before = measure.tree("job", root.open("job")).last_used
  Fs.time += 2 * 3600 * 1_000_000_000
  close(open_job(root))
  expect measure.tree("job", root.open("job")).last_used == before
}

test "a top that's dated in the future still counts as its creation after it's opened and closed" {
  with FileInfo = CreationTimes {} {
    root = make_root(0o444)
    made = root.open("job").created
    Fs.time += 600 * 1_000_000_000
    set_modified("root/job", Clock.now() + each(1h, 9000h))
    Fs.time += 2 * 3600 * 1_000_000_000
    close(open_job(root))
    expect measure.tree("job", root.open("job")).last_used == made
  }
}

test "another user's top isn't opened" {
  root = make_root(0o444)
  Process.own_user = 1000
  expect open_job(root) is none and mode_of("root/job") == 0o444
}

test "a set-group-ID top is only opened by a member of its group" {
  root = make_root(0o2444)
  Process.own_group = each(0, 50)
  Process.own_groups = [each(0, 60)]
  is_member = Process.own_group == 0 or Process.own_groups == [0]
  expect (open_job(root) is not none) == is_member
}

test "a mode that a job chooses while its top is open is kept" {
  root = make_root(0o444)
  opened = open_job(root)
  file_details.chmod("root/job", 0o755)
  close(opened)
  expect mode_of("root/job") == 0o755
}

test "a top that's moved out of the root while it's open isn't changed there" {
  root = make_root(0o444)
  opened = open_job(root)
  io.rename("root/job", "outside")
  expect close(opened) fails :replaced
  expect mode_of("outside") == 0o744
}

test "a change of mode that's refused is reported" {
  root = make_root(0o444)
  FileControl.chmod_in.answer_next(:failed(:read_only))
  expect open_job(root) fails :unknown_lock(:read_only)

  opened = open_job(root)
  FileControl.chmod_in.answer_next(:failed(:other))
  expect close(opened) fails :left_open(:other)
}
