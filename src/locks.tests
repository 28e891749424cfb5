import file_details
import io
import system { FakeDisk, Fs }
import unix { FileInfo }
import ./fixtures { open_folder }

with Fs, Disk, FileInfo, FileControl = FakeDisk.new()

type Kind = flock | fcntl | fcntl_far_past_the_end

fn job_locks(file: io.File, kind: Kind, mode: system.Lock) -> Bool {
  match kind {
    :flock => FileControl.flock(file.handle, mode) is :done
    :fcntl => Disk.lock(file.handle, 100, 1, mode) is :done
    :fcntl_far_past_the_end => Disk.lock(file.handle, 1 << 60, 1, mode) is :done
  }
}

fn try_job_lock() -> Attempt { try_lock(open_folder("job"), ".lock") }

test "every kind of lock is seen, even on a read-only file, until it's released" {
  io.make_folders("job")
  {
    file = io.open_to_write("job/.lock")
    file_details.chmod("job/.lock", each(0o644, 0o444))
    expect job_locks(file, each(Kind.all), each(system.Lock.shared, :exclusive))
    expect try_job_lock() is :held_elsewhere
  }

  expect try_job_lock() is :taken(_)
}

test "a lock that's taken keeps a job out" {
  io.make_folders("job")
  file = io.open_to_write("job/.lock")
  attempt = try_job_lock()
  expect not job_locks(file, each(Kind.all), each(system.Lock.shared, :exclusive))
  expect attempt is :taken(_)
}

test "a lock that can't be checked isn't taken for a free one" {
  io.make_folders("job")
  expect try_job_lock() is :no_lock_file

  file_details.make_symlink("elsewhere", "job/.lock")
  expect try_job_lock() fails :not_file

  io.remove("job/.lock")
  io.save("job/.lock", "")
  file_details.chmod("job/.lock", 0)
  expect try_job_lock() fails :denied

  file_details.chmod("job/.lock", 0o644)
  Fs.has_flock = false
  expect try_job_lock() fails :unsupported
}

test "a lock on a file that was replaced after it was opened doesn't count" {
  io.make_folders("job")
  io.save("job/.lock", "")
  top = open_folder("job")
  opened_too_early = Disk.open(top.handle.entry(".lock"), :write, :private)
  io.remove("job/.lock")
  _job = io.lock("job/.lock")

  Disk.open.answer_next(opened_too_early)
  expect try_lock(top, ".lock") is :held_elsewhere
}

test "a failure of any call is passed on, and isn't taken for a free lock" {
  io.make_folders("job")
  io.save("job/.lock", "")
  top = open_folder("job")
  match each(1..=5) {
    1 => FileInfo.stat.answer_next(:failed(:other))
    2 => FileControl.flock.answer_next(:failed(:other))
    3 => Disk.lock.answer_next(:failed(:other))
    4 => Disk.is_locked.answer_next(:failed(:other))
    else => FileInfo.stat_of.answer_next(:failed(:other))
  }

  expect try_lock(top, ".lock") fails :other
}
