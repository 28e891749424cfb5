// Takes a job's lock. Jobs may use flock or fcntl, which Linux keeps apart, so this takes both.
import system { Disk, FsError, OpenFile }
import unix { FileControl, FileInfo }
import ./folders { Folder }

// The longest range that can be locked, which stands for the whole file.
const whole_file = 1 << 61

// A lock that's :taken lasts until its file is dropped.
pub type Attempt = taken(OpenFile) | held_elsewhere | no_lock_file

// Tries the lock without waiting. It fails if it can't tell whether a job holds it, and with
// :not_file if the name is a link, a folder or anything else but a regular file.
pub fn try_lock(top: Folder, name: [u8]) -> Attempt {
  // A lock is only taken if the system granted both kinds, and reported no other holder.
  claim if succeeds and result is :taken(file) {
    FileControl.flock(file, :exclusive) returned :done
      and Disk.lock(file, 0, whole_file, _) returned :done
      and Disk.is_locked(file, 0, whole_file) returned :unlocked
  }

  // The locked file still had the name once it was locked.
  claim if succeeds and result is :taken(file) {
    any FileInfo.stat_of(examined) returned :ok(details) {
      examined.id() == file.id()
        and after Disk.is_locked(_, _, _) returned _ {
          top.was_seen_to_have(name, folders.key_of(details))
        }
    }
  }

  // No other failure is taken for a missing file.
  claim if succeeds and result is :no_lock_file {
    FileInfo.stat(top.handle.entry(name), false) returned :failed(:missing)
  }

  details = top.examine(name) else return :no_lock_file
  if details.kind is not :file { fail FsError.not_file }

  // Only an exclusive fcntl lock keeps every job out, and it needs a file that's open to write.
  (file, mode) = match Disk.open(top.handle.entry(name), :write, :private) {
    :ok(writable) => (writable, system.Lock.exclusive)
    :failed(_) => match Disk.open(top.handle.entry(name), :read, :private) {
      :ok(readable) => (readable, system.Lock.shared)
      :failed(reason) => fail reason
    }
  }

  if not take_flock(file) or not take_fcntl_lock(file, mode) { return :held_elsewhere }

  // If the file was replaced after it was opened, a job may hold the new one.
  if not is_lock_file(top, name, file) { return :held_elsewhere }
  :taken(file)
}

// Whether this open file is still the one that a job would get by the lock's name.
pub fn is_lock_file(top: Folder, name: [u8], file: OpenFile) -> Bool {
  top.has(name, folders.key_of(folders.details_of(file)))
}

// Takes an exclusive flock on a file or a folder. Returns false if someone else has one.
pub fn take_flock(file: OpenFile) -> Bool {
  match FileControl.flock(file, :exclusive) {
    :done => true
    :failed(:busy) => false
    :failed(reason) => fail reason
  }
}

fn take_fcntl_lock(file: OpenFile, mode: system.Lock) -> Bool {
  match Disk.lock(file, 0, whole_file, mode) {
    :done => {}
    :failed(:busy) => return false
    :failed(reason) => fail reason
  }

  not has_other_holder(file)
}

// A file that can't be written only takes a shared fcntl lock, and a job can get one beside that at
// any time.
pub fn has_other_holder(file: OpenFile) -> Bool {
  claim if succeeds and not result { was_seen_alone(file) }

  match Disk.is_locked(file, 0, whole_file) {
    :unlocked => false
    :locked => true
    :failed(reason) => fail reason
  }
}

// Whether the system has said that nobody else has an fcntl lock on this file.
pub spec fn was_seen_alone(file: OpenFile) -> Bool {
  Disk.is_locked(file, 0, whole_file) returned :unlocked
}
