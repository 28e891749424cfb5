// Keeps a job from losing its tree while it holds the lock, for as long as a removal lasts.
//
// A job's lock always comes back as a failure with a Skip: :locked, or :unknown_lock if that can't
// be found out.
import system { FsError, OpenFile }
import unix { FileInfo }
import ./custody { Custody }
import ./folders { Folder }
import ./locks
import ./skips { Skip }

// `own_lock` is the file that the cleaner has locked, or none if the tree had no lock file.
pub type LockGuard { pub readonly name: [u8], pub readonly own_lock: OpenFile? = none }

pub fn LockGuard.new(name: [u8]) -> LockGuard { LockGuard { name } }

// Takes both kinds of lock for the cleaner, unless it still has them. A missing lock file is
// created, or a job could make and lock one unseen. That can't be done on a full disk or in a
// read-only folder, so there `allows_removal` looks out for one.
pub fn LockGuard.take_own_lock(edit self, custody: Custody) {
  claim if succeeds {
    (old @own_lock is not none and LockGuard.is_own_lock_current returned true)
      or (locks.try_lock returned :taken(_) and @own_lock is not none)
      or locks.try_lock returned :no_lock_file
  }

  {
    if @is_own_lock_current(custody.top()) { return }
    if custody.top().examine(@name) is none {
      custody.create(@name) catch :exists | :full | :denied | :changed {}
    }

    @own_lock = match locks.try_lock(custody.top(), @name) {
      :taken(file) => file
      :no_lock_file => none
      :held_elsewhere => fail Skip.locked
    }
  } catch FsError(reason) {
    fail Skip.unknown_lock(reason)
  }
}

// Whether the file that the cleaner has locked is still the one that a job would open.
pub fn LockGuard.is_own_lock_current(self, top: Folder) -> Bool {
  claim if succeeds and result {
    @own_lock is some(file)
      and any FileInfo.stat_of(examined) returned :ok(details) {
        examined.id() == file.id() and top.was_seen_to_have(@name, folders.key_of(details))
      }
  }

  @own_lock is some(file) and locks.is_lock_file(top, @name, file)
}

// On a lock file that the cleaner can't write, a job can get a shared fcntl lock beside its own.
pub fn LockGuard.fail_if_job_has_fcntl_lock(self) {
  claim if succeeds and @own_lock is some(file) { locks.was_seen_alone(file) }

  if @own_lock is some(file) {
    is_held = locks.has_other_holder(file) catch reason { fail Skip.unknown_lock(reason) }
    if is_held { fail Skip.locked }
  }
}

// Whether one more entry may go. None may once there's a lock file that the cleaner hasn't tried,
// until `take_own_lock` has found out whether a job holds it. A job may have replaced the old one,
// or have made the first as the removal made room on a full disk. Fails with an FsError if the lock
// file can't be examined.
pub fn LockGuard.allows_removal(self, top: Folder) -> Bool {
  if not @is_own_lock_current(top) and top.examine(@name) is not none { return false }
  @fail_if_job_has_fcntl_lock()
  true
}
