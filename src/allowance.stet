// Keeps a walk from chasing a process that makes folders or names as fast as the walk finds them.
//
// There's no limit on folders that were there when the work began, so no tree is too large or too
// deep. Only those that have been made or changed since then use up the allowance.
import system { FileTime }

// That's far more than a passing build step makes, and takes under a second to go through.
pub const usual_new_folders = 10_000

// For each listing of a folder. It's large since some network disks give every folder a size of 0,
// and there it has to cover the old names too.
pub const usual_new_names = 1_000_000

pub type Allowance { since: FileTime, limit: Size, used: Size = 0, pub readonly new_names: Size }
  claim @used <= @limit

pub fn Allowance.new(since: Moment, new_folders: Size, new_names: Size) -> Allowance {
  Allowance { since: FileTime.of(since), limit: new_folders, new_names }
}

pub fn Allowance.renew(edit self) { @used = 0 }

// Whether to enter a folder that was last changed at this time.
pub fn Allowance.admits(edit self, changed: FileTime) -> Bool {
  // An old folder is never refused, and each new one that's admitted uses up the allowance.
  claim result == (changed <= @since or old @used < @limit)
  claim @used == old @used + if result and changed > @since { 1 } else { 0 }

  if changed <= @since { return true }
  if @used >= @limit { return false }
  @used += 1
  true
}
