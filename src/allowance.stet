// Keeps a walk from chasing a process that makes folders as fast as the walk enters them.
//
// There's no limit on folders that were there when the work began, so no tree is too large or too
// deep. Only those that have been made or changed since then use up the allowance.
import system { FileTime }

// That's far more than a passing build step makes, and takes under a second to go through.
pub const usual_new_folders = 10_000

pub type Allowance { since: FileTime, limit: Size, used: Size = 0 }

pub fn Allowance.new(since: Moment, new_folders: Size) -> Allowance {
  Allowance { since: FileTime.of(since), limit: new_folders }
}

pub fn Allowance.renew(edit self) { @used = 0 }

// Whether to enter a folder that was last changed at this time.
pub fn Allowance.admits(edit self, changed: FileTime) -> Bool {
  if changed <= @since { return true }
  if @used >= @limit { return false }
  @used += 1
  true
}
