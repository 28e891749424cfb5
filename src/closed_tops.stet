// Opens a top folder that its owner can read but not search, as after `chmod -R 444`, so that the
// tree's lock can be looked at. The job may be live, so the mode is put back unless the tree goes.
import unix { Metadata, Process }
import ./custody { Custody }
import ./folders { Folder }
import ./plan { Identity }
import ./skips { Skip }

const set_group_id = 0o2000

// Whether this is the user's own top, with a mode that hides the lock file and can be put back.
pub fn is_closed(top: Folder, lock_name: [u8]) -> Bool {
  if (top.details.mode & 0o500) != 0o400 or top.details.user != Process.user() { return false }
  if not can_keep_mode(top.details) { return false }

  // No mode keeps root out.
  _ = top.examine(lock_name) catch reason { return reason is :denied }
  false
}

// Linux drops the set-group-ID bit, for good, at a chmod by a user who isn't in the folder's group.
fn can_keep_mode(details: Metadata) -> Bool {
  (details.mode & set_group_id) == 0
    or details.group == Process.group()
    or (Process.groups() is :ok(groups) and groups.has(details.group))
}

// Why a top is opened. A :removal that doesn't fail has taken the tree away from its job.
pub type Purpose = look | removal

// Runs `work` with the top open if it's closed, and closes it again if the tree is kept. Fails with
// a Skip, and one from closing the top replaces the work's own.
pub fn while_open<T: Owned>(
  root: Folder,
  name: [u8],
  top: Identity,
  lock_name: [u8],
  purpose: Purpose,
  work: fn() -> T fails Skip,
) -> T {
  opened = open(root, name, top, lock_name)
  answer = work() catch why {
    close(opened)
    fail why
  }

  if purpose is :look { close(opened) }
  answer
}

// Returns none, and changes nothing, unless the top is closed. Fails with a Skip.
fn open(root: Folder, name: [u8], top: Identity, lock_name: [u8]) -> Custody? {
  claim before Custody.open_top(held) {
    held.top().identity() == top
      and (held.top().details.mode & 0o500) == 0o400
      and any Process.user() returned user { held.top().details.user == user }
  }

  claim (succeeds and result is not none) == Custody.open_top returned _

  held = Custody.open(root, name, top) catch reason { fail Skip.of(:reading, reason) }
  if not is_closed(held.top(), lock_name) { return none }
  held.open_top() catch reason { fail Skip.of(:opening_top, reason) }
  held
}

// Undoes `open`. Fails with a Skip.
fn close(take opened: Custody?) {
  claim if opened is not none { Custody.close_top called }

  var held = opened else return
  held.close_top() catch reason { fail Skip.of(:closing_top, reason) }
}
