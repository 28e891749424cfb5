// Removes one tree, by sweeping through it until it's gone. A LockGuard watches its job's lock
// meanwhile, and a Tally counts the space that comes back.
import system { FsError }
import tasks
import unix { FileControl, FileInfo, Metadata }
import ./allowance { Allowance, usual_new_folders, usual_new_names }
import ./custody { Custody }
import ./folders { Folder }
import ./lock_guard { LockGuard }
import ./locks
import ./measure
import ./plan { Tree }
import ./skips { Skip }
import ./tally { Tally }

// The pause before each further attempt at a tree, which gives a dying process time to exit.
const retry_pauses = [50ms, 100ms, 200ms, 400ms]

// How far down to go while folders can't be hoisted. Each level holds a descriptor, and adds to the
// check before every change.
const max_depth_in_place = 64

// Why a tree is still there.
pub type Obstacle =
  | refilling
  | moved
  | made_again
  | lock(Skip)
  | stuck(name: List<u8>, reason: FsError)

// A tree that's :skipped has lost nothing. The rest of an :unfinished one is at `left_as`.
pub type Outcome = removed | skipped(Skip) | unfinished(Obstacle, left_as: List<u8>)

pub data Removal { outcome: Outcome, bytes: Size = 0 }

// `hoisted` has the folders that have been moved into the top, and are still to be emptied.
type Sweep {
  custody: Custody,
  guard: LockGuard,
  budget: Allowance,
  hoisted: List<List<u8>> = [],
  tally: Tally,
  first_failure: Obstacle? = none,
}

pub fn remove(
  root: Folder,
  tree: Tree,
  lock_name: [u8],
  new_folders: Size = usual_new_folders,
  new_names: Size = usual_new_names,
) -> Removal {
  claim before FileControl.remove_in(_, _) { last LockGuard.take_own_lock returned _ }
  claim before FileControl.remove_folder_in(_, _) { last LockGuard.take_own_lock returned _ }
  claim before FileControl.rename_new_in(_, _, _, _) { last LockGuard.take_own_lock returned _ }
  claim before FileControl.chmod_in(_, _, _) { last LockGuard.take_own_lock returned _ }
  claim if result.outcome is :removed { FileControl.remove_folder_in returned :done }
  claim if result.outcome is :removed {
    FileInfo.stat(root.handle.entry(tree.name), false) returned :failed(:missing)
  }

  claim if result.outcome is :skipped(_) {
    FileControl.remove_in never called and FileControl.chmod_in never called
  }

  // It only works on the folder that was measured, and not on a later one with the same number.
  claim before LockGuard.take_own_lock(_, _) {
    any Custody.open(_, _, _) returned held { held.top().identity() == tree.top }
  }

  // A tree that keeps refilling has only freed what two whole measurements show it to have lost.
  claim if result.outcome is :unfinished(:refilling, _) and result.bytes > 0 {
    not tree.is_partly_measured and not tree.has_missed_names and any measure.tree returned rest {
      not rest.is_partly_measured
        and not rest.has_missed_names
        and result.bytes <= plan.space_in(tree) - plan.space_in(rest)
    }
  }

  budget = Allowance.new(Clock.now(), new_folders, new_names)
  var sweep = begin(root, tree, lock_name, budget) catch why {
    return Removal { outcome: :skipped(why) }
  }

  sweep.attempt_with_retries() catch obstacle {
    left_as = sweep.custody.top_name()
    rest = some(measure.tree(left_as, root.open(left_as), new_folders, new_names)) catch _ { none }
    bytes = if obstacle is :refilling {
      sweep.tally.freed_while_refilling(tree, rest)
    } else {
      sweep.tally.freed(tree, rest)
    }

    return Removal { outcome: :unfinished(obstacle, left_as), bytes }
  }

  Removal { outcome: outcome_at(root, tree.name), bytes: sweep.tally.freed(tree, rest: none) }
}

// A process that writes by full paths may have made the tree again. That could as well be a new job
// with the same name, so it's reported and left alone.
fn outcome_at(root: Folder, name: [u8]) -> Outcome {
  successor = root.examine(name) catch reason {
    return :unfinished(:stuck(name: name, reason: reason), left_as: name)
  }

  if successor is none { :removed } else { :unfinished(:made_again, left_as: name) }
}

// Locks the tree and takes it away from its name. Fails with a Skip.
fn begin(root: Folder, tree: Tree, lock_name: [u8], budget: Allowance) -> Sweep {
  opened = Custody.open(root, tree.name, tree.top) catch reason { fail Skip.of(:reading, reason) }

  // Locking may make a file, and a tree that then couldn't be renamed would be left looking fresh.
  if FileControl.check_write_access_in(root.handle, "", false) is :failed(reason) {
    fail Skip.immovable(reason)
  }

  var sweep = Sweep { custody: opened, guard: LockGuard(lock_name), budget, tally: Tally() }
  sweep.guard.take_own_lock(sweep.custody)
  sweep.custody.rename_top() catch reason {
    if not calls_for_work_in_place(reason) { fail Skip.of(:renaming, reason) }
  }

  // A read-only top has to be writable before the first attempt can give it a lock file.
  if sweep.guard.own_lock is none { sweep.custody.make_writable() }
  sweep
}

// A rename may need space, which a full disk hasn't got until something has been deleted. It also
// can't leave a folder that has its own quota. The checks before each change work without it.
fn calls_for_work_in_place(rename_failure: FsError) -> Bool {
  rename_failure is :full | :cross_device | :unsupported
}

fn Sweep.attempt_with_retries(edit self) {
  claim Sweep.attempt.calls.size <= 5

  for pause in retry_pauses {
    @attempt() catch :refilling | :stuck(_, _) {
      @tally.note_retry()
      _ = tasks.sleep(pause)
      continue
    }

    return
  }

  @attempt()
}

// Goes through the tree once. Fails with an Obstacle unless the tree is then gone.
fn Sweep.attempt(edit self) {
  // The last attempt may have removed the lock file, so each has to look at the lock for itself.
  claim before FileControl.remove_in(_, _) { last LockGuard.take_own_lock returned _ }
  claim before FileControl.remove_folder_in(_, _) { last LockGuard.take_own_lock returned _ }
  claim before FileControl.rename_new_in(_, _, _, _) { last LockGuard.take_own_lock returned _ }
  claim before FileControl.chmod_in(_, _, _) { last LockGuard.take_own_lock returned _ }

  @first_failure = none
  @budget.renew()
  is_gone = @lock_and_sweep() catch Skip(why) { fail Obstacle.lock(why) }
  if not is_gone { fail @first_failure else Obstacle.refilling }
}

// Returns whether the tree has gone. Fails with a Skip for a job's lock, or with Obstacle.moved.
fn Sweep.lock_and_sweep(edit self) -> Bool {
  @guard.take_own_lock(@custody)
  @guard.fail_if_job_has_fcntl_lock()
  @custody.make_writable()
  {
    for name in @names_in_top() { @clear(name) }
    while @hoisted.pop() is some(name) {
      @empty_folder(name) catch FsError(reason) { @note(name, reason) }
    }

    if not @custody.is_in_place() { fail Obstacle.moved }
    @remove_top_if_empty()
  } catch FsError(reason) {
    @note(copy @custody.top_name(), reason)
    false
  }
}

// Leaves out the lock file, which has to go last.
fn Sweep.names_in_top(self) -> List<List<u8>> {
  @custody.top().list(@budget.new_names).names.filter(name => name != @guard.name)
}

fn Sweep.remove_top_if_empty(edit self) -> Bool {
  if not @names_in_top().is_empty() { return false }
  if @guard.is_own_lock_current(@custody.top()) { @clear(@guard.name) }
  @guard.fail_if_job_has_fcntl_lock()
  @custody.remove_top()
  @tally.add_removed(@custody.top().details)
  true
}

// Gets a name out of the current folder, by removing it or by hoisting it.
fn Sweep.clear(edit self, name: [u8]) {
  {
    details = @custody.here().examine(name) else return
    @remove_and_count(name, details) catch FsError(:not_empty) {
      if @budget.admits(details.changed) { @hoist_or_empty(name) }
    }
  } catch FsError(reason) {
    @note(name, reason)
  }
}

fn Sweep.hoist_or_empty(edit self, take name: List<u8>) {
  @custody.hoist(edit name) catch reason {
    if not calls_for_work_in_place(reason) or @custody.depth() >= max_depth_in_place { fail reason }
    return @empty_folder(name)
  }

  @hoisted.push(name)
}

// Clears all that's in a folder of the current one, and removes it.
fn Sweep.empty_folder(edit self, name: [u8]) {
  @custody.enter(name)
  details = @custody.here().details
  for inner in @names_here(name) { @clear(inner) }
  @custody.leave()
  @remove_and_count(name, details)
}

// Names that a listing leaves out keep the folder from being removed, until another attempt.
fn Sweep.names_here(edit self, folder_name: [u8]) -> List<List<u8>> {
  listing = @custody.here().list(@budget.new_names) catch reason {
    @note(folder_name, reason)
    return []
  }

  listing.names
}

// An entry that the guard holds back is left for the next attempt.
fn Sweep.remove_and_count(edit self, name: [u8], details: Metadata) {
  claim before FileControl.remove_in(_, _) {
    top = (old @custody).top().handle
    any LockGuard.is_own_lock_current(_, checked) returned true { checked.handle.id() == top.id() }
      or FileInfo.stat(top.entry(old @guard.name), _) returned :failed(:missing)
  }

  claim before FileControl.remove_in(_, _) {
    if old @guard.own_lock is some(file) { locks.was_seen_alone(file) }
  }

  // Space is only counted once the system has confirmed the removal.
  claim @tally.removed_bytes
    == old @tally.removed_bytes
      + if FileControl.remove_in returned :done { folders.space_freed_by(details) } else { 0 }

  if not @guard.allows_removal(@custody.top()) { return }
  @custody.remove(name)
  @tally.add_removed(details)
}

// Keeps the first failure that isn't just a sign that another process is changing the tree.
fn Sweep.note(edit self, name: [u8], reason: FsError) {
  is_sign_of_change = reason is :changed | :missing | :not_empty | :not_folder | :is_folder
  if @first_failure is none and not is_sign_of_change {
    @first_failure = Obstacle.stuck(name: name, reason: reason)
  }
}
