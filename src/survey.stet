// Finds the trees in the root that may be removed, and measures them.
import ./allowance { usual_new_names }
import ./closed_tops
import ./custody
import ./folders { Folder }
import ./locks
import ./measure
import ./plan { Tree }
import ./skips { Skip }

// What protects a tree from removal.
pub data Policy { lock_name: List<u8>, min_age: Duration, may_open_tops: Bool = false }

pub data Skipped { name: List<u8>, why: Skip }

// `trees` has the stalest first.
pub data Survey { trees: List<Tree>, skipped: List<Skipped> }

// The root gained names faster than they could be read, so its stalest tree may not have been seen.
pub data EndlessRoot {}

pub fn run(root: Folder, policy: Policy) -> Survey {
  // Only the root itself can stop the survey, and nothing that's in it.
  claim if fails { Folder.examine never called and Folder.open never called }

  claim if succeeds { plan.is_stalest_first(result.trees) }
  claim if succeeds {
    every inspect(_, _, _) returned tree { result.trees.has(tree) }
  }

  claim if succeeds {
    every tree in result.trees { has_served_min_age(tree, policy.min_age) }
  }

  listing = root.list(usual_new_names)
  if not listing.is_whole { fail EndlessRoot {} }

  var trees = List<Tree>(), skipped = List<Skipped>()
  for name in listing.names.sorted() {
    {
      if is_tree(root, name) { trees.push(inspect(root, name, policy)) }
    } catch why {
      skipped.push(Skipped { name, why })
    }
  }

  Survey { trees: plan.stalest_first(trees), skipped }
}

// Fails with a Skip if it can't tell, as for a mount whose server has gone.
fn is_tree(root: Folder, name: [u8]) -> Bool {
  // The root is often a disk of its own, and lost+found then belongs to fsck.
  if name == "lost+found".bytes { return false }
  details = root.examine(name) catch reason { fail Skip.unreadable(reason) }
  details?.kind == :folder
}

// The survey may be minutes old by a tree's turn, and a job may have used or replaced the tree
// since. Fails with a Skip.
pub fn inspect_again(root: Folder, surveyed: Tree, policy: Policy) -> Tree {
  tree = inspect(root, surveyed.name, policy)
  if tree.top != surveyed.top { fail Skip.replaced }
  tree
}

// If a surveyed tree has gone by the time that it's skipped, `why` may be about a newer folder, or
// come from the tree's being deleted. But a top that was left open always needs the operator.
pub fn reason_to_report(root: Folder, surveyed: Tree, why: Skip) -> Skip {
  if why is not :left_open(_) and has_gone(root, surveyed) { :replaced } else { why }
}

// Whether the tree's name is known to lead to another folder by now, or to none.
fn has_gone(root: Folder, tree: Tree) -> Bool {
  top = root.open(tree.name) catch reason { return reason is :changed }
  top.identity() != tree.top
}

// Fails with a Skip if the tree is to be left alone.
fn inspect(root: Folder, name: [u8], policy: Policy) -> Tree {
  claim if succeeds { result.is_leftover == could_be_leftover(name) }
  claim if succeeds { has_served_min_age(result, policy.min_age) }

  // No tree is older than its top folder, whatever dates it has been given.
  claim if succeeds {
    any Folder.open(_, _) returned top {
      top.identity() == result.top and top.was_made_by(result.last_used)
    }
  }

  // A top that it opens is closed again, whatever it finds there.
  claim after closed_tops.open returned some(_) { closed_tops.close called }

  top = root.open(name) catch reason { fail Skip.of(:reading, reason) }
  if not closed_tops.is_closed(top, policy.lock_name) { return look_inside(name, top, policy) }
  if not policy.may_open_tops { fail Skip.closed }

  closed_tops.while_open(root, name, top.identity(), policy.lock_name, :look, () => {
    look_inside(name, top, policy)
  })
}

fn look_inside(name: [u8], top: Folder, policy: Policy) -> Tree {
  claim if succeeds { result.top == top.identity() }
  claim if succeeds and top.created is some(created) { created <= result.last_used }

  // The lock is released at once, so that measuring doesn't hold up a job.
  if is_locked(top, policy.lock_name) { fail Skip.locked }

  var tree = measure.tree(name, top) catch reason { fail Skip.of(:reading, reason) }
  tree.is_leftover = custody.is_private_name(name)
  if not tree.is_leftover and is_too_fresh(tree, policy.min_age, Clock.now()) {
    fail Skip.too_fresh
  }

  tree
}

fn is_locked(top: Folder, lock_name: [u8]) -> Bool {
  attempt = locks.try_lock(top, lock_name) catch reason { fail Skip.unknown_lock(reason) }
  attempt is :held_elsewhere
}

// With no minimum, even a tree on a disk whose clock is ahead of ours is old enough.
fn is_too_fresh(tree: Tree, min_age: Duration, now: Moment) -> Bool {
  claim result == not is_old_enough(tree, min_age, now)

  min_age > 0s and now - tree.last_used.moment() < min_age
}

spec fn is_old_enough(tree: Tree, min_age: Duration, now: Moment) -> Bool {
  min_age <= 0s or now - tree.last_used.moment() >= min_age
}

// Whether --min-age lets this tree go, by a time that the clock has shown.
pub spec fn has_served_min_age(tree: Tree, min_age: Duration) -> Bool {
  could_be_leftover(tree.name) or any Clock.now() returned now { is_old_enough(tree, min_age, now) }
}

// Whether an earlier run could have given a tree this name.
spec fn could_be_leftover(name: [u8]) -> Bool {
  name.size == 26
    and name.starts_with(".cleaning-")
    and every at in 10..26 { name[at] is '0'..='9' | 'a'..='f' }
}
