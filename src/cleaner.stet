// One run of the cleaner: it surveys the root, goes through the stalest trees and reports on each.
import system { Disk, Stdout }
import ./closed_tops
import ./folders { Folder }
import ./plan { Amount, Tree }
import ./removal { Removal }
import ./report
import ./survey { Policy, Skip }

// `has_trouble` means that some tree needs the operator's attention.
pub data Summary { bytes: Size = 0, has_trouble: Bool = false }

// Says what a real run would remove.
pub fn preview(root: Folder, goal: Int, policy: Policy) -> Summary {
  // It opens nothing by a path, and creates nothing.
  claim before Disk.open(at, mode, _) { at is :below(_, _) and mode is :read | :write }

  // It estimates for the surveyed trees, in their order.
  claim before plan.estimate(trees, wanted) {
    wanted.bytes == goal
      and wanted.inodes == 0
      and any survey.run(_, _) returned found { found.trees == trees }
  }

  var summary = Summary {}
  trees = find_trees(root, policy, edit summary)
  for at, gain in plan.estimate(trees, Amount { bytes: goal }) {
    say(report.would_remove(trees[at], gain.bytes))
    summary.bytes += gain.bytes
  }

  say(report.total("would free", summary.bytes, goal))
  summary
}

pub fn clean(root: Folder, goal: Int, policy: Policy) -> Summary {
  // It opens nothing by a path.
  claim before Disk.open(at, _, _) { at is :below(_, _) }

  // It takes the surveyed trees in order, for as long as the goal isn't met.
  claim before check_and_remove(_, tree, _) {
    bytes_freed() < goal and any survey.run(_, _) returned found {
      found.trees.get(check_and_remove.calls.size) == tree
    }
  }

  claim if succeeds { result.bytes == bytes_freed() }
  claim if succeeds and result.bytes < goal {
    any survey.run(_, _) returned found { check_and_remove.calls.size == found.trees.size }
  }

  var summary = Summary {}
  trees = find_trees(root, policy, edit summary)
  summary.remove_in_order(root, trees, goal, policy)
  say(report.total("freed", summary.bytes, goal))
  summary
}

// Goes by the space that each removal gave back, and not by the estimate. So a tree that has been
// locked or has shrunk since the survey is made up for by the next one.
fn Summary.remove_in_order(edit self, root: Folder, trees: [Tree], goal: Int, policy: Policy) {
  claim before check_and_remove(_, tree, _) {
    trees.get(check_and_remove.calls.size) == tree and old @bytes + bytes_freed() < goal
  }

  claim @bytes == old @bytes + bytes_freed()
  claim @bytes >= goal or check_and_remove.calls.size == trees.size

  for at, tree in trees {
    invariant check_and_remove.calls.size == at and @bytes == old @bytes + bytes_freed()

    if @bytes >= goal { break }
    @record(tree, check_and_remove(root, tree, policy))
  }
}

spec fn bytes_freed() -> Int {
  check_and_remove.calls.sum(call => call.result?.bytes else 0)
}

// The survey may be minutes old by a tree's turn, and a job may have used the tree since.
fn check_and_remove(root: Folder, surveyed: Tree, policy: Policy) -> Removal {
  claim before removal.remove(_, tree, _, _) { tree.top == surveyed.top }
  claim removal.remove.calls.size <= 1
  claim removal.remove returned result
    or (result.outcome is :skipped(_)
      and result.bytes == 0
      and every removal.remove returned done { done.outcome is :skipped(_) and done.bytes == 0 })

  // A top that it opens is closed again if the tree is kept.
  claim if result.outcome is :skipped(_) {
    after closed_tops.open returned some(_) { closed_tops.close called }
  }

  {
    tree = survey.inspect(root, surveyed.name, policy)
    if tree.top != surveyed.top { fail Skip.replaced }

    opened = closed_tops.open(root, tree.name, tree.top, policy.lock_name)
    done = removal.remove(root, tree, policy.lock_name)
    if done.outcome is :skipped(_) { closed_tops.close(opened) }
    done
  } catch why {
    Removal { outcome: :skipped(why) }
  }
}

fn Summary.record(edit self, tree: Tree, done: Removal) {
  claim before report.removed(_, _) { done.outcome is :removed }
  claim if done.outcome is :unfinished(_, _) { report.unfinished called and @has_trouble }
  claim if done.outcome is :skipped(why) and why.is_trouble() { @has_trouble }

  @bytes += done.bytes
  match done.outcome {
    :removed => say(report.removed(tree, done.bytes))
    :skipped(why) => @skip(tree.name, why)
    :unfinished(obstacle, left_as) => {
      say(report.unfinished(tree, done.bytes, obstacle, left_as))
      @has_trouble = true
    }
  }
}

fn find_trees(root: Folder, policy: Policy, edit summary: Summary) -> List<Tree> {
  found = survey.run(root, policy)
  for skipped in found.skipped { summary.skip(skipped.name, skipped.why) }
  found.trees
}

fn Summary.skip(edit self, name: [u8], why: Skip) {
  // Every skip is trouble, unless the tree is in use, has a mount or has been taken away.
  claim @has_trouble
    == (old @has_trouble or why is not :locked | :too_fresh | :has_mount | :replaced)

  say(report.skipped(name, why))
  if why.is_trouble() { @has_trouble = true }
}

// Lines go out as they happen, so that a run that's killed leaves a record. The log may be on the
// full disk, so a failed write doesn't stop the work. The runtime reports it at exit.
fn say(line: Str) {
  claim after Console.print(_) returned _ { Stdout.flush called }

  Console.print(line)
  _ = Stdout.flush()
}
