// One run of the cleaner: it surveys the root, goes through the stalest trees and reports on each.
import system { Stdout }
import ./folders { Folder }
import ./plan { Tree }
import ./removal
import ./report
import ./survey { Policy, Skip }

// `has_trouble` means that some tree needs the operator's attention.
pub data Summary { bytes: Size = 0, has_trouble: Bool = false }

// Says what a real run would remove.
pub fn preview(root: Folder, goal: Int, policy: Policy) -> Summary {
  var summary = Summary {}
  trees = find_trees(root, policy, edit summary)
  for at, bytes in plan.estimate(trees, goal) {
    say(report.would_remove(trees[at], bytes))
    summary.bytes += bytes
  }

  say(report.total("would free", summary.bytes, goal))
  summary
}

// Goes by the space that each removal gave back, and not by the estimate. So a tree that has been
// locked or has shrunk since the survey is made up for by the next one.
pub fn clean(root: Folder, goal: Int, policy: Policy) -> Summary {
  var summary = Summary {}
  for tree in find_trees(root, policy, edit summary) {
    if summary.bytes >= goal { break }
    summary.record(tree, removal.remove(root, tree, policy.lock_name))
  }

  say(report.total("freed", summary.bytes, goal))
  summary
}

fn Summary.record(edit self, tree: Tree, done: removal.Removal) {
  @bytes += done.bytes
  match done.outcome {
    :removed => say(report.removed(tree, done.bytes))
    :skipped(why) => @skip(tree.name, why)
    :unfinished(obstacle, left_as) => {
      say(report.unfinished(tree, done.bytes, obstacle, left_as))
      @has_trouble = true
    }
  }
}

fn find_trees(root: Folder, policy: Policy, edit summary: Summary) -> List<Tree> {
  found = survey.run(root, policy)
  for skipped in found.skipped { summary.skip(skipped.name, skipped.why) }
  found.trees
}

fn Summary.skip(edit self, name: [u8], why: Skip) {
  say(report.skipped(name, why))
  if why.is_trouble() { @has_trouble = true }
}

// Lines go out as they happen, so that a run that's killed leaves a record. The log may be on the
// full disk, so a failed write doesn't stop the work. The runtime reports it at exit.
fn say(line: Str) {
  Console.print(line)
  _ = Stdout.flush()
}
