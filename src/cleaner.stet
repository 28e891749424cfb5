// One run of the cleaner: it surveys the root, goes through the stalest trees and reports on each.
import system { Stdout }
import ./folders { Folder }
import ./plan { Tree }
import ./report
import ./survey { Policy, Skip }

// `has_trouble` means that some tree needs the operator's attention.
pub data Summary { bytes: Size = 0, has_trouble: Bool = false }

// Says what a real run would remove.
pub fn preview(root: Folder, goal: Size, policy: Policy) -> Summary {
  var summary = Summary {}
  trees = find_trees(root, policy, edit summary)
  for at, bytes in plan.estimate(trees, goal) {
    say(report.would_remove(trees[at], bytes))
    summary.bytes += bytes
  }

  say(report.total("would free", summary.bytes, goal))
  summary
}

fn find_trees(root: Folder, policy: Policy, edit summary: Summary) -> List<Tree> {
  found = survey.run(root, policy)
  for skipped in found.skipped { summary.skip(skipped.name, skipped.why) }
  found.trees
}

fn Summary.skip(edit self, name: [u8], why: Skip) {
  say(report.skipped(name, why))
  if why.is_trouble() { @has_trouble = true }
}

// Lines go out as they happen, so that a run that's killed leaves a record. The log may be on the
// full disk, so a failed write doesn't stop the work. The runtime reports it at exit.
fn say(line: Str) {
  Console.print(line)
  _ = Stdout.flush()
}
