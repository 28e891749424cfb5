// One run of the cleaner: it surveys the root, goes through the stalest trees and reports on each.
import system { Disk, Stdout }
import ./closed_tops
import ./folders { Folder }
import ./goals { Goal, Standing }
import ./history { History }
import ./plan { Amount, Tree }
import ./removal { Removal }
import ./report
import ./skips { Skip }
import ./survey { Policy }

// `has_trouble` means that some tree, or the history, needs the operator's attention.
pub data Summary { bytes: Size = 0, has_trouble: Bool = false, standing: Standing = :met }

pub fn do_nothing() -> Summary {
  say(report.nothing_to_do)
  Summary {}
}

// Says what a real run would remove to get `wanted` back.
pub fn preview(root: Folder, goal: Goal, wanted: Amount, policy: Policy) -> Summary {
  // It opens nothing by a path, and creates nothing.
  claim before Disk.open(at, mode, _) { at is :below(_, _) and mode is :read | :write }

  // It estimates for the surveyed trees, in their order.
  claim before plan.estimate(trees, amount) {
    amount == wanted and any survey.run(_, _) returned found { found.trees == trees }
  }

  // The goal is met just if the estimates add up to what's wanted.
  claim if succeeds {
    any plan.estimate(_, _) returned gains {
      result.bytes == gains.sum(gain => gain.bytes)
        and (result.standing is :met)
          == (result.bytes >= wanted.bytes and gains.sum(gain => gain.inodes) >= wanted.inodes)
    }
  }

  var summary = Summary {}, lacking = wanted
  trees = find_trees(root, policy, edit summary)
  gains = plan.estimate(trees, wanted)
  for at, gain in gains {
    invariant summary.bytes == gains[..at].sum(each_gain => each_gain.bytes)
    invariant lacking.bytes == max(wanted.bytes - summary.bytes, 0)
    invariant lacking.inodes
      == max(wanted.inodes - gains[..at].sum(each_gain => each_gain.inodes), 0)

    say(report.would_remove(trees[at], gain.bytes))
    summary.bytes += gain.bytes
    lacking = lacking.less(gain)
  }

  summary.standing = Standing.of(lacking)
  summary.conclude(:dry, goal)
  summary
}

pub fn clean(root: Folder, goal: Goal, policy: Policy, take log: History? = none) -> Summary {
  // It opens nothing by a path.
  claim before Disk.open(at, _, _) { at is :below(_, _) }

  // It takes the surveyed trees in order, for as long as the goal isn't met.
  claim before check_and_remove(_, tree, _, _, _) {
    (if goal is :free(bytes) { bytes_freed() < bytes }) and any survey.run(_, _) returned found {
      found.trees.get(check_and_remove.calls.size) == tree
    }
  }

  claim if succeeds {
    result.bytes == bytes_freed() and goal.fits(result.standing, result.bytes)
  }

  claim if succeeds and result.standing is :short(_) {
    any survey.run(_, _) returned found { check_and_remove.calls.size == found.trees.size }
  }

  var summary = Summary {}
  trees = find_trees(root, policy, edit summary)
  summary.standing = summary.remove_in_order(root, trees, goal, policy, edit log) catch ending {
    ending
  }

  if log?.has_failed == true { summary.has_trouble = true }
  summary.conclude(:real, goal)
  summary
}

// Goes by what has really come back, and not by the estimate. So a tree that has been locked or has
// shrunk since the survey is made up for by the next one. Fails with a Standing if it stops early.
fn Summary.remove_in_order(
  edit self,
  root: Folder,
  trees: [Tree],
  goal: Goal,
  policy: Policy,
  edit log: History?,
) -> Standing {
  claim before check_and_remove(_, tree, _, _, _) {
    trees.get(check_and_remove.calls.size) == tree
      and if goal is :free(bytes) { old @bytes + bytes_freed() < bytes }
  }

  claim @bytes == old @bytes + bytes_freed()
  claim if succeeds {
    check_and_remove.calls.size == trees.size and goal.fits(result, @bytes)
  }

  claim if fails Standing(ending) { ending is not :short(_) and goal.fits(ending, @bytes) }
  claim before history.append(_, name, _) { old log is some(kept) and name == kept.name }
  claim is_kept_up(old log, log)

  for at, tree in trees {
    invariant check_and_remove.calls.size == at and @bytes == old @bytes + bytes_freed()
    invariant is_kept_up(old log, log)

    goal.stop_unless_short(root, @bytes)
    @record(root, tree, check_and_remove(root, tree, goal, @bytes, policy), edit log)
  }

  goal.standing(root, @bytes)
}

// Whether each line that says "removed" or "unfinished" was then added to the history.
pub spec fn is_history_whole() -> Bool {
  after report.removed(_, _) returned text { history.append(line: text) returned _ }
    and after report.unfinished(_, _, _, _) returned text { history.append(line: text) returned _ }
}

// Whether the history has every line, or else the run has complained, and has done so only once.
spec fn is_kept_up(at_start: History?, now: History?) -> Bool {
  now?.name == at_start?.name
    and (now?.has_failed == true) == (at_start?.has_failed == true or history.complain called)
    and history.complain.calls.size <= (if now?.has_failed == true { 1 } else { 0 })
    and (now?.has_failed != false or is_history_whole())
}

spec fn bytes_freed() -> Int {
  check_and_remove.calls.sum(call => call.result?.bytes else 0)
}

// One tree's turn. Fails with a Standing if the run is to end without this tree.
fn check_and_remove(
  root: Folder,
  surveyed: Tree,
  goal: Goal,
  freed: Size,
  policy: Policy,
) -> Removal {
  claim before removal.remove(_, tree, _, _) { tree.top == surveyed.top }
  claim removal.remove.calls.size <= 1
  claim if fails { removal.remove never called }
  claim if succeeds {
    removal.remove returned result
      or (result.outcome is :skipped(_)
        and result.bytes == 0
        and every removal.remove returned done { done.outcome is :skipped(_) and done.bytes == 0 })
  }

  // A top that it opens is closed again if the tree is kept.
  claim if fails or result.outcome is :skipped(_) {
    after closed_tops.open returned some(_) { closed_tops.close called }
  }

  {
    tree = survey.inspect_again(root, surveyed, policy)

    // Measuring can take minutes, in which others may have made room.
    goal.stop_unless_short(root, freed)
    open_and_remove(root, tree, policy.lock_name)
  } catch Skip(why) {
    Removal { outcome: :skipped(survey.reason_to_report(root, surveyed, why)) }
  }
}

// Fails with a Skip if the tree is left as it was.
fn open_and_remove(root: Folder, tree: Tree, lock_name: [u8]) -> Removal {
  closed_tops.while_open(root, tree.name, tree.top, lock_name, :removal, () => {
    done = removal.remove(root, tree, lock_name)
    if done.outcome is :skipped(why) { fail why }
    done
  })
}

fn Summary.record(edit self, root: Folder, tree: Tree, done: Removal, edit log: History?) {
  claim before report.removed(_, _) { done.outcome is :removed }
  claim before history.append(_, _, line) {
    report.removed returned line or report.unfinished returned line
  }

  claim if done.outcome is :unfinished(_, _) { report.unfinished called and @has_trouble }
  claim if done.outcome is :skipped(why) and why.is_trouble() { @has_trouble }

  @bytes += done.bytes
  match done.outcome {
    :removed => log_and_say(root, report.removed(tree, done.bytes), edit log)
    :skipped(why) => @skip(tree.name, why)
    :unfinished(obstacle, left_as) => {
      log_and_say(root, report.unfinished(tree, done.bytes, obstacle, left_as), edit log)
      @has_trouble = true
    }
  }
}

// The history goes first, since printing ends the run if the report's pipe has been closed.
fn log_and_say(root: Folder, line: Str, edit log: History?) {
  claim before say(printed) {
    printed == line and (old log is none or history.append(line: line) called)
  }

  if edit log is some(kept) { kept.add(root, line) }
  say(line)
}

fn find_trees(root: Folder, policy: Policy, edit summary: Summary) -> List<Tree> {
  found = survey.run(root, policy)
  for skipped in found.skipped { summary.skip(skipped.name, skipped.why) }
  found.trees
}

fn Summary.skip(edit self, name: [u8], why: Skip) {
  // Every skip is trouble, unless the tree is in use, has a mount or has been taken away.
  claim @has_trouble
    == (old @has_trouble or why is not :locked | :too_fresh | :has_mount | :replaced)

  say(report.skipped(name, why))
  if why.is_trouble() { @has_trouble = true }
}

// Standard error goes first, so that the total is the last line even in a log of both.
fn Summary.conclude(self, run: report.Run, goal: Goal) {
  if goal is :keep(_, _) {
    for line in report.complaints(@standing) {
      Log.line(report.error_line(system.unquoted_line(line)))
    }
  }

  say(report.total(run, @bytes, goal, @standing))
}

// Lines go out as they happen, so that a run that's killed leaves a record. The log may be on the
// full disk, so a failed write doesn't stop the work. The runtime reports it at exit.
fn say(line: Str) {
  claim after Console.print(_) returned _ { Stdout.flush called }

  Console.print(line)
  _ = Stdout.flush()
}
