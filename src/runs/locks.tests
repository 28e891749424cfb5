// Whole runs in which a job holds its lock, or takes it at any moment.
import io
import system { Disk }
import unix { FileControl }
import server/scenarios { CommandResult, run_command }
import ../fixtures { make_file }
import ../main { with_cleaner }
import ./interruptions { count_files_in_root, interrupt_run_on_job, is_job_whole }
import ./scenes {
  as_root, hold_lock, leftover, lines, removed_leftover, skipped_odd, with_odd_trees,
  with_small_trees, with_three_jobs,
}

test "a tree whose lock can't be checked is skipped, and reported on one line" with scenarios {
  with_three_jobs(() => {
    name = "two\nlines"
    io.make_folders("root/{name}/.lock")
    result = run_command("root --free 1")
    expect result.exit_code == 3
    expect result.stdout.lines()[0] == `skipped "two\x0alines": its lock file isn't a regular file`
  })
}

test "a lock that can't be checked is trouble, though a leftover meets the goal" with scenarios {
  with_odd_trees([leftover], () => {
    stdout = lines([
      skipped_odd,
      removed_leftover(leftover),
      "freed 8.0 KiB (8192 bytes) of the 8.0 KiB asked for",
    ])

    expect run_command("root --free 8K") == CommandResult { exit_code: 3, stdout }
  })
}

test "with --lock-name, only that name has to be a regular file" with scenarios {
  with_cleaner(() => {
    for folder in ["{leftover}/.lock", "odd/busy"] {
      io.make_folders(system.any_path("root/{folder}"))
      make_file(system.any_path("root/{folder}/pid"), 4096)
    }

    stdout = lines([
      skipped_odd,
      "removed \"{leftover}\": 12.0 KiB, left by an earlier run",
      "freed 12.0 KiB (12288 bytes) of the 12.0 KiB asked for",
    ])

    expect run_command("root --free 12K --lock-name busy") == CommandResult { exit_code: 3, stdout }
    expect io.list_names("root") == ["odd"]
  })
}

test "a job that gets its lock, at any moment, keeps its tree" with scenarios {
  (name, options) = each((".lock", ""), ("busy", "--lock-name busy"))
  interrupt_run_on_job(
    _ => some(io.lock("root/job/{name}", wait: 0s)) catch io.Error {
      reason: :busy | :missing,
      ..,
    } {
      none
    },
    (lock, result) => if lock is not none {
      expect is_job_whole() and result.stdout.starts_with(`skipped "job": its lock is held`)
    },
    options,
  )
}

test "a job that gets its lock, at any moment, keeps its closed top, even if it renames it"
    with scenarios {
  name = each("job", "renamed")
  interrupt_run_on_job(
    _ => as_root(() => {
      lock = io.lock("root/job/.lock", wait: 0s) catch io.Error { reason: :busy | :missing, .. } {
        return none
      }

      if name != "job" { io.rename("root/job", "root/{name}") }
      some(lock)
    }),
    (lock, _) => if lock is not none {
      expect io.list_names("root") == [name] and fixtures.mode_of("root/{name}") == 0o444
      expect count_files_in_root() == 3
    },
    top_mode: 0o444,
  )
}

// Plays a job that's already inside the tree, and so finds its lock whatever the tree is named.
// If it gets the lock, it returns that and the path of a file that it then made.
fn start_work_inside_tree() -> (io.Lock, Path)? {
  [tree] = io.list_names("root") else return none
  lock = io.lock("root/{tree}/.lock", wait: 0s) catch io.Error { reason: :busy, .. } { return none }
  work: Path = "root/{tree}/new work"
  make_file(work, 1)
  (lock, work)
}

test "a job that gets the lock from inside the tree, at any moment, keeps its work" with scenarios {
  interrupt_run_on_job(
    _ => start_work_inside_tree(),
    (job, result) => if job is some((_, work)) {
      expect io.exists(work) and result.stdout.lines()[0].contains("its lock is held")
    },
  )
}

// Plays a job that's inside the tree, and deletes the lock file to lock a new one. If it gets the
// lock, it returns that and how many files the tree then had.
fn break_lock_inside_tree() -> (io.Lock, Int)? {
  [tree] = io.list_names("root") else return none
  path: Path = "root/{tree}/.lock"
  as_root(() => {
    io.remove(path)
    (io.lock(path), count_files_in_root())
  })
}

test "a job that locks a new lock file, at any moment, loses one more file at most" with scenarios {
  interrupt_run_on_job(
    _ => break_lock_inside_tree(),
    (job, _) => if job is some((_, files)) { expect count_files_in_root() >= files - 1 },
  )
}

// Plays a job that's inside the tree, and locks the file that's there. If it gets the lock, it
// returns that and how many files the tree then had.
fn lock_inside_tree(is_flock: Bool, mode: system.Lock) -> (io.File, Int)? {
  [tree] = io.list_names("root") else return none
  path: Path = "root/{tree}/.lock"
  if not io.exists(path) { return none }
  file = as_root(() => io.open_to_write(path))
  is_granted = if is_flock {
    FileControl.flock(file.handle, mode) is :done
  } else {
    Disk.lock(file.handle, 0, 1, mode) is :done
  }

  if not is_granted { return none }
  (file, count_files_in_root())
}

test "any lock that a job gets, at any moment, stops the removal whatever the lock file's mode"
    with scenarios {
  (is_flock, mode) = (each(true, false), each(system.Lock.shared, :exclusive))
  interrupt_run_on_job(
    _ => lock_inside_tree(is_flock, mode),
    // One file may have been about to go.
    (job, result) => if job is some((_, files)) and files > 0 {
      expect count_files_in_root() >= files - 1
      expect result.stdout.lines()[0].contains("its lock is held")
    },
    lock_mode: each(0o644, 0o444),
  )
}

table LockName | file: Str {
  usual        | ".lock"
  one          | "one"
  two          | "two"
}

data LockOption { name: LockName, is_joined: Bool, is_before_root: Bool }
type LockOptions = List<LockOption> where 1 <= it.size <= 4

test "a job that holds any lock that the command line names keeps its tree" (given: LockOptions)
    with scenarios {
  var arguments = "root --free 1"
  for option in given {
    words = "--lock-name{if option.is_joined { "=" } else { " " }}{option.name.file}"
    arguments = if option.is_before_root { "{words} {arguments}" } else { "{arguments} {words}" }
  }

  for held in given {
    with_small_trees(["job"], () => {
      _lock = hold_lock("root/job/{held.name.file}")
      result = run_command(arguments)
      expect io.exists("root/job/a.o")
      expect result.exit_code == if given.size == 1 { 1 } else { 2 }
    })
  }
}
