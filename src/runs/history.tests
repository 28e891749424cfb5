// Whole runs with --history.
import file_details
import io
import sim
import server/scenarios { CommandResult, main_host, run_command }
import ../fixtures
import ./interruptions { run_interrupted }
import ./scenes {
  as_root, dated, hide_mount_in_old, last_line, leftover, lines, make_small_tree, nothing_to_do,
  other_leftover, removed_by, removed_leftover, skipped_new, snapshot, with_abc, with_small_trees,
  with_three_jobs,
}

const history_complaint = "scratch-cleaner: can't write the history: "

test "only a real run's removals are added to the history" with scenarios {
  with_small_trees([leftover, other_leftover, "new"], () => {
    older = "an older line\n"
    io.save_private("root/cleaned.log", older)
    before = snapshot("root")
    expect run_command("root --free 8K --min-age 1h --history new/cleaned.log").exit_code == 2

    options = "--min-age 1h --history cleaned.log"
    expect run_command("root --free 8K {options} -n") == CommandResult {
      stdout: lines([
        skipped_new,
        removed_leftover(leftover, "would remove"),
        "would free 8.0 KiB (8192 bytes) of the 8.0 KiB asked for",
      ]),
    }

    expect run_command("root --free 0 {options}").exit_code == 0
    expect io.read_text("root/cleaned.log") == older and snapshot("root") == before

    (first, second) = (removed_leftover(leftover), removed_leftover(other_leftover))
    expect run_command("root --free 8K {options}") == CommandResult {
      stdout: lines([skipped_new, first, "freed 8.0 KiB (8192 bytes) of the 8.0 KiB asked for"]),
    }

    expect io.read_text("root/cleaned.log") == older + dated([first])
    expect fixtures.mode_of("root/cleaned.log") == 0o644

    total = "freed 8.0 KiB (8192 bytes), but the disk is still short of space"
    expect run_command("root --keep-free 1P {options}") == CommandResult {
      exit_code: 1,
      stdout: lines([skipped_new, second, total]),
      stderr: "scratch-cleaner: 1.0 PiB short of space\n",
    }

    expect io.read_text("root/cleaned.log") == older + dated([first, second])
  })
}

test "the history is only made when a line is due" with scenarios {
  with_small_trees([leftover, "new"], () => {
    options = "--min-age 1h --history cleaned.log"
    for goal in ["--free 8K -n", "--free 0", "--keep-free 1K"] {
      expect run_command("root {goal} {options}").exit_code == 0
      expect io.list_names("root") == [leftover, "new"]
    }

    line = removed_leftover(leftover)
    expect run_command("root --free 8K {options}") == CommandResult {
      stdout: lines([skipped_new, line, "freed 8.0 KiB (8192 bytes) of the 8.0 KiB asked for"]),
    }

    expect io.read_text("root/cleaned.log") == dated([line])
    expect fixtures.mode_of("root/cleaned.log") == 0o644
  })
}

test "a history that can't be written is trouble, and is reported once" with scenarios {
  with_small_trees([leftover, other_leftover, "new"], () => {
    stderr = "{history_complaint}it's a folder\n"
    expect run_command("root --free 16K --min-age 1h --history new") == CommandResult {
      exit_code: 3,
      stdout: lines([
        skipped_new,
        removed_leftover(leftover),
        removed_leftover(other_leftover),
        "freed 16.0 KiB (16384 bytes) of the 16.0 KiB asked for",
      ]),
      stderr,
    }

    expect run_command("root --keep-free 1K --history new") == nothing_to_do

    make_small_tree(leftover)
    expect run_command("root --free 12K --min-age 1h --history new") == CommandResult {
      exit_code: 1,
      stdout: lines([
        skipped_new,
        removed_leftover(leftover),
        "freed 8.0 KiB (8192 bytes) of the 12.0 KiB asked for, which is 4.0 KiB short",
      ]),
      stderr,
    }
  })
}

test "later lines are still tried, as when the folder in the history's way has gone"
    with scenarios {
  with_three_jobs(() => {
    result = run_command("root --free 112K --history mid")
    expect result.exit_code == 3 and result.stderr == "{history_complaint}it's a folder\n"
    expect io.read_text("root/mid") == dated(result.stdout.lines()[1..3])
  })
}

test "an unfinished tree has its line in the history" with scenarios {
  with_three_jobs(() => {
    hide_mount_in_old(unreadable: "root/old/shut")
    result = run_command("root --free 17K --history log")
    expect result.stdout.starts_with(`unfinished "old"`) and result.stderr == ""
    expect io.read_text("root/log") == dated(result.stdout.lines()[..2])
  })
}

test "the history's own space counts for a level, but not in the total" with scenarios {
  with_abc(
    100,
    _ => {},
    () => {
      result = run_command("root --keep-free 250K --history log")
      expect last_line(result) == "freed 208.0 KiB (212992 bytes), and the disk has enough room"
      expect removed_by(result) == ["a", "b"] and result.exit_code == 0
    },
  )
}

test "a disk that's full of other things doesn't stop the cleaning" with scenarios {
  with_small_trees(["a", "b"], () => {
    main_host().edit_disk(disk => { disk.fullness = :full })
    result = run_command("root --free 16K --history log")
    expect removed_by(result) == ["a", "b"] and result.exit_code == 3
    expect result.stderr == "{history_complaint}the disk is full\n"
  })
}

// Runs the cleaner with the history "log" on two trees, beside a private file that's outside the
// root, and calls `interrupt` before each of its file operations in turn.
fn interrupt_run_with_history(
  prepare: fn(),
  interrupt: concurrent fn(Int),
  check: fn(CommandResult),
) {
  with_small_trees(["a", "b"], () => {
    io.save_private("secret", "x\n")
    prepare()
    (result, interruption) =
      run_interrupted("root --free 16K --history log", max_operations: 280, interrupt)
    if interruption is not none { check(result) }
  })
}

fn is_secret_untouched() -> Bool {
  fixtures.mode_of("secret") == 0o600 and io.read_text("secret") == "x\n"
}

fn read_if_there(path: Path) -> Text {
  io.read_text(path) catch io.Error { reason: :missing, .. } { "" }
}

test "a link that takes the history's place, at any moment, changes nothing outside"
    with scenarios {
  (mode, is_symbolic) = (each(0o600, 0o400), each(true, false))
  interrupt_run_with_history(
    () => {
      io.save("root/log", "")
      file_details.chmod("root/log", mode)
    },
    _ => {
      io.remove("root/log")
      if is_symbolic {
        file_details.make_symlink("../secret", "root/log")
      } else {
        file_details.make_hard_link("secret", "root/log")
      }
    },
    result => {
      expect is_secret_untouched() and removed_by(result) == ["a", "b"]
    },
  )
}

test "a hard link that's taken away again, at any moment, changes nothing outside" with scenarios {
  interrupt_run_with_history(
    () => file_details.make_hard_link("secret", "root/log"),
    _ => io.remove("root/log"),
    result => {
      expect is_secret_untouched() and removed_by(result) == ["a", "b"]
    },
  )
}

// What the history is like as a run starts.
table OldHistory | mode: Int? | text: Str {
  missing        | none       | ""
  usual          | 0o644      | "older\n"
  read_only      | 0o400      | "older\n"
  cut_short      | 0o200      | "old"
}

test "a history that's rotated, at any moment, gets each line once and whole" with scenarios {
  before = each(OldHistory.all)
  (rotated, makes_new_one) = each<(Path, Bool)>(("root/log.1", false), ("log.1", true))
  interrupt_run_with_history(
    () => if before.mode is some(mode) {
      io.save("root/log", before.text)
      file_details.chmod("root/log", mode)
    },
    _ => if io.exists("root/log") {
      io.rename("root/log", rotated)
      if makes_new_one { io.save_private("root/log", "") }
    },
    result => {
      expect removed_by(result) == ["a", "b"] and result.exit_code == 0 and result.stderr == ""
      (older, newer) = as_root(() => (read_if_there(rotated), read_if_there("root/log")))
      added = dated(result.stdout.lines()[..2])
      expect older.lines() + newer.lines() == before.text.lines() + added.lines()
    },
  )
}

test "a run that's killed, at any moment, has recorded each tree before starting on the next"
    with scenarios {
  interrupt_run_with_history(
    () => {},
    process => sim.kill(process),
    result => {
      kept = read_if_there("root/log")
      expect kept.starts_with(dated(result.stdout.lines().first_items(2)))
      if not io.exists("root/b") { expect kept.contains(`removed "a"`) }
    },
  )
}
