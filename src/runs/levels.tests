// Whole runs with --keep-free and --keep-inodes.
import file_details
import io
import unix { DiskSpace, FileInfo }
import server/scenarios { CommandResult, run_command }
import ../fixtures { make_file }
import ./interruptions { run_interrupted }
import ./scenes {
  last_line, leftover, lines, nothing_to_do, removed_by, removed_leftover, set_available, set_day,
  skipped_new, skipped_odd, snapshot, with_abc, with_odd_trees,
}

test "a disk that has the low end of every level is left alone" with scenarios {
  with_odd_trees([leftover, "new"], () => {
    before = snapshot("root")
    expect run_command("root --keep-free 1K..1P --keep-inodes 0%..100% {each("", "-n")}")
      == nothing_to_do
    expect snapshot("root") == before
  })
}

test "a level that can't be reached takes every tree that may go, and exits with 1" with scenarios {
  with_odd_trees([leftover, "new"], () => {
    skips = lines([skipped_new, skipped_odd])
    short_of_inodes = "scratch-cleaner: 1000 short of inodes"
    expect run_command("root --keep-free 1K --keep-inodes 100% --min-age 1h -n") == CommandResult {
      exit_code: 1,
      stdout: skips + lines([
        removed_leftover(leftover, "would remove"),
        "would free 8.0 KiB (8192 bytes), but the disk would still be short of inodes",
      ]),
      stderr: "scratch-cleaner: 998 short of inodes\n",
    }

    expect run_command("root --keep-free 1P --keep-inodes 0%..100% --min-age 1h") == CommandResult {
      exit_code: 1,
      stdout: skips + lines([
        removed_leftover(leftover),
        "freed 8.0 KiB (8192 bytes), but the disk is still short of space and inodes",
      ]),
      stderr: lines(["scratch-cleaner: 1.0 PiB short of space", short_of_inodes]),
    }

    expect run_command("root --keep-free 100% --min-age 1h") == CommandResult {
      exit_code: 1,
      stdout: skips + "freed 0 B (0 bytes), but the disk is still short of space\n",
      stderr: "scratch-cleaner: 4.0 KiB short of space\n",
    }
  })
}

test "trees go until the disk has the level, and then there's nothing to do" with scenarios {
  level = each("300K", "350K", "35%")
  with_abc(
    100,
    _ => {},
    () => {
      for (flag, remove, total) in [
        ("-n", "would remove", "would free 208.0 KiB (212992 bytes), and the disk would have"),
        ("", "removed", "freed 208.0 KiB (212992 bytes), and the disk has"),
      ] {
        stdout = lines([
          "{remove} \"a\": 104.0 KiB, last used 1970-01-01 00:00:00 UTC",
          "{remove} \"b\": 104.0 KiB, last used 1970-01-02 00:00:00 UTC",
          "{total} enough room",
        ])

        expect run_command("root --keep-free {level} {flag}") == CommandResult { stdout }
      }

      expect run_command("root --keep-free {level}") == nothing_to_do
      expect io.list_names("root") == ["c"]
    },
  )
}

test "a file that's still held open costs another tree" with scenarios {
  with_abc(
    100,
    _ => {},
    () => {
      _log = io.open("root/a/file")
      expect removed_by(run_command("root --keep-free 300K -n")) == ["a", "b"]
      result = run_command("root --keep-free 300K")
      expect removed_by(result) == ["a", "b", "c"] and result.exit_code == 0
    },
  )
}

test "trees go for their inodes, but not those of files that are linked outside" with scenarios {
  is_linked = each(false, true)
  with_abc(
    0,
    name => for number in 1..10 { make_file("root/{name}/{number}", 0) },
    () => {
      io.make_folders("outside")
      for name in io.list_names("root/a") {
        if is_linked {
          file_details.make_hard_link("root/a/{name}", "outside/{name}")
        }
      }

      level = 10_000 - fixtures.count_inodes() + 15
      for flag in ["-n", ""] {
        result = run_command("root --keep-inodes {level} {flag}")
        expect removed_by(result).join("") == if is_linked { "abc" } else { "ab" }
        expect result.exit_code == 0 and result.stderr == ""
      }
    },
  )
}

test "a range starts below its low end, and stops at its high end" with scenarios {
  flag = each("-n", "")
  with_abc(
    40,
    _ => {},
    () => {
      expect run_command("root --keep-free 15%..20% {flag}") == nothing_to_do

      // Being short of either level starts the work toward both.
      short = each("16%..20%", "15%..20% --keep-inodes {10_000 - fixtures.count_inodes() + 1}")
      result = run_command("root --keep-free {short} {flag}")
      expect removed_by(result) == ["a", "b"] and result.exit_code == 0
    },
  )
}

test "a run that makes enough room exits with 3 after trouble" with scenarios {
  with_abc(
    100,
    name => if name == "a" { io.make_folders("root/a/.lock") },
    () => {
      result = run_command("root --keep-free 200K {each("-n", "")}")
      expect removed_by(result) == ["b"] and result.exit_code == 3 and result.stderr == ""
      expect last_line(result).ends_with("enough room")
    },
  )
}

const no_figures = DiskSpace { total: 0, free: 0, available: 0, files: 0, files_free: 0 }

test "a level whose figure the disk doesn't give is refused" with scenarios {
  answer = each<FileInfo.disk_space>(:ok(no_figures), :failed(:other))
  option = each("--keep-free", "--keep-inodes")
  with_abc(
    1,
    _ => {},
    () => {
      before = snapshot("root")
      result = run_command("root {option} {each("0", "100%")} {each("-n", "")}")
      expect result.exit_code == 2 and result.stdout == "" and result.stderr.contains(option)
      expect snapshot("root") == before

      // An amount to free needs no figures.
      expect run_command("root --free 1").exit_code == 0
    },
    odd_answers: [(1, answer)],
  )
}

test "once the disk can't be read, no more trees go" with scenarios {
  answer = each<FileInfo.disk_space>(:ok(no_figures), :failed(:other))

  // After the first reading there are two for each tree, and one at the end.
  reading = each(2..=8)
  gone = (reading - 2) / 2
  with_abc(
    4,
    _ => {},
    () => {
      expect run_command("root --keep-free 162K -n").exit_code == 0

      result = run_command("root --keep-free 162K")
      total = ["0 B (0", "8.0 KiB (8192", "16.0 KiB (16384", "24.0 KiB (24576"][gone]
      expect last_line(result) == "freed {total} bytes), but the disk can't be read"
      expect result.exit_code == 1 and result.stderr.contains("can't read the disk")
      expect io.list_names("root").join("") == "abc"[gone..]
    },
    odd_answers: [(reading, answer)],
  )
}

// Runs the cleaner with a level that two trees would meet, and calls `interrupt` before each of its
// file operations in turn. `check` gets the trees that were still there then, and the result.
fn interrupt_run_with_level(interrupt: concurrent fn(), check: fn([Text], CommandResult)) {
  with_abc(
    10,
    _ => {},
    () => {
      (result, trees) = run_interrupted("root --keep-free 170K", max_operations: 430, _ => {
        interrupt()
        io.list_names("root")
      })

      if trees is some(names) { check(names, result) }
    },
  )
}

test "room that others make, at any moment, spares each tree that's measured afterward"
    with scenarios {
  interrupt_run_with_level(
    () => {
      // A tree's line has its date, which then shows whether it was measured after this.
      for name in io.list_names("root") {
        if name is "a" | "b" | "c" { set_day(name, 9) }
      }

      set_available(500)
    },
    (_, result) => {
      expect not result.stdout.contains("1970-01-10")
      expect result.exit_code == 0 and last_line(result).ends_with("enough room")
    },
  )
}

test "space that others take, at any moment, costs more trees" with scenarios {
  (kib, exit_code) = each((10, 0), (11, 1))
  interrupt_run_with_level(
    () => make_file("download", kib * 1024),
    (trees, result) => if trees != ["c"] {
      expect removed_by(result) == ["a", "b", "c"] and result.exit_code == exit_code
    },
  )
}
