// Whole runs in which a tree's age decides: --min-age, and the leftovers that it doesn't keep.
import file_details
import io
import system
import server/scenarios { CommandResult, run_command }
import ../fixtures { make_file, set_modified }
import ../main { with_cleaner }
import ./interruptions { run_interrupted }
import ./scenes {
  leftover, lines, make_small_tree, removed_leftover, skipped_new, snapshot, with_small_trees,
  with_three_jobs,
}

test "--min-age keeps a tree for just that long, by the newest thing in it" with scenarios {
  (age, is_kept) = each((0s, true), (1h, true), (2h - 1s, true), (2h, false), (9000h, false))
  newest = each("", "/a", "/a/b", "/a/b/file")
  with_cleaner(() => {
    io.make_folders("root/job/a/b")
    make_file("root/job/a/b/file", 1)
    for inner in ["", "/a", "/a/b", "/a/b/file"] {
      when = if inner == newest { Clock.now() - age } else { Moment.epoch() }
      set_modified(system.any_path("root/job{inner}"), when)
    }

    first_line = run_command("root --free 1 --min-age 2h").stdout.lines()[0]
    expect (first_line == `skipped "job": it was used too recently`) == is_kept
    expect io.exists("root/job/a/b/file") == is_kept
  })
}

test "--min-age keeps a tree that's used at any moment before its turn" with scenarios {
  with_three_jobs(() => {
    (_, was_used) = run_interrupted("root --free 17K --min-age 1h", max_operations: 305, _ => {
      is_waiting = io.list_names("root").size == 3
      if is_waiting { make_file("root/mid/file", 1) }
      is_waiting
    })

    expect io.list_names("root") == if was_used == true { ["mid"] } else { ["new"] }
  })
}

test "a run in a read-only root doesn't make its trees look fresh" with scenarios {
  with_three_jobs(() => {
    file_details.chmod("root", 0o555)
    expect run_command("root --free 1").stdout.lines()[0]
      == `skipped "old": can't rename it: access is denied`

    file_details.chmod("root", 0o755)
    expect run_command("root --free 1 --min-age 1h").exit_code == 0
    expect io.list_names("root") == ["mid", "new"]
  })
}

test "what an earlier run left goes first, however fresh it looks" with scenarios {
  with_three_jobs(() => {
    io.make_folders("root/{leftover}")
    result = run_command("root --free 1 --min-age 1h")
    expect result.stdout.lines()[0] == "removed \"{leftover}\": 4.0 KiB, left by an earlier run"
    expect io.list_names("root") == ["mid", "new", "old"]
  })
}

test "--min-age keeps a new tree in every run, and a new leftover in none" with scenarios {
  (flag, remove, free) = each(("", "removed", "freed"), ("-n", "would remove", "would free"))
  with_small_trees(["new"], () => {
    shortfall = "{free} 0 B (0 bytes) of the 1.0 MiB asked for, which is 1.0 MiB short"
    nothing_freed = CommandResult { exit_code: 1, stdout: lines([skipped_new, shortfall]) }
    expect run_command("root --free 1M --min-age 1h {flag}") == nothing_freed

    make_small_tree(leftover)
    stdout = lines([
      skipped_new,
      removed_leftover(leftover, remove),
      "{free} 8.0 KiB (8192 bytes) of the 8.0 KiB asked for",
    ])

    expect run_command("root --free 8K --min-age 1h {flag}") == CommandResult { stdout }
    if flag == "" {
      expect run_command("root --free 1M --min-age 1h") == nothing_freed
    }
  })
}

test "a job whose name only looks like a leftover's is a tree like any other" with scenarios {
  suffix = each("", "service", "0123456789abcde", "0123456789abcdef0", "0123456789abcdeg")
  with_three_jobs(() => {
    name = ".cleaning-{suffix}"
    io.make_folders("root/{name}")
    expect run_command("root --free 1").stdout.starts_with(`removed "old"`)
    _ = run_command("root --free 1G --min-age 1h")
    expect io.list_names("root") == [name]
  })
}

test "only the leftover goes from among fresh trees, loose files and lost+found" with scenarios {
  with_small_trees([leftover, ".cleaning-0123456789ABCDEF", "two\nlines", "lost+found"], () => {
    make_file("root/loose.txt", 2)
    skips = lines([
      `skipped ".cleaning-0123456789ABCDEF": it was used too recently`,
      `skipped "two\x0alines": it was used too recently`,
    ])

    before = snapshot("root")
    expect run_command("root --free 0 --min-age 1h")
      == CommandResult { stdout: skips + "freed 0 B (0 bytes) of the 0 B asked for\n" }
    expect snapshot("root") == before

    total = "freed 8.0 KiB (8192 bytes) of the 20.0 KiB asked for, which is 12.0 KiB short"
    expect run_command("root --free 20K --min-age 1h")
      == CommandResult { exit_code: 1, stdout: skips + lines([removed_leftover(leftover), total]) }
    expect snapshot("root") == before.filter(line => not line.starts_with(leftover))
  })
}
