// Whole runs with --free: which trees go, what they count for, and what the report says.
import file_details
import io
import system
import server/scenarios { CommandResult, main_host, run_command }
import ../fixtures { make_chain, make_file }
import ../main { with_cleaner }
import ./scenes {
  hide_mount_in_old, hold_lock, leftover, lines, set_day, skipped_new, snapshot, with_three_jobs,
}

test "a dry run lists the stalest trees that meet the goal" with scenarios {
  with_three_jobs(() => {
    stdout = lines([
      `would remove "old": 16.0 KiB, last used 1970-01-02 00:00:00 UTC`,
      `would remove "mid": 32.0 KiB, last used 1970-01-03 00:00:00 UTC`,
      "would free 48.0 KiB (49152 bytes) of the 40.0 KiB asked for",
    ])

    expect run_command("root --free 40K --dry-run") == CommandResult { stdout }
    expect io.list_names("root") == ["mid", "new", "old"]
  })
}

test "a real run removes the stalest trees, and stops at the goal" with scenarios {
  with_three_jobs(() => {
    stdout = lines([
      `removed "old": 16.0 KiB, last used 1970-01-02 00:00:00 UTC`,
      `removed "mid": 32.0 KiB, last used 1970-01-03 00:00:00 UTC`,
      "freed 48.0 KiB (49152 bytes) of the 48.0 KiB asked for",
    ])

    expect run_command("root --free 48K") == CommandResult { stdout }
    expect io.list_names("root") == ["new"] and io.list_names("root/new") == ["file"]
  })
}

test "a deep tree goes whole for a goal that's a fraction of its size" with scenarios {
  with_cleaner(() => {
    make_chain("root/{leftover}", 70, _ => {})
    make_file(system.any_path("root/{leftover}/{"d/".repeat(70)}a.o"), 4096)
    for (flag, remove, free) in [("-n", "would remove", "would free"), ("", "removed", "freed")] {
      stdout = lines([
        "{remove} \"{leftover}\": 288.0 KiB, left by an earlier run",
        "{free} 288.0 KiB (294912 bytes) of the 1.5 KiB asked for",
      ])

      expect run_command("root --free 1.5K {flag}") == CommandResult { stdout }
    }

    expect io.list_names("root") == []
  })
}

test "a goal that no disk could meet is a shortfall like any other" with scenarios {
  with_three_jobs(() => {
    expect run_command("root --free 9223372036854775807 -n").exit_code == 1
    expect run_command("root --free 94967296G").exit_code == 1
    expect io.list_names("root") == []
  })
}

test "trees that are locked, fresh or have a mount are skipped" with scenarios {
  with_three_jobs(() => {
    _lock = hold_lock("root/old/busy")
    make_file("root/new/just written", 1)
    io.make_folders("root/chroot/proc")
    main_host().edit_disk(disk => disk.mount("root/chroot/proc"))
    stdout = lines([
      `skipped "chroot": something is mounted in it`,
      skipped_new,
      `skipped "old": its lock is held`,
      `would remove "mid": 32.0 KiB, last used 1970-01-03 00:00:00 UTC`,
      "would free 32.0 KiB (32768 bytes) of the 40.0 KiB asked for, which is 8.0 KiB short",
    ])

    expect run_command("root --free 40K -n --min-age 1h --lock-name busy")
      == CommandResult { exit_code: 1, stdout }
  })
}

test "a tree that can't be read or finished exits with 3, unless too little was freed"
    with scenarios {
  (size, exit_code) = each(("17K", 3), ("1G", 1))
  (shut, report) = each(("old", `skipped "old": can't read it`), ("old/shut", `unfinished "old"`))
  with_three_jobs(() => {
    hide_mount_in_old(unreadable: system.any_path("root/{shut}"))
    result = run_command("root --free {size}")
    expect result.exit_code == exit_code and result.stdout.starts_with(report)
    expect not io.exists("root/mid")
  })
}

test "a dry run changes nothing, and says when it couldn't see a whole tree" with scenarios {
  with_three_jobs(() => {
    io.make_folders("root/old/shut")
    set_day("old", 1)
    file_details.chmod("root/old/shut", 0)
    before = snapshot("root")
    expect run_command("root --free 1G -n").stdout
      .starts_with(`would remove "old": at least 20.0 KiB`)
    expect snapshot("root") == before
  })
}

test "files and links in the root aren't trees, and nor is lost+found" with scenarios {
  with_three_jobs(() => {
    before = run_command("root --free 1G -n")
    io.make_folders("outside/folder")
    io.make_folders("root/lost+found")
    make_file("root/loose", 9999)
    file_details.make_symlink("../outside", "root/link")
    expect run_command("root --free 1G -n") == before
  })
}

test "an entry in the root that can't be examined doesn't stop the run" with scenarios {
  with_three_jobs(() => {
    main_host().edit_disk(disk => disk.denied.push("root/old"))
    result = run_command("root --free 1")
    expect result.exit_code == 3
    expect result.stdout.lines()[0] == `skipped "old": can't read it: access is denied`
    expect io.list_names("root") == ["new", "old"]
  })
}

test "a file with a name outside doesn't count, however many it has inside" with scenarios {
  with_three_jobs(() => {
    make_file("kept", 65536)
    for number in 0..each(1..=3) {
      file_details.make_hard_link("kept", "root/old/link {number}")
    }

    set_day("old", 1)
    for flag in ["--dry-run", ""] {
      expect run_command("root --free 17K {flag}").stdout.contains("(49152 bytes)")
    }

    expect io.list_names("root") == ["new"]
  })
}
