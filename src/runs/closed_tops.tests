// Whole runs on trees whose top folder has a mode that keeps its owner out.
import file_details
import io
import server/scenarios { CommandResult, run_command }
import ../fixtures { make_file }
import ./scenes { as_root, hold_lock, lines, set_day, snapshot, with_three_jobs }

test "a tree whose top its owner can read but not search is removed in its turn" with scenarios {
  (top_mode, inner_mode) = (each(0o444, 0o644), each(0o444, 0o755))
  with_three_jobs(() => {
    io.make_folders("root/mid/inner")
    make_file("root/mid/.lock", 0)
    set_day("mid", 2)
    for name in io.list_names("root/mid") { file_details.chmod("root/mid/{name}", inner_mode) }
    file_details.chmod("root/mid", top_mode)
    stdout = lines([
      `removed "old": 16.0 KiB, last used 1970-01-02 00:00:00 UTC`,
      `removed "mid": 36.0 KiB, last used 1970-01-03 00:00:00 UTC`,
      "freed 52.0 KiB (53248 bytes) of the 17.0 KiB asked for",
    ])

    expect run_command("root --free 17K --min-age 1h") == CommandResult { stdout }
    expect io.list_names("root") == ["new"]
  })
}

test "a dry run leaves a closed top closed, as a tree that couldn't be checked" with scenarios {
  with_three_jobs(() => {
    file_details.chmod("root/old", each(0o444, 0o644))
    before = (snapshot("root"), file_details.metadata("root/old", false)?.changed)
    stdout = lines([
      `skipped "old": its top folder is closed, and only a real run can open it`,
      `would remove "mid": 32.0 KiB, last used 1970-01-03 00:00:00 UTC`,
      "would free 32.0 KiB (32768 bytes) of the 1.0 KiB asked for",
    ])

    expect run_command("root --free 1K -n") == CommandResult { exit_code: 3, stdout }
    expect (snapshot("root"), file_details.metadata("root/old", false)?.changed) == before
  })
}

test "no top is closed to root" with scenarios {
  with_three_jobs(() => {
    file_details.chmod("root/old", 0o444)
    expect as_root(() => run_command("root --free 1 -n")).stdout.starts_with(`would remove "old"`)
  })
}

test "a top that can't be read isn't opened" with scenarios {
  with_three_jobs(() => {
    mode = each(0..4) * 0o100 + 0o55
    file_details.chmod("root/old", mode)
    result = run_command("root --free 1 {each("", "-n")}")
    expect result.stdout.lines()[0] == `skipped "old": can't read it: access is denied`
    expect result.exit_code == 3 and fixtures.mode_of("root/old") == mode
  })
}

type LockFile = absent | free | held | folder

test "a tree that's skipped keeps its names, modes and age, whatever the reason" with scenarios {
  root_mode = each(0o755, 0o555)
  top_mode = each(0..8) * 0o100
  lock_file = each(LockFile.all)
  min_age = each("0s", "999999h")
  with_three_jobs(() => {
    if lock_file is :free { make_file("root/old/.lock", 0) }
    if lock_file is :folder { io.make_folders("root/old/.lock") }
    _lock = if lock_file is :held { some(hold_lock("root/old/.lock")) } else { none }
    set_day("old", 1)
    file_details.chmod("root/old", top_mode)
    file_details.chmod("root", root_mode)
    before = (snapshot("root/old"), io.stat("root/old")?.modified)

    if run_command("root --free 1G --min-age {min_age}").stdout.contains(`skipped "old"`) {
      expect (snapshot("root/old"), io.stat("root/old")?.modified) == before
    } else {
      expect io.list_names("root") == []
    }
  })
}

type Protection = nothing | free_lock | held_lock | min_age | goal_met

test "no mode keeps a tree whose top can be read, and one that's kept is as it was" with scenarios {
  top_mode = each(4..8) * 0o100 + each(0, 0o1055)
  protection = each(Protection.all)
  with_three_jobs(() => {
    if protection is :free_lock { make_file("root/mid/.lock", 0) }
    _lock = if protection is :held_lock { some(hold_lock("root/mid/.lock")) } else { none }
    set_day("mid", 2)
    if protection is :min_age { make_file("root/mid/file", 1) }
    file_details.chmod("root/mid", top_mode)
    before = (snapshot("root/mid"), io.stat("root/mid")?.modified)

    goal = if protection is :goal_met { "16K" } else { "17K" }
    result = run_command("root --free {goal} --min-age 1h")
    expect result.exit_code == 0
    expect result.stdout.starts_with(match protection {
      :held_lock => `skipped "mid": its lock is held`
      :min_age => `skipped "mid": it was used too recently`
      else => `removed "old"`
    })

    if protection is :nothing | :free_lock {
      expect io.list_names("root") == ["new"]
    } else {
      expect (snapshot("root/mid"), io.stat("root/mid")?.modified) == before
    }
  })
}
