// These tests run the real main on a simulated machine.
import file_details
import io
import sim
import server/scenarios { CommandResult, main_host, run_command }
import ./fixtures { make_file, set_modified }

// Makes a job that takes this much space, with 4 KiB for its folder, and that was last used this
// many days after 1970 began.
fn make_job(name: Str, kib: Int, day: Int) {
  io.make_folders("root/{name}")
  make_file("root/{name}/file", (kib - 4) * 1024)
  set_day(name, day)
}

fn set_day(name: Str, day: Int) {
  for inner in io.list_names("root/{name}") {
    set_modified("root/{name}/{inner}", Moment.epoch() + 24h * day)
  }

  set_modified("root/{name}", Moment.epoch() + 24h * day)
}

fn with_three_jobs(scene: fn()) {
  scenarios.run(main, autostart: false, () => {
    make_job("new", 64, 3)
    make_job("old", 16, 1)
    make_job("mid", 32, 2)
    scene()
  })
}

fn lines(each_line: [Str]) -> Text { each_line.join("\n") + "\n" }

fn hold_lock(path: Path) -> io.File {
  file = io.open_to_write(path)
  file.lock()
  file
}

test "a dry run lists the stalest trees that meet the goal" with scenarios {
  with_three_jobs(() => {
    stdout = lines([
      `would remove "old": 16.0 KiB, last used 1970-01-02 00:00:00 UTC`,
      `would remove "mid": 32.0 KiB, last used 1970-01-03 00:00:00 UTC`,
      "would free 48.0 KiB (49152 bytes) of the 40.0 KiB asked for",
    ])

    expect run_command("root --free 40K --dry-run") == CommandResult { stdout }
    expect io.list_names("root") == ["mid", "new", "old"]
  })
}

test "a real run removes the stalest trees, and stops at the goal" with scenarios {
  with_three_jobs(() => {
    stdout = lines([
      `removed "old": 16.0 KiB, last used 1970-01-02 00:00:00 UTC`,
      `removed "mid": 32.0 KiB, last used 1970-01-03 00:00:00 UTC`,
      "freed 48.0 KiB (49152 bytes) of the 48.0 KiB asked for",
    ])

    expect run_command("root --free 48K") == CommandResult { stdout }
    expect io.list_names("root") == ["new"] and io.list_names("root/new") == ["file"]
  })
}

test "trees that are locked, fresh or have a mount are skipped" with scenarios {
  with_three_jobs(() => {
    _lock = hold_lock("root/old/busy")
    make_file("root/new/just written", 1)
    io.make_folders("root/chroot/proc")
    main_host().edit_disk(disk => disk.mount("root/chroot/proc"))
    stdout = lines([
      `skipped "chroot": something is mounted in it`,
      `skipped "new": it was used too recently`,
      `skipped "old": its lock is held`,
      `would remove "mid": 32.0 KiB, last used 1970-01-03 00:00:00 UTC`,
      "would free 32.0 KiB (32768 bytes) of the 40.0 KiB asked for, which is 8.0 KiB short",
    ])

    expect run_command("root --free 40K -n --min-age 1h --lock-name busy")
      == CommandResult { exit_code: 1, stdout }
  })
}

test "a tree whose lock can't be checked is skipped, and reported on one line" with scenarios {
  with_three_jobs(() => {
    name = "two\nlines"
    io.make_folders("root/{name}/.lock")
    result = run_command("root --free 1")
    expect result.exit_code == 3
    expect result.stdout.lines()[0] == `skipped "two\x0alines": its lock file isn't a regular file`
  })
}

test "files and links in the root aren't trees, and nor is lost+found" with scenarios {
  with_three_jobs(() => {
    before = run_command("root --free 1G -n")
    io.make_folders("outside/folder")
    io.make_folders("root/lost+found")
    make_file("root/loose", 9999)
    file_details.make_symlink("../outside", "root/link")
    expect run_command("root --free 1G -n") == before
  })
}

test "a run that can't start exits with 2" with scenarios {
  with_three_jobs(() => {
    for (arguments, message) in [
      ("root", "--free is needed"),
      ("root --free lots", "--free has to be a size"),
      ("root --free=-1", "--free has to be a size"),
      ("root --free 1 --lock-name ../x", "has to be one file name"),
      ("nowhere --free 1", "no such file or folder"),
      ("root/old/file --free 1", "isn't a folder"),
      ("/ --free 1", "the root can't be /"),
    ] {
      result = run_command(arguments)
      expect result.exit_code == 2 and result.stdout == "" and result.stderr.contains(message)
    }

    _other_run = io.lock("root/")
    expect run_command("root --free 1") == CommandResult {
      exit_code: 2,
      stderr: "scratch-cleaner: another run has locked the root\n",
    }
  })
}

test "what an earlier run left goes first, however fresh it looks" with scenarios {
  with_three_jobs(() => {
    io.make_folders("root/.cleaning-0123456789abcdef")
    result = run_command("root --free 1 --min-age 1h")
    expect result.stdout.lines()[0]
      == `removed ".cleaning-0123456789abcdef": 4.0 KiB, left by an earlier run`
    expect io.list_names("root") == ["mid", "new", "old"]
  })
}

// More than any run in these tests makes.
const max_operations = 150

test "a run that's killed leaves the job whole or gone, and the next finishes" with scenarios {
  scenarios.run(main, autostart: false, () => {
    io.make_folders("root/job/a/b")
    make_file("root/job/a/b/file", 1)
    make_file("root/job/file", 1)
    operation = each(1..=max_operations)
    (_, killed) = sim.pause_at_file_operation(
      operation,
      1m,
      () => run_command("root --free 1G"),
      process => sim.kill(process),
    )
    if operation == max_operations { expect killed is none }
    if io.exists("root/job") {
      expect io.exists("root/job/a/b/file") and io.exists("root/job/file")
    }

    expect run_command("root --free 1G").exit_code == 1
    expect io.list_names("root") == []
  })
}
