// These tests run the real main on a simulated machine.
import file_details
import io
import unix { FileInfo }
import server/scenarios { CommandResult, main_host, run_command }
import ./fixtures { make_file }
import ./runs/scenes {
  dated, hide_mount_in_old, hold_lock, leftover, lines, other_leftover, removed_leftover, set_day,
  skipped_new, snapshot, with_small_trees, with_three_jobs,
}

// Each of these installs the cleaner on a simulated machine, for the scene's `run_command`.
pub fn with_cleaner(scene: fn()) { scenarios.run(main, autostart: false, scene) }

pub fn with_creation_times(scene: fn()) {
  scenarios.run(main_with_creation_times, autostart: false, scene)
}

fn main_with_creation_times() -> u8 {
  with FileInfo = fixtures.CreationTimes {} { main() }
}

// See `fixtures.SmallDisk` for its figures.
pub fn with_small_disk(odd_answers: [(Int, FileInfo.disk_space)], scene: fn()) {
  scenarios.run(() => main_on_small_disk(odd_answers), autostart: false, scene)
}

fn main_on_small_disk(odd_answers: [(Int, FileInfo.disk_space)]) -> u8 {
  with FileInfo = fixtures.SmallDisk { odd_answers: Map.of_pairs(odd_answers) } { main() }
}

test "a dry run lists the stalest trees that meet the goal" with scenarios {
  with_three_jobs(() => {
    stdout = lines([
      `would remove "old": 16.0 KiB, last used 1970-01-02 00:00:00 UTC`,
      `would remove "mid": 32.0 KiB, last used 1970-01-03 00:00:00 UTC`,
      "would free 48.0 KiB (49152 bytes) of the 40.0 KiB asked for",
    ])

    expect run_command("root --free 40K --dry-run") == CommandResult { stdout }
    expect io.list_names("root") == ["mid", "new", "old"]
  })
}

test "a real run removes the stalest trees, and stops at the goal" with scenarios {
  with_three_jobs(() => {
    stdout = lines([
      `removed "old": 16.0 KiB, last used 1970-01-02 00:00:00 UTC`,
      `removed "mid": 32.0 KiB, last used 1970-01-03 00:00:00 UTC`,
      "freed 48.0 KiB (49152 bytes) of the 48.0 KiB asked for",
    ])

    expect run_command("root --free 48K") == CommandResult { stdout }
    expect io.list_names("root") == ["new"] and io.list_names("root/new") == ["file"]
  })
}

test "a goal that no disk could meet is a shortfall like any other" with scenarios {
  with_three_jobs(() => {
    expect run_command("root --free 9223372036854775807 -n").exit_code == 1
    expect run_command("root --free 94967296G").exit_code == 1
    expect io.list_names("root") == []
  })
}

test "trees that are locked, fresh or have a mount are skipped" with scenarios {
  with_three_jobs(() => {
    _lock = hold_lock("root/old/busy")
    make_file("root/new/just written", 1)
    io.make_folders("root/chroot/proc")
    main_host().edit_disk(disk => disk.mount("root/chroot/proc"))
    stdout = lines([
      `skipped "chroot": something is mounted in it`,
      skipped_new,
      `skipped "old": its lock is held`,
      `would remove "mid": 32.0 KiB, last used 1970-01-03 00:00:00 UTC`,
      "would free 32.0 KiB (32768 bytes) of the 40.0 KiB asked for, which is 8.0 KiB short",
    ])

    expect run_command("root --free 40K -n --min-age 1h --lock-name busy")
      == CommandResult { exit_code: 1, stdout }
  })
}

test "a tree that can't be read or finished exits with 3, unless too little was freed"
    with scenarios {
  (size, exit_code) = each(("17K", 3), ("1G", 1))
  (shut, report) = each(("old", `skipped "old": can't read it`), ("old/shut", `unfinished "old"`))
  with_three_jobs(() => {
    hide_mount_in_old(unreadable: system.any_path("root/{shut}"))
    result = run_command("root --free {size}")
    expect result.exit_code == exit_code and result.stdout.starts_with(report)
    expect not io.exists("root/mid")
  })
}

test "a dry run changes nothing, and says when it couldn't see a whole tree" with scenarios {
  with_three_jobs(() => {
    io.make_folders("root/old/shut")
    set_day("old", 1)
    file_details.chmod("root/old/shut", 0)
    before = snapshot("root")
    expect run_command("root --free 1G -n").stdout
      .starts_with(`would remove "old": at least 20.0 KiB`)
    expect snapshot("root") == before
  })
}

test "files and links in the root aren't trees, and nor is lost+found" with scenarios {
  with_three_jobs(() => {
    before = run_command("root --free 1G -n")
    io.make_folders("outside/folder")
    io.make_folders("root/lost+found")
    make_file("root/loose", 9999)
    file_details.make_symlink("../outside", "root/link")
    expect run_command("root --free 1G -n") == before
  })
}

test "an entry in the root that can't be examined doesn't stop the run" with scenarios {
  with_three_jobs(() => {
    main_host().edit_disk(disk => disk.denied.push("root/old"))
    result = run_command("root --free 1")
    expect result.exit_code == 3
    expect result.stdout.lines()[0] == `skipped "old": can't read it: access is denied`
    expect io.list_names("root") == ["new", "old"]
  })
}

test "a run that can't start exits with 2" with scenarios {
  with_three_jobs(() => {
    for (arguments, message) in [
      ("root", "--free is needed"),
      ("root --free lots", "--free has to be a size"),
      ("root --free=-1", "--free has to be a size"),
      ("root --free 1 --lock-name ../x", "has to be one file name"),
      ("root --free 1 --history new/cleaned.log", "--history"),
      ("root --free 1 --history ..", "--history"),
      ("root --free 1 --history .", "--history"),
      ("root --free 1 --history ''", "--history"),
      ("root --keep-free 1P --free 8K", "--free can't be used with --keep-free"),
      ("root --keep-inodes 1 --free 8K", "--free can't be used with --keep-free or --keep-inodes"),
      ("root --keep-free 101%", "--keep-free has to be a level"),
      ("root --keep-free 1P --keep-inodes 1K", "--keep-inodes has to be a level"),
      ("root --keep-free 20%..10%", "--keep-free has a range that runs backwards"),
      ("root --keep-inodes 1000..100%", "--keep-inodes has a percentage at only one end"),
      ("/ --keep-free 0", "the root can't be /"),
      ("nowhere --free 1", "no such file or folder"),
      ("root/old/file --free 1", "isn't a folder"),
      ("/ --free 1", "the root can't be /"),
    ] {
      result = run_command(arguments)
      expect result.exit_code == 2 and result.stdout == "" and result.stderr.contains(message)
    }

    expect io.list_names("root") == ["mid", "new", "old"]
    _other_run = io.lock("root/")
    expect run_command("root {each("--free 1", "--keep-free 0")}") == CommandResult {
      exit_code: 2,
      stderr: "scratch-cleaner: another run has locked the root\n",
    }
  })
}

test "a file with a name outside doesn't count, however many it has inside" with scenarios {
  with_three_jobs(() => {
    make_file("kept", 65536)
    for number in 0..each(1..=3) {
      file_details.make_hard_link("kept", "root/old/link {number}")
    }

    set_day("old", 1)
    for flag in ["--dry-run", ""] {
      expect run_command("root --free 17K {flag}").stdout.contains("(49152 bytes)")
    }

    expect io.list_names("root") == ["new"]
  })
}

test "--lock-name can't be repeated, though other options can" with scenarios {
  with_small_trees([leftover, other_leftover, "new"], () => {
    make_file("root/{leftover}/one", 0)
    make_file("root/{other_leftover}/two", 0)
    older = "an older line\n"
    io.save("root/cleaned.log", older)
    before = snapshot("root")
    for arguments in [
      "root --free 8K --min-age 1h --lock-name one --lock-name two",
      "--lock-name=one root --free 8K -n --lock-name one",
      "root --keep-free 1K --lock-name .lock --history cleaned.log --lock-name=two",
    ] {
      result = run_command(arguments)
      expect result.exit_code == 2 and result.stdout == "" and result.stderr.contains("--lock-name")
      expect snapshot("root") == before and io.read_text("root/cleaned.log") == older
    }

    (first, second) = (removed_leftover(leftover), removed_leftover(other_leftover))
    total = "freed 8.0 KiB (8192 bytes) of the 8.0 KiB asked for"
    expect run_command("root --free 1M --free 8K --min-age 0s --min-age 1h --lock-name one")
      == CommandResult { stdout: lines([skipped_new, first, total]) }
    expect run_command("root --free 8K --min-age 1h --lock-name=two --history cleaned.log")
      == CommandResult { stdout: lines([skipped_new, second, total]) }
    expect io.read_text("root/cleaned.log") == older + dated([second])
  })
}

test "a root or a value that only looks like --lock-name isn't a repeat" with scenarios {
  with_cleaner(() => {
    io.make_folders("--lock-name")
    result = run_command("--free 0 --lock-name=--lock-name --history=--lock-name -- --lock-name")
    expect result == CommandResult { stdout: "freed 0 B (0 bytes) of the 0 B asked for\n" }
  })
}
