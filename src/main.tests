// These tests run the real main on a simulated machine.
import file_details
import io
import unix { DiskSpace, FileInfo }
import server/scenarios { CommandResult, main_host, run_command }
import ./fixtures { make_file, set_modified }
import ./runs/interruptions { run_interrupted }
import ./runs/scenes {
  dated, hide_mount_in_old, hold_lock, last_line, leftover, lines, nothing_to_do, other_leftover,
  removed_by, removed_leftover, set_available, set_day, skipped_new, skipped_odd, snapshot,
  with_abc, with_odd_trees, with_small_trees, with_three_jobs,
}

// Each of these installs the cleaner on a simulated machine, for the scene's `run_command`.
pub fn with_cleaner(scene: fn()) { scenarios.run(main, autostart: false, scene) }

pub fn with_creation_times(scene: fn()) {
  scenarios.run(main_with_creation_times, autostart: false, scene)
}

fn main_with_creation_times() -> u8 {
  with FileInfo = fixtures.CreationTimes {} { main() }
}

// See `fixtures.SmallDisk` for its figures.
pub fn with_small_disk(odd_answers: [(Int, FileInfo.disk_space)], scene: fn()) {
  scenarios.run(() => main_on_small_disk(odd_answers), autostart: false, scene)
}

fn main_on_small_disk(odd_answers: [(Int, FileInfo.disk_space)]) -> u8 {
  with FileInfo = fixtures.SmallDisk { odd_answers: Map.of_pairs(odd_answers) } { main() }
}

test "a dry run lists the stalest trees that meet the goal" with scenarios {
  with_three_jobs(() => {
    stdout = lines([
      `would remove "old": 16.0 KiB, last used 1970-01-02 00:00:00 UTC`,
      `would remove "mid": 32.0 KiB, last used 1970-01-03 00:00:00 UTC`,
      "would free 48.0 KiB (49152 bytes) of the 40.0 KiB asked for",
    ])

    expect run_command("root --free 40K --dry-run") == CommandResult { stdout }
    expect io.list_names("root") == ["mid", "new", "old"]
  })
}

test "a real run removes the stalest trees, and stops at the goal" with scenarios {
  with_three_jobs(() => {
    stdout = lines([
      `removed "old": 16.0 KiB, last used 1970-01-02 00:00:00 UTC`,
      `removed "mid": 32.0 KiB, last used 1970-01-03 00:00:00 UTC`,
      "freed 48.0 KiB (49152 bytes) of the 48.0 KiB asked for",
    ])

    expect run_command("root --free 48K") == CommandResult { stdout }
    expect io.list_names("root") == ["new"] and io.list_names("root/new") == ["file"]
  })
}

test "a goal that no disk could meet is a shortfall like any other" with scenarios {
  with_three_jobs(() => {
    expect run_command("root --free 9223372036854775807 -n").exit_code == 1
    expect run_command("root --free 94967296G").exit_code == 1
    expect io.list_names("root") == []
  })
}

test "trees that are locked, fresh or have a mount are skipped" with scenarios {
  with_three_jobs(() => {
    _lock = hold_lock("root/old/busy")
    make_file("root/new/just written", 1)
    io.make_folders("root/chroot/proc")
    main_host().edit_disk(disk => disk.mount("root/chroot/proc"))
    stdout = lines([
      `skipped "chroot": something is mounted in it`,
      skipped_new,
      `skipped "old": its lock is held`,
      `would remove "mid": 32.0 KiB, last used 1970-01-03 00:00:00 UTC`,
      "would free 32.0 KiB (32768 bytes) of the 40.0 KiB asked for, which is 8.0 KiB short",
    ])

    expect run_command("root --free 40K -n --min-age 1h --lock-name busy")
      == CommandResult { exit_code: 1, stdout }
  })
}

test "a tree that can't be read or finished exits with 3, unless too little was freed"
    with scenarios {
  (size, exit_code) = each(("17K", 3), ("1G", 1))
  (shut, report) = each(("old", `skipped "old": can't read it`), ("old/shut", `unfinished "old"`))
  with_three_jobs(() => {
    hide_mount_in_old(unreadable: system.any_path("root/{shut}"))
    result = run_command("root --free {size}")
    expect result.exit_code == exit_code and result.stdout.starts_with(report)
    expect not io.exists("root/mid")
  })
}

test "a dry run changes nothing, and says when it couldn't see a whole tree" with scenarios {
  with_three_jobs(() => {
    io.make_folders("root/old/shut")
    set_day("old", 1)
    file_details.chmod("root/old/shut", 0)
    before = snapshot("root")
    expect run_command("root --free 1G -n").stdout
      .starts_with(`would remove "old": at least 20.0 KiB`)
    expect snapshot("root") == before
  })
}

test "files and links in the root aren't trees, and nor is lost+found" with scenarios {
  with_three_jobs(() => {
    before = run_command("root --free 1G -n")
    io.make_folders("outside/folder")
    io.make_folders("root/lost+found")
    make_file("root/loose", 9999)
    file_details.make_symlink("../outside", "root/link")
    expect run_command("root --free 1G -n") == before
  })
}

test "an entry in the root that can't be examined doesn't stop the run" with scenarios {
  with_three_jobs(() => {
    main_host().edit_disk(disk => disk.denied.push("root/old"))
    result = run_command("root --free 1")
    expect result.exit_code == 3
    expect result.stdout.lines()[0] == `skipped "old": can't read it: access is denied`
    expect io.list_names("root") == ["new", "old"]
  })
}

test "a run that can't start exits with 2" with scenarios {
  with_three_jobs(() => {
    for (arguments, message) in [
      ("root", "--free is needed"),
      ("root --free lots", "--free has to be a size"),
      ("root --free=-1", "--free has to be a size"),
      ("root --free 1 --lock-name ../x", "has to be one file name"),
      ("root --free 1 --history new/cleaned.log", "--history"),
      ("root --free 1 --history ..", "--history"),
      ("root --free 1 --history .", "--history"),
      ("root --free 1 --history ''", "--history"),
      ("root --keep-free 1P --free 8K", "--free can't be used with --keep-free"),
      ("root --keep-inodes 1 --free 8K", "--free can't be used with --keep-free or --keep-inodes"),
      ("root --keep-free 101%", "--keep-free has to be a level"),
      ("root --keep-free 1P --keep-inodes 1K", "--keep-inodes has to be a level"),
      ("root --keep-free 20%..10%", "--keep-free has a range that runs backwards"),
      ("root --keep-inodes 1000..100%", "--keep-inodes has a percentage at only one end"),
      ("/ --keep-free 0", "the root can't be /"),
      ("nowhere --free 1", "no such file or folder"),
      ("root/old/file --free 1", "isn't a folder"),
      ("/ --free 1", "the root can't be /"),
    ] {
      result = run_command(arguments)
      expect result.exit_code == 2 and result.stdout == "" and result.stderr.contains(message)
    }

    expect io.list_names("root") == ["mid", "new", "old"]
    _other_run = io.lock("root/")
    expect run_command("root {each("--free 1", "--keep-free 0")}") == CommandResult {
      exit_code: 2,
      stderr: "scratch-cleaner: another run has locked the root\n",
    }
  })
}

test "a disk that has the low end of every level is left alone" with scenarios {
  with_odd_trees([leftover, "new"], () => {
    before = snapshot("root")
    expect run_command("root --keep-free 1K..1P --keep-inodes 0%..100% {each("", "-n")}")
      == nothing_to_do
    expect snapshot("root") == before
  })
}

test "a level that can't be reached takes every tree that may go, and exits with 1" with scenarios {
  with_odd_trees([leftover, "new"], () => {
    skips = lines([skipped_new, skipped_odd])
    short_of_inodes = "scratch-cleaner: 1000 short of inodes"
    expect run_command("root --keep-free 1K --keep-inodes 100% --min-age 1h -n") == CommandResult {
      exit_code: 1,
      stdout: skips + lines([
        removed_leftover(leftover, "would remove"),
        "would free 8.0 KiB (8192 bytes), but the disk would still be short of inodes",
      ]),
      stderr: "scratch-cleaner: 998 short of inodes\n",
    }

    expect run_command("root --keep-free 1P --keep-inodes 0%..100% --min-age 1h") == CommandResult {
      exit_code: 1,
      stdout: skips + lines([
        removed_leftover(leftover),
        "freed 8.0 KiB (8192 bytes), but the disk is still short of space and inodes",
      ]),
      stderr: lines(["scratch-cleaner: 1.0 PiB short of space", short_of_inodes]),
    }

    expect run_command("root --keep-free 100% --min-age 1h") == CommandResult {
      exit_code: 1,
      stdout: skips + "freed 0 B (0 bytes), but the disk is still short of space\n",
      stderr: "scratch-cleaner: 4.0 KiB short of space\n",
    }
  })
}

test "a file with a name outside doesn't count, however many it has inside" with scenarios {
  with_three_jobs(() => {
    make_file("kept", 65536)
    for number in 0..each(1..=3) {
      file_details.make_hard_link("kept", "root/old/link {number}")
    }

    set_day("old", 1)
    for flag in ["--dry-run", ""] {
      expect run_command("root --free 17K {flag}").stdout.contains("(49152 bytes)")
    }

    expect io.list_names("root") == ["new"]
  })
}

// With so few jobs and days, files are often shared between jobs and ages are often tied.
type Job = a | b | c
type Place = inside(Job) | outside
type Day = Int where 1 <= it <= 3
type Pages = Int where 0 <= it <= 3
type Places = List<Place> where 1 <= it.size <= 3
data ModelFile { pages: Pages, names: Places }
type ModelFiles = List<ModelFile> where it.size <= 6

// The space that removing these jobs frees: a page for each folder, and the files that only they
// have.
fn model_space(files: [ModelFile], removed: [Job]) -> Int {
  gone = files.filter(file => file.names.all(place => place is :inside(job) and removed.has(job)))
  4096 * (removed.size + gone.sum(file => file.pages))
}

// Returns the lock that the `locked` job holds.
fn make_model(files: [ModelFile], days: [Day; 3], locked: Job?) -> io.File? {
  io.make_folders("outside")
  for job in Job.all { io.make_folders("root/{job.name}") }
  for number, file in files {
    make_file("original", file.pages * 4096)
    for at, place in file.names {
      folder: Path = if place is :inside(job) { "root/{job.name}" } else { "outside" }
      file_details.make_hard_link("original", "{folder}/file {number} {at}")
    }

    io.remove("original")
  }

  lock = locked.map(job => hold_lock("root/{job.name}/.lock"))

  // A file's date is shared by all its names, so only the folders tell the jobs apart.
  for job in Job.all {
    set_day(job.name, 0)
    set_modified("root/{job.name}", Moment.epoch() + 24h * days[Int(job)])
  }

  lock
}

test "the estimate and the removal match a simple model" (
  files: ModelFiles,
  days: [Day; 3],
  locked: Job?,
  goal_pages: u8,
) with scenarios {
  goal = Int(goal_pages % 12) * 4096
  var chosen = List<Job>()
  for job in Job.all.sorted_by(each_job => days[Int(each_job)]) {
    if locked != job and model_space(files, chosen) < goal { chosen.push(job) }
  }

  space = model_space(files, chosen)
  with_cleaner(() => {
    _lock = make_model(files, days, locked)
    for flag in ["--dry-run", ""] {
      result = run_command("root --free {goal} {flag}")
      expect result.exit_code == if space < goal { 1 } else { 0 }
      expect result.stdout.contains("({space} bytes)")
    }

    expect io.list_names("root")
      == Job.all.filter(job => not chosen.has(job)).map(job => "{job.name}")
  })
}

test "trees go until the disk has the level, and then there's nothing to do" with scenarios {
  level = each("300K", "350K", "35%")
  with_abc(
    100,
    _ => {},
    () => {
      for (flag, remove, total) in [
        ("-n", "would remove", "would free 208.0 KiB (212992 bytes), and the disk would have"),
        ("", "removed", "freed 208.0 KiB (212992 bytes), and the disk has"),
      ] {
        stdout = lines([
          "{remove} \"a\": 104.0 KiB, last used 1970-01-01 00:00:00 UTC",
          "{remove} \"b\": 104.0 KiB, last used 1970-01-02 00:00:00 UTC",
          "{total} enough room",
        ])

        expect run_command("root --keep-free {level} {flag}") == CommandResult { stdout }
      }

      expect run_command("root --keep-free {level}") == nothing_to_do
      expect io.list_names("root") == ["c"]
    },
  )
}

test "a file that's still held open costs another tree" with scenarios {
  with_abc(
    100,
    _ => {},
    () => {
      _log = io.open("root/a/file")
      expect removed_by(run_command("root --keep-free 300K -n")) == ["a", "b"]
      result = run_command("root --keep-free 300K")
      expect removed_by(result) == ["a", "b", "c"] and result.exit_code == 0
    },
  )
}

test "trees go for their inodes, but not those of files that are linked outside" with scenarios {
  is_linked = each(false, true)
  with_abc(
    0,
    name => for number in 1..10 { make_file("root/{name}/{number}", 0) },
    () => {
      io.make_folders("outside")
      for name in io.list_names("root/a") {
        if is_linked {
          file_details.make_hard_link("root/a/{name}", "outside/{name}")
        }
      }

      level = 10_000 - fixtures.count_inodes() + 15
      for flag in ["-n", ""] {
        result = run_command("root --keep-inodes {level} {flag}")
        expect removed_by(result).join("") == if is_linked { "abc" } else { "ab" }
        expect result.exit_code == 0 and result.stderr == ""
      }
    },
  )
}

test "a range starts below its low end, and stops at its high end" with scenarios {
  flag = each("-n", "")
  with_abc(
    40,
    _ => {},
    () => {
      expect run_command("root --keep-free 15%..20% {flag}") == nothing_to_do

      // Being short of either level starts the work toward both.
      short = each("16%..20%", "15%..20% --keep-inodes {10_000 - fixtures.count_inodes() + 1}")
      result = run_command("root --keep-free {short} {flag}")
      expect removed_by(result) == ["a", "b"] and result.exit_code == 0
    },
  )
}

test "a run that makes enough room exits with 3 after trouble" with scenarios {
  with_abc(
    100,
    name => if name == "a" { io.make_folders("root/a/.lock") },
    () => {
      result = run_command("root --keep-free 200K {each("-n", "")}")
      expect removed_by(result) == ["b"] and result.exit_code == 3 and result.stderr == ""
      expect last_line(result).ends_with("enough room")
    },
  )
}

const no_figures = DiskSpace { total: 0, free: 0, available: 0, files: 0, files_free: 0 }

test "a level whose figure the disk doesn't give is refused" with scenarios {
  answer = each<FileInfo.disk_space>(:ok(no_figures), :failed(:other))
  option = each("--keep-free", "--keep-inodes")
  with_abc(
    1,
    _ => {},
    () => {
      before = snapshot("root")
      result = run_command("root {option} {each("0", "100%")} {each("-n", "")}")
      expect result.exit_code == 2 and result.stdout == "" and result.stderr.contains(option)
      expect snapshot("root") == before

      // An amount to free needs no figures.
      expect run_command("root --free 1").exit_code == 0
    },
    odd_answers: [(1, answer)],
  )
}

test "once the disk can't be read, no more trees go" with scenarios {
  answer = each<FileInfo.disk_space>(:ok(no_figures), :failed(:other))

  // After the first reading there are two for each tree, and one at the end.
  reading = each(2..=8)
  gone = (reading - 2) / 2
  with_abc(
    4,
    _ => {},
    () => {
      expect run_command("root --keep-free 162K -n").exit_code == 0

      result = run_command("root --keep-free 162K")
      total = ["0 B (0", "8.0 KiB (8192", "16.0 KiB (16384", "24.0 KiB (24576"][gone]
      expect last_line(result) == "freed {total} bytes), but the disk can't be read"
      expect result.exit_code == 1 and result.stderr.contains("can't read the disk")
      expect io.list_names("root").join("") == "abc"[gone..]
    },
    odd_answers: [(reading, answer)],
  )
}

// Runs the cleaner with a level that two trees would meet, and calls `interrupt` before each of its
// file operations in turn. `check` gets the trees that were still there then, and the result.
fn interrupt_run_with_level(interrupt: concurrent fn(), check: fn([Text], CommandResult)) {
  with_abc(
    10,
    _ => {},
    () => {
      (result, trees) = run_interrupted("root --keep-free 170K", max_operations: 430, _ => {
        interrupt()
        io.list_names("root")
      })

      if trees is some(names) { check(names, result) }
    },
  )
}

test "room that others make, at any moment, spares each tree that's measured afterward"
    with scenarios {
  interrupt_run_with_level(
    () => {
      // A tree's line has its date, which then shows whether it was measured after this.
      for name in io.list_names("root") {
        if name is "a" | "b" | "c" { set_day(name, 9) }
      }

      set_available(500)
    },
    (_, result) => {
      expect not result.stdout.contains("1970-01-10")
      expect result.exit_code == 0 and last_line(result).ends_with("enough room")
    },
  )
}

test "space that others take, at any moment, costs more trees" with scenarios {
  (kib, exit_code) = each((10, 0), (11, 1))
  interrupt_run_with_level(
    () => make_file("download", kib * 1024),
    (trees, result) => if trees != ["c"] {
      expect removed_by(result) == ["a", "b", "c"] and result.exit_code == exit_code
    },
  )
}

type Kib = Int where 0 <= it <= 20
type Inodes = Int where 0 <= it <= 8

// How far a range's ends are above what's free at the start.
type Margins { kib: [Kib; 2], inodes: [Inodes; 2] }

// Whether removing these jobs gains this much. Only the estimate counts space for a folder, since
// the fake disk takes none for it.
fn model_gains(files: [ModelFile], removed: [Job], is_dry: Bool, kib: Int, inodes: Int) -> Bool {
  gone = files.count(file => file.names.all(place => place is :inside(job) and removed.has(job)))
  space = model_space(files, removed) - if is_dry { 0 } else { 4096 * removed.size }
  space >= kib * 1024 and removed.size + gone >= inodes
}

test "runs with levels match a simple model" (
  files: ModelFiles,
  days: [Day; 3],
  locked: Job?,
  margins: Margins,
) with scenarios {
  (kib, inodes) = (margins.kib.sorted(), margins.inodes.sorted())
  with_small_disk([], () => {
    _lock = make_model(files, days, locked)
    set_available(150)
    free = 10_000 - fixtures.count_inodes()
    options = "--keep-free {150 + kib[0]}K..{150 + kib[1]}K"
      + " --keep-inodes {free + inodes[0]}..{free + inodes[1]}"

    for (flag, is_dry) in [("-n", true), ("", false)] {
      result = run_command("root {options} {flag}")
      if kib[0] == 0 and inodes[0] == 0 {
        expect result == nothing_to_do
        continue
      }

      var chosen = List<Job>()
      for job in Job.all.sorted_by(each_job => days[Int(each_job)]) {
        is_short = not model_gains(files, chosen, is_dry, kib[1], inodes[1])
        if is_short and locked != job { chosen.push(job) }
      }

      expect removed_by(result) == chosen.map(job => "{job.name}")
      expect result.exit_code
        == if model_gains(files, chosen, is_dry, kib[1], inodes[1]) { 0 } else { 1 }
      expect result.stderr.contains("space") == not model_gains(files, chosen, is_dry, kib[1], 0)
      expect result.stderr.contains("inodes")
        == not model_gains(files, chosen, is_dry, 0, inodes[1])
    }
  })
}

test "--lock-name can't be repeated, though other options can" with scenarios {
  with_small_trees([leftover, other_leftover, "new"], () => {
    make_file("root/{leftover}/one", 0)
    make_file("root/{other_leftover}/two", 0)
    older = "an older line\n"
    io.save("root/cleaned.log", older)
    before = snapshot("root")
    for arguments in [
      "root --free 8K --min-age 1h --lock-name one --lock-name two",
      "--lock-name=one root --free 8K -n --lock-name one",
      "root --keep-free 1K --lock-name .lock --history cleaned.log --lock-name=two",
    ] {
      result = run_command(arguments)
      expect result.exit_code == 2 and result.stdout == "" and result.stderr.contains("--lock-name")
      expect snapshot("root") == before and io.read_text("root/cleaned.log") == older
    }

    (first, second) = (removed_leftover(leftover), removed_leftover(other_leftover))
    total = "freed 8.0 KiB (8192 bytes) of the 8.0 KiB asked for"
    expect run_command("root --free 1M --free 8K --min-age 0s --min-age 1h --lock-name one")
      == CommandResult { stdout: lines([skipped_new, first, total]) }
    expect run_command("root --free 8K --min-age 1h --lock-name=two --history cleaned.log")
      == CommandResult { stdout: lines([skipped_new, second, total]) }
    expect io.read_text("root/cleaned.log") == older + dated([second])
  })
}

test "a root or a value that only looks like --lock-name isn't a repeat" with scenarios {
  with_cleaner(() => {
    io.make_folders("--lock-name")
    result = run_command("--free 0 --lock-name=--lock-name --history=--lock-name -- --lock-name")
    expect result == CommandResult { stdout: "freed 0 B (0 bytes) of the 0 B asked for\n" }
  })
}
