// Compares whole runs, on generated roots, with simple models that share no code with the cleaner.
import file_details
import io
import server/scenarios { run_command }
import ../fixtures { make_file, set_modified }
import ../main { with_cleaner, with_small_disk }
import ./scenes { hold_lock, nothing_to_do, removed_by, set_available, set_day }

// With so few jobs and days, files are often shared between jobs and ages are often tied.
type Job = a | b | c
type Place = inside(Job) | outside
type Day = Int where 1 <= it <= 3
type Pages = Int where 0 <= it <= 3
type Places = List<Place> where 1 <= it.size <= 3
data ModelFile { pages: Pages, names: Places }
type ModelFiles = List<ModelFile> where it.size <= 6

// The space that removing these jobs frees: a page for each folder, and the files that only they
// have.
fn model_space(files: [ModelFile], removed: [Job]) -> Int {
  gone = files.filter(file => file.names.all(place => place is :inside(job) and removed.has(job)))
  4096 * (removed.size + gone.sum(file => file.pages))
}

// Returns the lock that the `locked` job holds.
fn make_model(files: [ModelFile], days: [Day; 3], locked: Job?) -> io.File? {
  io.make_folders("outside")
  for job in Job.all { io.make_folders("root/{job.name}") }
  for number, file in files {
    make_file("original", file.pages * 4096)
    for at, place in file.names {
      folder: Path = if place is :inside(job) { "root/{job.name}" } else { "outside" }
      file_details.make_hard_link("original", "{folder}/file {number} {at}")
    }

    io.remove("original")
  }

  lock = locked.map(job => hold_lock("root/{job.name}/.lock"))

  // A file's date is shared by all its names, so only the folders tell the jobs apart.
  for job in Job.all {
    set_day(job.name, 0)
    set_modified("root/{job.name}", Moment.epoch() + 24h * days[Int(job)])
  }

  lock
}

test "the estimate and the removal match a simple model" (
  files: ModelFiles,
  days: [Day; 3],
  locked: Job?,
  goal_pages: u8,
) with scenarios {
  goal = Int(goal_pages % 12) * 4096
  var chosen = List<Job>()
  for job in Job.all.sorted_by(each_job => days[Int(each_job)]) {
    if locked != job and model_space(files, chosen) < goal { chosen.push(job) }
  }

  space = model_space(files, chosen)
  with_cleaner(() => {
    _lock = make_model(files, days, locked)
    for flag in ["--dry-run", ""] {
      result = run_command("root --free {goal} {flag}")
      expect result.exit_code == if space < goal { 1 } else { 0 }
      expect result.stdout.contains("({space} bytes)")
    }

    expect io.list_names("root")
      == Job.all.filter(job => not chosen.has(job)).map(job => "{job.name}")
  })
}

type Kib = Int where 0 <= it <= 20
type Inodes = Int where 0 <= it <= 8

// How far a range's ends are above what's free at the start.
type Margins { kib: [Kib; 2], inodes: [Inodes; 2] }

// Whether removing these jobs gains this much. Only the estimate counts space for a folder, since
// the fake disk takes none for it.
fn model_gains(files: [ModelFile], removed: [Job], is_dry: Bool, kib: Int, inodes: Int) -> Bool {
  gone = files.count(file => file.names.all(place => place is :inside(job) and removed.has(job)))
  space = model_space(files, removed) - if is_dry { 0 } else { 4096 * removed.size }
  space >= kib * 1024 and removed.size + gone >= inodes
}

test "runs with levels match a simple model" (
  files: ModelFiles,
  days: [Day; 3],
  locked: Job?,
  margins: Margins,
) with scenarios {
  (kib, inodes) = (margins.kib.sorted(), margins.inodes.sorted())
  with_small_disk([], () => {
    _lock = make_model(files, days, locked)
    set_available(150)
    free = 10_000 - fixtures.count_inodes()
    options = "--keep-free {150 + kib[0]}K..{150 + kib[1]}K"
      + " --keep-inodes {free + inodes[0]}..{free + inodes[1]}"

    for (flag, is_dry) in [("-n", true), ("", false)] {
      result = run_command("root {options} {flag}")
      if kib[0] == 0 and inodes[0] == 0 {
        expect result == nothing_to_do
        continue
      }

      var chosen = List<Job>()
      for job in Job.all.sorted_by(each_job => days[Int(each_job)]) {
        is_short = not model_gains(files, chosen, is_dry, kib[1], inodes[1])
        if is_short and locked != job { chosen.push(job) }
      }

      expect removed_by(result) == chosen.map(job => "{job.name}")
      expect result.exit_code
        == if model_gains(files, chosen, is_dry, kib[1], inodes[1]) { 0 } else { 1 }
      expect result.stderr.contains("space") == not model_gains(files, chosen, is_dry, kib[1], 0)
      expect result.stderr.contains("inodes")
        == not model_gains(files, chosen, is_dry, 0, inodes[1])
    }
  })
}
