// Helpers that let a test act at every moment of a run, by pausing before each file operation.
import file_details
import io
import sim
import system
import server/scenarios { CommandResult, run_command }
import ../fixtures { make_file }
import ../main { with_cleaner }
import ./scenes { as_root }

// Runs the cleaner, and calls `interrupt` with its process before one of its file operations. The
// test is repeated for each operation in turn, so `max_operations` has to be more than the run
// makes. Also returns what `interrupt` did, or none if the run ended first.
pub fn run_interrupted<T: Owned>(
  arguments: Str,
  max_operations: Int,
  interrupt: concurrent fn(Int) -> T,
) -> (CommandResult, T?) {
  operation = each(1..=max_operations)
  (result, interruption) = sim.pause_at_file_operation(
    operation,
    1m,
    () => run_command(arguments),
    process => interrupt(process),
  )

  if operation == max_operations { expect interruption is none }
  (result, interruption)
}

// Runs the cleaner on one job, and calls `interrupt` before each of its file operations in turn.
// `check` gets what that returned, once the cleaner has ended.
pub fn interrupt_run_on_job<T: Owned>(
  interrupt: concurrent fn(Int) -> T,
  check: fn(T, CommandResult),
  options: Str = "",
  top_mode: Int = 0o755,
  lock_mode: Int? = none,
) {
  with_cleaner(() => {
    for top in ["root/job", "outside"] {
      folder = io.Folder.open_or_create(system.any_path(top))
      folder.make_folders("a/b")
      for file in ["file", "a/file", "a/b/file"] { folder.save(file, "x") }
      for (name, mode) in [("a/b", 0), ("a", 0o555)] {
        file_details.set_metadata(folder, name, mode: mode)
      }
    }

    if lock_mode is some(mode) {
      make_file("root/job/.lock", 0)
      file_details.chmod("root/job/.lock", mode)
    }

    file_details.chmod("root/job", top_mode)
    (result, interruption) =
      run_interrupted("root --free 1G {options}", max_operations: 305, interrupt)
    if interruption is some(value) { check(value, result) }
  })
}

pub fn is_job_whole() -> Bool {
  as_root(
    () => ["file", "a/file", "a/b/file"].all(file => io.exists(system.any_path("root/job/{file}")))
  )
}

pub fn last_name(path: Str) -> Str { path.cut_last('/').1 else path }

pub fn count_files_in_root() -> Int {
  as_root(() => io.walk("root", _ => true)).count(entry => last_name(entry.name) == "file")
}
