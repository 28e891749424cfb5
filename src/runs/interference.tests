// Whole runs in which folders are swapped, moved or remade, or the cleaner is killed.
import file_details
import io
import sim
import system
import server/scenarios { main_host, run_command }
import ../fixtures { make_file }
import ../main { with_creation_times }
import ./interruptions { interrupt_run_on_job, is_job_whole, last_name, run_interrupted }
import ./scenes { as_root, make_small_tree, removed_by, snapshot }

// Moves a folder whose name starts with `prefix` to `destination`, from wherever it is in the root
// by now, and leaves a link to `target` in its place.
fn swap_for_link(prefix: Str, destination: Path, target: Path) {
  as_root(() => {
    entries = io.walk("root", _ => true)
    if entries.last_where(
      entry => entry.stat.kind is :folder and last_name(entry.name).starts_with(prefix)
    ) is some(victim) {
      path = system.any_path("root/{victim.name}")
      io.rename(path, destination)
      file_details.make_symlink(target, path)
    }
  })
}

// Plays a job that puts a hard link to an outside file in place of each folder that has this mode.
// It has only an owner's rights, so it may be refused.
fn swap_for_hard_link(mode: Int) {
  for entry in reverse as_root(() => io.walk("root", _ => true)) {
    path = system.any_path("root/{entry.name}")
    if as_root(() => fixtures.mode_of(path)) != mode { continue }
    {
      io.rename(path, system.any_path("root/{entry.name} aside"))
      file_details.make_hard_link("outside/file", path)
    } catch io.Error { reason: :denied, .. } {}
  }
}

test "a link that takes any folder's place, at any moment, isn't followed" with scenarios {
  victim = each("job", "a", "b", ".cleaning-")
  interrupt_run_on_job(
    _ => {
      swap_for_link(victim, "root/aside", "/here/outside")
      snapshot("outside")
    },
    (before, _) => { expect snapshot("outside") == before },
  )
}

test "a link that takes a closed top's place, at any moment, changes no mode outside"
    with scenarios {
  is_symbolic = each(true, false)
  interrupt_run_on_job(
    _ => {
      before = snapshot("outside")
      if is_symbolic {
        swap_for_link("job", "root/aside", "/here/outside")
      } else {
        for mode in [0o444, 0o744] { swap_for_hard_link(mode) }
      }

      before
    },
    (before, _) => { expect snapshot("outside") == before },
    top_mode: 0o444,
  )
}

test "a hard link that takes a folder's place, at any moment, keeps its mode" with scenarios {
  mode = each(0, 0o555)
  interrupt_run_on_job(
    _ => {
      before = snapshot("outside")
      swap_for_hard_link(mode)
      before
    },
    (before, _) => { expect snapshot("outside") == before },
  )
}

test "a folder that a job moves out of the root, at any moment, loses nothing" with scenarios {
  victim = each("job", "a", "b")
  interrupt_run_on_job(
    _ => {
      swap_for_link(victim, "outside/moved", "/here/outside/moved")
      snapshot("outside")
    },
    (before, _) => {
      // The cleaner may have been about to make the lock file.
      expect snapshot("outside").filter(line => not line.starts_with("moved/.lock "))
        == before.filter(line => not line.starts_with("moved/.lock "))
    },
  )
}

test "a tree that's made read-only, at any moment, is removed all the same" with scenarios {
  interrupt_run_on_job(
    _ => as_root(() => {
      for entry in io.walk("root", _ => true) {
        file_details.chmod(system.any_path("root/{entry.name}"), 0o555)
      }
    }),
    (_, result) => {
      expect result.stdout.starts_with(`removed "job"`) and io.list_names("root") == []
    },
  )
}

test "a new job that takes the tree's name, at any moment, keeps its tree" with scenarios {
  interrupt_run_on_job(
    _ => {
      if io.exists("root/job") { io.rename("root/job", "outside/old job") }
      io.make_folders("root/job")
      make_file("root/job/new work", 1)
      io.lock("root/job/.lock")
    },
    (_, _) => { expect io.exists("root/job/new work") },
  )
}

// Sets the disk's clock, which dates what's made or changed from here on.
fn set_disk_time(time: Moment) {
  main_host().edit_disk(disk => { disk.time = time.micros() * 1000 })
}

// Like ext4, the fake disk gives a new folder the number of one that has just gone.
test "a tree that's remade, at any moment after the survey, is skipped" with scenarios {
  min_age = each("0s", "1h")
  with_creation_times(() => {
    for day, name in ["a", "b", "c"] {
      set_disk_time(Moment.epoch() + 24h * day)
      make_small_tree(name)
    }

    set_disk_time(Clock.now())
    arguments = "root --free 16K --min-age {min_age}"
    (result, was_remade) = run_interrupted(arguments, max_operations: 305, _ => {
      if io.exists("root/a") or not io.exists("root/b") { return false }
      io.remove_tree("root/b")
      make_small_tree("b")
      true
    })

    if was_remade == true {
      expect io.list_names("root") == ["b"] and io.list_names("root/b") == ["a.o"]
      expect removed_by(result) == ["a", "c"] and result.exit_code == 0
      expect result.stdout.lines()[1] == `skipped "b": it was moved or replaced during this run`
    }
  })
}

test "a tree that's made again is reported as unfinished" with scenarios {
  interrupt_run_on_job(
    _ => {
      is_being_removed = io.list_names("root").any(name => name.starts_with(".cleaning-"))
      io.make_folders("root/job")
      is_being_removed
    },
    (was_being_removed, result) => if was_being_removed {
      expect result.stdout.starts_with(`unfinished "job"`)
        and result.stdout.contains("made it again")
    },
  )
}

test "of two runs at once, only one works on the root" with scenarios {
  interrupt_run_on_job(
    _ => run_command("root --free 1G"),
    (second, first) => {
      expect [first, second].count(result => result.stdout.starts_with(`removed "job"`)) == 1
      expect io.list_names("root") == []
    },
  )
}

test "a run that's killed leaves the job whole or gone, and the next finishes" with scenarios {
  interrupt_run_on_job(
    process => sim.kill(process),
    (_, _) => {
      if io.exists("root/job") { expect is_job_whole() }
      expect run_command("root --free 1G").exit_code == 1
      expect io.list_names("root") == []
    },
  )
}
