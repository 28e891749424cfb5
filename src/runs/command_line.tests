// Command lines and roots that a run refuses.
import io
import server/scenarios { CommandResult, run_command }
import ../fixtures { make_file }
import ../main { with_cleaner }
import ./scenes {
  dated, leftover, lines, other_leftover, removed_leftover, skipped_new, snapshot, with_small_trees,
  with_three_jobs,
}

test "a run that can't start exits with 2" with scenarios {
  with_three_jobs(() => {
    for (arguments, message) in [
      ("root", "--free is needed"),
      ("root --free lots", "--free has to be a size"),
      ("root --free=-1", "--free has to be a size"),
      ("root --free 1 --lock-name ../x", "has to be one file name"),
      ("root --free 1 --history new/cleaned.log", "--history"),
      ("root --free 1 --history ..", "--history"),
      ("root --free 1 --history .", "--history"),
      ("root --free 1 --history ''", "--history"),
      ("root --keep-free 1P --free 8K", "--free can't be used with --keep-free"),
      ("root --keep-inodes 1 --free 8K", "--free can't be used with --keep-free or --keep-inodes"),
      ("root --keep-free 101%", "--keep-free has to be a level"),
      ("root --keep-free 1P --keep-inodes 1K", "--keep-inodes has to be a level"),
      ("root --keep-free 1G...5G", "--keep-free has to be a level"),
      ("root --keep-free 20%..10%", "--keep-free has a range that runs backwards"),
      ("root --keep-inodes 1000..100%", "--keep-inodes has a percentage at only one end"),
      ("/ --keep-free 0", "the root can't be /"),
      ("nowhere --free 1", "no such file or folder"),
      ("root/old/file --free 1", "isn't a folder"),
      ("/ --free 1", "the root can't be /"),
    ] {
      result = run_command(arguments)
      expect result.exit_code == 2 and result.stdout == "" and result.stderr.contains(message)
    }

    expect io.list_names("root") == ["mid", "new", "old"]
    _other_run = io.lock("root/")
    expect run_command("root {each("--free 1", "--keep-free 0")}") == CommandResult {
      exit_code: 2,
      stderr: "scratch-cleaner: another run has locked the root\n",
    }
  })
}

test "--lock-name can't be repeated, though other options can" with scenarios {
  with_small_trees([leftover, other_leftover, "new"], () => {
    make_file("root/{leftover}/one", 0)
    make_file("root/{other_leftover}/two", 0)
    older = "an older line\n"
    io.save("root/cleaned.log", older)
    before = snapshot("root")
    for arguments in [
      "root --free 8K --min-age 1h --lock-name one --lock-name two",
      "--lock-name=one root --free 8K -n --lock-name one",
      "root --keep-free 1K --lock-name .lock --history cleaned.log --lock-name=two",
    ] {
      result = run_command(arguments)
      expect result.exit_code == 2 and result.stdout == "" and result.stderr.contains("--lock-name")
      expect snapshot("root") == before and io.read_text("root/cleaned.log") == older
    }

    (first, second) = (removed_leftover(leftover), removed_leftover(other_leftover))
    total = "freed 8.0 KiB (8192 bytes) of the 8.0 KiB asked for"
    expect run_command("root --free 1M --free 8K --min-age 0s --min-age 1h --lock-name one")
      == CommandResult { stdout: lines([skipped_new, first, total]) }
    expect run_command("root --free 8K --min-age 1h --lock-name=two --history cleaned.log")
      == CommandResult { stdout: lines([skipped_new, second, total]) }
    expect io.read_text("root/cleaned.log") == older + dated([second])
  })
}

test "a root or a value that only looks like --lock-name isn't a repeat" with scenarios {
  with_cleaner(() => {
    io.make_folders("--lock-name")
    result = run_command("--free 0 --lock-name=--lock-name --history=--lock-name -- --lock-name")
    expect result == CommandResult { stdout: "freed 0 B (0 bytes) of the 0 B asked for\n" }
  })
}
