// scratch-cleaner ROOT --free SIZE
// scratch-cleaner ROOT [--keep-free LEVEL] [--keep-inodes LEVEL]
import cli
import io
import settings
import system { Disk, FsError }
import unix { FileControl, FileInfo }
import ./cleaner { Summary }
import ./closed_tops
import ./custody { Custody }
import ./folders { Folder }
import ./goals { Goal }
import ./history { History }
import ./levels { Levels }
import ./locks
import ./removal
import ./report { program }
import ./survey { Policy }

// Frees space by deleting the stalest of the folders in ROOT, each of which is one job's tree.
data Options {
  root: cli.File,
  free: Text?,                    // how much space to recover, such as 500M or 20G
  keep_free: Text?,               // how much space to keep free, such as 50G, 20% or 10%..20%
  keep_inodes: Text?,             // how many inodes to keep free, such as 100000 or 10%..20%
  dry_run: Bool,                  // say what would be removed, and change nothing
  min_age: Duration = 0s,         // keep trees that were used more recently than this
  lock_name: FileName = ".lock",  // the name of the lock file in each tree
  history: FileName?,             // add a line for each removal to this file in ROOT
}

Options is cli.Cli {
  root as "ROOT"
  free as "--free SIZE"
  keep_free as "--keep-free LEVEL"
  keep_inodes as "--keep-inodes LEVEL"
  dry_run as "-n --dry-run"
  lock_name as "--lock-name NAME"
  history as "--history NAME"
}

type FileName = Text
  where it is not "" | "." | ".." and not it.has('/') and not it.has(0), "has to be one file name"

type Refusal = whole_machine | other_cleaner

// These are the only calls that reach the disk.
claim never uses files except [
  FileInfo.stat,
  FileInfo.stat_of,
  FileInfo.id_of,
  FileInfo.read_names,
  FileInfo.real_path_of,
  FileInfo.disk_space,
  Disk.is_locked,
  Disk.read_at,
  FileControl.check_write_access_in,
  io.Folder.open_to_edit,
  Disk.open,
  Disk.lock,
  FileControl.flock,
  FileControl.remove_in,
  FileControl.remove_folder_in,
  FileControl.rename_new_in,
  FileControl.chmod_in,
  FileControl.set_times_in,
  FileControl.open_append,
  FileControl.append,
  Disk.close,
]

// Each change is made in one of these functions, and is its only one. Their own claims say what
// they check first. For the history, those of `history.append` do.
claim before FileControl.remove_in(_, _) inside Custody.remove {
  Custody.is_in_place returned true and FileControl.remove_in never called
}

claim before FileControl.remove_folder_in(_, _) inside Custody.remove_top {
  Custody.is_in_place returned true and FileControl.remove_folder_in never called
}

claim before FileControl.chmod_in(_, _, _) inside Custody.set_mode, history.set_mode {
  FileControl.chmod_in never called
}

claim before FileControl.set_times_in(_, _, _, _) inside Custody.keep_age_of_top {
  Custody.is_in_place returned true and FileControl.set_times_in never called
}

claim before FileControl.rename_new_in(_, _, _, _) inside Custody.rename, Custody.put_back {
  FileControl.rename_new_in never called
}

claim before Disk.open(_, mode, _) inside Custody.create,
  Folder.open,
  Folder.creation_of,
  locks.try_lock,
  open_root,
  history.append {
    mode is :read | :write | :manage or Custody.is_in_place returned true
  }

// These callers have claims of their own, which a new one wouldn't keep.
claim never uses Custody.set_mode except [
  Custody.make_writable,
  Custody.make_readable,
  Custody.open_top,
  Custody.close_top,
]

claim never uses Custody.open_top except [closed_tops.open]
claim never uses closed_tops.open except [survey.inspect, cleaner.check_and_remove]
claim never uses Custody.make_writable except [removal.remove]
claim never uses Custody.make_readable except [removal.remove]
claim never uses Custody.remove except [removal.Sweep.remove_and_count]
claim never uses removal.remove except [cleaner.check_and_remove]
claim never uses history.set_mode except [history.append]
claim never uses FileControl.open_append except [history.append]
claim never uses FileControl.append except [history.append]

fn main() -> u8 {
  claim if run failed _ { result == 2 }
  claim every run(_, goal) returned summary {
    (result == 1) == (summary.standing is not :met)
      and (result == 3) == (summary.standing is :met and summary.has_trouble)
      and result is 0 | 1 | 3
      and if goal is :free(bytes) { (result == 1) == (summary.bytes < bytes) }
  }

  options = cli.read<Options>(program) catch e { return cli.report(e) }
  if repeats_lock_name() {
    return cli.report(cli.invalid(program, "--lock-name can only be given once"))
  }

  goal = goal_of(options) catch e { return cli.report(e) }
  summary = run(options, goal) catch e {
    message: LogLine = match e {
      io.Error(cause) => "{cause}"
      FsError(cause) => "can't use the root: {cause}"
      goals.UnreadableDisk(disk) =>
        "can't read the disk, as --keep-free and --keep-inodes have to: {disk.cause}"
      levels.NoFigure(missing) => "the disk gives no figure for {missing.resource.option}"
      survey.EndlessRoot(_) => "the root keeps gaining names"
      Refusal(:whole_machine) => "the root can't be /"
      Refusal(:other_cleaner) => "another run has locked the root"
    }

    return io.report(2, report.error_line(message))
  }

  if summary.standing is not :met { 1 } else if summary.has_trouble { 3 } else { 0 }
}

// The parser keeps just the last value, and a job may hold the first. A List would keep them all,
// but --help would then say that the option can be repeated. The parser takes no separate value
// that looks like an option, so each word that's counted here is one.
fn repeats_lock_name() -> Bool {
  words = Env.args()
  options_end = words.find_where(word => word == "--") else words.size
  words[..options_end].count(word => word.cut('=').0 == "--lock-name") > 1
}

fn goal_of(options: Options) -> Goal {
  has_level = options.keep_free is not none or options.keep_inodes is not none
  size = options.free else {
    if not has_level {
      fail cli.invalid(program, "--keep-free, --keep-inodes or --free is needed")
    }

    space = level_of(:space, options.keep_free)
    inodes = level_of(:inodes, options.keep_inodes)
    return :keep(Levels { space, inodes }, root_path: options.root.path())
  }

  if has_level {
    fail cli.invalid(program, "--free can't be used with --keep-free or --keep-inodes")
  }

  bytes = settings.SizeBase.binary.parse_size(size)
    else fail cli.invalid(program, "--free has to be a size, such as 500M or 20G")
  :free(bytes: bytes)
}

fn level_of(resource: levels.Resource, given: Text?) -> levels.Level? {
  levels.parse(resource, try given) catch bad {
    fail cli.invalid(program, match bad.mistake {
      :malformed => "{resource.option} has to be a level, such as {resource.examples}"
      :backwards => "{resource.option} has a range that runs backwards"
      :half_percentage => "{resource.option} has a percentage at only one end of its range"
    })
  }
}

fn run(options: Options, goal: Goal) -> Summary {
  claim if options.dry_run {
    FileControl.remove_in never called
      and FileControl.remove_folder_in never called
      and FileControl.rename_new_in never called
      and FileControl.chmod_in never called
      and FileControl.set_times_in never called
      and Custody.create never called
  }

  claim if succeeds and goal is :free(bytes) {
    (result.standing is :met) == (result.bytes >= bytes)
  }

  claim if fails { removal.remove never called }
  claim before removal.remove(_, tree, _, _) { survey.has_served_min_age(tree, options.min_age) }

  // That age is from the latest measurement, and no other tree has been removed since.
  claim before removal.remove(_, tree, _, _) {
    last survey.inspect returned tree
      and after removal.remove(_, _, _, _) returned _ { survey.inspect called }
  }

  // With levels, a removal needs a reading that's short, from after that measurement.
  claim before removal.remove(_, _, _, _) {
    if goal is :keep(kept, _) {
      goals.was_seen_short(kept, :high)
        and after survey.inspect returned _ { FileInfo.disk_space called }
    }
  }

  // A real run only reports enough room by a reading from after its last removal.
  claim before report.total(_, _, _, standing) {
    if goal is :keep(kept, _) and standing is :met and not options.dry_run {
      goals.was_seen_met(kept, :high)
        and after removal.remove(_, _, _, _) returned _ { FileInfo.disk_space called }
    }
  }

  // The same goes for the exit code.
  claim if succeeds and goal is :keep(kept, _) and result.standing is :met and not options.dry_run {
    (goals.was_seen_met(kept, :high) or cleaner.do_nothing called)
      and after removal.remove(_, _, _, _) returned _ { FileInfo.disk_space called }
  }

  // The low ends decide whether any tree is looked at.
  claim before cleaner.do_nothing() {
    goal is :keep(kept, _) and goals.was_seen_met(kept, :low) and survey.run never called
  }

  claim before survey.run(_, _) {
    if goal is :keep(kept, _) { goals.was_seen_short(kept, :low) }
  }

  claim if options.dry_run { FileInfo.disk_space.calls.size <= 1 }
  claim if goal is :free(_) { FileInfo.disk_space never called }

  // The survey and the removal both go by the lock file that the operator named.
  claim before locks.try_lock(_, name) { name == system.raw_name_bytes(options.lock_name) }
  claim before Custody.create(_, name) { name == system.raw_name_bytes(options.lock_name) }

  // Only a real run with --history touches that file, and only to add a removal's line.
  claim before history.append(_, name, line) {
    not options.dry_run
      and options.history is some(given)
      and name == system.raw_name_bytes(given)
      and (report.removed returned line or report.unfinished returned line)
  }

  // Each such line is added, unless the run says that it couldn't write the history.
  claim if succeeds and options.history is not none {
    history.complain called or cleaner.is_history_whole()
  }

  // That's so before the next tree's turn too.
  claim before cleaner.check_and_remove(_, _, _, _, _) {
    options.history is none or history.complain called or cleaner.is_history_whole()
  }

  // It says that once, and it's trouble.
  claim history.complain.calls.size <= 1
  claim if succeeds and history.complain called { result.has_trouble }

  root = open_root(options.root.path())
  policy = Policy {
    lock_name: system.raw_name_bytes(options.lock_name),
    min_age: options.min_age,
    may_open_tops: not options.dry_run,
  }

  wanted = goal.wanted_at_start(root) else return cleaner.do_nothing()
  if options.dry_run { return cleaner.preview(root, goal, wanted, policy) }
  log = options.history.map(name => History.new(system.raw_name_bytes(name)))
  cleaner.clean(root, goal, policy, log)
}

// The root stays locked for as long as it's open, since two runs would get in each other's way.
fn open_root(path: Path) -> Folder {
  root = Folder.of(io.Folder.open_to_edit(path).into_handle())

  // That's what "$SCRATCH/" becomes if the variable isn't set.
  if FileInfo.real_path_of(root.handle) is :ok("/") { fail Refusal.whole_machine }
  if not locks.take_flock(root.handle) { fail Refusal.other_cleaner }
  root
}
