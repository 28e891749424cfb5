// Words the lines of the report. Each is one line, whatever bytes a name has in it.
import printf
import system
import time
import ./goals { Goal, Standing }
import ./plan { Amount, Tree }
import ./removal { Obstacle }
import ./skips { Skip }

pub const program = "scratch-cleaner"

// A line for standard error.
pub fn error_line(message: LogLine) -> LogLine { "{system.unquoted_line(program)}: {message}" }

pub fn skipped(name: [u8], why: Skip) -> Text { "skipped {quoted(name)}: {explain_skip(why)}" }

fn explain_skip(why: Skip) -> Text {
  match why {
    :locked => "its lock is held"
    :too_fresh => "it was used too recently"
    :has_mount => "something is mounted in it"
    :replaced => "it was moved or replaced during this run"
    :closed => "its top folder is closed, and only a real run can open it"
    :left_open(cause) => "can't put its top folder's mode back: {cause}"
    :unknown_lock(:not_file) => "its lock file isn't a regular file"
    :unknown_lock(cause) => "can't check its lock: {cause}"
    :unreadable(cause) => "can't read it: {cause}"
    :immovable(cause) => "can't rename it: {cause}"
  }
}

pub fn removed(tree: Tree, bytes: Int) -> Text {
  "removed {quoted(tree.name)}: {size(bytes)}, {last_use(tree)}"
}

pub fn unfinished(tree: Tree, bytes: Int, obstacle: Obstacle, left_as: [u8]) -> Text {
  rest = "the rest is in {quoted(left_as)}"
  explanation = match obstacle {
    :refilling => "it keeps refilling; {rest}"
    :moved => "something else moved or removed it"
    :made_again => "something has made it again"
    :lock(why) => "{explain_skip(why)}; {rest}"
    :stuck(name, reason) => "can't remove {quoted(name)}: {reason}; {rest}"
  }

  "unfinished {quoted(tree.name)}: {size(bytes)} freed, but {explanation}"
}

pub fn would_remove(tree: Tree, bytes: Int) -> Text {
  bound = if tree.is_partly_measured { "at least " } else { "" }
  "would remove {quoted(tree.name)}: {bound}{size(bytes)}, {last_use(tree)}"
}

pub const nothing_to_do = "nothing to do: the disk has enough room"

pub table Run | freed: Str   | has: Str     | is_still: Str {
  real        | "freed"      | "has"        | "is still"
  dry         | "would free" | "would have" | "would still be"
}

pub fn total(run: Run, bytes: Int, goal: Goal, standing: Standing) -> Text {
  ending = match goal {
    :free(asked) => {
      shortfall = if bytes < asked { ", which is {size(asked - bytes)} short" } else { "" }
      " of the {size(asked)} asked for{shortfall}"
    }
    :keep(_, _) => match standing {
      :met => ", and the disk {run.has} enough room"
      :short(lacking) => ", but the disk {run.is_still} short of {resources(lacking)}"
      :unreadable(_) => ", but the disk can't be read"
    }
  }

  "{run.freed} {size(bytes)} ({bytes} bytes){ending}"
}

fn resources(lacking: Amount) -> Str {
  if lacking.inodes == 0 {
    "space"
  } else if lacking.bytes == 0 {
    "inodes"
  } else {
    "space and inodes"
  }
}

// The lines for standard error, when a run with levels ends.
pub fn complaints(standing: Standing) -> List<Text> {
  var lines = List<Text>()
  match standing {
    :met => {}
    :short(lacking) => {
      if lacking.bytes > 0 { lines.push("{size(lacking.bytes)} short of space") }
      if lacking.inodes > 0 { lines.push("{lacking.inodes} short of inodes") }
    }
    :unreadable(cause) => lines.push("can't read the disk: {cause}")
  }

  lines
}

fn quoted(name: [u8]) -> Text { "{quoted_line(system.decode_file_name(name))}" }

fn size(bytes: Int) -> Text { printf.format_size(bytes, :binary) }

fn last_use(tree: Tree) -> Text {
  if tree.is_leftover { return "left by an earlier run" }
  "last used {date_and_time(tree.last_used.seconds)} UTC"
}

// In UTC, for a count of seconds since 1970.
pub fn date_and_time(seconds: Int) -> Text {
  moment = system.FileTime.from_seconds(seconds).moment()
  "{time.date(moment)} {time.time_of_day(moment)}"
}
