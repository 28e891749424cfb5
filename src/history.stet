// Keeps a record of removals in a file in the root.
//
// Jobs can write the root too, so the name may be a link to any file on the machine. Each change is
// made through an open file that has been checked to have no name but this one.
import system { Disk, FsError, OpenFile }
import unix { FileControl, FileInfo, Metadata, Process }
import ./folders { Folder }
import ./report

// The mode that the history is given with each line.
const history_mode = 0o644

// How often to open the history for one line. A job that keeps swapping it mustn't hold the run up.
const max_tries = 10

// `has_failed` means that the run has said that it can't write the history.
pub type History { pub readonly name: List<u8>, pub readonly has_failed: Bool = false }

// Why the file isn't the cleaner's to change.
table Foreign   | cause: LogLine {
  symbolic_link | "it's a symbolic link"
  hard_link     | "it has another hard link"
  mount         | "it's a mounted file"
  private       | "it's another user's private file"
}

// An open history that has passed its check. The line is worth having even if not everyone can read
// it, so `mode_failure` waits until that has been added.
type Prepared { file: OpenFile, mode_failure: FsError?, is_cut_short: Bool }

pub fn History.new(name: [u8]) -> History { History { name } }

// Adds a line of the report, after the time. Only the first failure is reported.
pub fn History.add(edit self, root: Folder, line: Str) {
  // Nothing that goes wrong with the history can stop the cleaning.
  claim succeeds
  claim append(line: line) returned _ or @has_failed
  claim @has_failed == (old @has_failed or complain called) and @name == old @name
  claim complain.calls.size <= if old @has_failed { 0 } else { 1 }

  // No line is written twice.
  claim FileControl.append.calls.size <= 1

  append(root, @name, line) catch e {
    if not @has_failed {
      match e {
        FsError(cause) => complain("{cause}")
        Foreign(kind) => complain(kind.cause)
      }
    }

    @has_failed = true
  }
}

fn complain(cause: LogLine) {
  claim Log.line called

  Log.line(report.error_line("can't write the history: {cause}"))
}

fn append(root: Folder, name: [u8], line: Str) {
  claim before FileControl.open_append(at, _) { at == root.handle.entry(name) }
  claim before FileControl.append(file, _) { was_seen_only_here(root, name, file) }
  claim before FileControl.chmod_in(file, inner, mode) {
    inner.is_empty() and mode == 0o644 and was_seen_only_here(root, name, file)
  }

  // Nobody gains the right to read another user's file, and a private one isn't written either.
  claim before FileControl.chmod_in(file, _, _) { was_seen_own_or_public(file) }
  claim before FileControl.append(file, _) { was_seen_own_or_public(file) }

  // It only succeeds if the system took the line, and said that the file has mode 644.
  claim if succeeds {
    any FileControl.append(file, data) returned :done {
      data.ends_with("{line}\n")
        and any FileInfo.stat_of(examined) returned :ok(details) {
          examined.id() == file.id() and details.mode == 0o644
        }
    }
  }

  Prepared { file, mode_failure, is_cut_short } = prepare_with_retries(root, name)
  start = if is_cut_short { "\n" } else { "" }
  time = report.date_and_time(Clock.now().seconds())
  if FileControl.append(file, "{start}{time} {line}\n") is :failed(reason) { fail reason }

  // A network disk may only now say that it's full.
  if Disk.close(file) is :failed(reason) { fail reason }
  if mode_failure is some(reason) { fail reason }
}

// A history that's rotated before it's ready is given up, and the line goes to the next one. Once
// the tries are used up, that's a failure like any other.
fn prepare_with_retries(root: Folder, name: [u8]) -> Prepared {
  var tries = 0
  loop {
    tries += 1
    return prepare(root, name) catch FsError(reason) {
      was_rotated = reason is :changed | :missing
      if was_rotated and tries < max_tries { continue }
      fail reason
    }
  }
}

// Fails with :changed or :missing if the file loses its name at any of these steps.
fn prepare(root: Folder, name: [u8]) -> Prepared {
  file = open(root, name) catch :denied {
    make_writable(root, name)
    open(root, name)
  }

  details = check_safe_to_change(root, name, file)
  var mode_failure: FsError? = none
  set_mode(file, details) catch reason { mode_failure = reason }

  // A file that can't be read is taken to be whole, since that's no reason to lose the new line.
  is_cut_short = details.size > 0
    and reopen_to_read(root, name, details) is some(reader)
    and ends_mid_line(reader, details.size)
  Prepared { file, mode_failure, is_cut_short }
}

// Makes the file if it's missing. It follows no symbolic link, and opens nothing but a regular
// file.
fn open(root: Folder, name: [u8]) -> OpenFile {
  match FileControl.open_append(root.handle.entry(name), history_mode) {
    :ok(file) => file
    :failed(reason) => fail reason
  }
}

// Sets the mode of a read-only history of the user's own. It has to be opened for that, since a
// change by name would reach a hard link that had just taken the name.
fn make_writable(root: Folder, name: [u8]) {
  found = root.examine(name) else return
  if found.kind is :link { fail Foreign.symbolic_link }
  if found.user != Process.user() { fail FsError.denied }
  file = match Disk.open(root.handle.entry(name), :manage, :private) {
    :ok(opened) => opened
    :failed(reason) => fail reason
  }

  set_mode(file, check_safe_to_change(root, name, file))
}

// Describes the file, and fails unless it may be published, and its only name is this one in the
// root.
fn check_safe_to_change(root: Folder, name: [u8], file: OpenFile) -> Metadata {
  details = folders.details_of(file)
  if details.kind is not :file { fail FsError.not_file }
  if details.links > 1 { fail Foreign.hard_link }
  if is_mounted(root, file, details) { fail Foreign.mount }

  // A job can move a file that it can't read.
  if details.user != Process.user() and not can_everyone_read(details) { fail Foreign.private }

  if not has_kept_name(root, name, file) or not root.has(name, folders.key_of(details)) {
    fail FsError.changed
  }

  details
}

fn can_everyone_read(details: Metadata) -> Bool { (details.mode & 0o444) == 0o444 }

// Whether the system has said that this is a regular file with one link, and that this name in the
// root leads to it.
spec fn was_seen_only_here(root: Folder, name: [u8], file: OpenFile) -> Bool {
  any FileInfo.stat_of(examined) returned :ok(details) {
    examined.id() == file.id()
      and details.kind is :file
      and details.links <= 1
      and root.was_seen_to_have(name, folders.key_of(details))
  }
}

// Whether the system has said that this is the user's own file, or that its owner, its group and
// all others may read it.
spec fn was_seen_own_or_public(file: OpenFile) -> Bool {
  any FileInfo.stat_of(examined) returned :ok(details) {
    examined.id() == file.id()
      and (Process.user() returned details.user or (details.mode & 0o444) == 0o444)
  }
}

// A job can remove its link while the links are counted, and then put it back. So this asks for the
// open file's own path, which is lost for good with the link that it was opened by. That takes
// /proc.
fn has_kept_name(root: Folder, name: [u8], file: OpenFile) -> Bool {
  // Linux lowers the count before it drops the name. Reading the folder waits until it has.
  if FileInfo.read_names(root.handle, false) is :failed(reason) { fail reason }

  folder = path_of(root.handle) catch :unsupported { return true }
  path = path_of(file) catch :missing { return false }
  path == concat([folder, "/", name])
}

fn path_of(file: OpenFile) -> List<u8> {
  match FileInfo.real_path_of(file) {
    :ok(path) => system.raw_name_bytes(path)
    :failed(reason) => fail reason
  }
}

// On overlayfs a file can have another device than its folder, so that's only a last resort.
fn is_mounted(root: Folder, file: OpenFile, details: Metadata) -> Bool {
  match FileInfo.id_of(file) {
    :ok(file_id) => root.mount != file_id.mount
    :unsupported => details.device != root.details.device
    :failed(reason) => fail reason
  }
}

// Fails if the file is left with another mode.
fn set_mode(file: OpenFile, details: Metadata) {
  if details.mode == history_mode { return }
  if FileControl.chmod_in(file, "", history_mode) is :failed(reason) { fail reason }

  // Some disks accept any mode, and keep their own.
  if folders.details_of(file).mode != history_mode { fail FsError.unsupported }
}

// Returns none if the history can't be read. It's opened by name, so this fails with :changed if it
// has been rotated since `details` were taken.
fn reopen_to_read(root: Folder, name: [u8], details: Metadata) -> OpenFile? {
  opened = Disk.open(root.handle.entry(name), :read, :private)
  if not root.has(name, folders.key_of(details)) { fail FsError.changed }
  :ok(file) = take opened else return none
  file
}

// A full disk may have cut the last line short.
fn ends_mid_line(file: OpenFile, size: Int) -> Bool {
  var last: [u8; 1] = [0]
  Disk.read_at(file, size - 1, edit last) is :ok(1) and last[0] != '\n'
}
