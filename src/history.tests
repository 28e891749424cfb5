import file_details
import io
import system { FakeDisk, FakeLog, Fs }
import tasks
import unix { FakeProcess, FileIdentity }
import ./fixtures { mode_of, open_folder }

with Fs, Disk, FileInfo, FileControl = FakeDisk.new(), Process = FakeProcess.new()
with Log = FakeLog.new()

// The time on a test's clock as it starts.
const start = "2027-03-01 09:00:00"

fn make_root() -> Folder {
  io.make_folders("root")
  open_folder("root")
}

fn add_lines(root: Folder, lines: [Str]) -> History {
  var history = History.new("log")
  for line in lines { history.add(root, line) }
  history
}

fn complaint(cause: Str) -> List<Text> { ["scratch-cleaner: can't write the history: {cause}"] }

test "each line follows its own time, in a file that everyone can read whatever the umask" {
  root = make_root()
  Fs.default_umask = each(0, 0o22, 0o77, 0o777)
  var history = add_lines(root, ["one"])
  _ = tasks.sleep(61.9s)
  history.add(root, "two")
  expect io.read_text("root/log") == "{start} one\n2027-03-01 09:01:01 two\n"
  expect mode_of("root/log") == 0o644 and not history.has_failed and Log.lines == []
}

test "what the file holds stays, and its mode is set, unless it can't be opened at all" {
  root = make_root()
  io.save("root/log", "older\n")
  mode = each(0..8) * 0o100 + each(0, 0o44, 0o7077)
  file_details.chmod("root/log", mode)
  Fs.ignores_modes = each(false, true)
  history = add_lines(root, ["one"])
  if Fs.ignores_modes or (mode & 0o600) != 0 {
    expect io.read_text("root/log") == "older\n{start} one\n"
    expect mode_of("root/log") == 0o644 and not history.has_failed
  } else {
    expect mode_of("root/log") == mode and Log.lines == complaint("access is denied")
  }
}

test "a history that's rotated between two lines is made again" {
  root = make_root()
  var history = add_lines(root, ["one"])
  io.rename("root/log", "root/log.1")
  history.add(root, "two")
  expect io.read_text("root/log.1") == "{start} one\n"
  expect io.read_text("root/log") == "{start} two\n"
}

test "a history that only keeps its name at the last try gets its line" {
  root = make_root()
  for _ in 1..max_tries { FileInfo.stat.answer_next(:failed(:missing)) }
  expect not add_lines(root, ["one"]).has_failed and io.read_text("root/log") == "{start} one\n"
}

test "a history that never keeps its name is given up on" {
  root = make_root()
  for _ in 0..max_tries { FileInfo.stat.answer_next(:failed(:missing)) }
  expect add_lines(root, ["one"]).has_failed and io.read_text("root/log") == ""
  expect Log.lines == complaint("{FsError.changed}")
}

test "a full disk is reported once, and a line that it cut short doesn't spoil the next" {
  root = make_root()
  Fs.free_bytes = 7
  var history = add_lines(root, ["one", "two"])
  Fs.free_bytes = 1000
  history.add(root, "three")
  expect io.read_text("root/log") == "2027-03\n{start} three\n"
  expect history.has_failed and Log.lines == complaint("the disk is full")
}

test "a write that only fails as the file is closed is reported" {
  root = make_root()
  Disk.close.answer_next(:failed(:full))
  expect add_lines(root, ["one"]).has_failed and Log.lines == complaint("the disk is full")
}

test "a mode that's refused or ignored is reported, and the line is added all the same" {
  root = make_root()
  io.save_private("root/log", "")
  FileControl.chmod_in.answer_next(each(:failed(:denied), :done))
  expect add_lines(root, ["one"]).has_failed and Log.lines.size == 1
  expect io.read_text("root/log") == "{start} one\n"
}

test "a root that can't be written is the cause that's given for a missing file" {
  root = make_root()
  file_details.chmod("root", 0o555)
  expect add_lines(root, ["one"]).has_failed and Log.lines == complaint("access is denied")
}

test "a folder that has the name keeps its mode" {
  root = make_root()
  io.make_folders("root/log")
  mode = each(0o700, 0o500)
  file_details.chmod("root/log", mode)
  expect add_lines(root, ["one"]).has_failed and Log.lines == complaint("it's a folder")
  expect mode_of("root/log") == mode
}

test "a file outside keeps its mode and its contents, whatever leads to it" {
  root = make_root()
  io.save("secret", "x\n")
  mode = each(0o600, 0o644, 0o400)
  file_details.chmod("secret", mode)
  kind = each(Foreign.symbolic_link, :hard_link, :mount)
  match kind {
    :symbolic_link => file_details.make_symlink("../secret", "root/log")
    :hard_link => file_details.make_hard_link("secret", "root/log")
    else => {
      io.rename("secret", "root/log")
      FileInfo.id_of.answer_next(:ok(FileIdentity { mount: 99, created: none }))
    }
  }

  expect add_lines(root, ["one"]).has_failed and Log.lines == complaint("{kind.cause}")
  path: Path = if kind is :mount { "root/log" } else { "secret" }
  expect mode_of(path) == mode and io.read_text(path) == "x\n"
}

test "a link that leads nowhere makes no file" {
  root = make_root()
  file_details.make_symlink("../made", "root/log")
  expect add_lines(root, ["one"]).has_failed and not io.exists("made")
}

test "another user's file is left as it is, unless everyone can read it already" {
  root = make_root()
  io.save("root/log", "older\n")
  rights = [each(0, 2, 4, 6), each(0, 2, 4, 6), each(0, 2, 4, 6)]
  mode = rights[0] * 0o100 + rights[1] * 0o10 + rights[2]
  file_details.chmod("root/log", mode)
  file_details.chown("root/log", 4242, 4242)
  history = add_lines(root, ["one"])
  if rights.all(right => right >= 4) {
    expect io.read_text("root/log") == "older\n{start} one\n"
    expect mode_of("root/log") == 0o644 and not history.has_failed
  } else {
    expect io.read_text("root/log") == "older\n" and mode_of("root/log") == mode
    expect Log.lines == complaint("it's another user's private file")
  }
}
