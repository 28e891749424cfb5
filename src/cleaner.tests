import io
import system { FakeDisk, FakeStdout, Fs }
import unix { FakeProcess, FileControl, FileInfo, Process }
import ./fixtures { make_file, open_folder }

with Fs, Disk, FileInfo, FileControl = FakeDisk.new(), Process = FakeProcess.new()
with Stdout, Console = FakeStdout.new()

test "a tree that can't be renamed is trouble, though the next one meets the goal" {
  for name in ["first", "second"] { io.make_folders("root/{name}") }
  make_file("root/second/file", 1 << 20)
  FileControl.rename_new_in.answer_next(:failed(:denied))
  summary =
    clean(open_folder("root"), :free(bytes: 1 << 20), Policy { lock_name: ".lock", min_age: 0s })
  expect summary == Summary { bytes: (1 << 20) + 4096, has_trouble: true }
  expect io.list_names("root") == ["first"]
}
