// Makes every change to the disk, and keeps each one inside the tree that's being removed.
//
// An open descriptor isn't fooled by a symbolic link, but it does follow a folder that's moved out
// of the root. So there are two more defenses:
// - A folder is given a random name before it's emptied. A job that then moves or swaps it by the
//   name that it knows finds nothing there.
// - Just before each change, every open folder is checked to be where it was put.
//
// Folders are moved up into the tree's top as they're renamed. That keeps the check to two folders,
// however deep the tree was.
import codec
import system { Disk, FsError, OpenFile }
import unix { FileControl, FileInfo, Metadata }
import ./ages
import ./allowance { usual_new_names }
import ./folders { Folder }
import ./plan { Identity }

// A private name is this prefix, and then this many random bytes in hex.
const private_prefix = ".cleaning-"
const random_bytes = 8

// Read, write and search, for the owner.
const owner_rights = 0o700

// Write, for everyone.
const write_rights = 0o222

type Held { name: List<u8>, folder: Folder }

// `held` leads from the tree's top to the current folder, and each is named in the one before.
pub type Custody { root: read Folder, held: List<Held> }
  claim @held.size > 0

// Fails with :changed unless the name still leads to the folder that was measured.
pub fn Custody.open(root: Folder, name: [u8], measured: Identity) -> Custody {
  claim if succeeds { result.top().identity() == measured }

  top = root.open(name)
  if top.identity() != measured { fail FsError.changed }
  Custody { root, held: [Held { name, folder: top }] }
}

pub fn Custody.top(self) -> read Folder { @held[0].folder }
pub fn Custody.top_name(self) -> [u8] { @held[0].name }
pub fn Custody.depth(self) -> Size { @held.size }
pub fn Custody.here(self) -> read Folder { @held[@held.size - 1].folder }

// Whether the current folder is still below the root, by the names that it was opened with.
pub fn Custody.is_in_place(self) -> Bool {
  claim if succeeds and result { @was_seen_in_place() }

  for at, held in reverse @held {
    parent = if at == 0 { @root } else { @held[at - 1].folder }
    if not parent.has(held.name, held.folder.key()) { return false }
  }

  true
}

spec fn Custody.was_seen_in_place(self) -> Bool {
  every level in 0..@held.size { @was_level_seen(level) }
}

// Whether the system has said that the top is in the root, or another folder in the one before.
spec fn Custody.was_level_seen(self, level: Int) -> Bool {
  held = @held[level]
  if level == 0 {
    @root.was_seen_to_have(held.name, held.folder.key())
  } else {
    @held[level - 1].folder.was_seen_to_have(held.name, held.folder.key())
  }
}

spec fn Custody.is_current(self, handle: OpenFile) -> Bool {
  handle.id() == @held[@held.size - 1].folder.handle.id()
}

spec fn Custody.is_root_or_held(self, handle: OpenFile) -> Bool {
  handle.id() == @root.handle.id() or any held in @held { held.folder.handle.id() == handle.id() }
}

// Opens a folder in the current one and makes it current, with any rights that its owner lacked.
pub fn Custody.enter(edit self, name: [u8]) {
  folder = @here().open(name) catch :denied {
    @make_readable(name)
    @here().open(name)
  }

  @held.push(Held { name, folder })
  @make_writable()
}

pub fn Custody.leave(edit self) {
  require @held.size > 1

  _ = @held.pop()
}

// Gives the current folder's owner the rights to empty it. If that's refused, the removals may work
// all the same, and they'll report it if they don't.
pub fn Custody.make_writable(self) {
  claim before FileControl.chmod_in(_, name, mode) {
    name.is_empty()
      and any FileInfo.stat_of(folder) returned :ok(details) {
        @is_current(folder) and mode == (details.mode | 0o700)
      }
  }

  details = folders.details_of(@here().handle) catch _ { return }
  if (details.mode & owner_rights) != owner_rights {
    @set_mode("", details.mode | owner_rights) catch _ {}
  }
}

// Gives the top's owner the rights to look in it.
pub fn Custody.open_top(self) {
  require @depth() == 1

  claim before FileControl.chmod_in(_, name, mode) {
    name.is_empty() and mode == (@top().details.mode | 0o700)
  }

  @keep_age_of_top()
  @set_mode("", @top().details.mode | owner_rights)
}

// A date that's later than the last change counts as an earlier one, and a change of mode could
// alter that. So such a top is given the date that it counts as.
fn Custody.keep_age_of_top(self) {
  claim before FileControl.set_times_in(folder, name, modified, _) {
    @was_seen_in_place()
      and folder.id() == @top().handle.id()
      and name.is_empty()
      and modified == ages.date_of_top(@top())
  }

  details = @top().details
  if not ages.is_dated_ahead(details) { return }
  date = ages.date_of_top(@top())
  if not @is_in_place() { fail FsError.changed }
  if FileControl.set_times_in(@top().handle, "", date, details.accessed) is :failed(reason) {
    fail reason
  }
}

// Puts back the mode that the top had before `open_top`, unless a job has chosen another since.
pub fn Custody.close_top(edit self) {
  require @depth() == 1

  claim before FileControl.chmod_in(_, name, mode) {
    name.is_empty() and mode == (old self).top().details.mode
  }

  mode = @top().details.mode
  if folders.details_of(@top().handle).mode != (mode | owner_rights) { return }
  @set_mode("", mode) catch :changed {
    @follow_top()
    @set_mode("", mode)
  }
}

// Finds the top again after a job has renamed it. Fails with :changed if it has left the root.
fn Custody.follow_top(edit self) {
  key = @top().key()
  names = @root.list(usual_new_names).names
  @held[0].name =
    names.first_where(name => @root.has(name, key) catch _ { false }) else fail FsError.changed
}

// A folder that can't be opened has to be changed by name. That follows no symbolic link, but would
// change a hard link that had just taken the name. So the current folder is closed to writers
// meanwhile, and it's only done for a name of the cleaner's.
fn Custody.make_readable(self, name: [u8]) {
  claim before FileControl.chmod_in(_, changed, _) {
    changed.is_empty()
      or (changed == name and name.starts_with(".cleaning-") and @is_sure_to_be_folder(name))
  }

  // Nobody but a folder's owner gains a right.
  claim before FileControl.chmod_in(_, changed, mode) {
    if changed.is_empty() {
      (mode & ~(@here().details.mode | 0o700)) == 0
    } else {
      any Folder.examine(_, _) returned some(details) { mode == (details.mode | 0o700) }
    }
  }

  if not is_private_name(name) { fail FsError.denied }
  usual_mode = @here().details.mode | owner_rights
  @set_mode("", usual_mode & ~write_rights)
  {
    details = @here().examine(name) else fail FsError.changed
    if details.kind is not :folder { fail FsError.changed }
    if details.device != @here().details.device { fail FsError.denied }
    @set_mode(name, details.mode | owner_rights)
  } catch reason {
    @set_mode("", usual_mode)
    fail reason
  }

  @set_mode("", usual_mode)
}

// Whether the current folder has been closed to writers, who alone can change what a name is, and
// the system has said since then that this name is a folder on the same device.
spec fn Custody.is_sure_to_be_folder(self, name: [u8]) -> Bool {
  last FileControl.chmod_in(folder, changed, mode) returned :done
    and @is_current(folder)
    and changed.is_empty()
    and (mode & 0o222) == 0
    and after FileControl.chmod_in(_, _, _) returned _ {
      any FileInfo.stat(at, follows_links) returned :ok(details) {
        at == @here().handle.entry(name)
          and not follows_links
          and details.kind is :folder
          and details.device == @here().details.device
      }
    }
}

// An empty name stands for the current folder.
fn Custody.set_mode(self, name: [u8], mode: Int) {
  claim before FileControl.chmod_in(folder, _, _) { @was_seen_in_place() and @is_current(folder) }
  claim before FileControl.chmod_in(_, _, _) { Custody.is_in_place returned true }

  if not @is_in_place() { fail FsError.changed }
  if FileControl.chmod_in(@here().handle, name, mode) is :failed(reason) { fail reason }
}

// Removes a file, a link or an empty folder from the current folder.
pub fn Custody.remove(self, name: [u8]) {
  claim before FileControl.remove_in(folder, _) { @was_seen_in_place() and @is_current(folder) }

  if not @is_in_place() { fail FsError.changed }
  if FileControl.remove_in(@here().handle, name) is :failed(reason) { fail reason }
}

// Fails with :not_empty unless everything in the tree has been removed.
pub fn Custody.remove_top(self) {
  claim before FileControl.remove_folder_in(folder, name) {
    @was_seen_in_place() and folder.id() == @root.handle.id() and name == @held[0].name
  }

  if not @is_in_place() { fail FsError.changed }
  if FileControl.remove_folder_in(@root.handle, @top_name()) is :failed(reason) { fail reason }
}

// Gives the tree a private name in the root.
pub fn Custody.rename_top(edit self) {
  name = @rename(@root, @top_name(), @root)
  if not @root.has(name, @top().key()) {
    @put_back(name)
    fail FsError.changed
  }

  @held[0].name = name
}

// Undoes the renaming of something that had just taken the tree's name, such as a new job's tree.
fn Custody.put_back(self, name: [u8]) {
  claim before FileControl.rename_new_in(source, _, destination, _) {
    source.id() == @root.handle.id() and destination.id() == @root.handle.id()
  }

  if FileControl.rename_new_in(@root.handle, name, @root.handle, @top_name()) is :failed(reason) {
    fail reason
  }
}

// Moves a folder from the current one into the top, under a private name. `name` is kept up to
// date, since the folder may have been renamed even if the move fails.
pub fn Custody.hoist(edit self, edit name: List<u8>) {
  name = @rename(@here(), name, @top()) catch :denied {
    // A read-only folder can be renamed, but it can't change parents until it's writable.
    name = @rename(@here(), name, @here())
    @enter(name)
    @leave()
    @rename(@here(), name, @top())
  }
}

fn Custody.rename(self, from: Folder, name: [u8], to: Folder) -> List<u8> {
  proved require @is_root_or_held(from.handle) and @is_root_or_held(to.handle)

  claim before FileControl.rename_new_in(source, _, destination, _) {
    @was_seen_in_place() and @is_root_or_held(source) and @is_root_or_held(destination)
  }

  private_name = concat([private_prefix, codec.hex(Random.bytes(random_bytes))])
  if not @is_in_place() { fail FsError.changed }
  if FileControl.rename_new_in(from.handle, name, to.handle, private_name) is :failed(reason) {
    fail reason
  }

  private_name
}

// Creates an empty file in the top.
pub fn Custody.create(self, name: [u8]) {
  claim before Disk.open(at, mode, _) {
    @was_seen_in_place() and at == @held[0].folder.handle.entry(name) and mode is :create_new
  }

  if not @is_in_place() { fail FsError.changed }
  if Disk.open(@top().handle.entry(name), :create_new, :default) is :failed(reason) { fail reason }
}

// A job's own name may have the prefix too, so the rest has to fit as well.
pub fn is_private_name(name: [u8]) -> Bool {
  suffix = name.strip_prefix(private_prefix) else return false
  suffix.size == 2 * random_bytes and suffix.all(c => c is '0'..='9' | 'a'..='f')
}
