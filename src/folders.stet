// Looks at folders through open descriptors, one name at a time. Nothing here follows a link or
// makes a change. Calls fail with an FsError.
import system { Disk, FileTime, FsError, OpenFile }
import unix { FileInfo, Metadata }
import ./plan { FileKey, Identity }

// An open folder. `details` are from when it was opened. `mount` and `created` are none before
// Linux 5.8, and `created` also on a disk that doesn't record it.
pub type Folder {
  pub readonly handle: OpenFile,
  pub readonly details: Metadata,
  pub readonly mount: Int?,
  pub readonly created: FileTime?,
}

pub fn Folder.of(take handle: OpenFile) -> Folder {
  // A folder is known by what the system said of its own descriptor.
  claim if succeeds {
    result.handle.id() == (old handle).id()
      and FileInfo.stat_of(result.handle) returned :ok(result.details)
  }

  claim if succeeds {
    FileInfo.id_of returned :unsupported
      or any FileInfo.id_of(asked) returned :ok(found) {
        asked.id() == result.handle.id()
          and result.created == found.created.map(nanos => FileTime.from_nanos(nanos))
      }
  }

  file_id = match FileInfo.id_of(handle) {
    :ok(found) => some(found)
    :unsupported => none
    :failed(reason) => fail reason
  }

  details = details_of(handle)
  created = file_id?.created.map(nanos => FileTime.from_nanos(nanos))
  Folder { handle, details, mount: file_id?.mount, created }
}

pub fn Folder.key(self) -> FileKey {
  claim result.device == @details.device and result.inode == @details.inode

  key_of(@details)
}

pub fn Folder.identity(self) -> Identity {
  claim result.key == @key() and result.created == @created

  Identity { key: @key(), created: @created }
}

// Whether the system has been asked when this folder was made, and named no time after this one.
pub spec fn Folder.was_made_by(self, time: FileTime) -> Bool {
  any FileInfo.id_of(asked) returned answer {
    asked.id() == @handle.id() and match answer {
      :ok(file_id) => if file_id.created is some(nanos) { FileTime.from_nanos(nanos) <= time }
      :unsupported => true
      :failed(_) => false
    }
  }
}

// Opens a folder in this one. Fails with :changed if the name is gone or is no longer a folder, and
// with :cross_device if something is mounted there.
pub fn Folder.open(self, name: [u8]) -> Folder {
  claim before Disk.open(at, mode, _) {
    at is :below(parent, _) and parent == @handle.id() and mode is :read
  }

  claim if succeeds {
    result.details.device == @details.device and result.mount == @mount
  }

  // The slash asks for a folder, so a pipe or a device that has taken the name is never opened.
  folder = match Disk.open(@handle.below(concat([name, "/"])), :read, :private) {
    :ok(handle) => Folder.of(handle)
    :failed(:missing | :not_folder) => fail FsError.changed
    :failed(:denied) if @examine(name)?.kind != :folder => fail FsError.changed  // It's a link.
    :failed(reason) => fail reason
  }

  // A bind mount can have its parent's device, and a subvolume has its parent's mount.
  if folder.mount != @mount or folder.details.device != @details.device {
    fail FsError.cross_device
  }

  folder
}

// Describes what has this name, or returns none if nothing does.
pub fn Folder.examine(self, name: [u8]) -> Metadata? {
  match FileInfo.stat(@handle.entry(name), false) {
    :ok(details) => details
    :failed(:missing) => none
    :failed(reason) => fail reason
  }
}

// When an entry was made. Only an open file can be asked, so a link, a pipe or what can't be read
// is :out_of_reach. It's :unrecorded where the disk keeps no such times.
pub type Creation = recorded(FileTime) | unrecorded | out_of_reach

pub fn Folder.creation_of(self, name: [u8], details: Metadata) -> Creation {
  if @created is none { return :unrecorded }
  if details.kind is not :file | :folder { return :out_of_reach }
  :ok(entry) = Disk.open(@handle.entry(name), :read, :private) else return :out_of_reach
  :ok(file_id) = FileInfo.id_of(entry) else return :out_of_reach
  if file_id.created is some(nanos) { :recorded(FileTime.from_nanos(nanos)) } else { :unrecorded }
}

// Whether `name` still leads to this very file or folder.
pub fn Folder.has(self, name: [u8], key: FileKey) -> Bool {
  claim if succeeds { result == @was_seen_to_have(name, key) }

  @examine(name) is some(details) and key_of(details) == key
}

// Whether the system has said that this name here is that very file or folder, and not a link to
// it.
pub spec fn Folder.was_seen_to_have(self, name: [u8], key: FileKey) -> Bool {
  any FileInfo.stat(at, follows_links) returned :ok(details) {
    at == @handle.entry(name)
      and not follows_links
      and details.device == key.device
      and details.inode == key.inode
  }
}

// `is_whole` is false if the listing gave up before the folder's end.
pub data Listing { names: List<List<u8>>, is_whole: Bool }

// Reads the names before the caller acts on any. A process that keeps adding names could keep the
// end out of reach, so this gives up `new_names` past the folder's size when it was opened. The
// usual local disks count at least a byte for each name, so there no folder is too wide to list.
pub fn Folder.list(self, new_names: Size) -> Listing {
  claim FileInfo.read_names.calls.size <= max(@details.size, 0) + new_names + 1
  claim if succeeds and not result.is_whole { result.names.size > @details.size + new_names }
  claim if succeeds and result.is_whole {
    last FileInfo.read_names returned :ok([]) | :failed(:missing)
  }

  var names = List<List<u8>>()
  while names.size - new_names <= max(@details.size, 0) {
    // Each read that doesn't end the listing adds a name, so the limit on names bounds the reads.
    invariant FileInfo.read_names.calls.size <= names.size

    match FileInfo.read_names(@handle, names.is_empty()) {
      // A folder that has been removed is :missing.
      :ok([]) | :failed(:missing) => return Listing { names, is_whole: true }
      :ok(entries) => for entry in entries { names.push(entry.name) }
      :failed(reason) => fail reason
    }
  }

  Listing { names, is_whole: false }
}

pub fn details_of(handle: OpenFile) -> Metadata {
  match FileInfo.stat_of(handle) {
    :ok(details) => details
    :failed(reason) => fail reason
  }
}

pub fn key_of(details: Metadata) -> FileKey {
  claim result.device == details.device and result.inode == details.inode

  FileKey { device: details.device, inode: details.inode }
}

// The space that's allocated to it, which for a sparse file is less than its size.
pub fn space_of(details: Metadata) -> Size { details.blocks * 512 }

// A folder's link count is about its subfolders, and not its names.
pub fn has_other_names(details: Metadata) -> Bool { details.kind != :folder and details.links > 1 }

// The space that comes back when one name of this is removed.
pub spec fn space_freed_by(details: Metadata) -> Int {
  if details.kind is :folder or details.links <= 1 { details.blocks * 512 } else { 0 }
}
