// Walks a job's tree, to find the space and inodes that it holds and when it was last used.
import system { FileTime, FsError }
import unix { Metadata }
import ./allowance { Allowance, usual_new_folders, usual_new_names }
import ./folders { Folder }
import ./plan { SharedName, Tree, Usage }
import ./trail { Trail }

type Names = List<List<u8>>

// Fails with :cross_device if something is mounted in the tree.
pub fn tree(
  name: [u8],
  top: Folder,
  new_folders: Size = usual_new_folders,
  new_names: Size = usual_new_names,
) -> Tree {
  claim if succeeds { result.top == top.identity() }
  claim if succeeds and top.created is some(created) { created <= result.last_used }

  var budget = Allowance.new(Clock.now(), new_folders, new_names)

  // A copy can keep the dates of its original, but nothing can backdate a folder's creation.
  last_used = top.created else folders.last_written(top.details, none)
  var found = Tree { name, top: top.identity(), last_used, usage: Usage {} }
  count(edit found, top.details, top.created)

  // For each folder from the top to the current one, the subfolders that are still to be entered.
  var waiting: List<Names> = [count_entries(edit found, top, edit budget)]
  var trail = Trail.new(top)
  while not waiting.is_empty() {
    subfolder = waiting[waiting.size - 1].pop() else {
      _ = waiting.pop()
      if not waiting.is_empty() { trail.leave() }
      continue
    }

    trail.enter(subfolder) catch reason {
      go_on_without(edit found, reason)
      continue
    }

    waiting.push(count_entries(edit found, trail.deepest_open(), edit budget))
  }

  found
}

// Counts what's directly in a folder, and returns the names of the subfolders to enter.
fn count_entries(edit found: Tree, folder: Folder, edit budget: Allowance) -> Names {
  var subfolders: Names = []
  {
    listing = folder.list(budget.new_names)
    if not listing.is_whole { found.is_partly_measured = true }
    for name in listing.names {
      details = folder.examine(name) else {
        found.has_missed_names = true
        continue
      }

      // Asking for an entry's creation means opening it, so that's only done where it counts.
      created = if folders.is_dated_ahead(details) {
        folder.creation_of(name, details)
      } else {
        none
      }

      count(edit found, details, created)
      if details.kind is not :folder { continue }
      if budget.admits(details.changed) {
        subfolders.push(name)
      } else {
        found.is_partly_measured = true
      }
    }
  } catch reason {
    go_on_without(edit found, reason)
  }

  subfolders
}

fn count(edit found: Tree, details: Metadata, created: FileTime?) {
  claim found.last_used == max(old found.last_used, folders.last_written(details, created))
  claim found.usage.own_bytes == old found.usage.own_bytes + folders.space_freed_by(details)
  claim if details.kind is :folder or details.links <= 1 {
    found.usage.own_inodes == old found.usage.own_inodes + 1
      and found.usage.shared == old found.usage.shared
  } else {
    found.usage.own_inodes == old found.usage.own_inodes
      and found.usage.shared
        == old found.usage.shared + [
          SharedName {
            file: folders.key_of(details),
            name_count: details.links,
            bytes: details.blocks * 512,
          },
        ]
  }

  found.last_used = max(found.last_used, folders.last_written(details, created))
  bytes = folders.space_of(details)
  if folders.has_other_names(details) {
    file = folders.key_of(details)
    found.usage.shared.push(SharedName { file, name_count: details.links, bytes })
  } else {
    found.usage.own_bytes += bytes
    found.usage.own_inodes += 1
  }
}

// Measuring changes no permissions, so it has to leave out a folder that can't be read, as it does
// one that has moved. Any other failure is passed on.
fn go_on_without(edit found: Tree, reason: FsError) {
  if reason is not :denied | :changed { fail reason }
  found.is_partly_measured = true
}
