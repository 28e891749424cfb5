// Walks a job's tree, to find the space and inodes that it holds and when it was last used.
import system { FsError }
import unix { Metadata }
import ./ages
import ./allowance { Allowance, usual_new_folders, usual_new_names }
import ./folders { Folder }
import ./plan { SharedName, Tree, Usage }
import ./trail { Trail }

type Names = List<List<u8>>

// Fails with :cross_device if something is mounted in the tree.
pub fn tree(
  name: [u8],
  top: Folder,
  new_folders: Size = usual_new_folders,
  new_names: Size = usual_new_names,
) -> Tree {
  claim if succeeds { result.top == top.identity() }
  claim if succeeds and top.created is some(created) { created <= result.last_used }
  claim if succeeds { ages.date_of_top(top) <= result.last_used }

  var budget = Allowance.new(Clock.now(), new_folders, new_names)
  var found = Tree { name, top: top.identity(), last_used: ages.date_of_top(top), usage: Usage {} }
  count_usage(edit found.usage, top.details)

  // For each folder from the top to the current one, the subfolders that are still to be entered.
  var waiting: List<Names> = [count_entries(edit found, top, edit budget)]
  var trail = Trail.new(top)
  while not waiting.is_empty() {
    invariant ages.date_of_top(top) <= found.last_used

    subfolder = waiting[waiting.size - 1].pop() else {
      _ = waiting.pop()
      if not waiting.is_empty() { trail.leave() }
      continue
    }

    trail.enter(subfolder) catch reason {
      go_on_without(edit found, reason)
      continue
    }

    waiting.push(count_entries(edit found, trail.deepest_open(), edit budget))
  }

  found
}

// Counts what's directly in a folder, and returns the names of the subfolders to enter.
fn count_entries(edit found: Tree, folder: Folder, edit budget: Allowance) -> Names {
  var subfolders: Names = []
  {
    listing = folder.list(budget.new_names)
    if not listing.is_whole { found.is_partly_measured = true }
    for name in listing.names {
      details = folder.examine(name) else {
        found.has_missed_names = true
        continue
      }

      count_entry(edit found, folder, name, details)
      if details.kind is not :folder { continue }
      if budget.admits(details.changed) {
        subfolders.push(name)
      } else {
        found.is_partly_measured = true
      }
    }
  } catch reason {
    go_on_without(edit found, reason)
  }

  subfolders
}

fn count_entry(edit found: Tree, folder: Folder, name: [u8], details: Metadata) {
  claim any ages.date_of_entry(_, _, dated) returned date {
    dated == details and found.last_used == max(old found.last_used, date)
  }

  claim is_counted(details, old found.usage, found.usage)

  found.last_used = max(found.last_used, ages.date_of_entry(folder, name, details))
  count_usage(edit found.usage, details)
}

fn count_usage(edit usage: Usage, details: Metadata) {
  claim is_counted(details, old usage, usage)

  bytes = folders.space_of(details)
  if folders.has_other_names(details) {
    usage.shared.push(SharedName {
      file: folders.key_of(details),
      name_count: details.links,
      bytes,
    })
  } else {
    usage.own_bytes += bytes
    usage.own_inodes += 1
  }
}

// Whether `now` is `earlier` with this one entry added.
spec fn is_counted(details: Metadata, earlier: Usage, now: Usage) -> Bool {
  shared_name = SharedName {
    file: folders.key_of(details),
    name_count: details.links,
    bytes: details.blocks * 512,
  }

  now.own_bytes == earlier.own_bytes + folders.space_freed_by(details)
    and if details.kind is :folder or details.links <= 1 {
      now.own_inodes == earlier.own_inodes + 1 and now.shared == earlier.shared
    } else {
      now.own_inodes == earlier.own_inodes and now.shared == earlier.shared + [shared_name]
    }
}

// Measuring changes no permissions, so it has to leave out a folder that can't be read, as it does
// one that has moved. Any other failure is passed on.
fn go_on_without(edit found: Tree, reason: FsError) {
  if reason is not :denied | :changed { fail reason }
  found.is_partly_measured = true
}
