// The rule for a tree's age. A tree was last used at the latest of these dates: its top's, and that
// of each entry in it.
//
// An entry counts as its modification time, unless that's later than its last change. A file that's
// dated next century mustn't keep its tree fresh until then, so it counts as its creation. Unlike
// the last change, that stays the same after a chmod or a hard link.
import system { FileTime }
import unix { Metadata }
import ./folders { Folder }

// A program can set any modification time, but not the time of the last change.
pub fn is_dated_ahead(details: Metadata) -> Bool { details.modified > details.changed }

// A top is also no older than its creation. A copy can keep the dates of its original, but nothing
// can backdate that.
pub fn date_of_top(top: Folder) -> FileTime {
  spec modified = top.details.modified
  spec changed = top.details.changed
  claim if modified <= changed { result == max(modified, top.created else modified) }
  claim if modified > changed { result == (top.created else changed) }

  details = top.details
  if is_dated_ahead(details) { return top.created else details.changed }
  if top.created is some(created) { max(created, details.modified) } else { details.modified }
}

// Asking for an entry's creation means opening it, so that's only done where it counts.
pub fn date_of_entry(folder: Folder, name: [u8], details: Metadata) -> FileTime {
  claim if details.modified <= details.changed { result == details.modified }
  claim if details.modified > details.changed {
    any Folder.creation_of(_, asked, _) returned creation {
      asked == name
        and result == match creation {
          :recorded(created) => created
          :unrecorded => details.changed
          :out_of_reach => min(details.changed, folder.details.changed)
        }
    }
  }

  if not is_dated_ahead(details) { return details.modified }
  match folder.creation_of(name, details) {
    :recorded(created) => created
    :unrecorded => details.changed

    // That's the latest that it can have been made, since making it changed both it and its folder.
    :out_of_reach => min(details.changed, folder.details.changed)
  }
}
