// Counts the space that one tree's removal gives back.
import unix { Metadata }
import ./folders
import ./plan { Tree }

// `removed_bytes` covers all that has been removed, even what was written during the removal.
pub type Tally { pub readonly removed_bytes: Size = 0, has_retried: Bool = false }

pub fn Tally.new() -> Tally { Tally {} }

pub fn Tally.add_removed(edit self, details: Metadata) {
  if not folders.has_other_names(details) { @removed_bytes += folders.space_of(details) }
}

pub fn Tally.note_retry(edit self) { @has_retried = true }

// Each retry removes what has been written since the attempt before, which gives back nothing that
// the disk was short of. So a tree that needed one counts for no more than it has shrunk by. `rest`
// is what's left of the tree, or none if it has gone or couldn't be measured.
pub fn Tally.freed(self, measured: Tree, rest: Tree?) -> Size {
  claim result <= @removed_bytes

  if not @has_retried or not can_limit_total(measured) { return @removed_bytes }
  left = rest.map(tree => plan.space_in(tree)) else 0
  (plan.space_in(measured) - left).clamp(0, @removed_bytes)
}

// A tree that keeps refilling may have grown by any amount where it wasn't seen. So it only counts
// for what two exact measurements show it to have lost.
pub fn Tally.freed_while_refilling(self, measured: Tree, rest: Tree?) -> Size {
  is_certain = is_exact(measured) and rest is some(left) and is_exact(left)
  if is_certain { @freed(measured, rest) } else { 0 }
}

// Whether the measurement left nothing out, not even a name that may only have been moved.
fn is_exact(tree: Tree) -> Bool { not tree.is_partly_measured and not tree.has_missed_names }

// This asks less than `is_exact`. A partial measurement can lack whole folders that the removal
// then opens, so as a limit it would lose space that really came back. But names are missed in just
// the trees that are being refilled, which need the limit most, and that can only make it lower.
fn can_limit_total(measured: Tree) -> Bool { not measured.is_partly_measured }
