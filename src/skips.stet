// The reasons for leaving a tree alone.
import system { FsError }

pub type Skip =
  | locked
  | too_fresh
  | has_mount
  | replaced
  | closed
  | left_open(FsError)
  | unknown_lock(FsError)
  | unreadable(FsError)
  | immovable(FsError)

// Whether the operator has to look into it.
pub fn Skip.is_trouble(self) -> Bool {
  self is :closed | :left_open(_) | :unknown_lock(_) | :unreadable(_) | :immovable(_)
}

// What the cleaner was doing to a tree when a call failed.
pub type Action = reading | opening_top | closing_top | renaming

// A top is only opened to get at its lock, so a failure to open it leaves that unknown.
pub table Skip.of(action: Action, reason: FsError) -> Skip {
  _            | :changed      => :replaced
  :renaming    | :missing      => :replaced
  :reading     | :cross_device => :has_mount
  :reading     | _             => :unreadable(reason)
  :opening_top | _             => :unknown_lock(reason)
  :closing_top | _             => :left_open(reason)
  :renaming    | _             => :immovable(reason)
}
