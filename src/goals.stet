// What a run works toward, and whether it's there yet.
import system { FsError }
import unix { FileInfo }
import ./folders { Folder }
import ./gauge
import ./levels { End, Levels, NoFigure }
import ./plan { Amount }

// An amount to free goes by the run's own count, and levels to keep go by the disk.
pub type Goal = free(bytes: Int) | keep(Levels, root_path: Path)

pub type Standing = met | short(Amount) | unreadable(FsError)

pub fn Standing.of(lacking: Amount) -> Standing {
  if lacking == Amount {} { :met } else { :short(lacking) }
}

pub data UnreadableDisk { cause: FsError }

// What has to come back, or none if there's nothing to do. Fails with UnreadableDisk or NoFigure.
pub fn Goal.wanted_at_start(self, root: Folder) -> Amount? {
  match self {
    :free(bytes) => Amount { bytes }
    :keep(kept, root_path) => {
      disk = gauge.figures(root, root_path) catch cause { fail UnreadableDisk { cause } }
      if kept.shortfall(:low, disk) == Amount {} { return none }
      kept.shortfall(:high, disk)
    }
  }
}

// Where a real run stands now, having counted `freed` bytes.
pub fn Goal.standing(self, root: Folder, freed: Size) -> Standing {
  match self {
    :free(bytes) => Standing.of(Amount { bytes }.less(Amount { bytes: freed }))
    :keep(kept, root_path) => Standing.of(
      kept.shortfall(:high, gauge.figures(root, root_path))
    ) catch e {
      match e {
        FsError(cause) => Standing.unreadable(cause)
        NoFigure(_) => Standing.unreadable(:unsupported)
      }
    }
  }
}

// Fails with the Standing that ends the run, unless more has to go.
pub fn Goal.stop_unless_short(self, root: Folder, freed: Size) {
  now = @standing(root, freed)
  if now is not :short(_) { fail now }
}

// Whether this is where a run stands with an amount to free, once it has counted `freed` bytes.
pub spec fn Goal.fits(self, standing: Standing, freed: Int) -> Bool {
  if self is :free(bytes) {
    if freed >= bytes { standing is :met } else { standing is :short(_) }
  }
}

// Whether the system's latest reading of the disk showed this end of every level.
pub spec fn was_seen_met(kept: Levels, end: End) -> Bool {
  last FileInfo.disk_space returned :ok(disk)
    and kept.are_given_by(disk)
    and kept.are_met(end, disk)
}

// Whether it showed that some level's end is lacking.
pub spec fn was_seen_short(kept: Levels, end: End) -> Bool {
  last FileInfo.disk_space returned :ok(disk)
    and kept.are_given_by(disk)
    and not kept.are_met(end, disk)
}
