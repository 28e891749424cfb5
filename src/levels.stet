// Levels of free space and free inodes, and how far a disk's figures are from them. It uses no
// ports.
import settings
import unix { DiskSpace }
import ./plan { Amount }

pub table Resource | option: LogLine | examples: LogLine {
  space            | "--keep-free"   | "50G, 20% or 10%..20%"
  inodes           | "--keep-inodes" | "100000, 20% or 10%..20%"
}

// A range of bytes, inodes or percent. A single level is both ends of its range.
pub data Level { low: Int, high: Int, is_percentage: Bool = false }
  where 0 <= low <= high and (high <= 100 or not is_percentage)

pub data Levels { space: Level? = none, inodes: Level? = none }

// A run starts below the low end, and works until the disk has the high end.
pub type End = low | high

pub type Mistake = malformed | backwards | half_percentage
pub data BadLevel { resource: Resource, mistake: Mistake }

// The disk doesn't give the figure that a level goes by, as btrfs doesn't for inodes.
pub data NoFigure { resource: Resource }

// Fails with a BadLevel.
pub fn parse(resource: Resource, text: Str) -> Level {
  (first, rest) = text.cut_text("..")
  second = rest else first

  // A size may begin or end with a dot, so "1G...5G" could be taken to end at half a gigabyte.
  if text.contains("...") { fail BadLevel { resource, mistake: :malformed } }
  (some(low), some(high)) = (parse_end(resource, first), parse_end(resource, second))
    else fail BadLevel { resource, mistake: :malformed }

  is_percentage = first.ends_with("%")
  if is_percentage != second.ends_with("%") {
    fail BadLevel { resource, mistake: :half_percentage }
  }

  if low > high { fail BadLevel { resource, mistake: :backwards } }
  Level { low, high, is_percentage }
}

fn parse_end(resource: Resource, text: Str) -> Int? {
  if text.strip_suffix("%") is some(digits) {
    percent = try digits.parse_digits(10)
    return if percent <= 100 { percent } else { none }
  }

  match resource {
    :space => settings.SizeBase.binary.parse_size(text)
    :inodes => text.parse_digits(10)
  }
}

// What the disk lacks to have this end of every level. Fails with NoFigure.
pub fn Levels.shortfall(self, end: End, disk: DiskSpace) -> Amount {
  claim fails == not @are_given_by(disk)

  // It's the least that would be enough, if that much went from being used to being free.
  claim if succeeds {
    @has_space(end, disk, result.bytes)
      and (result.bytes == 0 or not @has_space(end, disk, result.bytes - 1))
      and @has_inodes(end, disk, result.inodes)
      and (result.inodes == 0 or not @has_inodes(end, disk, result.inodes - 1))
  }

  claim if succeeds { (result == Amount {}) == @are_met(end, disk) }

  var lacking = Amount {}
  if @space is some(level) {
    whole = usable_space(disk) else fail NoFigure { resource: :space }
    lacking.bytes = level.shortfall(end, disk.available, whole)
  }

  if @inodes is some(level) {
    if disk.files <= 0 or disk.files_free < 0 { fail NoFigure { resource: :inodes } }
    lacking.inodes = level.shortfall(end, disk.files_free, disk.files)
  }

  lacking
}

// df's Used plus Avail, which leaves out what's free but reserved for root.
fn usable_space(disk: DiskSpace) -> Int? {
  if disk.total <= 0 or not (0 <= disk.free <= disk.total) or disk.available < 0 { return none }
  (disk.total - disk.free).checked_add(disk.available)
}

fn Level.shortfall(self, end: End, free: Int, whole: Int) -> Int {
  require free >= 0 and whole >= 0

  mark = if end is :low { @low } else { @high }

  // Part of a byte or an inode can only be had by having all of it.
  enough = if @is_percentage { whole.mul_div(mark, 100, :ceiling) else never } else { mark }
  max(enough - free, 0)
}

// Whether these figures show this end of every level.
pub spec fn Levels.are_met(self, end: End, disk: DiskSpace) -> Bool {
  @has_space(end, disk, 0) and @has_inodes(end, disk, 0)
}

spec fn Levels.has_space(self, end: End, disk: DiskSpace, gained: Int) -> Bool {
  used = disk.total - disk.free
  if @space is some(level) {
    level.is_met(end, disk.available + gained, used + disk.available)
  }
}

spec fn Levels.has_inodes(self, end: End, disk: DiskSpace, gained: Int) -> Bool {
  if @inodes is some(level) { level.is_met(end, disk.files_free + gained, disk.files) }
}

spec fn Level.is_met(self, end: End, free: Int, whole: Int) -> Bool {
  mark = match end {
    :low => @low
    :high => @high
  }

  if @is_percentage { free * 100 >= mark * whole } else { free >= mark }
}

// Whether the disk gives a figure that makes sense for every level. One that doesn't say gives 0.
pub spec fn Levels.are_given_by(self, disk: DiskSpace) -> Bool {
  gives_space = disk.total > 0
    and 0 <= disk.free <= disk.total
    and 0 <= disk.available <= Int.max_value() - (disk.total - disk.free)
  gives_inodes = disk.files > 0 and disk.files_free >= 0
  (@space is none or gives_space) and (@inodes is none or gives_inodes)
}
