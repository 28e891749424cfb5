fn percent(low: Int, high: Int) -> Level { Level { low, high, is_percentage: true } }

test "a level is an amount, a percentage or a range of either" {
  expect parse(:space, "0") == Level { low: 0, high: 0 }
  expect parse(:space, "1.5K") == Level { low: 1536, high: 1536 }
  expect parse(:space, "50G..80G") == Level { low: 50 << 30, high: 80 << 30 }
  expect parse(:space, "1024..1K") == Level { low: 1024, high: 1024 }
  expect parse(:space, "20%") == percent(20, 20)
  expect parse(:space, "10%..20%") == percent(10, 20)
  expect parse(:inodes, "1500") == Level { low: 1500, high: 1500 }
  expect parse(:inodes, "9..10") == Level { low: 9, high: 10 }
  expect parse(:inodes, "0%..100%") == percent(0, 100)
}

test "a level that's malformed is refused" {
  resource = each(Resource.all)
  text = each(
    "",
    "lots",
    "-1",
    "+1",
    " 1",
    "%",
    "101%",
    "-1%",
    "1.5%",
    "1K%",
    "20%%",
    "20 %",
    "..",
    "1..",
    "..1",
    "1..2..3",
    "1...5G",
    "1%..101%",
    "9223372036854775808",
  )

  expect parse(resource, text) fails BadLevel { resource, mistake: :malformed }
}

test "inodes are a whole number, with no unit" {
  expect parse(:inodes, each("1K", "1.0", "1e3", "1..2K")) fails BadLevel {
    mistake: :malformed,
    ..,
  }
}

test "a range can't run backwards, or have a percentage at one end" {
  resource = each(Resource.all)
  expect parse(resource, each("20%..10%", "10..9")) fails BadLevel { mistake: :backwards, .. }
  expect parse(resource, each("10..20%", "10%..20", "1000..100%")) fails BadLevel {
    mistake: :half_percentage,
    ..,
  }
}

// It has 850 bytes used and 150 available, and 50 more that are reserved for root.
const small_disk = DiskSpace { total: 1050, free: 200, available: 150, files: 999, files_free: 99 }

fn lacking(resource: Resource, text: Str, end: End, disk: DiskSpace = small_disk) -> Int {
  level = parse(resource, text)
  match resource {
    :space => Levels { space: level }.shortfall(end, disk).bytes
    :inodes => Levels { inodes: level }.shortfall(end, disk).inodes
  }
}

test lacking {
  :space, "150", :low       => 0
  :space, "151", :low       => 1
  :space, "15%..20%", :low  => 0
  :space, "16%..20%", :low  => 10
  :space, "15%..20%", :high => 50
  :space, "100%", :high     => 850
  :inodes, "99..100", :low  => 0
  :inodes, "99..100", :high => 1
  :inodes, "9%", :low       => 0
  :inodes, "10%", :low      => 1
  :inodes, "100%", :low     => 900
}

test "a percentage of the largest disk is exact" {
  most = Int.max_value()
  disk = DiskSpace { total: most, free: 0, available: 0, files: most, files_free: 0 }
  resource = each(Resource.all)
  expect lacking(resource, "100%", :low, disk) == most
  expect lacking(resource, "99%", :low, disk) == 9_131_138_316_486_228_049
}

test "a level needs its own figure, and no other" {
  btrfs = DiskSpace { ..small_disk, files: 0, files_free: 0 }
  expect lacking(:space, "151", :low, btrfs) == 1
  expect lacking(:inodes, each("0", "0%", "5"), :low, btrfs) fails NoFigure { resource: :inodes }

  sizeless = DiskSpace { ..small_disk, total: 0, free: 0, available: 0 }
  expect lacking(:inodes, "100", :low, sizeless) == 1
  expect lacking(:space, "0", :low, sizeless) fails NoFigure { resource: :space }
}
