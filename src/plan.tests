fn tree(name: Str, seconds: Int = 0, own_bytes: Size = 0, shared: [SharedName] = []) -> Tree {
  Tree {
    name: name.bytes,
    top: Identity { key: FileKey { device: 1, inode: 1 } },
    last_used: FileTime.from_seconds(seconds),
    usage: Usage { own_bytes, own_inodes: 1, shared },
  }
}

fn link(inode: Int, name_count: Int, device: Int = 1) -> SharedName {
  SharedName { file: FileKey { device, inode }, name_count, bytes: 1000 }
}

fn estimate_space(trees: [Tree], bytes: Int) -> List<Int> {
  estimate(trees, Amount { bytes }).map(gain => gain.bytes)
}

test "the stalest tree is first, and a tie goes by name" {
  trees = [tree("new", 90), tree("b", 5), tree("before 1970", -7), tree("a", 5)]
  names = stalest_first(trees).map(each_tree => each_tree.name.utf8_lossy())
  expect names == ["before 1970", "a", "b", "new"]
}

test "trees are chosen until the goal is met" {
  trees = [tree("a", own_bytes: 10), tree("b", own_bytes: 0), tree("c", own_bytes: 30)]
  expect estimate_space(trees, 0) == []
  expect estimate_space(trees, 10) == [10]
  expect estimate_space(trees, 11) == [10, 0, 30]
  expect estimate_space(trees, 99) == [10, 0, 30]
  expect estimate_space([], 99) == []
}

test "a file counts once, with the tree that has its last name" {
  expect estimate_space([tree("a", shared: [link(7, 2), link(7, 2)])], 9999) == [1000]
  expect estimate_space([tree("a", shared: [link(7, 2)]), tree("b", shared: [link(7, 2)])], 9999)
    == [0, 1000]
}

test "a file that keeps a name elsewhere doesn't count" {
  expect estimate_space([tree("a", shared: [link(7, 3)]), tree("b", shared: [link(7, 3)])], 1)
    == [0, 0]
  expect estimate_space([tree("a", shared: [link(7, 2), link(7, 2, device: 2)])], 1) == [0]
}

test "trees are chosen until there's enough of both space and inodes" {
  trees = ["a", "b", "c"].map(name => tree(name, own_bytes: 10))
  expect estimate(trees, Amount { bytes: 10, inodes: 1 }).size == 1
  expect estimate(trees, Amount { bytes: 10, inodes: 2 }).size == 2
  expect estimate(trees, Amount { bytes: 11, inodes: 1 }).size == 2
}

test "a file's inode comes back with its last name, even if it's empty" {
  empty = SharedName { ..link(7, 3), bytes: 0 }
  trees = [tree("a", shared: [empty, empty, link(8, 2)]), tree("b", shared: [empty])]
  expect estimate(trees, Amount { inodes: 99 }) == [Amount { inodes: 1 }, Amount { inodes: 2 }]
}
