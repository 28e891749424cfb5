// Decides the order in which trees go, and how much each would give back. It uses no ports.
import system { FileTime }

// Identifies a file or a folder, whatever names it has, for as long as it exists or is open.
pub data FileKey { device: Int, inode: Int }

// Identifies a folder that isn't kept open. Once it's deleted, a new one may be given its key.
pub data Identity { key: FileKey, created: FileTime? = none }

// One name of a file that has several hard links. `bytes` come back only with the last of them.
pub data SharedName { file: FileKey, name_count: Int, bytes: Size }

// What a tree takes up. The `own` figures cover its folders and the files that have one name.
pub data Usage { own_bytes: Size = 0, own_inodes: Size = 0, shared: List<SharedName> = [] }

// Some space and some inodes.
pub data Amount { bytes: Int = 0, inodes: Int = 0 } where bytes >= 0 and inodes >= 0

// What's still lacking of this amount once `gained` has come back.
pub fn Amount.less(self, gained: Amount) -> Amount {
  Amount { bytes: max(@bytes - gained.bytes, 0), inodes: max(@inodes - gained.inodes, 0) }
}

fn Amount.add(edit self, more: Amount) {
  @bytes += more.bytes
  @inodes += more.inodes
}

// A job's tree, as it was measured.
pub data Tree {
  name: List<u8>,
  top: Identity,
  last_used: FileTime,
  usage: Usage,
  is_leftover: Bool = false,         // An earlier run began to remove it.
  is_partly_measured: Bool = false,  // It may hold more than `usage` says.
  has_missed_names: Bool = false,    // A name went as it was measured, and may only have moved.
}

// Leftovers are of no use to any job, and their removal has made them look fresh, so they go first.
// Ties go by name, so that a dry run and a real run agree.
pub fn stalest_first(trees: [Tree]) -> List<Tree> {
  claim is_permutation(result, trees)
  claim is_stalest_first(result)

  trees.sorted_by(tree => (not tree.is_leftover, tree.last_used, tree.name[..]))
}

pub spec fn is_stalest_first(trees: [Tree]) -> Bool {
  every later in 0..trees.size {
    every earlier in 0..later { may_go_before(trees[earlier], trees[later]) }
  }
}

spec fn may_go_before(first: Tree, second: Tree) -> Bool {
  if first.is_leftover == second.is_leftover {
    first.last_used <= second.last_used
  } else {
    first.is_leftover
  }
}

// Returns what would come back with each tree, if they were removed in this order. It stops at the
// first tree that meets the goal, for both space and inodes.
pub fn estimate(trees: [Tree], goal: Amount) -> List<Amount> {
  claim result.size <= trees.size
  claim every count in 0..=result.size {
    result[..count].sum(gain => gain.bytes) == space_from(trees[..count])
      and result[..count].sum(gain => gain.inodes) == inodes_from(trees[..count])
  }

  // Enough trees are chosen, if there are enough, and none is chosen after that.
  claim result.size == trees.size or would_meet(trees[..result.size], goal)
  claim every count in 0..result.size { not would_meet(trees[..count], goal) }

  var gains = List<Amount>(), total = Amount {}, ledger = Ledger {}
  for at, tree in trees {
    invariant gains.size == at and ledger.gone == shared_names(trees[..at])
    invariant total.bytes == gains.sum(gain => gain.bytes) == space_from(trees[..at])
    invariant total.inodes == gains.sum(gain => gain.inodes) == inodes_from(trees[..at])

    if total.bytes >= goal.bytes and total.inodes >= goal.inodes { break }
    gain = ledger.remove_tree(tree.usage)
    gains.push(gain)
    total.add(gain)
  }

  gains
}

// The space that would come back if this tree alone were removed.
pub fn space_in(tree: Tree) -> Size {
  claim result == tree.usage.own_bytes + shared_space(tree.usage.shared)

  var ledger = Ledger {}
  ledger.remove_tree(tree.usage).bytes
}

// How many names of each shared file have gone so far.
type Ledger { counts: Map<FileKey, Int> = Map(), gone: ProofOnly<[SharedName]> = proof_only([]) }
  claim every file: FileKey { (@counts.get(file) else 0) == count_of(file, @gone) }

// Returns the file's size and its inode if this was its last name, and otherwise nothing.
fn Ledger.remove_name(edit self, name: SharedName) -> Amount {
  claim @gone == old @gone + [name]
  claim result.bytes == shared_space(@gone) - shared_space(old @gone)
  claim result.inodes == shared_inodes(@gone) - shared_inodes(old @gone)

  count = (@counts.get(name.file) else 0) + 1
  @counts[name.file] = count
  @gone = proof_only(@gone + [name])
  if count == name.name_count { Amount { bytes: name.bytes, inodes: 1 } } else { Amount {} }
}

fn Ledger.remove_tree(edit self, usage: Usage) -> Amount {
  claim @gone == old @gone + usage.shared
  claim result.bytes == usage.own_bytes + shared_space(@gone) - shared_space(old @gone)
  claim result.inodes == usage.own_inodes + shared_inodes(@gone) - shared_inodes(old @gone)

  var gain = Amount { bytes: usage.own_bytes, inodes: usage.own_inodes }
  for name in usage.shared { gain.add(@remove_name(name)) }

  gain
}

spec fn count_of(file: FileKey, names: [SharedName]) -> Int {
  names.count(name => name.file == file)
}

spec fn shared_names(trees: [Tree]) -> [SharedName] {
  last = trees.last() else return []
  shared_names(trees[..trees.size - 1]) + last.usage.shared
}

// The space that comes back when these names are removed: that of each file that has no others.
spec fn shared_space(names: [SharedName]) -> Int {
  last = names.last() else return 0
  is_last_name = count_of(last.file, names) == last.name_count
  shared_space(names[..names.size - 1]) + if is_last_name { last.bytes } else { 0 }
}

// The inodes that come back when these names are removed: one for each file that has no others.
spec fn shared_inodes(names: [SharedName]) -> Int {
  last = names.last() else return 0
  is_last_name = count_of(last.file, names) == last.name_count
  shared_inodes(names[..names.size - 1]) + if is_last_name { 1 } else { 0 }
}

// The space that comes back when all of these trees are removed.
spec fn space_from(trees: [Tree]) -> Int {
  trees.sum(tree => tree.usage.own_bytes) + shared_space(shared_names(trees))
}

spec fn inodes_from(trees: [Tree]) -> Int {
  trees.sum(tree => tree.usage.own_inodes) + shared_inodes(shared_names(trees))
}

spec fn would_meet(trees: [Tree], goal: Amount) -> Bool {
  space_from(trees) >= goal.bytes and inodes_from(trees) >= goal.inodes
}

// Files that keep a name somewhere else add nothing to an estimate.
pub proof fn links_kept_elsewhere_count_for_nothing(names: [SharedName]) {
  require every name in names { count_of(name.file, names) < name.name_count }

  claim shared_space(names) == 0 and shared_inodes(names) == 0

  if names.size > 0 {
    links_kept_elsewhere_count_for_nothing(names[..names.size - 1])
  }
}
