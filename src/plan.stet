// Decides the order in which trees go, and how much space each would give back. It uses no ports.
import system { FileTime }

// Identifies a file or a folder, whatever names it has.
pub data FileKey { device: Int, inode: Int }

// One name of a file that has several hard links. `bytes` come back only with the last of them.
pub data SharedName { file: FileKey, name_count: Int, bytes: Size }

// The disk space under a tree. `own_bytes` covers its folders and the files that have one name.
pub data Usage { own_bytes: Size = 0, shared: List<SharedName> = [] }

// A job's tree, as it was measured.
pub data Tree {
  name: List<u8>,
  top: FileKey,
  last_used: FileTime,
  usage: Usage,
  is_leftover: Bool = false,         // An earlier run began to remove it.
  is_partly_measured: Bool = false,  // It may hold more than `usage` says.
  has_missed_names: Bool = false,    // A name went as it was measured, and may only have moved.
}

// Leftovers are of no use to any job, and their removal has made them look fresh, so they go first.
// Ties go by name, so that a dry run and a real run agree.
pub fn stalest_first(trees: [Tree]) -> List<Tree> {
  claim is_permutation(result, trees)
  claim is_stalest_first(result)

  trees.sorted_by(tree => (not tree.is_leftover, tree.last_used, tree.name[..]))
}

pub spec fn is_stalest_first(trees: [Tree]) -> Bool {
  every later in 0..trees.size {
    every earlier in 0..later { may_go_before(trees[earlier], trees[later]) }
  }
}

spec fn may_go_before(first: Tree, second: Tree) -> Bool {
  if first.is_leftover == second.is_leftover {
    first.last_used <= second.last_used
  } else {
    first.is_leftover
  }
}

// Returns the space that would come back with each tree, if they were removed in this order. It
// stops at the first tree that meets the goal.
pub fn estimate(trees: [Tree], goal: Int) -> List<Size> {
  claim result.size <= trees.size
  claim every count in 0..=result.size { result[..count].sum() == space_from(trees[..count]) }

  // Enough trees are chosen, if there are enough, and none is chosen after that.
  claim result.size == trees.size or space_from(trees[..result.size]) >= goal
  claim every count in 0..result.size { space_from(trees[..count]) < goal }

  var gains = List<Size>(), total = 0, ledger = Ledger {}
  for at, tree in trees {
    invariant gains.size == at and total == gains.sum() and total == space_from(trees[..at])
    invariant ledger.gone == shared_names(trees[..at])

    if total >= goal { break }
    gain = tree.usage.own_bytes + ledger.remove_names(tree.usage.shared)
    gains.push(gain)
    total += gain
  }

  gains
}

// The space that would come back if this tree alone were removed.
pub fn space_in(tree: Tree) -> Size {
  claim result == tree.usage.own_bytes + shared_space(tree.usage.shared)

  var ledger = Ledger {}
  tree.usage.own_bytes + ledger.remove_names(tree.usage.shared)
}

// How many names of each shared file have gone so far.
type Ledger { counts: Map<FileKey, Int> = Map(), gone: ProofOnly<[SharedName]> = proof_only([]) }
  claim every file: FileKey { (@counts.get(file) else 0) == count_of(file, @gone) }

// Returns the file's size if this was its last name, and otherwise 0.
fn Ledger.remove_name(edit self, name: SharedName) -> Size {
  claim @gone == old @gone + [name]
  claim result == shared_space(@gone) - shared_space(old @gone)

  count = (@counts.get(name.file) else 0) + 1
  @counts[name.file] = count
  @gone = proof_only(@gone + [name])
  if count == name.name_count { name.bytes } else { 0 }
}

fn Ledger.remove_names(edit self, names: [SharedName]) -> Size {
  claim @gone == old @gone + names
  claim result == shared_space(@gone) - shared_space(old @gone)

  var bytes = 0
  for name in names { bytes += @remove_name(name) }

  bytes
}

spec fn count_of(file: FileKey, names: [SharedName]) -> Int {
  names.count(name => name.file == file)
}

spec fn shared_names(trees: [Tree]) -> [SharedName] {
  last = trees.last() else return []
  shared_names(trees[..trees.size - 1]) + last.usage.shared
}

// The space that comes back when these names are removed: that of each file that has no others.
spec fn shared_space(names: [SharedName]) -> Int {
  last = names.last() else return 0
  is_last_name = count_of(last.file, names) == last.name_count
  shared_space(names[..names.size - 1]) + if is_last_name { last.bytes } else { 0 }
}

// The space that comes back when all of these trees are removed.
spec fn space_from(trees: [Tree]) -> Int {
  trees.sum(tree => tree.usage.own_bytes) + shared_space(shared_names(trees))
}

// Files that keep a name somewhere else add nothing to an estimate.
pub proof fn links_kept_elsewhere_count_for_nothing(names: [SharedName]) {
  require every name in names { count_of(name.file, names) < name.name_count }

  claim shared_space(names) == 0

  if names.size > 0 {
    links_kept_elsewhere_count_for_nothing(names[..names.size - 1])
  }
}
