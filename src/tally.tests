import system { FileTime }
import ./plan { FileKey, Identity, Usage }

fn tree_of(own_bytes: Size) -> Tree {
  Tree {
    name: "job",
    top: Identity { key: FileKey { device: 1, inode: 1 } },
    last_used: FileTime.from_seconds(0),
    usage: Usage { own_bytes },
  }
}

test "a missed name keeps the limit on a retried tree, but leaves a refilling one uncertain" {
  (is_partly_measured, has_missed_names, freed, freed_while_refilling) =
    each((false, false, 200, 200), (false, true, 200, 0), (true, each(false, true), 900, 0))
  measured = Tree { ..tree_of(300), is_partly_measured, has_missed_names }
  tally = Tally { removed_bytes: 900, has_retried: true }
  expect tally.freed(measured, tree_of(100)) == freed
  expect tally.freed_while_refilling(measured, tree_of(100)) == freed_while_refilling
}
