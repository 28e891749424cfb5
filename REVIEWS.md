# Reviews

## 2027-01-06, at 57dc6b8
All of this was seen in the built program, on ext4 or tmpfs. "A plain user" is root without its
powers over modes, as in test/helpers.py.

### Bugs, worst first
**1. A file that's dated in the future lets a hard link elsewhere, or a chmod, freshen its tree.**
The wrong tree is then deleted, with no warning.

    echo x > cache; touch -d '+1 day' cache
    mkdir -p root/a; ln cache root/a/dep; sleep 2; mkdir root/b; sleep 1
    ln cache other
    scratch-cleaner root --free 1

- Right: `a` goes. The stalest go first, and NOTES.md says that a date in the future doesn't protect
  a tree, and that neither a chmod nor a hard link made elsewhere makes it fresher.
- It did: `removed "b"`, with exit 0. A chmod of the file, in place of the last `ln`, does the same.

The cleaner also does it to itself. Give trees `a`, `b` and `c` 1 MiB and a link to `cache` each, wait
3 s, and run `--free 3M --min-age 2s`.
- Right: all three go, with exit 0, as the dry run says, and as happens if `cache` has a usual date.
- It did: removed `a`, skipped `b` and `c` as "used too recently", and exited with 1.

**2. A refilling tree that also has a folder which can't be read "frees" the same space five times.**
Run `--free 40M` as a plain user. The stalest tree `a` has another user's folder of mode 700 with a
file in it, and a 10 MiB file that a stray writes again whenever it's gone, through its open folder.
Tree `b` has 50 MiB.
- Right: `a` counts for 0 B, and `b` goes. README.md says so of a tree that keeps refilling and
  couldn't all be measured, and rule 4 in NOTES.md counts only space that really comes back. NOTES.md
  does count all that was removed unless a tree is "abandoned for refilling", but this one refilled
  after every attempt.
- It did: `unfinished "a": 50.0 MiB freed, but can't remove …`, then `freed 50.0 MiB (52428800 bytes)
  of the 40.0 MiB asked for`, and exit 3, which means that enough was freed. `a` still had its 10 MiB
  and `b` was kept, so nothing came back.

**3. The user's own files are never removed if they're below another user's folder.** As a plain user,
run `--free 10M`. The stalest tree has `a/out` of 1 MiB and `a/build/mine/big` of 50 MiB. All is the
user's own but `build`, which is another user's with mode 755, as a container may leave it. A fresher
tree `b` has 1 MiB.
- Right: `big` goes, as it does with that user's `rm -rf`. Then `a` is unfinished with 51 MiB freed,
  `b` is kept, and the exit code is 3. The dry run lists only `a`, for 51 MiB, and SPEC.md asks that
  the estimate be of space that would really come back.
- It did: `unfinished "a": 1.0 MiB freed, but can't remove "mine"`, removed `b` too, and exited with
  1. The next run also left `big`, and freed 0 B.

**4. Under umask 777, the cleaner locks itself out of a tree for good.** As a plain user with that
umask, run `--free 1 --history log` on one tree that has no lock file.
- Right: it's removed and recorded. Nobody holds its lock, and the ticket allows for any umask.
- It did: left a `.lock` of mode 000 there, printed `skipped "a": can't check its lock: access is
  denied`, and exited with 1. A later run with a usual umask skipped it too.

**5. A false alarm, even in a dry run.** As root, run `--free 1 -n` on a tree whose top has mode 1777
and whose `.lock` is another user's.
- Right: nothing on standard error, since nothing is wrong and a dry run writes nothing.
- It did: `A write was denied, … Someone may have planted it. Remove it, …`, which names no file. The
  report and the exit code were right. Cron would mail that, and it's said of a held lock too, whose
  removal would cost a live job its tree.

### Known gaps that could hurt, for the owner to decide
README.md or NOTES.md allows each of these.
- **A file outside the root can be deleted.** A process that moved the `.cleaning-` folder out during
  its removal saw it shrink afterward in 3 of 30 tries. SPEC.md makes no such exception.
- **`--min-age` misses some fresh work.** With `--min-age 2s`, a plain user's run removed a tree whose
  file had just been rewritten in a folder of mode 300. An older folder that had just been moved into
  the root with `mv` went too.
- **Only the lock file in a tree's top protects it.** Trees went while `a/sub/.lock` was held, and
  while the folder `b` itself had an flock.
- **A run that's stopped during a removal loses the job's name.** After a SIGTERM, the next run's
  history had only `removed ".cleaning-a07dad1c651c8625"`, so it can't say where `job` went.
- **Any job can stop or stall the cleaning.** While `flock -s root` is held, which only takes the right
  to read the root, a run exits with 2. A process that kept taking a lease on the history made three
  small trees take 135 s, with no complaint. That comes close to a history that stops the cleaning.
- **Any job can take the history over, by making it first.** In a sticky root, even root then records
  nothing, and exits with 3. In a root of mode 777 the file stays the job's to edit, with no warning.
- **Trees that can't be finished slow every run.** With 100 of them, each holding another user's
  folder, a plain user's run took 75 s before it removed anything, and added 100 lines to the history.
- **`--free` counts a file that's still open.** `--free 40M` reported its 50 MiB, and exited with 0.

### Tried, with no fault found
- 400 random roots with odd names, any folder modes, pipes, sparse files and both kinds of link. Dry
  and real totals matched a separate count, the history matched the report, and a linked file outside
  kept its mode.
- A branching tree of 100,000 levels with 16 descriptors (21 s), 70,000 folders on ext4 (10 s), and
  30,000 trees with a level and a history (3 s).
- Processes that kept swapping folders for links, and the history for pipes and both kinds of link.
- Odd names for the root and the history, odd sizes and ages, an empty ROOT, `--history --dry-run`,
  and the earliest and latest dates that a file can have.
- Output that's closed, full or sent to the history itself, a locked history, 6 to 10 descriptors, and
  root cleaning other users' trees in a sticky root.

Not tried: mounts, a full disk, reflinks, network disks and a machine without /proc.

### What's called proved
In a scratch copy with all five of these slips, `stet prove` still proved all 151 claims. Each of the
four changed files failed the tests by itself. README.md now calls these jobs only tested.
- `measure.tree` throws away its entries' dates at the end, so `--min-age` goes by creation alone.
- A dry run doesn't look at locks.
- A removed tree that frees 0 B gets no line, in the report or the history, and the rest say 1 B.
- Every `removed` and `unfinished` line names the first tree.
- `history.append` writes a line of junk after each real one.

## 2027-01-06, a second look, at 27b4fa3
The code is the same, so bugs 1 to 5 are still open, and these are numbered on from them. All of this
was seen in the built program, on ext4 unless it says otherwise. "A plain user" is as above.

### Bugs, worst first
**6. A job that's started afresh during a run loses its new tree, and a staler one is kept.**

    mkdir -p root/a; (cd root/a; touch $(seq 50000)); sleep 1
    for t in b c; do mkdir root/$t; head -c 10M /dev/zero > root/$t/out; sleep 1; done
    scratch-cleaner root --free 5M &
    while [ -d root/a ]; do :; done
    rm -r root/b; mkdir root/b; head -c 10M /dev/zero > root/b/new; wait

- Right: `skipped "b": it was moved or replaced during this run`, and `c` goes, as happens on tmpfs.
  The stalest go first, and the new `b` is the freshest tree, which the survey never saw.
- It did: `removed "b"`, with the old `b`'s date, kept `c`, and exited with 0, in 5 of 5 tries. In
  each, ext4 gave the new folder the old one's inode number.

`--min-age` kept the new tree there, but doesn't if it's made just after the old one's last
measurement. That moment is brief, so hold it open with
`strace -f -e inject=fstatfs:delay_enter=1000000:when=3`. Run `--keep-free 100% --min-age 3s` on one
empty tree that's 4 s old, and after 0.5 s remove it, make it again and write a file in it.
- Right: it's kept, by rule 8 in NOTES.md.
- It did: removed it when it was half a second old, in the 3 of 4 tries that reused the number.

**7. A job can get its lock during a removal, and lose all of its tree while it holds it.** As a plain
user, run `--free 1` on a tree of 20,000 files whose `.lock` has mode 444, or is another user's with
mode 644. Once the tree has been renamed, a job that has the folder open takes a shared fcntl lock on
that file, as with Python's `lockf(file, LOCK_SH | LOCK_NB)`.
- Right: the job is refused, as it is with the user's own `.lock` of mode 644. Or else the removal
  stops: rule 2 says that a job that holds its lock keeps its tree, and NOTES.md says that the tree is
  unfinished if a job gets the lock once its removal has begun.
- It did: the job got the lock, and then listed all 20,000 files. The run deleted them, printed
  `removed "a"`, and exited with 0. Root does so too, with another user's `.lock` in a top of mode 1777.

**8. The dry run names one tree, and the real run deletes another.** The root is another user's, with
mode 1777. So is the stalest tree, `theirs`, with mode 755. It and the user's own `mine` have 10 MiB
each. As a plain user, run `--free 5M -n`, and then `--free 5M`, with nothing changed in between.
- Right: the dry run lists `mine`. README.md says that it lists the trees that would go, and offers
  it as the check before a risky run. SPEC.md asks for space that would really come back.
- It did: only `would remove "theirs"`, with exit 0. The real run skipped that, and removed `mine`.

**9. The report and the history give a wrong "last used".** Make `a` and `b` as in bug 6, wait 5 s, and
run `--free 5M --history log`. While `a` is being removed, run `echo x > root/b/new`.
- Right: `b` may go, since NOTES.md keeps the survey's order, but its line has the time of that write.
  README.md says that a tree was last used when the newest thing in it was written, and `b` was
  measured again after it.
- It did: `removed "b": 10.0 MiB, last used 2027-01-06 16:18:27 UTC`, for a write at 16:18:32. So the
  history tells a job that lost fresh work that its tree was idle.

**10. The user's own folder of mode 300 is never removed if the tree's top is another user's.** Tree
`a` is another user's with mode 777, as a farm's daemon may make it. `a/mine`, `a/mine/drop` of mode
300, and `a/mine/drop/big` of 20 MiB are the user's own. As a plain user, run `--free 10M`.
- Right: `a` goes, as it does if `drop` has mode 000. That's rule 6, and NOTES.md only asks that the
  user own the folder above an unreadable one, which is so here.
- It did: `unfinished "a": … can't remove ".cleaning-bfc05065fe906db3": access is denied`, removed a
  fresher tree too, and exited with 1. The next run also left `big`.

**11. A job that deletes its lock file as it unlocks gives false trouble.** A process keeps making,
locking, deleting and closing `live/.lock`. Run `--free 1 -n`, with a stale tree beside it.
- Right: exit 0. At each moment the lock is held, free or missing, and none of those is trouble.
- It did: `skipped "live": can't check its lock: no such file or folder`, and exit 3, in 85 of 500 runs.

### Known gaps that could hurt, for the owner to decide
The tickets, README.md or NOTES.md allow each of these, or don't rule it out.
- **A job can have root publish another user's private file.** A plain user moved a file of mode 600,
  which it couldn't read, from a folder of mode 777 to the history's name. Root's next run gave it
  mode 644, and the user then read it.
- **A job that locks each step can lose a step's output, even with `--min-age`.** During the last
  measurement of 200,000 files, `flock -n root/a/.lock sh -c 'echo r > root/a/result'` succeeded. The
  tree then went, under `--min-age 2s`.
- **A job that waited for the lock during a removal isn't protected by it.** It got the lock on the
  deleted file, and made its folder again. The next run removed that, while it still held the lock.
- **A workspace that's filled again with old files looks stale.** `--min-age 2s` removed an older
  folder straight after `cp -a template/. root/a/`.
- **Only the last `--lock-name` counts, with no warning.** `--lock-name one --lock-name two` removed a
  tree while `one` was held.
- **A slip in a level isn't refused.** `--keep-free 100..200G` starts at 100 bytes, so it had nothing to
  do with 80 GiB free. `--keep-free 500T`, on a disk of 252 GiB, removed every tree.
- **A plain user's run disturbs other users' trees, and frees nothing.** In a root that isn't sticky,
  such a tree was left whole under a `.cleaning-` name. In a sticky one, a tree of mode 777 was given
  a `.lock`, and root's next run skipped it as used too recently.
- **Some dead trees are skipped by every run.** That's so if `.lock` is a folder or a symbolic link, as
  `mkdir` and `ln -s` locks leave it. For a plain user, it's also so if it or the top has mode 000.
- **A full disk can stay full.** With every rename made to fail for lack of space, a tree whose only
  file was 80 levels down freed 0 B. A plain user's run also left a folder of mode 000 just two levels
  down, a limit that NOTES.md doesn't give.

### Tried, with no fault found
- 150 random roots with two owners, sticky and set-group-ID folders, inner folders named like leftovers,
  and shared and exclusive locks of both kinds. Locked and skipped trees, and a linked folder outside,
  kept their names, modes and dates, and each total matched the blocks that went.
- 1,100,000 hard links in one folder, shared with another tree (12 s, 160 MB).
- Devices, sockets, an immutable file, files with ACLs, and a job that deletes its own tree meanwhile.
- A history that's append-only or over the limit on file size, and standard error on /dev/full.
- Root, lock and history names that aren't UTF-8, a root below a folder that can't be searched, and
  many inherited descriptors. A root past the path limit is cleaned, and the run says that it can't
  write the history.
- Failures injected by strace: a kernel without openat2 or statx, a disk without exclusive renames or
  flock, and errors in listing and removing. Folders were also swapped for links under the first two.

Not tried: mounts, a disk that's really full, reflinks, network disks and a machine without /proc.
What README.md calls proved wasn't checked again.
