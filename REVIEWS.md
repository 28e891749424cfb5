# Reviews

## 2027-01-06, at 57dc6b8
All of this was seen in the built program, on ext4 or tmpfs. "A plain user" is root without its
powers over modes, as in test/helpers.py.

### Bugs, worst first
**1. A file that's dated in the future lets a hard link elsewhere, or a chmod, freshen its tree.**
The wrong tree is then deleted, with no warning.

    echo x > cache; touch -d '+1 day' cache
    mkdir -p root/a; ln cache root/a/dep; sleep 2; mkdir root/b; sleep 1
    ln cache other
    scratch-cleaner root --free 1

- Right: `a` goes. The stalest go first, and NOTES.md says that a date in the future doesn't protect
  a tree, and that neither a chmod nor a hard link made elsewhere makes it fresher.
- It did: `removed "b"`, with exit 0. A chmod of the file, in place of the last `ln`, does the same.

The cleaner also does it to itself. Give trees `a`, `b` and `c` 1 MiB and a link to `cache` each, wait
3 s, and run `--free 3M --min-age 2s`.
- Right: all three go, with exit 0, as the dry run says, and as happens if `cache` has a usual date.
- It did: removed `a`, skipped `b` and `c` as "used too recently", and exited with 1.

**2. A refilling tree that also has a folder which can't be read "frees" the same space five times.**
Run `--free 40M` as a plain user. The stalest tree `a` has another user's folder of mode 700 with a
file in it, and a 10 MiB file that a stray writes again whenever it's gone, through its open folder.
Tree `b` has 50 MiB.
- Right: `a` counts for 0 B, and `b` goes. README.md says so of a tree that keeps refilling and
  couldn't all be measured, and rule 4 in NOTES.md counts only space that really comes back. NOTES.md
  does count all that was removed unless a tree is "abandoned for refilling", but this one refilled
  after every attempt.
- It did: `unfinished "a": 50.0 MiB freed, but can't remove …`, then `freed 50.0 MiB (52428800 bytes)
  of the 40.0 MiB asked for`, and exit 3, which means that enough was freed. `a` still had its 10 MiB
  and `b` was kept, so nothing came back.

**3. The user's own files are never removed if they're below another user's folder.** As a plain user,
run `--free 10M`. The stalest tree has `a/out` of 1 MiB and `a/build/mine/big` of 50 MiB. All is the
user's own but `build`, which is another user's with mode 755, as a container may leave it. A fresher
tree `b` has 1 MiB.
- Right: `big` goes, as it does with that user's `rm -rf`. Then `a` is unfinished with 51 MiB freed,
  `b` is kept, and the exit code is 3. The dry run lists only `a`, for 51 MiB, and SPEC.md asks that
  the estimate be of space that would really come back.
- It did: `unfinished "a": 1.0 MiB freed, but can't remove "mine"`, removed `b` too, and exited with
  1. The next run also left `big`, and freed 0 B.

**4. Under umask 777, the cleaner locks itself out of a tree for good.** As a plain user with that
umask, run `--free 1 --history log` on one tree that has no lock file.
- Right: it's removed and recorded. Nobody holds its lock, and the ticket allows for any umask.
- It did: left a `.lock` of mode 000 there, printed `skipped "a": can't check its lock: access is
  denied`, and exited with 1. A later run with a usual umask skipped it too.

**5. A false alarm, even in a dry run.** As root, run `--free 1 -n` on a tree whose top has mode 1777
and whose `.lock` is another user's.
- Right: nothing on standard error, since nothing is wrong and a dry run writes nothing.
- It did: `A write was denied, … Someone may have planted it. Remove it, …`, which names no file. The
  report and the exit code were right. Cron would mail that, and it's said of a held lock too, whose
  removal would cost a live job its tree.

### Known gaps that could hurt, for the owner to decide
README.md or NOTES.md allows each of these.
- **A file outside the root can be deleted.** A process that moved the `.cleaning-` folder out during
  its removal saw it shrink afterward in 3 of 30 tries. SPEC.md makes no such exception.
- **`--min-age` misses some fresh work.** With `--min-age 2s`, a plain user's run removed a tree whose
  file had just been rewritten in a folder of mode 300. An older folder that had just been moved into
  the root with `mv` went too.
- **Only the lock file in a tree's top protects it.** Trees went while `a/sub/.lock` was held, and
  while the folder `b` itself had an flock.
- **A run that's stopped during a removal loses the job's name.** After a SIGTERM, the next run's
  history had only `removed ".cleaning-a07dad1c651c8625"`, so it can't say where `job` went.
- **Any job can stop or stall the cleaning.** While `flock -s root` is held, which only takes the right
  to read the root, a run exits with 2. A process that kept taking a lease on the history made three
  small trees take 135 s, with no complaint. That comes close to a history that stops the cleaning.
- **Any job can take the history over, by making it first.** In a sticky root, even root then records
  nothing, and exits with 3. In a root of mode 777 the file stays the job's to edit, with no warning.
- **Trees that can't be finished slow every run.** With 100 of them, each holding another user's
  folder, a plain user's run took 75 s before it removed anything, and added 100 lines to the history.
- **`--free` counts a file that's still open.** `--free 40M` reported its 50 MiB, and exited with 0.

### Tried, with no fault found
- 400 random roots with odd names, any folder modes, pipes, sparse files and both kinds of link. Dry
  and real totals matched a separate count, the history matched the report, and a linked file outside
  kept its mode.
- A branching tree of 100,000 levels with 16 descriptors (21 s), 70,000 folders on ext4 (10 s), and
  30,000 trees with a level and a history (3 s).
- Processes that kept swapping folders for links, and the history for pipes and both kinds of link.
- Odd names for the root and the history, odd sizes and ages, an empty ROOT, `--history --dry-run`,
  and the earliest and latest dates that a file can have.
- Output that's closed, full or sent to the history itself, a locked history, 6 to 10 descriptors, and
  root cleaning other users' trees in a sticky root.

Not tried: mounts, a full disk, reflinks, network disks and a machine without /proc.

### What's called proved
In a scratch copy with all five of these slips, `stet prove` still proved all 151 claims. Each of the
four changed files failed the tests by itself. README.md now calls these jobs only tested.
- `measure.tree` throws away its entries' dates at the end, so `--min-age` goes by creation alone.
- A dry run doesn't look at locks.
- A removed tree that frees 0 B gets no line, in the report or the history, and the rest say 1 B.
- Every `removed` and `unfinished` line names the first tree.
- `history.append` writes a line of junk after each real one.
