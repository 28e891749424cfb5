# Notes

## What must always hold
README.md's known limits give the cases where the program still falls short of these.

1. Nothing outside the root is deleted or has its permissions changed, whatever is swapped or moved
   during the run.
2. A job that holds its lock keeps its tree, and the mode of its top, whatever the lock file's owner
   or mode.
3. The stalest trees go first, and no tree goes once the goal is met. For `--free`, that goes by the
   space that has come back. With a level, no tree's removal begins unless the disk was seen to be
   short after that tree's last measurement.
4. Only space that would really come back is counted: not the holes in a sparse file, and not a file
   that keeps a name somewhere else.
5. A dry run changes nothing.
6. No tree is too deep, too read-only or too oddly named to remove.
7. The run ends even if a tree keeps refilling, and a tree that's still there is never reported as
   removed.
8. `--min-age` keeps a job's tree that was made within that time, whatever its files' dates, where
   the disk records creation.
9. A real run only says that there's enough room if the disk itself showed that, after the run's
   last removal.
10. With `--history`, every tree that a run reports as removed or unfinished has its line in the
    history, unless the run says that it couldn't write it. That never stops the cleaning.
11. A folder that's made after the survey is never removed in an older tree's turn, where the disk
    can show the difference.
12. Writing the history never lets anyone read another user's file who couldn't before.

## Other rules
### Starting
- The root can't be `/`. It may be named through a link.
- A run with nothing to do still needs the root's lock, and prints the same line if it's a dry run.
- Measuring needs a limit of at least 10 open files, and is slow on very deep trees below about 16.

### Levels
- A range has exactly two dots between its ends. A shortfall is from the high end, in whole bytes or
  inodes.
- A level is for the disk of the root that was opened, even if the root is then renamed or the link
  that named it is changed. A percentage is of that disk's figures at each reading, so it follows a
  disk that's resized.
- The disk can't be read if no path leads to the root any more, or if it stops giving a level's
  figure. At the start, that exits with 2. After it, the first reading that fails or shows enough room
  ends the run. One that fails isn't tried again, and its cause goes to standard error.

### Which trees go
- Trees of the same age go in order of name. A stale tree goes in its turn even if it frees little.
- The order stays as the survey found it. A tree that's too fresh by its turn is skipped. One that
  has been remade is skipped as moved or replaced, even if the new one is locked or too recent.
- A tree is skipped if it has a mounted folder or a btrfs subvolume in it. A mounted file isn't
  noticed: it's in the estimate, and its tree is removed around it and reported as unfinished.
- A tree counts as one that couldn't be checked if its top or lock file can't be read, if its lock
  file isn't a regular file, or if it can't be renamed. So does any name in the root that can't be
  examined. If the root can't be written, each tree is skipped so without being given a lock file.

### Locks
- Measuring takes each lock for an instant, so a job that tries its lock without waiting may be
  refused then.
- A tree with no lock file is given one while it's being removed. If a job gets the lock all the same,
  as when that file can't be made or is deleted, the removal stops, and the tree is unfinished.

### Modes
- A closed top that's kept ends the run with the mode, names and age that it had, even if it's renamed
  within the root, unless its job chose another mode while it was open. To keep its age, one that's
  dated in the future is first given the date that it counts as. If its mode can't be put back, the
  tree is skipped with that reason, as one that couldn't be checked.
- A set-group-ID top isn't opened unless the cleaner's user is in its group, since Linux would drop
  that bit for good. It's skipped as one whose lock can't be checked.
- Measuring changes no mode but a closed top's. If it has to leave out a folder, the dry run says "at
  least". Removal gives a folder's owner the rights that it needs. For an unreadable folder, the
  cleaner's user has to own the one above it too, and that isn't always enough in another user's top.

### Trees that keep changing
- A measurement or an attempt at removal enters at most 10,000 folders that were made or changed
  after the work began. The pauses between attempts are 50, 100, 200 and 400 ms.
- A folder's listing stops after a million more names than the folder has bytes. The tree is then
  partly measured, or gets another attempt. If it's the root's listing, the run exits with 2.
- A tree that takes more than one attempt counts for no more than it has shrunk by, if it could all
  be measured. Otherwise all that was removed counts, unless it's abandoned for refilling. An
  abandoned tree also counts for 0 B if a name in it went between being listed and being looked at,
  in either measurement, since that may have been renamed and not deleted.
- An unfinished tree stays under its `.cleaning-` name, with its folders rearranged.
- If a removed tree's name is back in the root, it's reported as unfinished and left alone, since it
  may be a new job's.

### The history
- A line goes into the history just before it's printed, so a run that's killed may have recorded a
  tree that it didn't report. Lines aren't synced, so a power cut can lose the latest.
- The history is opened anew for each line, and again if it loses its name before it has been checked.
  After ten tries for one line, the run says that it can't write the history.
- A line is still added if only the mode can't be set. One that couldn't be added isn't tried again.
  If part of it was written, as on a full disk, that stays, and the next starts on a line of its own.
- A folder that has the history's name is a tree like any other. Once it has gone, the file is made.
- A link or a mounted file is refused even if it has mode 644 already, so the history can't be rotated
  with `ln`.
- Another user's history needs the right to read for its owner, its group and others alike, so mode
  604 is refused. Its owner is the one that the disk shows. Where that isn't the user who made it, as
  on NFS with root_squash, one that the cleaner makes under a umask such as 077 is refused.
