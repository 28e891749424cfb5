# Notes

## What must always hold
1. Nothing outside the root is deleted or has its permissions changed, whatever is swapped or moved
   during the run.
2. A job that holds its lock keeps its tree, and the mode of its top, whatever the lock file's owner
   or mode.
3. The stalest trees go first, and no tree goes once the goal is met: by the space that has come
   back for `--free`, and by what the disk shows for a level.
4. Only space that would really come back is counted: not the holes in a sparse file, and not a file
   that keeps a name somewhere else.
5. A dry run changes nothing.
6. No tree is too deep, too read-only or too oddly named to remove.
7. The run ends even if a tree keeps refilling, and a tree that's still there is never reported as
   removed.
8. `--min-age` keeps a job's tree that was made within that time, whatever its files' dates, where
   the disk records creation.
9. With a level, no tree's removal begins unless the disk was seen to be short after that tree's
   last measurement.
10. A real run only says that there's enough room if the disk itself showed that, after the run's
    last removal.
11. With `--history`, every tree that a run reports as removed or unfinished has its line in the
    history, unless the run says that it couldn't write it.
12. A history that can't be written never stops the cleaning.
13. A folder that's made after the survey is never removed in an older tree's turn, where the disk
    can show the difference.
14. Writing the history never lets anyone read another user's file who couldn't before.

## Other rules
- Files and symbolic links directly in the root are left alone, and so is `lost+found`.
- The root can't be `/`. It may be named through a link.
- If the request can't be met, every tree that may go is removed, and the shortfall is reported.
- A run with a level starts if the disk lacks the low end of any level, and then works toward the
  high end of all of them. A shortfall is from the high end, in whole bytes or inodes.
- A percentage is of the disk's figures at each reading, so it follows a disk that's resized.
- The first reading after the start that shows enough room, or that fails, ends the run. One that
  fails isn't tried again, and its cause goes to standard error.
- A disk that can't be read at the start exits with 2. One that stops giving a level's figure later
  on counts as one that can't be read.
- A level is for the disk of the root that was opened, even if the root is then renamed or the link
  that named it is changed. If no path leads to that root any more, the disk can't be read.
- A dry run with nothing to do prints the same line as a real run. Either still needs the root's
  lock.
- A range has exactly two dots between its ends, so `1G...5G` is malformed.
- A lock file that merely exists protects nothing, and nor does one beside the tree, such as
  `job.lock`.
- One run at a time may use a root, dry or not. A second exits with 2.
- Trees of the same age go in order of name. A stale tree goes in its turn even if it frees little.
- Reading a file doesn't make its tree fresher. Nor does a chmod or a hard link that's made
  elsewhere, within the limits that README.md gives for dates in the future.
- A tree that can't all be read is as old as what was seen of it, so a file that was just rewritten
  in an unreadable folder doesn't protect it.
- A tree is measured again when its turn comes, and is skipped if it's too fresh by then. The order
  of the trees stays as the survey found it.
- A tree that's remade after the survey is skipped as moved or replaced, even if the new one is
  locked or too recent.
- Measuring takes each lock for an instant, so a job that tries its lock without waiting may be
  refused then. A job that waits for the lock during a removal gets it when its tree has gone.
- A lease on a lock file holds the run up until Linux breaks it, which usually takes 45 s. So does a
  write lease on a file that's dated in the future.
- A tree with no lock file is given one while it's being removed. If that can't be made, as on a
  full disk, or is deleted, the removal stops as soon as a job makes and locks one.
- While folders can't be renamed, as on a full disk, removal goes 64 levels down. A deeper tree is
  unfinished until there's room.
- If the root can't be written, each tree is skipped as it is, without being given a lock file.
- If a job gets a tree's lock once its removal has begun, the tree is reported as unfinished. A job
  can get a shared fcntl lock then if the cleaner can't write the lock file.
- A tree is skipped if it has a mounted folder or a btrfs subvolume in it. A mounted file isn't
  noticed: it's in the estimate, and its tree is removed around it and reported as unfinished.
- A tree is skipped, as one that couldn't be checked, if its top folder or lock file can't be read,
  if its lock file isn't a regular file, or if it can't be renamed. So is any name in the root that
  can't be examined.
- A closed top that's kept ends the run with the mode, names and age that it had, unless its job
  chose another mode while it was open. If its mode can't be put back, the tree is skipped with that
  reason, as one that couldn't be checked.
- A closed top that's moved out of the root while it's open keeps the owner's rights, even if its
  job holds the lock, since nothing outside the root may be changed. One that's renamed within the
  root gets its mode back.
- A set-group-ID top isn't opened unless the cleaner's user is in its group, since Linux would drop
  that bit for good. It's skipped as one whose lock can't be checked.
- A closed top that's dated in the future is given the date that it counts as before it's opened, so
  its age stays the same.
- Measuring changes no mode but a closed top's, so without root it leaves out folders that can't be
  read. The dry run then says "at least". Removal gives their owner the rights that it needs. For
  that, the cleaner's user has to own the folder above an unreadable one too.
- A measurement or an attempt at removal enters at most 10,000 folders that were made or changed
  after the work began. The pauses between attempts are 50, 100, 200 and 400 ms.
- A folder's listing stops after a million more names than the folder has bytes. The tree is then
  partly measured, or gets another attempt. If it's the root's listing, the run exits with 2.
- A tree that takes more than one attempt counts for no more than it has shrunk by, if it could all
  be measured. Otherwise all that was removed counts, unless it's abandoned for refilling.
- An abandoned tree also counts for 0 B if a name in it went between being listed and being looked
  at, in either measurement, since that may have been renamed and not deleted.
- An unfinished tree stays under its `.cleaning-` name, with its folders rearranged, and the run goes
  on to the next tree. Any tree that's named `.cleaning-` and 16 hex digits counts as a leftover, and
  `--min-age` doesn't keep it.
- If a removed tree's name is back in the root, it's reported as unfinished and left alone, since it
  may be a new job's.
- Measuring needs a limit of at least 10 open files, and is slow on very deep trees below about 16.
- A line goes into the history just before it's printed, so a run that's killed may have recorded a
  tree that it didn't report. Lines aren't synced, so a power cut can lose the latest.
- The history is opened anew for each line, and again if it loses its name before it has been checked.
  After ten tries for one line, the run says that it can't write the history.
- If the history ends in the middle of a line, as after a full disk, that part stays, and the next
  line starts on a line of its own.
- A line is still added if only the mode can't be set. A line that couldn't be added isn't tried
  again.
- A folder that has the history's name is a tree like any other. Once it has gone, the file is made.
- Rule 1 outranks the history's mode. A link or a mounted file is refused even if it has mode 644
  already, so the history can't be rotated with `ln`.
- Another user's history needs the right to read for its owner, its group and others alike, so mode
  604 is refused. One that's accepted is given mode 644 like any other.
- A history's owner is the one that the disk shows. Where that isn't the user who made it, as on NFS
  with root_squash, one that the cleaner makes under a umask such as 077 is refused.
- In a sticky root that everyone can write, a history that's another user's can't be written.
- A lease on the history holds the run up, as one on a lock file does.
