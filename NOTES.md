# Notes

## Open questions about the spec
- **Where is a job's lock file, and how is it held?** The spec doesn't say. Here it's `.lock` in the
  job's top folder (`--lock-name` changes the name), and any flock or fcntl lock on it counts. A
  lock file that merely exists protects nothing, and nor does one beside the tree, such as
  `job.lock`.
- **What if the request can't be met?** Here every tree that may be removed is removed, and the run
  reports the shortfall. The other reading is to remove nothing.

## What must always hold
1. Nothing outside the root is deleted or has its permissions changed, whatever is swapped or moved
   during the run.
2. A job that holds its lock keeps its tree.
3. The stalest trees go first, and no tree goes once enough space has come back.
4. Only space that would really come back is counted: not the holes in a sparse file, and not a file
   that keeps a name somewhere else.
5. A dry run changes nothing.
6. No tree is too deep, too read-only or too oddly named to remove.
7. The run ends even if a tree keeps refilling, and a tree that's still there is never reported as
   removed.
