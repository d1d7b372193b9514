# Notes

## Open questions
- **Is the longest chain of waits measured before or after the spares break it up?** Here it's
  before. That chain depends only on the heap, so it's the same on every run. Where a spare cuts it
  depends on how the threads happen to be timed.
- **What does an object look like?** SPEC.md doesn't say. Here it's a header word, then its links,
  then its data, and a link always refers to a whole object.
- **Should marking have a memory limit?** SPEC.md only limits the spare buffers. Here the marker's
  work lists grow as they need to, which README.md has figures for. With a limit, marking would have
  to search the heap again for the work that it dropped, and those heaps would pause for longer.
- **Should an address from before a compaction always be refused?** Here it's refused only if no
  object has it now, and otherwise it quietly names another object, so keep any that you need as
  roots. To refuse them all, an address would have to say which compaction it's from, and would no
  longer be a plain position.

## Rules that must always hold
1. Every object that I can reach from a root survives with its data unchanged, and no other does.
2. Survivors keep their order, with no gaps between them.
3. Every link and root still leads to the same object. Each is corrected exactly once, even in an
   object that's split between regions.
4. The final heap is byte for byte the same with any number of threads or spares.
5. No region is overwritten while its old contents are still needed.
6. A compaction never uses more spare region buffers than I allowed.
7. A compaction always finishes, even with no spares.

## Other rules
- A heap in which no region has to wait has an empty chain. Of several longest chains, the one that
  ends at the lowest region is returned.
- `spares_used` is the only part of a result that can differ from run to run. It's 0 on one thread.
- `threads` is from 1 to 256, and is an upper limit. No more run at once than there are cores.
- The regions that a compaction empties are freed for the program to use again, though its size in
  memory may not fall. Until the compaction ends, their buffers may be used for other destinations.
  `spares_used` counts only the buffers that had to be allocated beyond those.
- In a server's request or an isolated task, Stet runs the work on one thread, and copies each
  region as it's shared. The result is the same.
