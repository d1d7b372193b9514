# Notes

## Rules that must always hold
1. Every object that I can reach from a root survives with its data unchanged, and no other does.
2. Survivors keep their order, with no gaps between them.
3. Every link and root still leads to the same object. Each is corrected exactly once, even in an
   object that's split between regions.
4. The final heap is byte for byte the same with any number of threads or spares.
5. No region is overwritten while its old contents are still needed.
6. A compaction never uses more spare region buffers than I allowed.
7. A compaction always finishes, even with no spares.
8. Allowing more threads never makes the pause several times longer.
9. A compaction never works on more threads at once than I allowed.

## Other rules
- The longest chain of waits is measured before spares cut it, so it's the same on every run.
- An object is a header word, then its links, then its data. A link always refers to a whole object.
- Marking has no fixed memory limit, and README.md gives the figures.
- An address is a plain position. One from before a compaction is refused only if no object has it
  now, and otherwise it names that object.
- From 500 to 20,000 scattered lists, on any number of threads, pause for at most about twice as
  long as the same nodes in 500 lists do on one thread.
- A heap in which no region has to wait has an empty chain. Of several longest chains, the one that
  ends at the lowest region is returned.
- `spares_used` is the only part of a result that can differ from run to run. It's 0 on one thread.
- `spares` is an upper limit too. No more than eight are used, or one for each 32 regions of the
  packed heap if that's more.
- `threads` is from 1 to 256, and is an upper limit. No more run at once than there are cores.
  Marking uses 96 at most, and fewer when there's too little work in hand to share among them.
- The regions that a compaction empties are freed for the program to use again, though its size in
  memory may not fall. Until the compaction ends, their buffers may be used for other destinations.
  `spares_used` counts only the buffers that had to be allocated beyond those.
- In a server's request or an isolated task, Stet runs the work on one thread, and copies each
  region as it's shared. The result is the same.
