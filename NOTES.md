# Notes

## Open questions
None.

## Rules that must always hold
1. Every object that strong links lead to from a root survives a compaction with its data unchanged,
   and no other does. So neither a handle nor a weak link keeps an object alive.
2. Survivors keep their order, with no gaps between them.
3. Every strong link and root still leads to the same object, and so does a weak link to a survivor.
   Each is corrected exactly once, even in an object that's split between regions.
4. The final heap is byte for byte the same with any number of threads or spares. So are its handles
   and both reports.
5. No region is overwritten while its old contents are still needed.
6. A compaction never uses more spare region buffers than I allowed.
7. A compaction always finishes, even with no spares.
8. Allowing more threads never makes the pause several times longer, whatever garbage the heap has.
9. A compaction never works on more threads at once than I allowed.
10. A handle or a weak link leads to the object that it was made for, or to nothing. It never leads
    to another, and no compaction or drop takes it from a survivor.
11. A heap never gives a handle's number twice.
12. A drop never takes an object that a root, or a strong link in an object that stays, leads to.
13. The objects before a drop keep their addresses and their data. Garbage among them stays too.
14. An object that's allocated after a drop starts with empty links and data of 0, like any other.
15. A drop that fails changes nothing.
16. A pause stays in proportion to the heap, whatever its shape and the size of its regions.

## Other rules
- The longest chain of waits is measured before spares cut it, so it's the same on every run.
- An object is a header word, then its links, then its data. A link always refers to a whole object.
- Marking has no fixed memory limit, and README.md gives the figures.
- An address is a plain position. One from before a compaction or a drop is refused only if no
  object has it now, and otherwise it names that object.
- A handle works until a compaction or a drop removes its object or I release it, even if the object
  is unreachable. Then it gives nothing, for good, and costs no lasting memory or time.
- A plain compaction's result has no report. That comes from `compact_and_report`.
- A drop reports the handles and weak links that it takes, and no later compaction reports them
  again. It counts the links in all the objects that stay, reachable or not.
- A drop checks its address first, then the roots, and then the links from the lowest. Only the
  first obstacle is reported.
- Clearing a refused drop by README.md's advice takes no longer than about one compaction on one
  thread.
- In the working day's scene, dropping a 115 MiB import takes at most a tenth as long as a
  compaction on one thread. It can take longer if a thousand or so places in the scene have, or have
  had, links into that import itself. With none it takes a few milliseconds at most, whatever was
  dropped before it.
- After any number of compactions, a drop takes at most about twice as long as after none.
- A heap whose next handle would be the largest Int, 2^63 - 1, panics when it's asked for one.
- An image's words are checked first, then its roots, and then its handles: the next number, their
  order and their addresses. Only the first damage is reported.
- Setting a link counts as a change, weak or strong, even if it was the same before.
- With a million handles, and every node's link back to its group weak, the working day's pauses are
  at most about twice as long as without.
- From 500 to 20,000 scattered lists, on any number of threads, pause for at most about twice as
  long as the same nodes in 500 lists do on one thread.
- After a long undo history is thrown away, the pause on any number of threads is at most about
  twice that on one, give or take 5 ms.
- A region's marks take time for its whole size, even if it's nearly empty. README.md has the
  figure.
- Overlapping lists in large regions pause for at most about three times as long as they do in
  default ones, on one thread.
- A heap in which no region has to wait has an empty chain. Of several longest chains, the one that
  ends at the lowest region is returned.
- `spares_used` is the only part of a result that can differ from run to run. It's 0 on one thread.
- `spares` is an upper limit too. No more than eight are used, or one for each 32 regions of the
  packed heap if that's more.
- `threads` is from 1 to 256, and is an upper limit. No more run at once than there are cores.
  Marking uses 96 at most, and fewer when there's too little work in hand to share among them.
- The regions that a compaction or a drop empties are freed for the program to use again, though its
  size in memory may not fall. Until a compaction ends, their buffers may be used for other
  destinations. `spares_used` counts only the buffers that had to be allocated beyond those.
- In a server's request or an isolated task, Stet runs the work on one thread, and copies each
  region as it's shared. The result is the same.
