# Notes

## Open questions
None.

## Rules that must always hold
1. Every object that strong links lead to from a root survives a compaction with its data unchanged,
   and no other does. So neither a handle nor a weak link keeps an object alive.
2. Survivors keep their order, with no gaps between them.
3. Every strong link and root still leads to the same object after a compaction. Each link is
   corrected exactly once, even in an object that's split between regions.
4. A handle or a weak link leads to the object that it was made for, or to nothing. It never leads
   to another, and no compaction or drop takes it from a survivor.
5. A heap never gives a handle's number twice.
6. The final heap is byte for byte the same with any number of threads or spares. So are its
   handles, its report and the longest chain of waits.
7. No region is overwritten while its old contents are still needed.
8. A compaction never uses more spares, or more threads at once, than I allowed. It always finishes,
   even with no spares.
9. Allowing more threads never makes the pause several times longer, whatever garbage the heap has.
   After a long undo history is thrown away, the pause is at most about twice that on one thread,
   give or take 5 ms. For 500 to 20,000 scattered lists, it's at most about twice what the same
   nodes take in 500 lists on one thread.
10. A pause stays in proportion to the heap, whatever its shape and the size of its regions, apart
    from the time for a huge region's marks. Overlapping lists in large regions take at most about
    three times as long as they do in default ones on one thread.
11. A drop never takes an object that a root, or a strong link in an object that stays, leads to.
12. The objects before a drop keep their addresses and their data. Garbage among them stays too.
13. An object that's allocated after a drop starts with empty links and data of 0, like any other.
14. A drop that fails changes nothing.

## Other rules
- In the working day's scene, dropping a 115 MiB import takes at most a tenth as long as a
  compaction on one thread, unless a thousand or so places have, or have had, links into that
  import. With none it takes a few milliseconds at most, whatever was dropped before it. No number
  of compactions makes a drop take more than about twice as long. Clearing a refusal by README.md's
  advice takes no longer than about one compaction on one thread.
- With a million handles, and every node's link back to its group weak, the working day's pauses are
  at most about twice as long as without.
- A drop checks its address first, then the roots, and then the links from the lowest. Only the
  first obstacle is reported.
- A drop counts the weak links that it empties in all the objects that stay, reachable or not.
- Loading checks an image's words first, then its roots, and then its handles: the next number,
  their order and their addresses. Only the first damage is reported.
- A handle works until its object is removed or it's released, even if the object is unreachable.
  After that it costs no lasting memory or time.
- A heap whose next handle would be the largest Int, 2^63 - 1, panics when it's asked for one.
- Setting a link counts as a change, weak or strong, even if it was the same before.
- The longest chain of waits is measured before spares cut it, and is empty if no region has to
  wait. Of several longest chains, the one that ends at the lowest region is returned.
- `spares_used` is the only part of a result that can differ from run to run, and it's 0 on one
  thread. It doesn't count the buffers of emptied regions, which other destinations may reuse.
- No more threads run at once than there are cores. Marking uses 96 at most, and fewer when there's
  too little work in hand to share among them.
- The regions that a compaction or a drop empties are freed for the program to use again, though its
  size in memory may not fall.
- In a server's request or an isolated task, Stet runs the work on one thread, and copies each
  region as it's shared. The result is the same.
