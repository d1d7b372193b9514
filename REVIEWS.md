# Reviews

## 2027-01-09, at c14011c
I found no wrong heap and no lost data. There are two bugs, both in how long a drop takes.

### Bugs
Both start from the working day's 4 GiB scene, `editor.open_scene(115_000, 1 << 16, edit rng)` with
seed 1, packed once. The import is
`first = editor.import_groups(edit heap, 115_000 * 131, edit rng)`, which is 115 MiB. The times are
from a built program, on four cores.

**1. Clearing a refused drop, in the way that README.md says, takes minutes.**
- Input: replace 5% of the groups, and import. Give an imported object to 3,000 nodes, as when an
  artist tries its material: 3,000 times, pick a random group and call `set_link(node, 1, first)` on
  its first node. Then cancel by README.md's advice for `held_by_link`, "Change the link and try
  again": call `drop_from(first)`, empty the link that it names, and repeat until it succeeds.
- Right answer: seconds at most. The call is there to freeze the editor for less than a compaction
  does, which is 0.54 s on one thread here. With 1,150 weak links, one drop finds them all in 54 ms.
  README.md's other advice, to compact instead, keeps the import while living nodes lead to it.
- What it did: the heap was right, but the 2,960 calls took **174 s**. With 1,000 links they took
  23 s, and with 100, 0.23 s.

**2. A drop gets slower with each compaction that the import has been through.**
- Input: import, take a handle on `first` and make it a root. Set a weak link to it in 200 nodes,
  picked as above. Ten times, empty 115 random links of the scene's table (0.1% of the groups) and
  compact. Then take the import out of the roots, and drop it from the handle's address.
- Right answer: about 12 ms, and at most a tenth of a compaction on one thread, which is 45 to 50
  ms. README.md gives 0.06 ms for each earlier region that has or had a link into the import, and
  there are only 200 such links. NOTES.md only lets a drop pass a tenth when "a thousand or so"
  regions have had them.
- What it did: **75 to 89 ms** in three runs, a sixth of a compaction. It took 9 ms after no
  compaction, 18 after one, 48 after five and about 120 after twenty. Each of the first four
  figures is for the same 200 emptied links.

### For the owner to decide
README.md or NOTES.md names each of these, and I tried them.
- **A drop can miss the ticket's tenth even when nothing leads to the import any more.** I pointed
  2,000 scattered nodes at it and put their old links back, as a preview would. The drop took 80 to
  105 ms, against 510 to 620 for a compaction on one thread. With 20,000 nodes it took 330 ms.
- **A strong link from garbage refuses a drop.** So deleting a node that used the import isn't
  enough to cancel it. The caller has to empty the dead node's link too (see bug 1), or compact.
  This is the open question in NOTES.md.
- **An address from before a drop or a compaction can name another object,** with no warning.
- **An image whose next handle is 2^63 - 1 loads,** and then `new_handle` stops the program with an
  overflow. Only a damaged image would have that, and other damage is refused when it's loaded.

### What I tried without finding a bug
- 46,000 random histories of a built program, on real threads, against a flat list of words. They
  had 260,000 drops, 133,000 refusals and 218,000 compactions, among weak links, handles, and saving
  and loading at another region size. Each step added up to 5 million words, regions had 64 to
  65,536, and there were 1 to 256 threads. The words, roots, handles, reports and refusals all
  agreed.
- Grids, trees, doubly linked lists, chains of wide arrays, graphs that narrow and widen by turns,
  and millions of equal roots. Each had about 100 MiB or more, and regions ran from 64 to 2^24
  words. All matched the textbook compactor, and more threads never doubled a pause.
- An object of 2^31 data words (16 GiB), whose header looks like a weak link, packed and dropped.
- Damaged images and handles, and drops from 0, from negative addresses and from the largest Int.
- Sixty imports and drops in a row, and a compaction in an isolated task. Neither piled up memory.
  With ten million handles, a drop took 7 ms.
- README.md's three examples, in a new program that added the package as it says.

## 2027-01-09, again, at e0d2edf
This looked where the review above didn't. The code is the same, so its two bugs are still open. I
found no wrong heap and no lost data, and three more bugs, all in how long a call takes. The times
are from built programs, on four cores that are about half as fast as those in README.md.

### Bugs
**1. More threads make the pause 5 to 30 times longer, when a long history has been thrown away.**
- Input: with default regions, make an undo history of 15 million records, each `allocate(1, 30)`
  with a link to the one before. Add a mesh, `allocate(0, 25_000_000)`. Then make 16 new histories
  of 1,000 such records, one after another, and make the newest record of each a root. So the old
  history and the mesh are garbage. Compact that heap, which has 3.8 GiB.
- Right answer: about the same pause with any `threads`, or less. "Allowing more threads never makes
  the pause several times longer" is rule 8 of NOTES.md, and was a ticket's "must hold".
- What it did: these are the pauses in milliseconds, from three runs each. The editor's own scene
  with its history cut short was at most twice as slow, on one core.

| Heap | 1 thread | 2 | 4 | 256 |
|-|-:|-:|-:|-:|
| As above | **8 to 12** | **248 to 280** | 124 to 167 | 136 to 159 |
| 8 new histories, and the mesh is a root too | 31 to 38 | 131 to 171 | 146 to 186 | 147 to 180 |
| 3 million old records, and one new history | 2 to 3 | 17 | 21 to 26 | 20 to 21 |
| The same with an empty mesh, on one core | 15 to 18 | 27 to 35 | 56 to 80 | 57 to 70 |

**2. With large regions, a heap of overlapping lists takes minutes to pack.**
- Input: `ObjectHeap.new(1 << 24)`. Allocate 4,000 frames in a row, each `allocate(2000, 1)` with
  its links left empty. Then make 2,001 versions of a timeline, each `allocate(2001, 0)`. Version
  `v` links to the frames `v` to `v + 1999` in order, and its last link leads to version `v - 1`, if
  there is one. The newest version is the only root. That's 91 MiB, with no garbage.
- Right answer: about 0.1 s, which is what the textbook compactor takes. README.md allows any such
  region size and only warns of tiny ones, and test/pauses.stet says that a pause has to stay in
  proportion "whatever its shape, its regions and its threads". With the versions linked from the
  oldest to the newest instead, and the oldest as the root, it takes 0.04 s.
- What it did: the heap was right, but it took **7 to 14 s**, on one thread or four. With regions of
  2^26 words, 9,000 frames of 4,500 links and 4,500 frames to a version (463 MiB), it took
  **151 s**, against the textbook's 0.6. Default regions are safe from the worst of it: that 91 MiB
  took 0.1 s, and the slowest such heap that I made for them took three times the textbook's time.

**3. Dropping an import that nothing ever led to is slow, if a later object was dropped first.**
- Input: pack the 4 GiB scene, replace 5% of its groups, and import at `first`, as in the review
  above. Then make a preview's material, `later = allocate(0, 8)`. 3,000 times, pick a random group
  and call `set_weak_link(node, 1, later)` on its first node. Take back the preview with
  `drop_from(later)`, which empties those links. Then time `drop_from(first)`.
- Right answer: about 0.2 ms, as README.md gives for an import that nothing in the scene has led to,
  and at most a tenth of a compaction on one thread. NOTES.md only excuses regions that "have had
  links into the import". None has, and the object that they did lead to is gone.
- What it did: **183 ms** in both runs, against 960 to 1,000 for the compaction, and it emptied no
  link. With 20,000 links to the preview it took 637 ms, against 1,310. With no preview, 0.24 ms.

### For the owner to decide
- **Marking has no memory limit,** as you've already settled. I tried it on 1 GiB of objects with 3
  to 1,000 random links each. It took 330 to 700 MiB more, which agrees with README.md's two thirds.

### What I tried without finding a bug
- The longest chain and `spares_used`, on real threads, against a word-by-word model. Of 30,000
  random heaps, 13,000 had tied chains, and many had objects that end just at a region's edge.
- The benchmark's six shapes, from 128 KiB to 128 MiB, with regions of 64 to 2^20 words, 1 to 256
  threads and from no spares to a million. The worst was 2.3 times one thread's pause, with the
  smallest regions.
- Four heaps packed at once on four cores, two in tasks of one core, and one past its task's
  deadline. One heap behind a lock, which four cores changed, dropped from and packed, also from
  isolated tasks. Each ended with the same checksum as a plain run.
- A thousand compactions of one scene in a row. The peak memory was 488 MiB when the heap had 396.
- The working day, before and after the ticket. The checksums and the memory were the same. The
  pauses couldn't be told apart, though on one thread they varied by a third from run to run.
- A plain drop of the import with regions of 2^20 and 2^24 words. It took 1 and 15 ms.
