# Reviews

## 2027-01-09, at c14011c
I found no wrong heap and no lost data. There are two bugs, both in how long a drop takes.

### Bugs
Both start from the working day's 4 GiB scene, `editor.open_scene(115_000, 1 << 16, edit rng)` with
seed 1, packed once. The import is
`first = editor.import_groups(edit heap, 115_000 * 131, edit rng)`, which is 115 MiB. The times are
from a built program, on four cores.

**1. Clearing a refused drop, in the way that README.md says, takes minutes.**
- Input: replace 5% of the groups, and import. Give an imported object to 3,000 nodes, as when an
  artist tries its material: 3,000 times, pick a random group and call `set_link(node, 1, first)` on
  its first node. Then cancel by README.md's advice for `held_by_link`, "Change the link and try
  again": call `drop_from(first)`, empty the link that it names, and repeat until it succeeds.
- Right answer: seconds at most. The call is there to freeze the editor for less than a compaction
  does, which is 0.54 s on one thread here. With 1,150 weak links, one drop finds them all in 54 ms.
  README.md's other advice, to compact instead, keeps the import while living nodes lead to it.
- What it did: the heap was right, but the 2,960 calls took **174 s**. With 1,000 links they took
  23 s, and with 100, 0.23 s.

**2. A drop gets slower with each compaction that the import has been through.**
- Input: import, take a handle on `first` and make it a root. Set a weak link to it in 200 nodes,
  picked as above. Ten times, empty 115 random links of the scene's table (0.1% of the groups) and
  compact. Then take the import out of the roots, and drop it from the handle's address.
- Right answer: about 12 ms, and at most a tenth of a compaction on one thread, which is 45 to 50
  ms. README.md gives 0.06 ms for each earlier region that has or had a link into the import, and
  there are only 200 such links. NOTES.md only lets a drop pass a tenth when "a thousand or so"
  regions have had them.
- What it did: **75 to 89 ms** in three runs, a sixth of a compaction. It took 9 ms after no
  compaction, 18 after one, 48 after five and about 120 after twenty. Each of the first four
  figures is for the same 200 emptied links.

### For the owner to decide
README.md or NOTES.md names each of these, and I tried them.
- **A drop can miss the ticket's tenth even when nothing leads to the import any more.** I pointed
  2,000 scattered nodes at it and put their old links back, as a preview would. The drop took 80 to
  105 ms, against 510 to 620 for a compaction on one thread. With 20,000 nodes it took 330 ms.
- **A strong link from garbage refuses a drop.** So deleting a node that used the import isn't
  enough to cancel it. The caller has to empty the dead node's link too (see bug 1), or compact.
  This is the open question in NOTES.md.
- **An address from before a drop or a compaction can name another object,** with no warning.
- **An image whose next handle is 2^63 - 1 loads,** and then `new_handle` stops the program with an
  overflow. Only a damaged image would have that, and other damage is refused when it's loaded.

### What I tried without finding a bug
- 46,000 random histories of a built program, on real threads, against a flat list of words. They
  had 260,000 drops, 133,000 refusals and 218,000 compactions, among weak links, handles, and saving
  and loading at another region size. Each step added up to 5 million words, regions had 64 to
  65,536, and there were 1 to 256 threads. The words, roots, handles, reports and refusals all
  agreed.
- Grids, trees, doubly linked lists, chains of wide arrays, graphs that narrow and widen by turns,
  and millions of equal roots. Each had about 100 MiB or more, and regions ran from 64 to 2^24
  words. All matched the textbook compactor, and more threads never doubled a pause.
- An object of 2^31 data words (16 GiB), whose header looks like a weak link, packed and dropped.
- Damaged images and handles, and drops from 0, from negative addresses and from the largest Int.
- Sixty imports and drops in a row, and a compaction in an isolated task. Neither piled up memory.
  With ten million handles, a drop took 7 ms.
- README.md's three examples, in a new program that added the package as it says.
