// Linked lists whose nodes are scattered all over the heap. Each step along one is a letter to
// another region, so they're the most that marking can spend on its mail.

import compactor { Address, ObjectHeap, RegionWords, Threads }
import random
import ./timing { Limit, Times }

const node_words = 4
const limit = Limit { percent: 200, tries: 8 }

// Deals the nodes into lists, whose heads are the roots. They're shuffled in runs of `run_nodes`,
// each of which stays together.
pub fn build(
  node_count: Size,
  lists: Size,
  region_words: RegionWords,
  run_nodes: Size = 1,
) -> ObjectHeap {
  var heap = ObjectHeap.new(region_words), rng = random.new(1)
  var runs = List<Address>.filled_by(node_count / run_nodes, _ => {
    first = heap.allocate(1, 2)
    for index in 1..run_nodes {
      heap.set_link(first + (index - 1) * node_words, 0, heap.allocate(1, 2))
    }

    first
  })

  rng.shuffle(edit runs)
  for index in lists..runs.size {
    heap.set_link(runs[index - lists] + (run_nodes - 1) * node_words, 0, runs[index])
  }

  heap.set_roots(runs.first_items(lists).list())
  heap
}

// Holds the pause for 520 to 20,000 lists to the limit, against that for 500 on one thread.
pub fn check_pauses(node_count: Size, region_words: RegionWords) {
  var narrow = build(node_count, 500, region_words)
  for lists in [520, 600, 1100, 2500, 6000, 13_000, 20_000] {
    var heap = build(node_count, lists, region_words)
    for threads in [1, 4, 16, 64, 256] {
      timing.check("{lists} lists and {threads} threads", limit, () => {
        Times { usual: pack_again(edit narrow, 1), time: pack_again(edit heap, threads) }
      })
    }
  }
}

// Every node is live, so nothing moves, and the same heap can be timed again.
fn pack_again(edit heap: ObjectHeap, threads: Threads) -> Duration {
  (size, roots) = (heap.size, copy heap.roots)

  // Otherwise `compact` would know that there's no garbage.
  heap.set_roots([])
  heap.set_roots(roots)

  pause = timing.pack(edit heap, threads)
  if not pause.longest_chain.is_empty() { panic("a region had to wait") }
  if heap.size != size or heap.roots != roots { panic("a node was lost") }
  pause.time
}
