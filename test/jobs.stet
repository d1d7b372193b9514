// A graph that's only just wide enough for threads takes a marking job for every few letters. So a
// job's time mustn't depend on the size of the heap or its regions.

import cores
import random
import /heap { Address, ObjectHeap, RegionWords }
import /marking { Pacing }
import /support/timing { Limit, Times }

const node_count = 100_000
const all_in_jobs = Pacing { min_for_threads: 1, min_effort: 0 }
const none_in_jobs = Pacing { min_for_threads: 1 << 30 }

// No heap needs a quarter of this.
const limit = Limit { percent: 800, tries: 5 }

fn main() {
  // The jobs are the same as on many cores, but none has to wait for one.
  cores.at_most(1)

  small = build(1 << 19, 1 << 12)
  for region_words in [64, 1 << 10, 1 << 16, 1 << 24] {
    large = build(1 << 25, region_words)
    for threads in [1, 4] { check(small, large, threads) }
  }

  Console.print("all jobs take about the same time")
}

fn check(small: ObjectHeap, large: ObjectHeap, threads: Int) {
  timing.check("regions of {large.region_words} words and {threads} threads", limit, () => {
    // As many jobs in a small heap, plus the large heap with none.
    usual = time_marking(small, threads, all_in_jobs) + time_marking(large, threads, none_in_jobs)
    Times { usual, time: time_marking(large, threads, all_in_jobs) }
  })
}

fn time_marking(heap: ObjectHeap, threads: Int, pacing: Pacing) -> Duration {
  (regions, time) = timing.timed(() => marking.mark(heap, threads, pacing))
  if regions.sum(live => Int(live.count)) != heap.size { panic("a node wasn't marked") }
  time
}

// Makes one linked list that fills about `words` words, with its nodes in no order.
fn build(words: Size, region_words: RegionWords) -> ObjectHeap {
  var heap = ObjectHeap.new(region_words), rng = random.new(1)
  var nodes =
    List<Address>.filled_by(node_count, _ => heap.allocate(1, u32(words / node_count - 2)))
  rng.shuffle(edit nodes)
  for index, node in nodes { heap.set_link(node, 0, nodes.get(index + 1)) }
  heap.set_roots([nodes[0]])
  heap
}
