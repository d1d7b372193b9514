// Clearing a refused drop has to cost about one compaction, however many links are in its way and
// whatever holds them. So this draws heaps with anything from tiny objects to one huge array.

import compactor { Address, ObjectHeap, RegionWords }
import random
import /support/cancel
import /support/timing { Limit, Times, timed }

const heap_words = 1 << 22
const limit = Limit { percent: 200, tries: 8 }

// Each object has `links` links, and `holding` of them in all lead to the import.
data Draw { links: Size, holding: Size, region_words: RegionWords }

fn main() {
  var rng = random.new(1)
  for bits in 1..=21 by 2 {
    for region_words in [1 << 10, 1 << 16, 1 << 24] {
      links = (1 << bits) + rng.below(1 << bits)
      check(Draw { links, holding: 1 + rng.below(1 << (6 + rng.below(8))), region_words })
    }
  }

  Console.print("all refusals are quick to clear")
}

fn check(draw: Draw) {
  timing.check("{draw}", limit, () => {
    var heap = ObjectHeap.new(draw.region_words), rng = random.new(1)
    _ = heap.allocate(0, 0)
    objects =
      List<Address>.filled_by(heap_words / (1 + draw.links), _ => heap.allocate(u32(draw.links), 0))
    heap.set_roots(objects)
    expected = heap.words()
    first = heap.allocate(0, 8)
    for _ in 0..draw.holding {
      heap.set_link(objects[rng.below(objects.size)], rng.below(draw.links), first)
    }

    (_, time) = timed(() => cancel.clear_and_drop(edit heap, first))
    if heap.words() != expected { panic("wrong heap: {draw}") }

    (_, usual) = timed(() => _ = compactor.compact(replace(edit heap, ObjectHeap.new()), 1))
    Times { time, usual }
  })
}
