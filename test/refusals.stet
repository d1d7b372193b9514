// Clearing a refused drop has to cost about one compaction, however many links are in its way and
// whatever holds them. So this draws heaps with anything from tiny objects to one huge array.

import compactor { Address, ObjectHeap, RegionWords }
import random
import /support/cancel

const heap_words = 1 << 22

// A busy machine gets several tries.
const tries = 8

// Each object has `links` links, and `holding` of them in all lead to the import.
data Draw { links: Size, holding: Size, region_words: RegionWords }

fn main() {
  var rng = random.new(1)
  for bits in 1..=21 by 2 {
    for region_words in [1 << 10, 1 << 16, 1 << 24] {
      links = (1 << bits) + rng.below(1 << bits)
      check(Draw { links, holding: 1 + rng.below(1 << (6 + rng.below(8))), region_words })
    }
  }

  Console.print("all refusals are quick to clear")
}

fn check(draw: Draw) {
  for _ in 0..tries {
    var heap = ObjectHeap.new(draw.region_words), rng = random.new(1)
    _ = heap.allocate(0, 0)
    objects =
      List<Address>.filled_by(heap_words / (1 + draw.links), _ => heap.allocate(u32(draw.links), 0))
    heap.set_roots(objects)
    expected = heap.words()
    first = heap.allocate(0, 8)
    for _ in 0..draw.holding {
      heap.set_link(objects[rng.below(objects.size)], rng.below(draw.links), first)
    }

    start = Clock.monotonic()
    cancel.clear_and_drop(edit heap, first)
    clearing = Clock.monotonic() - start
    if heap.words() != expected { panic("wrong heap: {draw}") }

    pack_start = Clock.monotonic()
    _ = compactor.compact(heap, 1)
    pause = Clock.monotonic() - pack_start
    Console.print("{clearing.ms()} ms against {pause.ms()}: {draw}")
    if clearing <= pause * 2 { return }
  }

  panic("a refusal takes too long to clear: {draw}")
}
