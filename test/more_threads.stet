// Allowing more threads must never make a pause several times longer. So this times heaps of every
// shape and width on one thread and on many.

import compactor { ObjectHeap }
import cores
import random
import /support/lists
import /support/shapes { Shape }
import /support/timing { Limit, Times, time_pause }

const heap_words = 1 << 22
const region_words = 1 << 12
const drawn_heaps = 16
const limit = Limit { percent: 200, tries: 8 }

fn main() {
  // With one core, all that more threads can add is their cost, and no job has to wait for a core.
  cores.at_most(1)

  for shape in Shape.all {
    check(shape.name, () => shapes.build(shape, heap_words, region_words))
  }

  // There's a width from each power of two.
  var rng = random.new(1)
  for bits in 1..=drawn_heaps {
    width = (1 << bits) + rng.below(1 << bits)
    run_nodes = 1 + rng.below(2) * rng.below(8)
    check(
      "{width} lists in runs of {run_nodes}",
      () => lists.build(heap_words / 4, width, region_words, run_nodes),
    )
  }

  Console.print("more threads cost little")
}

fn check(name: Str, build: fn() -> ObjectHeap) {
  timing.check(name, limit, () => {
    usual = time_pause(build(), 1)
    Times { usual, time: max(time_pause(build(), 16), time_pause(build(), 256)) }
  })
}
