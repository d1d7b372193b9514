// Large regions mustn't make a pause much longer than default ones do, however little of them is in
// use or alive.

import cores
import random
import /compactor { Address, ObjectHeap, RegionWords, Threads }
import /support/shapes { Shape }
import /marking
import /support/timing { Limit, Times, time_pause }

const default_words = 1 << 16
const limit = Limit { percent: 300, tries: 8 }

fn main() {
  // No job has to wait for a core, however busy the machine is.
  cores.at_most(1)

  for threads in [1, 4] { check_mesh(threads) }
  check("one small object", 1 << 26, region_words => one_object(1000, region_words))

  // Each shape takes anything from a sliver of one region to several.
  var rng = random.new(1)
  for shape in Shape.all {
    for bits in [20, 23, 26] {
      words = 1 << (10 + rng.below(13))
      check("{shape.name} of {words} words", 1 << bits, size => shapes.build(shape, words, size))
    }
  }

  Console.print("all pauses are in proportion")
}

fn check(name: Str, region_words: RegionWords, build: fn(RegionWords) -> ObjectHeap) {
  for threads in [1, 4] {
    run = "{name}, with regions of {region_words} words and {threads} threads"
    timing.check(run, limit, () => {
      usual = time_pause(build(default_words), 1) + time_for_marks(region_words)
      Times { usual, time: time_pause(build(region_words), threads) }
    })
  }
}

// A region's marks have a bit for each word, in use or not, and may be read eight times.
fn time_for_marks(region_words: RegionWords) -> Duration {
  time_pause(one_object(region_words / 8, default_words), 1)
}

fn one_object(words: Size, region_words: RegionWords) -> ObjectHeap {
  var heap = ObjectHeap.new(region_words)
  _ = heap.allocate(0, 0)
  heap.set_roots([heap.allocate(0, u32(words))])
  heap
}

// This only marks, since sliding has to blank the mesh's words in the packed heap's one region.
fn check_mesh(threads: Threads) {
  (default_regions, large_regions) = (lists_beside_mesh(default_words), lists_beside_mesh(1 << 26))
  timing.check("a dead mesh, and {threads} threads", limit, () => {
    usual = time_marking(default_regions, 1) + time_for_marks(1 << 26)
    Times { usual, time: time_marking(large_regions, threads) }
  })
}

fn time_marking(heap: ObjectHeap, threads: Threads) -> Duration {
  (regions, time) = timing.timed(() => marking.mark(heap, threads))
  if regions.all(live => live.count == 0) { panic("nothing was marked") }
  time
}

// The lists are long enough to send many scouts into the mesh, where they look for a header.
fn lists_beside_mesh(region_words: RegionWords) -> ObjectHeap {
  var heap = ObjectHeap.new(region_words)
  var heads = List<Address>.filled_by(16, _ => heap.allocate(1, 0))
  _ = heap.allocate(0, 63 << 20)
  while heap.size < 133 << 20 {
    for edit head in heads {
      next = head
      head = heap.allocate(1, 0)
      heap.set_link(head, 0, next)
    }

    _ = heap.allocate(0, 1 << 16)
  }

  heap.set_roots(heads)
  heap
}
