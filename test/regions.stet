// Large regions mustn't make a pause much longer than default ones do, however little of them is in
// use or alive.

import cores
import random
import /compactor { Address, ObjectHeap, RegionWords, Threads }
import /support/shapes { Shape }
import /marking

const default_words = 1 << 16

// A busy machine gets several tries.
const tries = 8

fn main() {
  // No job has to wait for a core, however busy the machine is.
  cores.at_most(1)

  for threads in [1, 4] { check_mesh(threads) }
  check("one small object", 1 << 26, region_words => one_object(1000, region_words))

  // Each shape takes anything from a sliver of one region to several.
  var rng = random.new(1)
  for shape in Shape.all {
    for bits in [20, 23, 26] {
      words = 1 << (10 + rng.below(13))
      check("{shape.name} of {words} words", 1 << bits, size => shapes.build(shape, words, size))
    }
  }

  Console.print("all pauses are in proportion")
}

fn check(name: Str, region_words: RegionWords, build: fn(RegionWords) -> ObjectHeap) {
  for threads in [1, 4] { check_threads(name, region_words, threads, build) }
}

fn check_threads(
  name: Str,
  region_words: RegionWords,
  threads: Threads,
  build: fn(RegionWords) -> ObjectHeap,
) {
  run = "{name}, with regions of {region_words} words and {threads} threads"
  for _ in 0..tries {
    usual = time_pause(build(default_words), 1) + time_for_marks(region_words)
    pause = time_pause(build(region_words), threads)
    Console.print("{pause.micros()} us against {usual.micros()}: {run}")
    if pause <= usual * 3 { return }
  }

  panic("too long a pause: {run}")
}

// A region's marks have a bit for each word, in use or not, and may be read eight times.
fn time_for_marks(region_words: RegionWords) -> Duration {
  time_pause(one_object(region_words / 8, default_words), 1)
}

fn time_pause(take heap: ObjectHeap, threads: Threads) -> Duration {
  start = Clock.monotonic()
  packed = compactor.compact(heap, threads)
  pause = Clock.monotonic() - start
  if packed.heap.size == 0 { panic("nothing survived") }
  pause
}

fn one_object(words: Size, region_words: RegionWords) -> ObjectHeap {
  var heap = ObjectHeap.new(region_words)
  _ = heap.allocate(0, 0)
  heap.set_roots([heap.allocate(0, u32(words))])
  heap
}

// This only marks, since sliding has to blank the mesh's words in the packed heap's one region.
fn check_mesh(threads: Threads) {
  (default_regions, large_regions) = (lists_beside_mesh(default_words), lists_beside_mesh(1 << 26))
  for _ in 0..tries {
    usual = time_marking(default_regions, 1) + time_for_marks(1 << 26)
    time = time_marking(large_regions, threads)
    Console.print("{time.micros()} us against {usual.micros()}: a dead mesh, and {threads} threads")
    if time <= usual * 3 { return }
  }

  panic("a dead mesh slows the marking, on {threads} threads")
}

fn time_marking(heap: ObjectHeap, threads: Threads) -> Duration {
  start = Clock.monotonic()
  regions = marking.mark(heap, threads)
  if regions.all(live => live.count == 0) { panic("nothing was marked") }
  Clock.monotonic() - start
}

// The lists are long enough to send many scouts into the mesh, where they look for a header.
fn lists_beside_mesh(region_words: RegionWords) -> ObjectHeap {
  var heap = ObjectHeap.new(region_words)
  var heads = List<Address>.filled_by(16, _ => heap.allocate(1, 0))
  _ = heap.allocate(0, 63 << 20)
  while heap.size < 133 << 20 {
    for edit head in heads {
      next = head
      head = heap.allocate(1, 0)
      heap.set_link(head, 0, next)
    }

    _ = heap.allocate(0, 1 << 16)
  }

  heap.set_roots(heads)
  heap
}
