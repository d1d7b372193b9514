// The other tests run on one thread. This runs the package on real ones, and compares each packed
// heap with the plain compactor's.

import compactor
import cores
import /support/editor { Day }
import /support/plain
import /support/shapes { Shape }
import /support/timing

fn main() {
  var spares_used = 0
  for shape in Shape.all {
    // Tiny regions make for many waits and split objects, and large ones for long jobs.
    spares_used += check(shape, 1 << 18, 64) + check(shape, 1 << 21, 1 << 14)
  }

  // Only a second thread ever needs a spare. Timing decides which runs do, but the chains are long.
  if cores.count() > 1 and spares_used == 0 { panic("no two destinations were filled at once") }

  for shape in Shape.all { check_spares(shape) }

  for threads in [1, 4] {
    check_day(1000, 256, threads)
    check_day(8000, 1 << 16, threads)
  }

  Console.print("all heaps agree, and {spares_used} spares were used")
}

fn check(shape: Shape, words: Size, region_words: compactor.RegionWords) -> Int {
  original = shapes.build(shape, words, region_words)
  var expected = original.words(), roots = copy original.roots
  plain.compact(edit expected, edit roots)

  var chain: List<compactor.Wait>? = none
  var spares_used = 0
  for (threads, spares) in [(1, 0), (1, 8), (2, 1), (3, 8), (4, 0), (4, 4), (256, 3)] {
    run = "{shape.name}, with {threads} threads and {spares} spares"
    packed = compactor.compact(shapes.build(shape, words, region_words), threads, spares)
    if packed.heap.words() != expected or packed.heap.roots != roots { panic("wrong heap: {run}") }
    if packed.spares_used > spares { panic("too many spares: {run}") }
    if threads == 1 and packed.spares_used > 0 { panic("a needless spare: {run}") }
    if chain is some(earlier) and earlier != packed.longest_chain { panic("another chain: {run}") }
    chain = packed.longest_chain
    spares_used += packed.spares_used
  }

  spares_used
}

// A spare takes longer to allocate than to fill, so many of them would make a small heap slow.
fn check_spares(shape: Shape) {
  regions = 256
  packed = compactor.compact(shapes.build(shape, regions << 14, 1 << 14), 256)
  if packed.spares_used > regions / 16 { panic("the spares rival the heap: {shape.name}") }
}

// The same heap is packed again and again, and its undo list is long enough to be scouted.
fn check_day(groups: Size, region_words: compactor.RegionWords, threads: compactor.Threads) {
  _ = editor.play(Day { groups, region_words, seed: u64(threads) }, (edit heap, _) => {
    var expected = heap.words(), roots = copy heap.roots
    plain.compact(edit expected, edit roots)
    pause = timing.pack(edit heap, threads)
    if heap.words() != expected or heap.roots != roots {
      panic("wrong heap: a day with {groups} groups and {threads} threads")
    }

    pause.report
  })
}
