// The other tests run on one thread. This runs the package on real ones, and compares each packed
// heap with the plain compactor's.

import compactor
import /bench/plain
import /bench/shapes { Shape }

fn main() {
  var spares_used = 0
  for shape in Shape.all {
    // Tiny regions make for many waits and split objects, and large ones for long jobs.
    spares_used += check(shape, 1 << 18, 64) + check(shape, 1 << 21, 1 << 14)
  }

  Console.print("all heaps agree, and {spares_used} spares were used")
}

fn check(shape: Shape, words: Size, region_words: compactor.RegionWords) -> Int {
  original = shapes.build(shape, words, region_words)
  var expected = original.words(), roots = copy original.roots
  plain.compact(edit expected, edit roots)

  var chain: List<compactor.Wait>? = none
  var spares_used = 0
  for (threads, spares) in [(1, 0), (2, 1), (3, 8), (4, 0), (4, 4), (256, 3)] {
    run = "{shape.name}, with {threads} threads and {spares} spares"
    packed = compactor.compact(shapes.build(shape, words, region_words), threads, spares)
    if packed.heap.words() != expected or packed.heap.roots != roots { panic("wrong heap: {run}") }
    if packed.spares_used > spares { panic("too many spares: {run}") }
    if chain is some(earlier) and earlier != packed.longest_chain { panic("another chain: {run}") }
    chain = packed.longest_chain
    spares_used += packed.spares_used
  }

  spares_used
}
