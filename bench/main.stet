// Times the package beside the plain compactor, and checks that they agree. The argument is the
// heap's size in MiB.

import compactor
import /support/plain
import /support/shapes { Shape }

const region_words = 1 << 16

fn main() -> u8 {
  mebibytes = (Env.args().first()?.to_int() else 0)
  if not (1 <= mebibytes <= 32_000) {
    Log.line("usage: bench MIB")
    return 2
  }

  words = mebibytes << 17
  for shape in Shape.all {
    original = shapes.build(shape, words, region_words)
    var expected = original.words(), roots = copy original.roots
    plain_start = Clock.monotonic()
    plain.compact(edit expected, edit roots)
    plain_time = Clock.monotonic() - plain_start
    Console.print("{shape.name}: {shape.about} ({expected.size * 100 / original.size}% live)")
    Console.print("  plain                   {plain_time.ms()} ms")

    for (threads, spares) in [(1, 0), (2, 4), (4, 0), (4, 8)] {
      heap = shapes.build(shape, words, region_words)
      start = Clock.monotonic()
      packed = compactor.compact(heap, threads, spares)
      time = Clock.monotonic() - start
      if packed.heap.words() != expected or packed.heap.roots != roots {
        panic("the packed heap differs from the plain one")
      }

      Console.print(
        "  threads: {threads}, spares: {spares}   {time.ms()} ms, with a chain of {packed.longest_chain.size} and {packed.spares_used} spares used"
      )
    }
  }

  0
}
