// A huge array of links mustn't turn into as many letters at once. So this measures the memory that
// packing one takes beyond the heap.

import compactor { Address, ObjectHeap }
import io
import random
import /support/process

const object_count = 1_000_000
const link_count = 30_000_000

fn main() {
  var heap = build()
  before = process.peak_kibibytes() else {
    io.save("{Env.get("SKIP_FILE") else return}", "this system doesn't report peak memory")
    return
  }

  // Four threads may take about 140 MiB, give or take their timing. The peak never falls, so the
  // lower limit comes first.
  for (threads, most_mebibytes) in [(1, 53), (4, 155)] {
    roots = copy heap.roots
    heap.set_roots([])
    heap.set_roots(roots)
    heap = compactor.compact(heap, threads).heap
    if heap.size != 2 * object_count + 1 + link_count { panic("a word was lost") }

    peak = process.peak_kibibytes() else panic("it was reported before")
    mebibytes = (peak - before) >> 10
    Console.print("{mebibytes} MiB beyond the heap, with {threads} threads")
    if mebibytes > most_mebibytes { panic("too much memory, with {threads} threads") }
  }
}

// The only root is an array whose links lead to all of the other objects, in no order.
fn build() -> ObjectHeap {
  var heap = ObjectHeap.new(), rng = random.new(1)
  var objects = List<Address>.filled_by(object_count, _ => heap.allocate(0, 1))
  array = heap.allocate(link_count, 0)
  for index in 0..link_count {
    if index % object_count == 0 { rng.shuffle(edit objects) }
    heap.set_link(array, index, objects[index % object_count])
  }

  heap.set_roots([array])
  heap
}
