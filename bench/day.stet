// Times each compaction of a scene editor's working day. The arguments are the number of groups,
// of which 115,000 make about 4 GiB, and the number of threads.

import compactor { ObjectHeap, Threads }
import random
import ./editor
import ./process

fn main() -> u8 {
  [some(groups), some(threads)] = Env.args().map(arg => arg.to_int()) else {
    Log.line("usage: day GROUPS THREADS")
    return 2
  }

  var rng = random.new(1)
  var heap = editor.open_scene(Size(groups), 1 << 16, edit rng)
  var total = 0ms, most_words = 0
  for share in editor.steps {
    editor.replace_groups(edit heap, share, edit rng)
    most_words = max(most_words, heap.size)

    start = Clock.monotonic()
    packed = compactor.compact(heap, Threads(threads))
    pause = Clock.monotonic() - start

    total += pause
    Console.print(
      "{share * 100.0}% replaced: {pause.ms()} ms, with a chain of {packed.longest_chain.size}"
    )
    heap = take packed.heap
  }

  Console.print("{total.ms()} ms in all, and the checksum is {checksum(heap).hex(16)}")
  if process.peak_kibibytes() is some(peak) {
    Console.print("{(peak >> 10) - (most_words >> 17)} MiB beyond a heap of {most_words >> 17} MiB")
  }

  0
}

// It goes object by object, since `words` would copy the heap and spoil the peak.
fn checksum(heap: ObjectHeap) -> u64 {
  var sum: u64 = 0, object = 1
  while object <= heap.size {
    (links, data) = (heap.link_count(object), heap.data_count(object))
    for index in 0..links { sum = sum *% 31 +% u64(heap.link(object, index) else 0) }
    for index in 0..data { sum = sum *% 31 +% heap.data(object, index) }
    object += 1 + Int(links) + data
  }

  sum
}
