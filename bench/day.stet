// Times each compaction of a scene editor's working day. The arguments are the number of groups,
// of which 115,000 make about 4 GiB, and the number of threads. A third is the number of handles
// that are alive at each pause, and also makes each node's link back to its group weak.

import compactor { ObjectHeap, Threads }
import random
import /support/editor
import /support/process

fn main() -> u8 {
  match Env.args().map(arg => arg.to_int()) {
    [some(groups), some(threads)] => play(Size(groups), Threads(threads), none)
    [some(groups), some(threads), some(handles)] =>
      play(Size(groups), Threads(threads), Size(handles))
    else => {
      Log.line("usage: day GROUPS THREADS [HANDLES]")
      return 2
    }
  }

  0
}

fn play(groups: Size, threads: Threads, handles: Size?) {
  // Choosing the handles' nodes takes other numbers, so the scene is the same without them.
  var rng = random.new(1), selecting = random.new(2)
  is_weak = handles is not none
  var heap = editor.open_scene(groups, 1 << 16, edit rng, is_weak)
  var total = 0ms, most_words = 0, wanted = handles else 0
  for share in editor.steps {
    editor.select_nodes(edit heap, wanted, edit selecting)
    editor.replace_groups(edit heap, share, edit rng, is_weak)
    most_words = max(most_words, heap.size)

    start = Clock.monotonic()
    (packed, report) = compactor.compact_and_report(heap, threads)
    pause = Clock.monotonic() - start

    total += pause
    Console.print(
      "{share * 100.0}% replaced: {pause.ms()} ms, with a chain of {packed.longest_chain.size}"
    )
    wanted = report.dead_handles.size
    if is_weak { Console.print("  {wanted} handles died") }
    heap = take packed.heap
  }

  Console.print("{total.ms()} ms in all, and the checksum is {checksum(heap).hex(16)}")
  if process.peak_kibibytes() is some(peak) {
    Console.print("{(peak >> 10) - (most_words >> 17)} MiB beyond a heap of {most_words >> 17} MiB")
  }
}

// It goes object by object, since `words` would copy the heap and spoil the peak.
fn checksum(heap: ObjectHeap) -> u64 {
  var sum: u64 = 0, object = 1
  while object <= heap.size {
    (links, data) = (heap.link_count(object), heap.data_count(object))
    for index in 0..links { sum = sum *% 31 +% u64(heap.link(object, index) else 0) }
    for index in 0..data { sum = sum *% 31 +% heap.data(object, index) }
    object += 1 + Int(links) + data
  }

  sum
}
