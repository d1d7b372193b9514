// Times each compaction of a scene editor's working day. The arguments are the number of groups,
// of which 115,000 make about 4 GiB, and the number of threads. A third is the number of handles
// that are alive at each pause, and also makes each node's link back to its group weak.

import compactor { ObjectHeap, Threads }
import /support/editor { Day }
import /support/process
import /support/timing

fn main() -> u8 {
  match Env.args().map(arg => arg.to_int()) {
    [some(groups), some(threads)] => play(Day { groups: Size(groups) }, Threads(threads))
    [some(groups), some(threads), some(handles)] =>
      play(Day { groups: Size(groups), handles: Size(handles) }, Threads(threads))
    else => {
      Log.line("usage: day GROUPS THREADS [HANDLES]")
      return 2
    }
  }

  0
}

fn play(day: Day, threads: Threads) {
  var total = 0ms, most_words = 0
  last_heap = editor.play(day, (edit heap, share) => {
    most_words = max(most_words, heap.size)
    pause = timing.pack(edit heap, threads)
    total += pause.time
    Console.print(
      "{share * 100.0}% replaced: {pause.time.ms()} ms, with a chain of {pause.longest_chain.size}"
    )
    if day.handles is not none {
      Console.print("  {pause.report.dead_handles.size} handles died")
    }

    pause.report
  })

  Console.print("{total.ms()} ms in all, and the checksum is {checksum(last_heap).hex(16)}")
  if process.peak_kibibytes() is some(peak) {
    Console.print("{(peak >> 10) - (most_words >> 17)} MiB beyond a heap of {most_words >> 17} MiB")
  }
}

// It goes object by object, since `words` would copy the heap and spoil the peak.
fn checksum(heap: ObjectHeap) -> u64 {
  var sum: u64 = 0, object = 1
  while object <= heap.size {
    (links, data) = (heap.link_count(object), heap.data_count(object))
    for index in 0..links { sum = sum *% 31 +% u64(heap.link(object, index) else 0) }
    for index in 0..data { sum = sum *% 31 +% heap.data(object, index) }
    object += 1 + Int(links) + data
  }

  sum
}
