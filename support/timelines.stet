// Versions of a timeline, which share most of their frames.

import compactor { Address, ObjectHeap, RegionWords, Threads }
import ./timing { Limit, Times }

const limit = Limit { percent: 300, tries: 5 }

// Version `v` links to the `width` frames from `v * step` on, and then to the version before it.
pub data Timeline { versions: Size, width: Size, frame_links: u32, step: Size = 1 }

// Holds the pause to the limit, against that of default regions on one thread.
pub fn check_pauses(timeline: Timeline, region_words: RegionWords) {
  for threads in [1, 4] {
    timing.check("regions of {region_words} words, {threads} threads, {timeline}", limit, () => {
      usual = pack_unchanged(build(timeline, 1 << 16), 1)
      Times { usual, time: pack_unchanged(build(timeline, region_words), threads) }
    })
  }
}

// There's no garbage, so the words have to stay as they were.
fn pack_unchanged(take heap: ObjectHeap, threads: Threads) -> Duration {
  before = heap.words()
  pause = timing.pack(edit heap, threads)
  if heap.words() != before { panic("a word was changed") }
  pause.time
}

fn build(timeline: Timeline, region_words: RegionWords) -> ObjectHeap {
  Timeline { versions, width, frame_links, step } = timeline
  var heap = ObjectHeap.new(region_words), roots = List<Address>()
  frames = List.filled_by((versions - 1) * step + width, _ => heap.allocate(frame_links, 1))
  for number in 0..versions {
    version = heap.allocate(u32(width + 1), 0)
    for index in 0..width { heap.set_link(version, index, frames[number * step + index]) }
    heap.set_link(version, width, roots.pop())
    roots.push(version)
  }

  heap.set_roots(roots)
  heap
}
