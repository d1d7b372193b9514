// Versions of a timeline, which share most of their frames.

import compactor { Address, ObjectHeap, RegionWords }

// A busy machine gets several tries.
const tries = 5

// Version `v` links to the `width` frames from `v * step` on, and then to the version before it.
pub data Timeline { versions: Size, width: Size, frame_links: u32, step: Size = 1 }

// Panics if the pause is over three times what default regions take on one thread.
pub fn check_pauses(timeline: Timeline, region_words: RegionWords) {
  for threads in [1, 4] { check_pause(timeline, region_words, threads) }
}

fn check_pause(timeline: Timeline, region_words: RegionWords, threads: Int) {
  run = "regions of {region_words} words, {threads} threads, {timeline}"
  for _ in 0..tries {
    usual = time_pause(build(timeline, 1 << 16), 1)
    pause = time_pause(build(timeline, region_words), threads)
    Console.print("{pause.ms()} ms against {usual.ms()}: {run}")
    if pause <= usual * 3 { return }
  }

  panic("too long a pause: {run}")
}

// There's no garbage, so the words have to stay as they were.
fn time_pause(take heap: ObjectHeap, threads: Int) -> Duration {
  before = heap.words()
  start = Clock.monotonic()
  packed = compactor.compact(heap, threads).heap
  pause = Clock.monotonic() - start
  if packed.words() != before { panic("a word was changed") }
  pause
}

fn build(timeline: Timeline, region_words: RegionWords) -> ObjectHeap {
  Timeline { versions, width, frame_links, step } = timeline
  var heap = ObjectHeap.new(region_words), roots = List<Address>()
  frames = List.filled_by((versions - 1) * step + width, _ => heap.allocate(frame_links, 1))
  for number in 0..versions {
    version = heap.allocate(u32(width + 1), 0)
    for index in 0..width { heap.set_link(version, index, frames[number * step + index]) }
    heap.set_link(version, width, roots.pop())
    roots.push(version)
  }

  heap.set_roots(roots)
  heap
}
