// Finds the objects that the roots lead to.
//
// Links are followed a batch at a time, and not one by one, so that many cache misses overlap.

import parallel
import ./bitmap { block_words }
import ./heap { Address, ObjectHeap }

const batch_runs = 4096
const prefetch_distance = 16

// Links in a row that are yet to be followed, as their position and count in one word. A run stays
// inside one block. So it's never split between regions, and a huge array is many small runs.
type Run { packed: Int }

inline fn Run.new(at: Size, count: Int) -> Run { Run { packed: at * block_words + count - 1 } }

inline fn Run.at(self) -> Size { @packed >> 6 }

inline fn Run.count(self) -> Int { (@packed & 63) + 1 }

// Returns a bitmap of the reachable objects' headers. A thread is only worth waking for `min_share`
// runs or more, so a graph that's long and thin is followed by one thread.
pub fn mark(heap: ObjectHeap, threads: Int, min_share: Int = 512) -> List<u64> {
  require threads >= 1, min_share >= 1

  var marks = List.filled(heap.tags.headers.size, u64(0))
  var pending = List<Run>(), found = List<Address>()
  mark_new(heap.roots, heap.tags.links, edit marks, 0, edit pending)
  while not pending.is_empty() {
    workers = if pending.size < 2 * min_share { 1 } else { min(threads, pending.size / min_share) }
    left = max(pending.size - workers * batch_runs, 0)
    if workers == 1 {
      found.clear()
      each_target(heap, pending[left..], target => found.push(target))
      pending.truncate(left)
      mark_new(found, heap.tags.links, edit marks, 0, edit pending)
    } else {
      new_runs = follow_in_parallel(heap, pending[left..], workers, edit marks)
      pending.truncate(left)
      for runs in new_runs { pending.extend(runs) }
    }
  }

  marks
}

// The marks are divided into a zone for each worker, so that they need no locks. First each worker
// reads its share of the links, and sorts them by zone. Then each marks what its own zone was sent.
fn follow_in_parallel(
  heap: ObjectHeap,
  runs: [Run],
  workers: Int,
  edit marks: [u64],
) -> List<List<Run>> {
  zone_blocks = marks.size.ceil_div(workers)
  zones = marks.size.ceil_div(zone_blocks)
  outboxes = parallel.filled_by(workers, worker => {
    var by_zone = List.filled(zones, List<Address>())
    share = runs[runs.size * worker / workers..runs.size * (worker + 1) / workers]
    each_target(heap, share, target => {
      by_zone[(target - 1) / (zone_blocks * block_words)].push(target)
    })

    by_zone
  })

  var new_runs = List.filled(zones, List<Run>())
  parallel.each_index(zones, zone => {
    edit zone_marks = marks.chunk_up_to(zone, zone_blocks)
    zone_start = zone * zone_blocks * block_words

    // Pushing straight to `new_runs` would have the threads fight over one cache line.
    var pending = List<Run>()
    for by_zone in outboxes {
      mark_new(by_zone[zone], heap.tags.links, edit zone_marks, zone_start, edit pending)
    }

    new_runs[zone] = pending
  })

  new_runs
}

inline fn each_target(heap: ObjectHeap, runs: [Run], visit: fn(Address)) {
  for index, run in runs {
    if runs.get(index + prefetch_distance) is some(later) {
      heap.words_from(later.at()).prefetch(0)
    }

    for link in heap.words_from(run.at())[..run.count()] {
      if link != 0 { visit(Address(link)) }
    }
  }
}

// Marks each object that isn't marked yet, and adds its links to `pending`. The first bit of
// `marks` is for the word at `start`.
inline fn mark_new(
  objects: [Address],
  links: [u64],
  edit marks: [u64],
  start: Size,
  edit pending: List<Run>,
) {
  for index, object in objects {
    if objects.get(index + prefetch_distance) is some(later) {
      marks.prefetch((later - start) / block_words)
      links.prefetch(later / block_words)
    }

    if bitmap.has(marks, object - 1 - start) { continue }
    bitmap.set(edit marks, object - 1 - start)

    // The links end at the first word that isn't one, which at the latest is the next header.
    var at = object
    while bitmap.has(links, at) {
      count = bitmap.run_in_block(links, at)
      pending.push(Run(at, count))
      at += count
    }
  }
}
