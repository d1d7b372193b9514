// Finds the objects that the roots lead to.
//
// Links are followed a batch at a time, and not one by one, so that many cache misses overlap.

import ./bitmap { block_words }
import ./heap { Address, ObjectHeap }

const batch_runs = 4096
const prefetch_distance = 16

// Links in a row that are yet to be followed, as their position and count in one word. A run stays
// inside one block. So it's never split between regions, and a huge array is many small runs.
type Run { packed: Int }

inline fn Run.new(at: Size, count: Int) -> Run { Run { packed: at * block_words + count - 1 } }

inline fn Run.at(self) -> Size { @packed >> 6 }

inline fn Run.count(self) -> Int { (@packed & 63) + 1 }

// Returns a bitmap of the reachable objects' headers.
pub fn mark(heap: ObjectHeap) -> List<u64> {
  var marks = List.filled(heap.tags.headers.size, u64(0))
  var pending = List<Run>(), found = List<Address>()
  mark_new(heap.roots, heap.tags.links, edit marks, edit pending)
  while not pending.is_empty() {
    left = max(pending.size - batch_runs, 0)
    found.clear()
    each_target(heap, pending[left..], target => found.push(target))
    pending.truncate(left)
    mark_new(found, heap.tags.links, edit marks, edit pending)
  }

  marks
}

inline fn each_target(heap: ObjectHeap, runs: [Run], visit: fn(Address)) {
  for index, run in runs {
    if runs.get(index + prefetch_distance) is some(later) {
      heap.words_from(later.at()).prefetch(0)
    }

    for link in heap.words_from(run.at())[..run.count()] {
      if link != 0 { visit(Address(link)) }
    }
  }
}

// Marks each object that isn't marked yet, and adds its links to `pending`.
inline fn mark_new(objects: [Address], links: [u64], edit marks: [u64], edit pending: List<Run>) {
  for index, object in objects {
    if objects.get(index + prefetch_distance) is some(later) {
      marks.prefetch(later / block_words)
      links.prefetch(later / block_words)
    }

    if bitmap.has(marks, object - 1) { continue }
    bitmap.set(edit marks, object - 1)

    // The links end at the first word that isn't one, which at the latest is the next header.
    var at = object
    while bitmap.has(links, at) {
      count = bitmap.run_in_block(links, at)
      pending.push(Run(at, count))
      at += count
    }
  }
}
