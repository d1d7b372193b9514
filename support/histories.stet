// Undo histories, of which a long one has been thrown away. Its records look just like the living.

import compactor { Address, ObjectHeap, Threads }
import ./timing { Limit, Times }

const limit = Limit { percent: 200, slack: 5ms, tries: 8 }

// The dead history comes first, then a mesh, and then the living histories, one after another.
pub data Histories {
  dead_records: Size,
  living: Size,
  records_each: Size = 1000,
  mesh_words: u32 = 25_000_000,
  is_mesh_kept: Bool = false,
}

// Holds the pause on each number of threads to the limit, against that on one.
pub fn check_pauses(histories: Histories, thread_counts: [Threads]) {
  for threads in thread_counts {
    timing.check("{threads} threads, {histories}", limit, () => {
      Times { usual: build_and_pack(histories, 1), time: build_and_pack(histories, threads) }
    })
  }
}

fn build_and_pack(histories: Histories, threads: Threads) -> Duration {
  var heap = ObjectHeap.new()
  _ = add_history(edit heap, histories.dead_records)
  mesh = heap.allocate(0, histories.mesh_words)
  var roots = List.filled_by(histories.living, _ => add_history(edit heap, histories.records_each))
  var living_words = histories.living * histories.records_each * 32
  if histories.is_mesh_kept {
    roots.push(mesh)
    living_words += 1 + histories.mesh_words
  }

  heap.set_roots(roots)
  pause = timing.pack(edit heap, threads)
  if heap.size != living_words { panic("wrong heap: {histories}") }
  pause.time
}

// Returns the newest record.
fn add_history(edit heap: ObjectHeap, records: Size) -> Address {
  var newest = heap.allocate(1, 30)
  for _ in 1..records {
    before = newest
    newest = heap.allocate(1, 30)
    heap.set_link(newest, 0, before)
  }

  newest
}
