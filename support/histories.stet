// Undo histories, of which a long one has been thrown away. Its records look just like the living.

import compactor { Address, ObjectHeap, Threads }

// A busy machine gets several tries.
const tries = 8

// The dead history comes first, then a mesh, and then the living histories, one after another.
pub data Histories {
  dead_records: Size,
  living: Size,
  records_each: Size = 1000,
  mesh_words: u32 = 25_000_000,
  is_mesh_kept: Bool = false,
}

// Panics if more threads double the pause, give or take 5 ms.
pub fn check_pauses(histories: Histories, thread_counts: [Threads]) {
  for threads in thread_counts { check_pause(histories, threads) }
}

fn check_pause(histories: Histories, threads: Threads) {
  for _ in 0..tries {
    (alone, pause) = (time_pause(histories, 1), time_pause(histories, threads))
    Console.print("{pause.ms()} ms against {alone.ms()}: {threads} threads, {histories}")
    if pause <= alone * 2 + 5ms { return }
  }

  panic("more threads lengthen the pause: {threads} threads, {histories}")
}

fn time_pause(histories: Histories, threads: Threads) -> Duration {
  var heap = ObjectHeap.new()
  _ = add_history(edit heap, histories.dead_records)
  mesh = heap.allocate(0, histories.mesh_words)
  var roots = List.filled_by(histories.living, _ => add_history(edit heap, histories.records_each))
  var living_words = histories.living * histories.records_each * 32
  if histories.is_mesh_kept {
    roots.push(mesh)
    living_words += 1 + histories.mesh_words
  }

  heap.set_roots(roots)
  start = Clock.monotonic()
  packed = compactor.compact(heap, threads)
  pause = Clock.monotonic() - start
  if packed.heap.size != living_words { panic("wrong heap: {histories}") }
  pause
}

// Returns the newest record.
fn add_history(edit heap: ObjectHeap, records: Size) -> Address {
  var newest = heap.allocate(1, 30)
  for _ in 1..records {
    before = newest
    newest = heap.allocate(1, 30)
    heap.set_link(newest, 0, before)
  }

  newest
}
