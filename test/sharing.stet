// The work has to be shared among the threads that the caller allows, and no others. This goes by
// each thread's processor time and not by the clock, so a busy machine doesn't matter.

import cores
import io
import random
import /compactor { Address, ObjectHeap, Threads }
import /support/process
import /marking
import /support/timing

const object_count = 500_000

fn main() {
  if process.thread_times() is none {
    io.save("{Env.get("SKIP_FILE") else return}", "this system doesn't report its threads' times")
    return
  }

  // Threads are only started when they're first needed, so the lower limits come first.
  expected = pack(far_links(), 1).words()
  _ = pack(long_list(), 1)
  for threads in [2, 4] {
    if pack(far_links(), threads).words() != expected { panic("wrong heap: {threads} threads") }
    _ = pack(long_list(), threads)
  }

  if cores.count() > 1 {
    check_shared(far_links(), "links to anywhere")
    check_shared(few_big_groups(), "a few big groups")
  }

  Console.print("the work is shared among just the allowed threads")
}

fn pack(take heap: ObjectHeap, threads: Threads) -> ObjectHeap {
  before = thread_times()
  packed = compactor.compact(heap, threads)
  workers = count_workers(before)
  Console.print("{workers} of {threads} threads worked")
  if workers > threads {
    panic("more threads worked than the {threads} that were allowed")
  }

  take packed.heap
}

// Sliding uses threads too, so this only marks.
fn check_shared(heap: ObjectHeap, name: Str) {
  timing.retry("one thread did all the marking: {name}", tries: 20, () => {
    before = thread_times()
    _ = marking.mark(heap, 4)
    workers = count_workers(before)
    Console.print("{workers} threads marked {name}")
    workers > 1
  })
}

fn thread_times() -> Map<Text, Duration> {
  process.thread_times() else panic("they were reported before")
}

// Counts the threads that have done a tenth or more of the work since `before`.
fn count_workers(before: Map<Text, Duration>) -> Size {
  times = thread_times().map((thread, time) => (time - (before.get(thread) else 0s)).micros())
  times.count(time => time > 0 and 10 * time >= times.sum())
}

fn far_links() -> ObjectHeap {
  var heap = ObjectHeap.new(1 << 14), rng = random.new(1)
  objects = List<Address>.filled_by(object_count, _ => heap.allocate(3, 12))
  for object in objects {
    for index in 0..3 { heap.set_link(object, index, rng.choice(objects)) }
  }

  heap.set_roots(objects.first_items(100).list())
  heap
}

// It's long enough for two parties of scouts.
fn long_list() -> ObjectHeap {
  var heap = ObjectHeap.new()
  heap.set_roots([add_list(edit heap, 1_000_000, 40)])
  heap
}

// There are few letters, but each is much work.
fn few_big_groups() -> ObjectHeap {
  var heap = ObjectHeap.new(1 << 14)
  heap.set_roots(List.filled_by(4000, _ => add_list(edit heap, 1000, 0)))
  heap
}

fn add_list(edit heap: ObjectHeap, nodes: Size, data_count: u32) -> Address {
  var head = heap.allocate(0, 0)
  for _ in 0..nodes {
    next = head
    head = heap.allocate(1, data_count)
    heap.set_link(head, 0, next)
  }

  head
}
