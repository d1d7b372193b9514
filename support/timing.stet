// Times a call, and holds it to a limit. Each timed test gives its own heaps and its own limit.

import compactor { ObjectHeap, Report, Threads, Wait }

// A time may be `percent` of the usual one, plus `slack`. The machine may be busy, so it only has
// to be so in one of `tries` tries.
pub data Limit { percent: Size, slack: Duration = 0ms, tries: Size }

// What one try took, and what it's compared with.
pub data Times { time: Duration, usual: Duration }

// Calls `measure` until its times are within the limit, and panics if they never are.
pub fn check<E>(name: Str, limit: Limit, measure: fn() -> Times fails E) {
  retry("over {limit.percent}% of the usual time: {name}", limit.tries, () => {
    Times { time, usual } = measure()
    Console.print("{time.micros()} us against {usual.micros()}: {name}")
    (time - limit.slack) * 100 <= usual * limit.percent
  })
}

// Calls `passes` until it returns true, and panics with `complaint` if it never does.
pub fn retry<E>(complaint: Str, tries: Size, passes: fn() -> Bool fails E) {
  for _ in 0..tries {
    if passes() { return }
  }

  panic("{complaint}")
}

// Returns what `call` does, and the time that it took.
pub fn timed<T, E>(call: fn() -> T fails E) -> (T, Duration) {
  start = Clock.monotonic()
  value = call()
  (value, Clock.monotonic() - start)
}

pub data Pause { time: Duration, longest_chain: List<Wait>, report: Report }

// Compacts a heap, and leaves the packed one in its place. Every timed heap has something alive.
pub fn pack(edit heap: ObjectHeap, threads: Threads) -> Pause {
  start = Clock.monotonic()
  (packed, report) = compactor.compact_and_report(replace(edit heap, ObjectHeap.new()), threads)
  time = Clock.monotonic() - start

  heap = take packed.heap
  if heap.size == 0 { panic("nothing survived") }
  Pause { time, longest_chain: take packed.longest_chain, report }
}

// Times the compaction of a heap that isn't needed afterward.
pub fn time_pause(take heap: ObjectHeap, threads: Threads) -> Duration {
  pack(edit heap, threads).time
}
