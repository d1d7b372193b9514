// The package's only ways onto other threads. A claim can't ask about the calls of std's own
// functions, so the rules about how many threads are used are written about these.

import parallel

// Runs jobs until there are no more, with up to `at_once` of them under way.
pub fn work_through<A: Owned, J: Owned, R: Owned>(
  take agenda: A,
  at_once: Int,
  next: pure fn(edit A) -> J? allowing threaded,
  run: pure fn(take J) -> R allowing threaded,
  finish: pure fn(edit A, take R) allowing threaded,
) -> A {
  require at_once > 0

  parallel.work_through(agenda, at_once, next, run, finish)
}

// Returns `f(0)` to `f(count - 1)`, each of which may take a thread.
pub inline fn filled_by<T>(count: Size, f: pure fn(Int) -> T) -> List<T> {
  parallel.filled_by(count, f)
}
