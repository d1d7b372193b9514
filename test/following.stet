// Handles and weak links at size, in the built package: on real threads, and what they cost.

import compactor { Address, Handle, ObjectHeap, RegionWords, Report, Threads }
import cores
import random
import /support/editor { Day }
import /support/plain
import /support/process
import /support/shapes { Shape }
import /support/timing { Limit, Times }

const limit = Limit { percent: 200, tries: 5 }

fn main() {
  // The peak never falls, so this comes first.
  check_memory()

  for threads in [1, 4] { check_list(threads) }
  for shape in Shape.all {
    check_shape(shape, 1 << 18, 64)
    check_shape(shape, 1 << 21, 1 << 14)
  }

  // The jobs are the same as on many cores, but none has to wait for one.
  cores.at_most(1)
  for threads in [1, 4] { check_pauses(threads) }
  Console.print("handles and weak links follow their objects")
}

// Ten million handles are released and as many die, which would take 300 MiB if they were kept.
fn check_memory() {
  before = process.peak_kibibytes() else return
  var heap = ObjectHeap.new()
  heap.set_roots([heap.allocate(0, 0)])
  kept = heap.new_handle(1)
  for _ in 0..10_000_000 { heap.release_handle(heap.new_handle(1)) }
  for _ in 0..200 {
    garbage = heap.allocate(0, 0)
    for _ in 0..50_000 { _ = heap.new_handle(garbage) }
    heap = compactor.compact(heap, 1).heap
  }

  if heap.address_of(kept) != 1 { panic("the living handle was lost") }
  peak = process.peak_kibibytes() else panic("it was reported before")
  Console.print("{peak - before} KiB for dead and released handles")
  if peak - before > 16 << 10 { panic("dead or released handles are kept") }
}

// One weak link cuts a list of a million nodes.
fn check_list(threads: Threads) {
  var heap = ObjectHeap.new()
  nodes = List.filled_by(1_000_000, _ => heap.allocate(1, 0))
  for index in 1..nodes.size { heap.set_link(nodes[index - 1], 0, nodes[index]) }
  heap.set_weak_link(nodes[599_999], 0, nodes[600_000])
  heap.set_roots([nodes[0]])
  for node in nodes[599_999..=600_000] { _ = heap.new_handle(node) }

  (packed, report) = compactor.compact_and_report(heap, threads)
  if packed.heap.size != 1_200_000
      or packed.heap.address_of(1) != 1_199_999
      or report != (Report { dead_handles: [2], emptied_links: 1 }) {
    panic("wrong result: a list on {threads} threads")
  }
}

fn check_shape(shape: Shape, words: Size, region_words: RegionWords) {
  original = build(shape, words, region_words)
  var expected = original.words(), roots = copy original.roots
  var followed = original.saved_handles().living.map(living => living.object)
  emptied_links = plain.compact_and_follow(edit expected, edit roots, edit followed)
  dead_handles = List<Handle>
    .filled_by(followed.size, index => index + 1)
    .filter(handle => followed[handle - 1] == 0)
  if emptied_links == 0 or dead_handles.is_empty() { panic("nothing is lost: {shape.name}") }

  for (threads, spares) in [(1, 0), (2, 1), (4, 0), (4, 8), (64, 3)] {
    run = "{shape.name}, with {threads} threads and {spares} spares"
    (packed, report) =
      compactor.compact_and_report(build(shape, words, region_words), threads, spares)
    if packed.heap.words() != expected or packed.heap.roots != roots { panic("wrong heap: {run}") }
    if report.dead_handles != dead_handles or report.emptied_links != emptied_links {
      panic("wrong report: {run}")
    }

    for index, object in followed {
      if (packed.heap.address_of(index + 1) else 0) != object { panic("wrong handle: {run}") }
    }
  }
}

// Adds a cache to a shape, with weak links to its objects in order and then to any of them, and
// takes a handle for each. A few of the shape's own links are made weak too.
fn build(shape: Shape, words: Size, region_words: RegionWords) -> ObjectHeap {
  var heap = shapes.build(shape, words, region_words), rng = random.new(1)
  var objects = List<Address>(), object = 1
  while object <= heap.size {
    objects.push(object)
    object += 1 + Int(heap.link_count(object)) + heap.data_count(object)
  }

  for _ in 0..20 {
    weakened = objects[rng.below(objects.size)]
    for index in 0..heap.link_count(weakened) {
      heap.set_weak_link(weakened, index, heap.link(weakened, index))
    }
  }

  targets = objects + objects.map(_ => objects[rng.below(objects.size)])
  cache = heap.allocate(u32(targets.size), 0)
  for index, target in targets {
    heap.set_weak_link(cache, index, target)
    _ = heap.new_handle(target)
  }

  heap.set_roots(heap.roots + [cache])
  heap
}

// This is a tenth of the working day, with a tenth of its million handles.
fn check_pauses(threads: Threads) {
  timing.check("a day with handles and weak links, on {threads} threads", limit, () => {
    usual = time_day(Day { groups: 11_500 }, threads)
    Times { usual, time: time_day(Day { groups: 11_500, handles: 100_000 }, threads) }
  })
}

fn time_day(day: Day, threads: Threads) -> Duration {
  var total = 0ms
  _ = editor.play(day, (edit heap, _) => {
    pause = timing.pack(edit heap, threads)
    total += pause.time
    pause.report
  })

  total
}
