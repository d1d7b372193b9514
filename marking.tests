import random
import ./fixtures { load }
import ./model

fn marked_words(heap: ObjectHeap, threads: Int, pacing: Pacing = Pacing {}) -> List<Bool> {
  regions = mark(heap, threads, pacing)
  marked = List.filled_by(heap.size, at => regions[heap.region_of(at)].has(heap.offset_of(at)))

  // Nothing past the heap's end is marked.
  expect regions.sum(live => Int(live.count)) == marked.count(is_live => is_live)
  marked
}

test "just the reachable objects are marked, with any number of threads" (seed: u64) {
  scene = model.random_scenes(seed)[each(0..model.scene_kinds)]
  lists = each(scouting.Pacing {}, scouting.Pacing { stripe_words: 40, min_nodes: 2, min_gap: 6 })
  heap = load(scene, each(64, 512))
  expected = scene.live_words()
  for threads in [1, 2, 3, 16] {
    for (min_for_threads, min_effort) in [(1, 0), (4, 0), (1, 1000)] {
      pacing = Pacing { min_for_threads, min_effort, job_letters: 0, lists }
      expect marked_words(heap, threads, pacing) == expected
    }
  }
}

type Few = Size where it <= 5

// A test has no real threads, so this stands in for them. It starts, runs and finishes jobs in a
// random order, so letters come for zones that are away, and jobs go by an old `settled`.
test "the marks are the same however the threads' steps interleave" (
  seed: u64,
  order: u64,
  others: Few,
) {
  scene = model.random_scenes(seed)[each(0..model.scene_kinds)]
  heap = load(scene)
  pacing = Pacing { min_for_threads: 1, min_effort: 0, job_letters: 0 }
  var marking = Marking(heap.size / 64 + 1, max_zones: 6), rng = random.new(order)
  marking.post(by_zone(heap, heap.roots, marking.zone_shift))

  var started = List<Job>(), done = List<Done>()
  loop {
    is_idle = started.is_empty() and done.is_empty()
    if is_idle or (started.size + done.size <= others and rng.chance(0.6)) {
      if marking.next(pacing) is some(job) { started.push(job) } else if is_idle { break }
    } else if not started.is_empty() and (done.is_empty() or rng.chance(0.5)) {
      job = started.swap_remove(rng.below(started.size))
      done.push(work(job, heap, marking.zone_shift, pacing))
    } else {
      marking.finish(done.swap_remove(rng.below(done.size)))
    }
  }

  expect marking.take_letters().is_empty()
  regions = marking.into_live_words(64)
  expect List.filled_by(heap.size, at => regions[at / 64].has(at % 64)) == scene.live_words()
}

test "a cycle is marked only if a root leads to it" {
  words: List<u64> = [1, 3, 1, 1, 1, 7, 1, 5]
  expect marked_words(ObjectHeap.from_words(words, [7], 64), 1) == List.filled_by(8, at => at >= 4)
}

test "an array with more links than a job may send is followed to its end" {
  set_time_limit(120s)
  count = 8202
  var heap = ObjectHeap.new()
  array = heap.allocate(u32(count * 64), 0)
  for index in 0..count { heap.set_link(array, index * 64, heap.allocate(0, 0)) }
  heap.set_roots([array])
  regions = mark(heap, each(1, 2), Pacing { job_letters: 100 })
  expect regions.sum(live => Int(live.count)) == heap.size
}

test "one thread doesn't pile up the letters of a huge array of links" {
  set_time_limit(120s)
  most = Pacing {}.job_letters
  var heap = ObjectHeap.new(4096)
  array = heap.allocate(u32(most + 3 * 4096), 0)
  for index in 0..heap.link_count(array) { heap.set_link(array, index, heap.allocate(0, 0)) }

  // These few letters are for the pieces of the array, one in each region.
  letters = List.filled_by(most / 4096 + 3, region => Address(array + region * 4096))
  var marking = Marking(heap.regions.size + 1, max_zones: 6), tracer = Tracer(0, most)
  marking.deliver(heap, letters, edit tracer, Pacing {})
  expect tracer.sent.size <= most + 4096

  // The first visit also writes to the other pieces, so 16 pass the limit, and the threads get 3.
  expect marking.take_letters() == letters[16..]
}

test "a job stops at the first visit that takes it past its limit of letters" {
  var heap = ObjectHeap.new(64)
  array = heap.allocate(20 * 64 - 1, 0)
  for index in 0..heap.link_count(array) { heap.set_link(array, index, heap.allocate(0, 0)) }

  // These are for the array's later pieces, each of which has 64 links.
  letters = List.filled_by(19, piece => Address(array + (piece + 1) * 64))
  pacing = Pacing { min_for_threads: 1, min_effort: 0, job_letters: 200 }
  var marking = Marking(heap.regions.size + 1, max_zones: 1)
  marking.post(by_zone(heap, letters, marking.zone_shift))
  job = marking.next(pacing) else panic("there's mail")
  marking.finish(work(job, heap, marking.zone_shift, pacing))

  // Its limit is 200 + 2 * 19, which four pieces pass. The other 15 go back in the mail.
  expect marking.letter_count == 4 * 64 + 15
}

// Adds 600 objects that each have an empty link, and a dense list of `nodes` more behind them.
fn add_heads(edit heap: ObjectHeap, nodes: Size) -> List<Address> {
  List.filled_by(600, _ => {
    var head = heap.allocate(1, 0)
    for _ in 0..nodes {
      next = head
      head = heap.allocate(1, 0)
      heap.set_link(head, 0, next)
    }

    head
  })
}

test "one thread keeps letters that lead to little, and passes on those that lead to much" {
  var heap = ObjectHeap.new(4096)
  (light, heavy) = (add_heads(edit heap, 0), add_heads(edit heap, 20))
  pacing = Pacing {}
  var marking = Marking(heap.regions.size + 1, max_zones: 6), tracer = Tracer(0, pacing.job_letters)
  expect marking.is_worth_threads(600, pacing)

  marking.deliver(heap, light, edit tracer, pacing)
  expect marking.letter_count == 0
  expect not marking.is_worth_threads(600, pacing) and marking.is_worth_threads(20_000, pacing)

  marking.deliver(heap, heavy, edit tracer, pacing)
  expect marking.letter_count > 512 and marking.is_worth_threads(marking.letter_count, pacing)
}

test "the more work there is in the mail, the more jobs may be out at once" {
  var heap = ObjectHeap.new(64)
  objects = List.filled_by(6400, _ => heap.allocate(0, 0))

  // Until it knows better, it takes 492 letters for one `min_effort`. Each job gets a hundredth.
  (letters, most_jobs) = each((500, 0), (1000, 4), (2000, 12), (6400, 32))
  var marking = Marking(heap.regions.size + 1, max_zones: 128), jobs = 0
  spread = List.filled_by(letters, index => objects[index * objects.size / letters])
  marking.post(by_zone(heap, spread, marking.zone_shift))
  while marking.next(Pacing {}) is not none { jobs += 1 }
  expect jobs == most_jobs
}

// Returns the list's nodes, of which the last is its head.
fn add_long_list(edit heap: ObjectHeap) -> List<Address> {
  var nodes = List<Address>()
  for _ in 0..500 {
    node = heap.allocate(1, 40)
    heap.set_link(node, 0, nodes.last())
    nodes.push(node)
  }

  nodes
}

test "a list isn't scouted again for each link into it" {
  var heap = ObjectHeap.new(64)
  nodes = add_long_list(edit heap)
  var marking = Marking(heap.regions.size + 1, max_zones: 6)
  pacing = scouting.Pacing { stripe_words: 1000 }
  for _ in 0..2 {
    marking.post_lists(heap, nodes.last_items(max_lists), 2, pacing)
  }

  expect nodes.size - max_lists < marking.letter_count <= 2 * nodes.size
}

test "a list isn't scouted from a node that's marked already" {
  var heap = ObjectHeap.new(64)
  heads = add_long_list(edit heap).last_items(1).list()
  var marking = Marking(heap.regions.size + 1, max_zones: 6), tracer = Tracer(0, 100)
  is_visited = each(false, true)
  if is_visited { marking.deliver(heap, heads, edit tracer, Pacing {}) }
  marking.post_lists(heap, heads, 2, scouting.Pacing { stripe_words: 1000 })
  expect (marking.scouted == 0) == is_visited
}
