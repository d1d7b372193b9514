import random
import ./fixtures { load }
import ./marking
import ./model
import ./plan { Plan }

type Few = Size where it <= 5

// A test has no real threads, so this stands in for them. It starts, fills and finishes jobs in a
// random order, with up to `others + 1` of them under way at once.
test "the heap is the same however the threads' steps interleave" (
  seed: u64,
  order: u64,
  others: Few,
  spares: Few,
) {
  var scene = model.random_scene(seed)
  if each(false, true) { scene = scene.weakened(seed) }
  objects = load(scene)
  forwarding = Forwarding(marking.mark(objects, 1), 64)
  moves = Plan.of(forwarding, objects.regions.size)
  var state = Slide(objects, Schedule(moves, spares))

  var rng = random.new(order)
  var started = List<Job>(), filled = List<Filled>()
  loop {
    is_idle = started.is_empty() and filled.is_empty()
    if is_idle or (started.size + filled.size <= others and rng.chance(0.6)) {
      if state.next() is some(job) { started.push(job) } else if is_idle { break }
    } else if not started.is_empty() and (filled.is_empty() or rng.chance(0.5)) {
      filled.push(filling.fill(started.swap_remove(rng.below(started.size)), forwarding))
    } else {
      state.finish(filled.swap_remove(rng.below(filled.size)))
    }

    // No job is reading a region whose buffer has been given to another.
    expect started.all(
      job => job.sources.all(source => state.buffers.old_regions[source.region] is not none)
    )
  }

  // Even the unused end of the last region is the same, whichever buffer it was filled in.
  expected = load(scene.survivors())
  expect state.packed == expected.regions.map(contents => some(contents))
  expect state.reaches == expected.reaches
  expect state.buffers.spares_made <= spares
  expect state.emptied_links == scene.lost_links()
}
