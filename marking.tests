import ./model

test "just the reachable objects are marked, with any number of threads" (seed: u64) {
  scene = model.random_scene(seed)
  heap = ObjectHeap.from_words(scene.words(), scene.root_addresses(), 64)
  reachable = scene.reachable()
  var expected = List.filled(heap.size / 64 + 1, u64(0))
  for index, address in scene.addresses() {
    if reachable[index] {
      expected[(address - 1) / 64] |= u64(1) << ((address - 1) % 64)
    }
  }

  for threads in [1, 2, 3, 16] {
    for min_for_threads in [1, 4] {
      expect mark(heap, threads, Pacing { min_for_threads, round_links: 1 }) == expected
    }
  }
}

test "a cycle is marked only if a root leads to it" {
  words: List<u64> = [1, 3, 1, 1, 1, 7, 1, 5]
  expect mark(ObjectHeap.from_words(words, [7], 64), 1) == [0b0101_0000]
}

test "an array with more runs than a batch is followed to its end" {
  set_time_limit(120s)
  count = 2 * batch_runs + 10
  var heap = ObjectHeap.new()
  array = heap.allocate(u32(count * 64), 0)
  for index in 0..count { heap.set_link(array, index * 64, heap.allocate(0, 0)) }
  heap.set_roots([array])
  expect mark(heap, each(1, 2)) == heap.tags.headers
}
