import ./model

test "just the reachable objects are marked" (seed: u64) {
  scene = model.random_scene(seed)
  heap = ObjectHeap.from_words(scene.words(), scene.root_addresses(), 64)
  reachable = scene.reachable()
  var expected = List.filled(heap.size / 64 + 1, u64(0))
  for index, address in scene.addresses() {
    if reachable[index] {
      expected[(address - 1) / 64] |= u64(1) << ((address - 1) % 64)
    }
  }

  expect mark(heap) == expected
}

test "a cycle is marked only if a root leads to it" {
  words: List<u64> = [1, 3, 1, 1, 1, 7, 1, 5]
  expect mark(ObjectHeap.from_words(words, [7], 64)) == [0b0101_0000]
}
