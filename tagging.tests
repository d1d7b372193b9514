import ./heap { ObjectHeap }
import ./compactor
import ./model

test "the packed tags are those of a heap that only ever had the survivors" (seed: u64) {
  scene = model.random_scene(seed)
  heap = ObjectHeap.from_words(scene.words(), scene.root_addresses(), 64)
  expected = ObjectHeap.from_words(scene.survivors().words(), [], 64)
  expect compactor.compact(heap, each(1, 2, 3, 100)).heap.tags == expected.tags
}
