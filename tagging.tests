import ./heap { ObjectHeap }
import ./marking
import ./model

test "the packed tags are those of a heap that only ever had the survivors" (seed: u64) {
  scene = model.random_scene(seed)
  heap = ObjectHeap.from_words(scene.words(), scene.root_addresses(), 64)
  forwarding = Forwarding(heap.tags.headers, marking.mark(heap, 1), heap.size)
  expected = ObjectHeap.from_words(scene.survivors().words(), [], 64)
  for threads in [1, 2, 3, 100] {
    expect packed_tags(heap.tags, forwarding, threads) == expected.tags
  }
}
