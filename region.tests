import ./heap { ObjectHeap }
import ./model

test "a region knows what each of its words is, by itself" (seed: u64) {
  scene = model.random_scene(seed)
  addresses = scene.addresses()
  for region_words in [64, 512] {
    heap = ObjectHeap.from_words(scene.words(), [], region_words)
    for index, object in scene.objects {
      size = 1 + object.links.size + object.data.size
      for word in 0..size {
        at = addresses[index] - 1 + word
        region = heap.regions[at / region_words]
        rest = Extent { links_end: max(1 + object.links.size - word, 0), end: size - word }
        expect region.has_header(at % region_words) == (word == 0)
        expect region.overhang_at(at % region_words) == if word == 0 { Extent {} } else { rest }
      }
    }
  }
}
