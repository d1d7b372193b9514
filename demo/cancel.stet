// Takes back an import that was cancelled.

import compactor { ObjectHeap }

fn main() {
  var heap = ObjectHeap.new()
  scene = heap.allocate(link_count: 1, data_count: 0)
  heap.set_roots([scene])

  model = heap.allocate(link_count: 1, data_count: 0)
  heap.set_link(model, 0, heap.allocate(link_count: 0, data_count: 1000))
  heap.set_link(scene, 0, model)

  // The drop would fail while the scene held on to it.
  for link in heap.strong_links_into(model) { heap.set_link(link.object, link.index, none) }
  dropped = heap.drop_from(model)
  Console.print("{dropped.freed_words} words were freed, and {heap.size} are left")
}
