// An editor keeps a thumbnail for each mesh, and drops it when the mesh goes.

import compactor { Handle, ObjectHeap }

// allow(slow-guard): an address check is short
fn main() {
  var heap = ObjectHeap.new(), thumbnails = Map<Handle, Text>()
  scene = heap.allocate(link_count: 2, data_count: 0)
  heap.set_roots([scene])
  for index, name in ["teapot", "lamp"] {
    mesh = heap.allocate(link_count: 0, data_count: 100)
    heap.set_link(scene, index, mesh)
    thumbnails[heap.new_handle(mesh)] = "a picture of the {name}"
  }

  heap.set_link(scene, 0, none)  // Only its handle leads to the teapot now.
  (packed, report) = compactor.compact_and_report(heap, threads: 4)
  for handle in report.dead_handles { thumbnails.swap_remove(handle) }

  for handle, thumbnail in thumbnails {
    mesh = packed.heap.address_of(handle) else panic("the dead ones were dropped")
    Console.print("{thumbnail}, whose mesh is now at {mesh}")
  }
}
