// The first example in README.md.

import compactor { ObjectHeap }

fn main() {
  var heap = ObjectHeap.new()
  _ = heap.allocate(link_count: 0, data_count: 1000)  // Nothing will lead to this one.
  node = heap.allocate(link_count: 1, data_count: 0)
  mesh = heap.allocate(link_count: 0, data_count: 3)
  heap.set_link(node, 0, mesh)
  heap.set_data(mesh, 2, 42)
  heap.set_roots([node])

  packed = compactor.compact(heap, threads: 4)

  // `node` and `mesh` are out of date now, so start again from the roots.
  moved_mesh = packed.heap.link(packed.heap.roots[0], 0) else panic("the mesh is reachable")
  Console.print("{packed.heap.size} words, and the mesh has {packed.heap.data(moved_mesh, 2)}")
}
