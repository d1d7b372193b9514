// A scene editor deletes a prop, and then compacts its heap.

import compactor { Address, ObjectHeap }

// A prop has a link to its mesh, and a number as its data.
fn add_prop(edit heap: ObjectHeap, number: u64, mesh_words: u32) -> Address {
  prop = heap.allocate(link_count: 1, data_count: 1)
  heap.set_data(prop, 0, number)
  heap.set_link(prop, 0, heap.allocate(link_count: 0, data_count: mesh_words))
  prop
}

fn describe(heap: ObjectHeap) {
  scene = heap.roots[0]
  for index in 0..heap.link_count(scene) {
    prop = heap.link(scene, index) else continue
    mesh = heap.link(prop, 0) else panic("each prop has a mesh")
    Console.print("  prop {heap.data(prop, 0)} is at {prop}, and its mesh is at {mesh}")
  }
}

fn main() {
  // These regions are tiny, so that the meshes straddle them. The default suits a real heap.
  var heap = ObjectHeap.new(region_words: 64)
  scene = heap.allocate(link_count: 3, data_count: 0)
  heap.set_roots([scene])
  heap.set_link(scene, 0, add_prop(edit heap, 1, mesh_words: 20))
  heap.set_link(scene, 1, add_prop(edit heap, 2, mesh_words: 100))
  heap.set_link(scene, 2, add_prop(edit heap, 3, mesh_words: 120))
  Console.print("The scene takes {heap.size} words:")
  describe(heap)

  heap.set_link(scene, 0, none)
  packed = compactor.compact(heap, threads: 4)

  // The address in `scene` is out of date now, so `describe` starts again from the roots.
  Console.print("Without prop 1, it packs into {packed.heap.size} words:")
  describe(packed.heap)
  Console.print("The longest chain of waits:")
  for wait in packed.longest_chain {
    Console.print("  region {wait.region} waits for region {wait.waits_for}")
  }
}
