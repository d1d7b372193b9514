import ./model

fn scouted(heap: ObjectHeap, head: Address, threads: Int, pacing: Pacing) -> List<Address> {
  var all = List<Address>()
  _ = scout(heap, head, threads, pacing, nodes => all.extend(nodes))
  all.sorted()
}

test "a scout's wrong guess is never believed" (seed: u64, stripe: u8, min_gap: u8) {
  var scene = model.random_lists(seed)
  if each(false, true) { scene = scene.weakened(seed) }
  heap = ObjectHeap.from_words(scene.words(), [], 64)
  addresses = scene.addresses()
  pacing = Pacing { stripe_words: 1 + Int(stripe), min_nodes: 1, min_gap: min_gap % 16 }
  for head in scene.roots.take() {
    scene.roots = [head]
    reachable = scene.reachable()
    for node in scouted(heap, addresses[head], 2, pacing) {
      expect addresses.find(node) is some(index) and reachable[index]
    }
  }
}

test "a whole list is found, in either direction, beside a dead one that looks the same" {
  var heap = ObjectHeap.new(64), live = List<Address>(), dead = List<Address>()
  for index in 0..200 {
    live.push(heap.allocate(2, 1))
    dead.push(heap.allocate(2, 1))
    _ = heap.allocate(0, if index == 100 { 500 } else { u32(index % 5) })
  }

  if each(false, true) { (live, dead) = (live.reversed(), dead.reversed()) }
  for index in 1..200 {
    heap.set_link(live[index - 1], 1, live[index])
    heap.set_link(dead[index - 1], 1, dead[index])
  }

  pacing = Pacing { stripe_words: each(3, 50, 5000), min_nodes: 10, min_gap: 0 }
  expect scouted(heap, live[0], each(1, 3), pacing) == live.sorted()
  expect scouted(heap, live[195], 1, pacing).is_empty()
}

test "the work counts the trails along a dead list, though none of it is found" {
  var heap = ObjectHeap.new(64), nodes = List<Address>()
  for index in 0..220 {
    nodes.push(heap.allocate(1, 1))
    if index != 0 and index != 20 { heap.set_link(nodes[index - 1], 0, nodes[index]) }
  }

  var found = List<Address>()
  pacing = Pacing { stripe_words: 30, min_nodes: 10, min_gap: 0 }
  work = scout(heap, nodes[0], 1, pacing, some_nodes => found.extend(some_nodes))
  expect found == nodes[..20] and work == nodes.size + 20
}

// The rest of the heap is a dead list that looks the same, as when an undo history has been cut.
test "more threads don't multiply the work that's wasted beyond a list's end" (
  length: u8,
  more_threads: u8,
) {
  var heap = ObjectHeap.new(64)
  nodes = List.filled_by(2000, _ => heap.allocate(1, 0))
  live = 3 + Int(length) * 2
  for index in 1..nodes.size {
    if index != live { heap.set_link(nodes[index - 1], 0, nodes[index]) }
  }

  pacing = Pacing { stripe_words: 2, min_nodes: 2, min_gap: 0 }
  work_of_four = scout(heap, nodes[0], 4, pacing, _ => {})
  threads = each(256, 1 + Int(more_threads))
  expect scout(heap, nodes[0], threads, pacing, _ => {}) <= 2 * work_of_four
}
