import ./model

fn scouted(heap: ObjectHeap, head: Address, threads: Int, pacing: Pacing) -> List<Address> {
  var all = List<Address>()
  _ = scout(heap, head, threads, pacing, nodes => all.extend(nodes))
  all.sorted()
}

test "a scout's wrong guess is never believed" (seed: u64, stripe: u8, min_gap: u8) {
  var scene = model.random_lists(seed)
  if each(false, true) { scene = scene.weakened(seed) }
  heap = ObjectHeap.from_words(scene.words(), [], 64)
  addresses = scene.addresses()
  pacing = Pacing { stripe_words: 1 + Int(stripe), min_nodes: 1, min_gap: min_gap % 16 }
  for head in scene.roots.take() {
    scene.roots = [head]
    reachable = scene.reachable()
    for node in scouted(heap, addresses[head], 2, pacing) {
      expect addresses.find(node) is some(index) and reachable[index]
    }
  }
}

test "a whole list is found, in either direction, beside a dead one that looks the same" {
  var heap = ObjectHeap.new(64), live = List<Address>(), dead = List<Address>()
  for index in 0..200 {
    live.push(heap.allocate(2, 1))
    dead.push(heap.allocate(2, 1))
    _ = heap.allocate(0, if index == 100 { 500 } else { u32(index % 5) })
  }

  if each(false, true) { (live, dead) = (live.reversed(), dead.reversed()) }
  for index in 1..200 {
    heap.set_link(live[index - 1], 1, live[index])
    heap.set_link(dead[index - 1], 1, dead[index])
  }

  pacing = Pacing { stripe_words: each(3, 50, 5000), min_nodes: 10, min_gap: 0 }
  expect scouted(heap, live[0], each(1, 3), pacing) == live.sorted()
  expect scouted(heap, live[195], 1, pacing).is_empty()
}

test "the work counts the trails along a dead list, though none of it is found" {
  var heap = ObjectHeap.new(64), nodes = List<Address>()
  for index in 0..220 {
    nodes.push(heap.allocate(1, 1))
    if index != 0 and index != 25 { heap.set_link(nodes[index - 1], 0, nodes[index]) }
  }

  var found = List<Address>()
  pacing = Pacing { stripe_words: 30 * first_stripe_parts, min_nodes: 10, min_gap: 0 }
  work = scout(heap, nodes[0], 1, pacing, some_nodes => found.extend(some_nodes))

  // The first stripes have 10 nodes each. The first has no trail, and the fourth has the only dead
  // one.
  expect found == nodes[..25] and work == 25 + 15 + 10
}

// The rest of the heap is a dead list that looks the same, as when an undo history has been cut.
test "more threads don't multiply the work that's wasted beyond a list's end" (
  length: u8,
  more_threads: u8,
) {
  var heap = ObjectHeap.new(64)
  nodes = List.filled_by(2000, _ => heap.allocate(1, 0))
  live = 3 + Int(length) * 2
  for index in 1..nodes.size {
    if index != live { heap.set_link(nodes[index - 1], 0, nodes[index]) }
  }

  pacing = Pacing { stripe_words: 2, min_nodes: 2, min_gap: 0 }
  work_of_four = scout(heap, nodes[0], 4, pacing, _ => {})
  threads = each(256, 1 + Int(more_threads))
  expect scout(heap, nodes[0], threads, pacing, _ => {}) <= 2 * work_of_four
}

// Adds a list that goes down the heap, with `gap` words of garbage after each node. Returns its
// head.
fn add_list(edit heap: ObjectHeap, next: Address?, nodes: Size, gap: Size) -> Address? {
  var head = next
  for _ in 0..nodes {
    node = heap.allocate(1, 0)
    heap.set_link(node, 0, head)
    head = node
    if gap > 0 { _ = heap.allocate(0, u32(gap - 1)) }
  }

  head
}

// Each of these is a part of a list, whose nodes may be far denser or sparser than the last part's.
data Part { nodes: u8, gap: u8, is_living: Bool }
type Parts = List<Part> where it.size <= 6

// Even one thread has to mark and move each living node, so this is what keeps its pause in
// proportion to theirs.
test "scouting's work is in proportion to the living list, whatever the garbage and the threads" (
  parts: Parts,
  stripe: u8,
  more_threads: u8,
) {
  var heap = ObjectHeap.new(64), living: Address? = none, dead = add_list(edit heap, none, 1000, 0)
  for part in parts + [Part { nodes: 3, gap: 0, is_living: true }] {
    edit head = if part.is_living { living } else { dead }
    head = add_list(edit heap, head, part.nodes, part.gap % 32)
  }

  head = living else panic("the last part is living")
  nodes = 3 + parts.sum(part => if part.is_living { Int(part.nodes) } else { 0 })
  pacing = Pacing { stripe_words: 1 + Int(stripe), min_nodes: 2, min_gap: 0 }
  var found = 0
  work = scout(
    heap,
    head,
    each(1, 1 + Int(more_threads)),
    pacing,
    some_nodes => found += some_nodes.size,
  )
  expect found == nodes and work <= 4 * nodes
}

test "stripes double in number until there are enough scouts, then in width, and then in number" {
  pacing = Pacing { stripe_words: 160 }
  var stripes = Stripes.first(pacing), rounds = List<(Size, Size)>()
  for _ in 0..14 {
    rounds.push((stripes.count, stripes.words))
    stripes = stripes.doubled(8, pacing)
  }

  expect rounds[..7] == List.filled_by(7, round => (Size(1 << round), Size(10)))
  expect rounds[7..]
    == [(98, 13), (98, 26), (96, 53), (96, 106), (127, 160), (192, 160), (192, 160)]
}
