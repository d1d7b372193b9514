// Large heaps that are each hard in a different way.

import compactor { Address, ObjectHeap, RegionWords }
import random

pub table Shape | about: Str {
  scene         | "groups of small nodes and meshes, half of them deleted"
  tangle        | "small objects with links to anywhere"
  chain         | "one dead word, so that each region waits for the last"
  list          | "one linked list, with garbage between its nodes"
  strands       | "100 linked lists, with their nodes in no order"
  slab          | "one array of links that fills half of the heap"
}

// The heap has at least `words` words, and is the same each time.
pub fn build(shape: Shape, words: Size, region_words: RegionWords) -> ObjectHeap {
  var heap = ObjectHeap.new(region_words), rng = random.new(1)
  roots = match shape {
    :scene => add_groups(edit heap, edit rng, words, 0.5)
    :tangle => add_tangle(edit heap, edit rng, words)
    :chain => {
      _ = heap.allocate(0, 0)
      add_groups(edit heap, edit rng, words, 1.0)
    }
    :list => add_list(edit heap, edit rng, words)
    :strands => add_strands(edit heap, edit rng, words)
    :slab => add_slab(edit heap, edit rng, words)
  }

  heap.set_roots(roots)
  heap
}

// Each node links to its group, to a material that it shares, and sometimes to a mesh.
fn add_groups(
  edit heap: ObjectHeap,
  edit rng: random.Rng,
  words: Size,
  keep_chance: F64,
) -> List<Address> {
  materials = List.filled_by(100, _ => add_object(edit heap, edit rng, 0, 8))
  var kept = copy materials
  while heap.size < words {
    node_count = 1 + rng.below(40)
    group = add_object(edit heap, edit rng, node_count, 2)
    for index in 0..node_count {
      node = add_object(edit heap, edit rng, 3, rng.below(12))
      heap.set_link(group, index, node)
      heap.set_link(node, 0, group)
      heap.set_link(node, 1, rng.choice(materials))
      if rng.chance(0.02) {
        heap.set_link(node, 2, add_object(edit heap, edit rng, 0, rng.below(1000)))
      }
    }

    if rng.chance(keep_chance) { kept.push(group) }
  }

  kept
}

fn add_tangle(edit heap: ObjectHeap, edit rng: random.Rng, words: Size) -> List<Address> {
  var objects = List<Address>()
  while heap.size < words {
    objects.push(add_object(edit heap, edit rng, rng.below(4), rng.below(12)))
  }

  for object in objects {
    for index in 0..heap.link_count(object) { heap.set_link(object, index, rng.choice(objects)) }
  }

  objects.first_items(100).list()
}

fn add_list(edit heap: ObjectHeap, edit rng: random.Rng, words: Size) -> List<Address> {
  var head = heap.allocate(0, 0)
  while heap.size < words {
    node = add_object(edit heap, edit rng, 1, rng.below(12))
    heap.set_link(node, 0, head)
    if rng.chance(0.5) { head = node }
  }

  [head]
}

fn add_strands(edit heap: ObjectHeap, edit rng: random.Rng, words: Size) -> List<Address> {
  var nodes = List<Address>()
  while heap.size < words {
    nodes.push(add_object(edit heap, edit rng, 1, rng.below(100)))
  }

  rng.shuffle(edit nodes)
  for index in 100..nodes.size { heap.set_link(nodes[index - 100], 0, nodes[index]) }
  nodes.first_items(100).list()
}

fn add_slab(edit heap: ObjectHeap, edit rng: random.Rng, words: Size) -> List<Address> {
  var objects = List<Address>()
  while heap.size < words / 2 {
    objects.push(add_object(edit heap, edit rng, 0, rng.below(12)))
  }

  objects.retain(_ => rng.chance(0.5))
  slab = heap.allocate(u32(words.ceil_div(2)), 0)
  for index in 0..heap.link_count(slab) { heap.set_link(slab, index, rng.choice(objects)) }
  [slab]
}

pub fn add_object(edit heap: ObjectHeap, edit rng: random.Rng, links: Int, data: Int) -> Address {
  object = heap.allocate(u32(links), u32(data))
  for index in 0..data { heap.set_data(object, index, rng.next()) }
  object
}
