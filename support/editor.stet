// A scene editor's heap. Its roots are a table of materials, a scene of groups, and the latest undo
// record.

import compactor { Address, ObjectHeap, RegionWords, Report }
import random
import ./shapes { add_object }

const material_count = 1000

// The share of the groups that each step of a working day replaces.
const steps: List<F64> = [0.3, 0.05, 0.05, 0.001, 0.0]

// `handles` is how many are alive at each pause. If it's given, each node's link back to its group
// is weak too.
pub data Day {
  groups: Size,
  region_words: RegionWords = 1 << 16,
  handles: Size? = none,
  seed: u64 = 1,
}

// Plays a working day, and returns its last heap. After each step, `pack` has to compact the heap.
// It's also told the share of the groups that were replaced.
pub fn play(day: Day, pack: fn(edit ObjectHeap, F64) -> Report) -> ObjectHeap {
  // Choosing the handles' nodes takes other numbers, so the scene is the same without them.
  var rng = random.new(day.seed), selecting = random.new(2)
  is_weak = day.handles is not none
  var heap = open_scene(day.groups, day.region_words, edit rng, is_weak)
  var wanted = day.handles else 0
  for share in steps {
    select_nodes(edit heap, wanted, edit selecting)
    replace_groups(edit heap, share, edit rng, is_weak)
    wanted = pack(edit heap, share).dead_handles.size
  }

  heap
}

// With `is_weak`, each node's link back to its group is weak.
pub fn open_scene(
  groups: Size,
  region_words: RegionWords,
  edit rng: random.Rng,
  is_weak: Bool = false,
) -> ObjectHeap {
  var heap = ObjectHeap.new(region_words)
  materials = heap.allocate(material_count, 0)
  for index in 0..material_count {
    heap.set_link(materials, index, add_object(edit heap, edit rng, 0, 8))
  }

  scene = heap.allocate(u32(groups), 0)
  heap.set_roots([materials, scene, add_object(edit heap, edit rng, 1, 6)])
  replace_groups(edit heap, 1.0, edit rng, is_weak)
  heap
}

// Replaces each group by a new one, with the chance `share`.
pub fn replace_groups(
  edit heap: ObjectHeap,
  share: F64,
  edit rng: random.Rng,
  is_weak: Bool = false,
) {
  [materials, scene, last_undo] = copy heap.roots else panic("a scene has three roots")
  var undo = last_undo
  for index in 0..heap.link_count(scene) {
    if rng.chance(share) {
      heap.set_link(scene, index, add_group(edit heap, materials, edit undo, edit rng, is_weak))
    }
  }

  heap.set_roots([materials, scene, undo])
}

// Adds at least `words` words of groups that nothing in the scene leads to yet. Returns the first
// object, which has a link to each of them.
pub fn import_groups(edit heap: ObjectHeap, words: Size, edit rng: random.Rng) -> Address {
  (materials, end) = (heap.roots[0], heap.size + words)
  var undo = heap.roots[2], count = 0

  // A group has some 4,700 words on average.
  model = heap.allocate(u32(words / 1000 + 100), 0)
  while heap.size < end {
    heap.set_link(model, count, add_group(edit heap, materials, edit undo, edit rng, false))
    count += 1
  }

  model
}

// Takes `count` handles, on nodes from all over the scene and in no order.
pub fn select_nodes(edit heap: ObjectHeap, count: Size, edit rng: random.Rng) {
  scene = heap.roots[1]
  for _ in 0..count {
    group = random_link(heap, scene, edit rng)
    _ = heap.new_handle(random_link(heap, group, edit rng))
  }
}

// Picks a group `count` times, and returns the first node of each. Their link 1 is their material.
pub fn pick_nodes(heap: ObjectHeap, count: Size, edit rng: random.Rng) -> List<Address> {
  List<Address>.filled_by(count, _ => {
    heap.link(random_link(heap, heap.roots[1], edit rng), 0) else panic("a group has a node")
  })
}

fn random_link(heap: ObjectHeap, object: Address, edit rng: random.Rng) -> Address {
  heap.link(object, rng.below(heap.link_count(object))) else panic("a scene has no empty links")
}

fn add_group(
  edit heap: ObjectHeap,
  materials: Address,
  edit undo: Address,
  edit rng: random.Rng,
  is_weak: Bool,
) -> Address {
  node_count = 1 + rng.below(400)
  group = heap.allocate(u32(node_count), 0)
  for index in 0..node_count {
    node = add_object(edit heap, edit rng, 3, rng.below(16))
    heap.set_link(group, index, node)
    if is_weak { heap.set_weak_link(node, 0, group) } else { heap.set_link(node, 0, group) }
    heap.set_link(node, 1, heap.link(materials, rng.below(material_count)))
    if mesh_words(edit rng) is some(words) {
      heap.set_link(node, 2, add_object(edit heap, edit rng, 0, words))
    }

    if rng.below(25) == 0 {
      record = add_object(edit heap, edit rng, 1, 6)
      heap.set_link(record, 0, undo)
      undo = record
    }
  }

  group
}

fn mesh_words(edit rng: random.Rng) -> Int? {
  if rng.below(100_000) == 0 { return 1 + rng.below(1_000_000) }
  if rng.below(250) == 0 { return 1 + rng.below(3000) }
  none
}
