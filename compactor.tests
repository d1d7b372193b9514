import random
import ./fixtures { load, one_word, panics, weak }
import ./model

test "the packed heap is the survivors, in order" (seed: u64, threads: Threads, spares: Size?) {
  scene = model.random_scenes(seed)[each(0..model.scene_kinds)]
  expected = scene.survivors()
  for region_words in [64, 256] {
    packed = compact(load(scene, region_words), threads, spares).heap
    expect packed.words() == expected.words()
    expect packed.roots == expected.root_addresses()

    // Its cards, overhangs and reaches are those of a heap that only ever had the survivors.
    loaded = load(expected, region_words)
    expect packed.regions == loaded.regions and packed.reaches == loaded.reaches
  }
}

test "the report counts the weak links that were emptied in survivors" (
  seed: u64,
  threads: Threads,
  spares: Size?,
) {
  scene = model.random_scenes(seed)[each(0..model.scene_kinds)]
  (_, report) = compact_and_report(load(scene), threads, spares)
  expect report.emptied_links == scene.lost_links()
}

// Small scenes never grow a stretch, fill a list of far links, or reuse a slot of recent letters.
test "a large heap with long runs and far links packs to its survivors" {
  set_time_limit(120s)
  scene = model.random_forest(u64(each(0..3)))
  region_words: RegionWords = each(1024, 16_384)
  expected = scene.survivors()
  packed = compact(load(scene, region_words), 4).heap
  expect packed.words() == expected.words() and packed.roots == expected.root_addresses()
  loaded = load(expected, region_words)
  expect packed.regions == loaded.regions and packed.reaches == loaded.reaches
}

test "a large heap with weak links to anywhere packs to its survivors" {
  set_time_limit(120s)
  seed = u64(each(0..2))
  scene = model.random_forest(seed).with_weak_links_added(seed)
  expected = scene.survivors()
  (packed, report) = compact_and_report(load(scene, each(1024, 16_384)), 4)
  expect packed.heap.words() == expected.words() and packed.heap.roots == expected.root_addresses()
  expect report.emptied_links == scene.lost_links() and report.emptied_links > 1000
  expect packed.heap.reaches == load(expected, packed.heap.region_words).reaches
}

test "a packed heap has just its survivors' addresses" (seed: u64) {
  scene = model.random_scene(seed)
  packed = compact(load(scene), 2).heap
  addresses = List.filled_by(scene.words().size + 2, address => Size(address))
  expect addresses.filter(address => packed.has_object(address)) == scene.survivors().addresses()
}

test "an empty heap, and one that's all garbage, pack to nothing" {
  var objects = ObjectHeap.new(64)
  for _ in 0..each(0, 100) { _ = objects.allocate(1, 1) }
  result = compact(objects, 4)
  expect result.heap.size == 0 and result.heap.regions.is_empty()
  expect result.longest_chain.is_empty()
}

// Correcting one of these links twice, or not at all, would leave it pointing at some other word.
test "an object's links are corrected once, wherever the regions' edges cut it" {
  gap = each(0..66)
  var objects = ObjectHeap.new(64)
  _ = objects.allocate(0, u32(gap))
  split = objects.allocate(130, 1)
  _ = objects.allocate(0, 0)
  target = objects.allocate(0, 0)
  for index in 0..130 { objects.set_link(split, index, target) }
  objects.set_data(split, 0, u64(target))
  objects.set_roots([split])

  packed = compact(objects, 4).heap
  expect packed.words() == [u64(0x1_0000_0082)] + List.filled(130, u64(133)) + [u64(target), 0]
}

test "one dead word at the front makes each region wait for the one before it" {
  var objects = ObjectHeap.new(64)
  _ = objects.allocate(0, 0)
  objects.set_roots([objects.allocate(0, 4 * 64 - 2)])
  expect compact(objects, 4).longest_chain == [
    Wait { region: 1, waits_for: 0 },
    Wait { region: 2, waits_for: 1 },
    Wait { region: 3, waits_for: 2 },
  ]
}

test "a packed heap can be added to and packed again" (seed: u64) {
  scene = model.random_scene(seed)
  var packed = compact(load(scene), 2).heap
  added = packed.allocate(3, 70)
  packed.set_roots(packed.roots + [added])

  var expected = scene.survivors()
  expected.roots.push(expected.objects.size)
  expected.objects.push(model.Object { links: [none, none, none], data: List.filled(70, u64(0)) })
  again = compact(packed, 2)
  expect again.heap.words() == expected.words() and again.heap.roots == expected.root_addresses()
  expect again.longest_chain.is_empty()
}

test "an old address names whichever object is there now" {
  var objects = ObjectHeap.new()
  addresses = List.filled_by(3, _ => objects.allocate(0, 1))
  expect addresses == [1, 3, 5]
  for index, address in addresses { objects.set_data(address, 0, u64(10 + index)) }
  objects.set_roots([3, 5])

  packed = compact(objects, 4).heap
  expect packed.size == 4 and packed.roots == [1, 3]
  expect packed.has_object(3) and packed.data(3, 0) == 12
  expect not packed.has_object(5)
}

type Edit = nothing | allocate | set_link | weaken | set_data | drop_root | same_roots

test "each edit between compactions is noticed" (seed: u64, edits: [Edit; 4]) {
  var scene = model.random_scene(seed).survivors(), rng = random.new(seed)
  var packed = compact(load(scene), 2).heap
  for change in edits {
    if scene.objects.is_empty() { return }
    index = rng.below(scene.objects.size)
    address = scene.addresses()[index]
    match change {
      :nothing => {}
      :allocate => {
        _ = packed.allocate(0, 0)
        scene.objects.push(model.Object { links: [], data: [] })
      }
      :set_link => {
        for link in 0..packed.link_count(address) {
          packed.set_link(address, link, address)
          scene.objects[index].links[link] = index
          scene.objects[index].weak.swap_remove(link)
        }
      }
      :weaken => {
        for link in 0..packed.link_count(address) {
          packed.set_weak_link(address, link, packed.link(address, link))
          scene.objects[index].weak.add(link)
        }
      }
      :set_data => {
        for word in 0..packed.data_count(address) { packed.set_data(address, word, 7) }
        scene.objects[index].data.fill(7)
      }
      :drop_root | :same_roots => {
        if change is :drop_root { scene.roots.pop() }
        packed.set_roots(scene.root_addresses())
      }
    }

    expect not packed.may_have_garbage or change is :allocate | :set_link | :weaken | :drop_root
    scene = scene.survivors()
    packed = compact(packed, 2).heap
    expect packed.words() == scene.words() and packed.roots == scene.root_addresses()
  }
}

// A long run's links are corrected by a subtraction. The dead object just before the run is empty,
// so its address is the position of the run's first word, and that's live.
test "weak links to both ends of a live run are kept, and those just beyond it are emptied" {
  var objects = ObjectHeap.new(each(64, 4096))
  prefix = objects.allocate(0, each(0, 61, 200))
  before = objects.allocate(0, 0)
  first = objects.allocate(0, 0)
  cache = objects.allocate(5, 300)
  last = objects.allocate(0, 0)
  after = objects.allocate(0, 0)
  for index, target in [prefix, before, first, last, after] {
    objects.set_weak_link(cache, index, target)
  }

  objects.set_roots([prefix, first, cache, last])

  packed = compact(objects, 4).heap
  links = List.filled_by(5, index => packed.link(cache - 1, index))
  expect links == [prefix, none, first - 1, last - 1, none]
  expect List.filled_by(5, index => packed.is_weak_link(cache - 1, index))
    == [true, false, true, true, false]
}

test "a weak link to its own object is kept, and data that looks like one is left alone" {
  words = each<List<u64>>([1, weak + 1], [one_word, weak + 2])
  (packed, report) = compact_and_report(ObjectHeap.from_words(words, [1]), 4)
  expect packed.heap.words() == words and report.emptied_links == 0
}

test "a split array keeps its weak links to survivors, and loses the others" {
  var objects = ObjectHeap.new(64)
  targets = List.filled_by(200, _ => objects.allocate(0, 1))
  array = objects.allocate(200, 0)
  for index, target in targets { objects.set_weak_link(array, index, target) }
  objects.set_roots([array] + List.filled_by(100, half => targets[2 * half + 1]))

  (packed, report) = compact_and_report(objects, each(1, 4, 64), each(0, 8))
  expect packed.heap.size == 401 and packed.heap.roots[0] == 201 and report.emptied_links == 100
  for index in 0..200 {
    is_odd = index % 2 == 1
    expect packed.heap.link(201, index) == if is_odd { Address(index) } else { none }
    expect packed.heap.is_weak_link(201, index) == is_odd
  }
}

test "a caller can still take the result apart, and match every kind of damage" {
  Compacted { heap: packed, longest_chain, spares_used } = compact(ObjectHeap.new(), 1)
  expect packed.size == 0 and longest_chain.is_empty() and spares_used == 0

  _ = ObjectHeap.from_words([1], []) catch damage {
    match damage {
      :cut_off(at) | :bad_link(at) | :bad_root(at) => expect at == 1
    }
  }
}

// The roots are the last two of three objects, and there are two handles on the first.
fn three_objects() -> ObjectHeap {
  var objects = ObjectHeap.new()
  expect List.filled_by(3, _ => objects.allocate(0, 1)) == [1, 3, 5]
  objects.set_roots([3, 5])
  addresses: List<Address> = [1, 3, 5, 1]
  expect addresses.map(address => objects.new_handle(address)) == [1, 2, 3, 4]
  objects
}

// What each handle that has been given leads to.
fn look_up_all(objects: ObjectHeap) -> List<Address?> {
  List.filled_by(objects.handles.next - 1, index => objects.address_of(index + 1))
}

test "a handle follows its object or dies with it, and its number isn't given again" {
  objects = three_objects()
  expect look_up_all(objects) == [1, 3, 5, 1]

  (first, report) = compact_and_report(objects, 4)
  var packed = take first.heap
  expect packed.size == 4 and report.dead_handles == [1, 4]
  expect look_up_all(packed) == [none, 1, 3, none]

  expect packed.new_handle(1) == 5 and not packed.may_have_garbage
  (second, second_report) = compact_and_report(packed, 4)
  expect second_report == Report {}
  expect look_up_all(second.heap) == [none, 1, 3, none, 1]
}

test "a released handle gives nothing, and isn't reported" {
  var objects = three_objects()
  for handle in [4, 2, 2] { objects.release_handle(handle) }
  (packed, report) = compact_and_report(objects, 4)
  expect report.dead_handles == [1]
  expect look_up_all(packed.heap) == [none, none, 3, none]
}

test "a number that was never given is refused, as a wrong address is" {
  handle = each(-1, 0, 1, 6)
  call = each(0..3)
  is_refused = panics(() => {
    var packed = compact(three_objects(), 1).heap
    _ = packed.new_handle(1)
    match call {
      0 => _ = packed.address_of(handle)
      1 => packed.release_handle(handle)
      else => _ = packed.new_handle(handle)
    }
  })

  expect is_refused == (handle != 1)
}

// The root has weak links to 7 and 9 and a strong one to 7. The object at 9 has a strong link to 1.
fn small_cache() -> ObjectHeap {
  var objects =
    ObjectHeap.from_words([one_word, 7, 3, weak + 7, weak + 9, 7, one_word, 8, 1, 1], [3])
  expect objects.new_handle(7) == 1 and objects.new_handle(9) == 2
  objects
}

fn pack_small_cache(take objects: ObjectHeap) -> ObjectHeap {
  (first, report) = compact_and_report(objects, 4)
  packed = take first.heap
  expect packed.words() == [3, weak + 5, 0, 5, one_word, 8] and packed.roots == [1]
  expect report == Report { dead_handles: [2], emptied_links: 1 }
  expect packed.address_of(1) == 5
  expect packed.link(1, 0) == 5 and packed.is_weak_link(1, 0)
  expect packed.link(1, 1) is none and not packed.is_weak_link(1, 1)
  packed
}

test "an object goes once the last strong link to it is made weak" {
  var packed = pack_small_cache(small_cache())
  packed.set_weak_link(1, 2, 5)
  (again, report) = compact_and_report(packed, 4)
  expect again.heap.words() == [3, 0, 0, 0]
  expect report == Report { dead_handles: [1], emptied_links: 2 }
}

fn saved(living: [(Handle, Address)], next: Handle) -> SavedHandles {
  SavedHandles { living: living.map(((handle, object)) => LivingHandle { handle, object }), next }
}

test "handles are saved and loaded with the words, and go on from the same number" {
  var objects = small_cache()
  objects.release_handle(objects.new_handle(3))
  expect objects.saved_handles() == saved([(1, 7), (2, 9)], 4)

  loaded =
    ObjectHeap.from_words_and_handles(objects.words(), objects.roots, objects.saved_handles())
  var packed = pack_small_cache(loaded)
  expect packed.address_of(3) is none and packed.new_handle(1) == 4

  var without = ObjectHeap.from_words(objects.words(), objects.roots)
  expect without.saved_handles() == saved([], 1) and without.new_handle(7) == 1
}

fn load_small_cache(living: [(Handle, Address)], next: Handle) -> ObjectHeap {
  ObjectHeap.from_words_and_handles(small_cache().words(), [3], saved(living, next))
}

test "damaged handles are refused" {
  expect load_small_cache([(1, 7), (2, each(8, 0, 11))], 4) fails BadHandles.bad_address(1)
  expect load_small_cache([(each(1, 2), 7), (1, 9)], 4) fails BadHandles.bad_number(1)
  expect load_small_cache([(1, 7), (2, 9)], 2) fails BadHandles.bad_number(1)
  expect load_small_cache([(each(0, -1), 7)], 4) fails BadHandles.bad_number(0)
  expect load_small_cache([], 0) fails BadHandles.bad_next(0)
  expect ObjectHeap.from_words_and_handles([1], [], saved([], 0)) fails BadImage.cut_off(1)
}

fn load_one_link(living: [(Handle, Address)], next: Handle) -> ObjectHeap {
  ObjectHeap.from_words_and_handles([1, 0], [1], saved(living, next))
}

test "loading checks the next handle, then the handles' order, and then their addresses" {
  expect load_one_link([(2, 9), (1, 1)], 0) fails BadHandles.bad_next(0)
  expect load_one_link([(2, 9), (1, 1)], 3) fails BadHandles.bad_number(1)
  expect load_one_link([(1, 9), (2, 1)], 3) fails BadHandles.bad_address(0)
}

fn load_without_handles(words: [u64]) -> ObjectHeap {
  ObjectHeap.from_words_and_handles(words, [5], saved([], 0))
}

test "before any of those, it checks the objects, then their links, and then the roots" {
  expect load_without_handles([1, 9, 2]) fails BadImage.cut_off(3)
  expect load_without_handles([1, 9]) fails BadImage.bad_link(1)
  expect load_without_handles([1, 0]) fails BadImage.bad_root(0)
}

fn with_last_handle() -> ObjectHeap {
  last = Int.max_value() - 1
  var objects = ObjectHeap.from_words_and_handles([0], [1], saved([], last))
  expect objects.new_handle(1) == last and objects.address_of(last) == 1
  objects
}

test "the last handle is one below the largest Int, and asking for another panics" {
  objects = with_last_handle()
  expect panics(() => {
    var full = ObjectHeap.from_words_and_handles([0], [1], objects.saved_handles())
    _ = full.new_handle(1)
  })
}

test "any handles are either refused or loaded unchanged" (image: SavedHandles) {
  objects = ObjectHeap.from_words_and_handles([0; 20], [], image) catch _ { return }
  expect objects.saved_handles() == image
}

type Step = take_handles | release_handles | drop_root | allocate | reload | pack(Threads, Size?)
type Steps = List<Step> where it.size <= 12

test "handles agree with a plain list of their objects" (seed: u64, steps: Steps) {
  var scene = model.random_scene(seed).weakened(seed), rng = random.new(seed)
  var objects = load(scene), followed = List<Size?>()
  for step in [Step.take_handles] + steps + [Step.pack(4, none)] {
    match step {
      :take_handles => for index, address in scene.addresses() {
        while rng.chance(0.3) {
          followed.push(index)
          expect objects.new_handle(address) == followed.size
        }
      }
      :release_handles => for _ in 0..rng.below(2 * followed.size + 1) {
        index = rng.below(followed.size)
        followed[index] = none
        objects.release_handle(index + 1)
      }
      :drop_root => {
        scene.roots.pop()
        objects.set_roots(scene.root_addresses())
      }
      :allocate => {
        _ = objects.allocate(0, 0)
        scene.objects.push(model.Object { links: [], data: [] })
      }
      :reload => {
        objects = ObjectHeap.from_words_and_handles(
          objects.words(),
          objects.roots,
          objects.saved_handles(),
          64,
        )
      }
      :pack(threads, spares) => {
        (packed, report) = compact_and_report(objects, threads, spares)
        objects = take packed.heap
        dead_handles = scene.follow(edit followed)
        expect report == Report { dead_handles, emptied_links: scene.lost_links() }
        scene = scene.survivors()
        expect objects.words() == scene.words()
      }
    }

    addresses = scene.addresses()
    expect look_up_all(objects) == followed.map(object => object.map(index => addresses[index]))
  }
}
