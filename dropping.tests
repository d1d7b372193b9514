// Dropping the end of a heap, as a caller sees it.

import random
import ./compactor { Threads, compact, compact_and_report }
import ./fixtures { load, one_word, panics, weak }
import ./model

const three_objects: List<u64> = [one_word, 7, one_word, 8, one_word, 9]

test "a new object starts out blank, where the first dropped one began" {
  var heap = ObjectHeap.from_words(three_objects, [1])
  expect heap.drop_from(3) == Dropped { freed_words: 4, report: Report {} }
  expect heap.words() == [one_word, 7] and not heap.has_object(3) and not heap.has_object(5)

  expect heap.allocate(1, 2) == 3
  expect heap.link(3, 0) is none and heap.data(3, 0) == 0 and heap.data(3, 1) == 0
  expect not heap.has_object(5)
}

test "the dropped objects may link to each other and to those that stay" {
  var heap = ObjectHeap.from_words([one_word, 7, 2, 1, 6, 1, 3], [1])
  expect heap.drop_from(3).freed_words == 5 and heap.words() == [one_word, 7]
  expect compact(heap, 4).heap.words() == [one_word, 7]
}

test "a drop from where there's no object fails" {
  var heap = ObjectHeap.from_words(three_objects, [1])
  for address in [0, 2, 7, -1, Int.min_value(), Int.max_value()] {
    expect heap.drop_from(address) fails BadDrop.no_object(address)
    expect heap.words() == three_objects
  }

  expect heap.drop_from(5).freed_words == 2
  expect heap.drop_from(5) fails BadDrop.no_object(5)
}

test "garbage before a drop waits for the next compaction" {
  var heap = ObjectHeap.from_words(three_objects, [3])
  expect heap.drop_from(5).freed_words == 2 and heap.words() == [one_word, 7, one_word, 8]

  packed = compact(heap, 4).heap
  expect packed.words() == [one_word, 8] and packed.roots == [1]
}

test "a heap with no roots can be dropped whole" {
  var heap = ObjectHeap.from_words(three_objects, [])
  expect heap.drop_from(1).freed_words == 6 and heap.size == 0
  expect heap.allocate(0, 0) == 1
}

test "a dropped object that spanned regions leaves nothing behind" {
  var heap = ObjectHeap.new(64)
  heap.set_roots([heap.allocate(0, 99)])
  for index in 0..99 { heap.set_data(1, index, 5) }
  expect heap.allocate(300, 0) == 101 and heap.allocate(0, 0) == 402
  for index in 0..300 { heap.set_link(101, index, 1) }

  expect heap.drop_from(402).freed_words == 1 and heap.drop_from(101).freed_words == 301
  for index in 0..50 { expect heap.allocate(0, 1) == 101 + 2 * index }
  heap.set_roots([1, 199])

  packed = compact(heap, each(1, 4)).heap
  expect packed.words() == [99 * one_word] + List.filled(99, u64(5)) + [one_word, 0]
  expect packed.roots == [1, 101]
}

test "an object that a root leads to isn't dropped" {
  var heap = ObjectHeap.from_words(three_objects, [1, each(3, 5)])
  expect heap.drop_from(3) fails BadDrop.held_by_root(1)
  expect heap.words() == three_objects
}

// The weak link is met first, and has to outlast the refusal.
test "nor is one that a strong link leads to, even from garbage, until that link is emptied" {
  words: List<u64> = [0, 2, weak + 5, each(5, 6), 0, 0]
  var heap = ObjectHeap.from_words(words, [each(1, 2)])
  handle = heap.new_handle(5)
  expect heap.drop_from(5) fails BadDrop.held_by_link(2, 1)
  expect heap.words() == words and heap.address_of(handle) == 5

  heap.set_link(2, 1, none)
  expect heap.drop_from(5).freed_words == 2 and heap.words() == [0, 2, 0, 0]
}

test "all the strong links in a drop's way are listed at once, and no others" {
  words: List<u64> = [2, 9, 7, 2, weak + 7, 9, one_word, 7, one_word, 8]
  var heap = ObjectHeap.from_words(words, [1])
  expect heap.drop_from(7) fails BadDrop.held_by_link(1, 0)
  links = heap.strong_links_into(7)
  expect links.map(link => (link.object, link.index)) == [(1, 0), (1, 1), (4, 1)]
  expect heap.words() == words

  for link in links { heap.set_link(link.object, link.index, none) }
  expect heap.strong_links_into(7).is_empty()
  expect heap.drop_from(7) == Dropped { freed_words: 4, report: Report { emptied_links: 1 } }
  expect heap.words() == [2, 0, 0, 2, 0, 0]
}

test "a root can refuse a drop that no strong link is in the way of" {
  var heap = ObjectHeap.from_words([1, weak + 3, one_word, 8], [1, 3])
  expect heap.strong_links_into(3).is_empty()
  expect heap.drop_from(3) fails BadDrop.held_by_root(1)
  expect heap.is_weak_link(1, 0) and heap.link(1, 0) == 3
}

test "asking for the links into something that isn't an object panics" {
  heap = ObjectHeap.from_words([one_word + 1, 0, 7], [1])
  first = each(0, 1, 2, 4)
  expect panics(() => _ = heap.strong_links_into(first)) == (first != 1)
}

test "a listed link names its object, wherever the regions' edges cut that" {
  var heap = ObjectHeap.new(each(64, 128))
  _ = heap.allocate(0, u32(each(0..130)))
  (array, next, first) = (heap.allocate(300, 0), heap.allocate(1, 0), heap.allocate(0, 0))
  links = [
    Link { object: array, index: each(0, 298) },
    Link { object: array, index: 299 },
    Link { object: next, index: 0 },
  ]
  for link in links { heap.set_link(link.object, link.index, first) }
  expect heap.strong_links_into(first) == links
}

test "weak links and handles don't come to lead to the objects that take the dropped addresses" {
  // The root's data looks like a link to a dropped object.
  var heap = ObjectHeap.from_words([one_word + 3, weak + 1, weak + 6, weak + 7, 6, 0, 0], [1])
  for object in [7, 1, 6, 6] { _ = heap.new_handle(object) }
  heap.release_handle(3)

  expect heap.drop_from(6).report == Report { dead_handles: [1, 4], emptied_links: 2 }
  expect heap.allocate(0, 0) == 6 and heap.allocate(0, 0) == 7
  expect heap.words() == [one_word + 3, weak + 1, 0, 0, 6, 0, 0]
  expect heap.address_of(each(1, 3, 4)) is none and heap.address_of(2) == 1
  expect heap.new_handle(1) == 5
  expect compact_and_report(heap, 4).1 == Report {}
}

test "what a drop took stays gone, and isn't reported again, after saving and loading" {
  var heap = ObjectHeap.from_words([1, weak + 3, one_word, 8], [1])
  expect heap.new_handle(3) == 1 and heap.new_handle(1) == 2
  expect heap.drop_from(3)
    == Dropped { freed_words: 2, report: Report { dead_handles: [1], emptied_links: 1 } }

  var loaded = ObjectHeap.from_words_and_handles(heap.words(), heap.roots, heap.saved_handles(), 64)
  expect loaded.allocate(0, 1) == 3 and loaded.address_of(1) is none
  expect loaded.new_handle(3) == 3

  (packed, report) = compact_and_report(loaded, 4)
  expect report == Report { dead_handles: [3], emptied_links: 0 }
  expect packed.heap.words() == [1, 0] and packed.heap.address_of(2) == 1
}

test "a refusal says what's in the way" {
  expect "{BadDrop.no_object(2)}" == "no object has the address 2"
  expect "{BadDrop.held_by_root(1)}" == "root 1 leads to an object that would be dropped"
  expect "{BadDrop.held_by_link(3, 0)}"
    == "link 0 of the object at 3 leads to an object that would be dropped"
}

test "a strong link still holds its object, after a drop took a weak link beside it" {
  var heap = ObjectHeap.new(64)
  expect [heap.allocate(2, 97), heap.allocate(0, 99), heap.allocate(0, 99)] == [1, 101, 201]
  heap.set_roots([1])
  heap.set_link(1, 0, 101)
  heap.set_weak_link(1, 1, 201)

  expect heap.drop_from(201) == Dropped { freed_words: 100, report: Report { emptied_links: 1 } }
  expect heap.drop_from(101) fails BadDrop.held_by_link(1, 0)
  var packed = compact(heap, each(1, 4)).heap
  expect packed.drop_from(101) fails BadDrop.held_by_link(1, 0)
}

// A heap, and a model that's put through the same steps. `followed` has each handle's object.
type Pair { heap: ObjectHeap, scene: model.Scene, followed: List<Size?> = [] }

// Tries the drop until it works, and takes away what it says is in the way each time.
fn Pair.force_drop(edit self, first: Size) {
  addresses = @scene.addresses()
  while @scene.roots.find_where(root => root >= first) is some(index) {
    expect @heap.drop_from(addresses[first]) fails BadDrop.held_by_root(index)
    @scene.roots.retain(root => root < first)
    @heap.set_roots(@scene.root_addresses())
  }

  expect @heap.strong_links_into(addresses[first])
    == @scene.strong_links_into(first)
      .map(((object, index)) => Link { object: addresses[object], index })

  while @scene.strong_links_into(first).first() is some((object, index)) {
    holder = addresses[object]
    expect @heap.drop_from(addresses[first]) fails BadDrop.held_by_link(holder, index)

    // This goes for all of the object's links, or a long one would take too many tries.
    for place, link in copy @scene.objects[object].links {
      if link is some(to) and to >= first {
        expect @heap.link(addresses[object], place) == addresses[to]
        @heap.set_weak_link(addresses[object], place, addresses[to])
        @scene.objects[object].weak.add(place)
      }
    }
  }

  var dead_handles = List<Int>()
  for index in 0..@followed.size {
    if @followed[index] is some(object) and object >= first {
      @followed[index] = none
      dead_handles.push(index + 1)
    }
  }

  freed_words = @scene.words().size - (addresses[first] - 1)
  report = Report { dead_handles, emptied_links: @scene.drop_from(first) }
  before = copy @heap.reaches
  expect @heap.drop_from(addresses[first]) == Dropped { freed_words, report }

  // Links to the dropped objects leave no trace that could slow a later drop.
  for index, exact in load(@scene, @heap.region_words).reaches {
    expect @heap.reaches[index]
      == if before[index] >= addresses[first] { exact } else { before[index] }
  }
}

// Adds some objects, and sets some links from anywhere to anywhere.
fn Pair.grow(edit self, edit rng: random.Rng) {
  for _ in 0..1 + rng.below(20) {
    (links, data) = (rng.below(4), rng.below(if rng.chance(0.1) { 150 } else { 4 }))
    object = @heap.allocate(u32(links), u32(data))
    if rng.chance(0.3) { @scene.roots.push(@scene.objects.size) }
    @followed.push(@scene.objects.size)
    expect @heap.new_handle(object) == @followed.size
    @scene.objects.push(model.Object {
      links: List<Size?>.filled(links, none),
      data: List.filled(data, u64(0)),
    })
  }

  @heap.set_roots(@scene.root_addresses())
  addresses = @scene.addresses()
  for _ in 0..rng.below(20) {
    (from, to) = (rng.below(addresses.size), rng.below(addresses.size))
    edit object = @scene.objects[from]
    if object.links.is_empty() { continue }
    index = rng.below(object.links.size)
    object.links[index] = Size(to)
    if rng.chance(0.5) {
      object.weak.add(index)
      @heap.set_weak_link(addresses[from], index, addresses[to])
    } else {
      object.weak.swap_remove(index)
      @heap.set_link(addresses[from], index, addresses[to])
    }
  }
}

type Step = grow | release_handles | drop | pack(Threads)
type Steps = List<Step> where it.size <= 8

test "drops agree with the model, among other changes and compactions" (seed: u64, steps: Steps) {
  set_time_limit(120s)
  var rng = random.new(seed)
  scene = model.random_scenes(seed)[rng.below(model.scene_kinds)]
  region_words: RegionWords = each(64, 256)
  var pair = Pair { heap: load(scene, region_words), scene }
  for step in steps + [Step.drop, Step.grow, Step.pack(4), Step.drop] {
    match step {
      :grow => pair.grow(edit rng)
      :release_handles => for index in 0..pair.followed.size {
        if rng.chance(0.3) {
          pair.followed[index] = none
          pair.heap.release_handle(index + 1)
        }
      }
      :drop => if not pair.scene.objects.is_empty() {
        pair.force_drop(rng.below(pair.scene.objects.size))
      }
      :pack(threads) => {
        (packed, report) = compact_and_report(replace(edit pair.heap, ObjectHeap.new()), threads)
        pair.heap = take packed.heap
        dead_handles = pair.scene.follow(edit pair.followed)
        expect report == Report { dead_handles, emptied_links: pair.scene.lost_links() }
        pair.scene = pair.scene.survivors()
      }
    }

    // It has the words, cards and overhangs of a heap that never had the others, and no more.
    expected = load(pair.scene, region_words)
    expect pair.heap.size == expected.size and pair.heap.regions == expected.regions
    expect pair.heap.roots == expected.roots and pair.heap.reaches.size == expected.regions.size
    for index, reach in pair.heap.reaches {
      expect expected.reaches[index] <= reach <= expected.size
    }

    // No history makes a drop slower after a compaction than it would be in a loaded heap.
    if step is :pack(_) { expect pair.heap.reaches == expected.reaches }

    addresses = pair.scene.addresses()
    for index, object in pair.followed {
      expect pair.heap.address_of(index + 1) == object.map(at => addresses[at])
    }
  }
}

// Each object fills a region of 64 words, and has one link.
fn four_regions() -> ObjectHeap {
  var heap = ObjectHeap.new(64)
  expect List.filled_by(4, _ => heap.allocate(1, 62)) == [1, 65, 129, 193]
  heap.set_link(65, 0, 129)
  heap.set_weak_link(129, 0, 193)
  heap.set_link(193, 0, 65)
  heap.set_roots([65])
  heap
}

test "a region's reach is its highest link, and follows it through loading and packing" {
  heap = four_regions()
  expect heap.reaches == [0, 129, 193, 65]
  expect ObjectHeap.from_words(heap.words(), heap.roots, 64).reaches == heap.reaches

  // The weak link is emptied, so the second region has no link left.
  expect compact(heap, 4).heap.reaches == [65, 0]
}

test "a drop lowers the reaches, so the next needn't read the same regions" {
  var heap = four_regions()
  _ = heap.drop_from(193)
  expect heap.reaches == [0, 129, 0]
}
