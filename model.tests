// A plain model of a heap, written from SPEC.md, NOTES.md and the layout of an object. It calls
// none of the package's code.

import random

// A link or a root is an index into a Scene's objects. `weak` has the indexes of the links that are
// weak, unless they're empty.
pub data Object { links: List<Size?>, data: List<u64>, weak: Set<Int> = Set() }
pub data Scene { objects: List<Object>, roots: List<Size> }

pub fn Scene.addresses(self) -> List<Size> {
  var addresses = List<Size>(), size = 0
  for object in @objects {
    addresses.push(size + 1)
    size += 1 + object.links.size + object.data.size
  }

  addresses
}

pub fn Scene.words(self) -> List<u64> {
  addresses = @addresses()
  var words = List<u64>()
  for object in @objects {
    words.push(u64(object.data.size * (1 << 32) + object.links.size))
    for index, link in object.links {
      added = if object.weak.has(index) { u64(1) << 63 } else { 0 }
      words.push(if link is some(to) { u64(addresses[to]) + added } else { 0 })
    }

    words.extend(object.data)
  }

  words
}

pub fn Scene.root_addresses(self) -> List<Size> {
  addresses = @addresses()
  @roots.map(root => addresses[root])
}

pub fn Scene.reachable(self) -> List<Bool> {
  var seen = List.filled(@objects.size, false), stack = copy @roots
  while stack.pop() is some(index) {
    if seen[index] { continue }
    seen[index] = true
    for place, link in @objects[index].links {
      if link is some(to) and not @objects[index].weak.has(place) { stack.push(to) }
    }
  }

  seen
}

// Makes a scene that's anywhere from all garbage to none. Some of its objects are longer than two
// regions of 64 words, and much of its data looks like an address.
pub fn random_scene(seed: u64) -> Scene {
  var rng = random.new(seed)
  count = rng.below(120)
  link_chance = [0.0, 0.05, 0.3, 1.0][rng.below(4)]
  root_chance = [0.02, 0.3, 0.9, 1.0][rng.below(4)]
  var scene = Scene { objects: [], roots: [] }
  for index in 0..count {
    var object = Object { links: [], data: [] }
    for _ in 0..random_length(edit rng) {
      object.links.push(if rng.chance(link_chance) { Size(rng.below(count)) } else { none })
    }

    for _ in 0..random_length(edit rng) { object.data.push(rng.next() >> (56 * rng.below(2))) }
    scene.objects.push(object)
    while rng.chance(root_chance) {
      scene.roots.push(index)
      if rng.chance(0.9) { break }
    }
  }

  rng.shuffle(edit scene.roots)
  scene
}

// Makes a scene of a few linked lists that are woven together, and run up or down the heap. Their
// nodes look alike. Some lists are dead, and now and then one breaks off or jumps into another.
pub fn random_lists(seed: u64) -> Scene {
  var rng = random.new(seed)
  count = rng.below(300)
  var heads = List<Size?>.filled(1 + rng.below(4), none), objects = List<Object>()
  for index in 0..count {
    list = rng.below(heads.size)
    var links = List<Size?>.filled(if rng.chance(0.01) { 0 } else { 2 }, none)
    if not links.is_empty() {
      links[list / 2] = heads[list]
      if rng.chance(0.03) { links[rng.below(2)] = Size(rng.below(count)) }
    }

    objects.push(Object { links, data: List.filled(random_length(edit rng), u64(2)) })
    heads[list] = index
  }

  var roots = heads.filter_map(head => head).filter(_ => rng.chance(0.6))
  if rng.chance(0.5) {
    objects.reverse()
    for edit object in objects {
      object.links = object.links.map(link => link.map(to => Size(count - 1 - to)))
    }

    roots = roots.map(root => Size(count - 1 - root))
  }

  Scene { objects, roots }
}

// Makes a scene of groups, each followed by its children. Most children lead only to their group
// and to the first few objects, but some are dropped, and some are the only way to another object.
pub fn random_groups(seed: u64) -> Scene {
  var rng = random.new(seed)
  var objects = List.filled(4, Object { links: [], data: [] })
  var roots = List.filled_by(rng.below(5), index => Size(index))
  for _ in 0..rng.below(20) {
    group = objects.size
    objects.push(Object { links: [], data: [] })
    if rng.chance(0.6) { roots.push(group) }
    for _ in 0..rng.below(12) {
      if rng.chance(0.9) { objects[group].links.push(objects.size) }
      other = Size(rng.below(if rng.chance(0.9) { 4 } else { objects.size }))
      objects.push(Object {
        links: [group, other],
        data: List.filled(random_length(edit rng), u64(1)),
      })
    }
  }

  Scene { objects, roots }
}

// Makes a scene of some 80,000 words, whose objects live and die in runs of up to thousands. Just
// one link keeps most of them, from anywhere in the heap, and the other links are short.
pub fn random_forest(seed: u64) -> Scene {
  var rng = random.new(seed)
  var objects = List<Object>(), live = List<Size>()
  while objects.size < 8000 {
    is_live = rng.chance(0.6)
    for _ in 0..1 + rng.below(1 << rng.below(12)) {
      if is_live { live.push(objects.size) }
      objects.push(Object {
        links: [],
        data: List.filled(random_length(edit rng), u64(objects.size)),
      })
    }
  }

  for rank, index in live {
    if rng.chance(0.1) {
      objects[index].links.push(live[max(rank - rng.below(50), 0)])
    }
  }

  rng.shuffle(edit live)
  for rank in 1..live.size { objects[live[rng.below(rank)]].links.push(live[rank]) }
  Scene { objects, roots: live.first_items(1).list() }
}

// Makes anywhere from a few of the links weak to all of them. Some empty links become weak links to
// a neighbor, which may well be dead and lie at the edge of a live run.
pub fn Scene.weakened(take self, seed: u64) -> Scene {
  var rng = random.new(~seed)
  chance = [0.02, 0.1, 0.5, 1.0][rng.below(4)]
  count = @objects.size
  for index in 0..count {
    edit object = @objects[index]
    for place in 0..object.links.size {
      if not rng.chance(chance) { continue }
      object.weak.add(place)
      if object.links[place] is none and rng.chance(0.5) {
        object.links[place] = Size((index + rng.below(7) - 3).floor_mod(count))
      }
    }
  }

  self
}

// Gives each object a weak link to a neighbor, and one to anywhere. The survivors stay the same.
pub fn Scene.with_weak_links_added(take self, seed: u64) -> Scene {
  var rng = random.new(~seed)
  count = @objects.size
  for index in 0..count {
    edit object = @objects[index]
    for to in [(index + rng.below(7) - 3).floor_mod(count), rng.below(count)] {
      object.weak.add(object.links.size)
      object.links.push(Size(to))
    }
  }

  self
}

pub const scene_kinds = 6

// Makes a scene of each kind. The later ones have weak links.
pub fn random_scenes(seed: u64) -> List<Scene> {
  strong: List<Scene> = [random_scene(seed), random_lists(seed), random_groups(seed)]
  strong + strong.map(scene => scene.weakened(seed))
}

fn random_length(edit rng: random.Rng) -> Int {
  rng.below(if rng.chance(0.05) { 200 } else { 5 })
}

// Whether each word belongs to a reachable object.
pub fn Scene.live_words(self) -> List<Bool> {
  reachable = @reachable()
  var live = List<Bool>()
  for index, object in @objects {
    live.grow_by(1 + object.links.size + object.data.size, reachable[index])
  }

  live
}

// Returns a (source, destination) pair of regions for each live word, when it's slid down.
pub fn moves(live_counts: [Size], region_words: Size) -> List<(Size, Size)> {
  var moves = List<(Size, Size)>()
  for source, count in live_counts {
    for _ in 0..count { moves.push((source, moves.size / region_words)) }
  }

  moves
}

// Fills every destination whose old contents are safe, all at once, until none are left. Returns
// how many times that happens.
pub fn rounds_to_fill(take left: List<(Size, Size)>) -> Int {
  var rounds = 0
  while not left.is_empty() {
    needed = Set.of(left.filter(((from, to)) => from != to).map(((from, _)) => from))
    left.retain(((_, to)) => needed.has(to))
    rounds += 1
  }

  rounds
}

// The scene without its garbage, which is what a compaction should leave.
pub fn Scene.survivors(self) -> Scene {
  reachable = @reachable()
  var new_indexes = List<Size>(), objects = List<Object>()
  for index, object in @objects {
    new_indexes.push(objects.size)
    if reachable[index] { objects.push(object) }
  }

  for edit object in objects {
    object.links = object.links.map(link => {
      to = try link
      if reachable[to] { new_indexes[to] } else { none }
    })
  }

  Scene { objects, roots: @roots.map(root => new_indexes[root]) }
}

// How many of the survivors' links lead to an object that doesn't survive.
pub fn Scene.lost_links(self) -> Int {
  reachable = @reachable()
  var lost = 0
  for index, object in @objects {
    if reachable[index] {
      lost += object.links.count(link => link is some(to) and not reachable[to])
    }
  }

  lost
}

// `followed` has the object of each handle, from 1 on. This changes them to their places among the
// survivors, and returns the handles that die.
pub fn Scene.follow(self, edit followed: [Size?]) -> List<Int> {
  reachable = @reachable()
  var dead = List<Int>()
  for index in 0..followed.size {
    object = followed[index] else continue
    if reachable[object] {
      followed[index] = reachable[..object].count(is_kept => is_kept)
    } else {
      followed[index] = none
      dead.push(index + 1)
    }
  }

  dead
}

// The object and the index of each strong link from before the object `first` to it or a later one.
pub fn Scene.strong_links_into(self, first: Size) -> List<(Size, Size)> {
  var found = List<(Size, Size)>()
  for index, object in @objects[..first] {
    for place, link in object.links {
      if link is some(to) and to >= first and not object.weak.has(place) {
        found.push((index, place))
      }
    }
  }

  found
}

// Removes the object `first` and all later ones. Returns how many links that emptied.
pub fn Scene.drop_from(edit self, first: Size) -> Int {
  @objects.truncate(first)
  var emptied = 0
  for edit object in @objects {
    for edit link in object.links {
      if link is some(to) and to >= first {
        link = none
        emptied += 1
      }
    }
  }

  emptied
}
