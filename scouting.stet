// Follows a long linked list from many places at once.
//
// Following a list takes a cache miss for each node, and no other thread can help. But a list that
// grew at one end lies in order, and sliding keeps it so. So the heap is cut into stripes, and in
// each a scout guesses at a node, by its header, and follows the links from there. A scout's trail
// is only believed from where the real list runs into it, so a wrong guess just wastes time.

import ./crew
import ./heap { Address, ObjectHeap }
import ./region { Extent, is_weak, links_in }

// A list may run through any of a node's first few links.
const links_to_try = 4

// A thread's scouts take turns to make a step, so that their cache misses overlap.
const scouts_per_party = 24
const objects_to_search = 1000

// Scouts beyond a list's end are wasted. So no more parties than this set out at first, and their
// number doubles each time that the list goes on past them all.
const first_parties = 4

// Tests make these small, so that a small heap has lists to scout.
pub data Pacing {
  stripe_words: Size where it >= 1 = 1 << 20,
  // A list that's shorter than this isn't worth scouting.
  min_nodes: Size where it >= 1 = 256,
  // A node that's nearer than this to the last one in a trail is left out. It's cheap for the
  // marker to find, and a dense list's letters would take much memory.
  min_gap: Size = 32,
}

// A list goes by each node's link number `link`. `direction` is 1 if it goes up the heap, or
// else -1.
type Course { link: Size, direction: Int }

// A scout is `at` a node, or at 0 if its list has ended. It stops when it reaches `limit`, or
// passes it. `trail` has nodes that it came by, in order, and each of them leads to all of the
// later ones.
type Scout { at: Address, limit: Int, trail: List<Address> = [] }

// If a long list starts at `head`, calls `found` with objects along it. They're all reachable from
// `head`, but needn't be all of the list. Returns the number of nodes that were scouted, plus the
// number that were found, as a measure of the work.
pub fn scout(
  heap: ObjectHeap,
  head: Address,
  threads: Int,
  pacing: Pacing,
  found: fn([Address]),
) -> Size {
  require heap.has_object(head), threads >= 1

  course = find_course(heap, head, pacing) else return 0
  var at = head, scouted: Size = 0, party_count = min(threads, first_parties)
  while at != 0 {
    start = at
    parties = crew.filled_by(party_count, party => run_party(heap, course, start, party, pacing))
    party_count = min(threads, 2 * party_count)
    for party in parties {
      for ahead in party {
        scouted += ahead.trail.size
        at = catch_up(heap, course, at, ahead, pacing, nodes => {
          scouted += nodes.size
          found(nodes)
        })
      }
    }
  }

  scouted
}

fn find_course(heap: ObjectHeap, head: Address, pacing: Pacing) -> Course? {
  for link in 0..links_to_try {
    for direction in [-1, 1] {
      course = Course { link, direction }
      var at = head, nodes = 0
      while at != 0 and nodes < pacing.min_nodes {
        (at, nodes) = (course.after(heap, at), nodes + 1)
      }

      // The processor fetches a dense list's nodes ahead by itself.
      if at != 0 and (at - head).abs() >= nodes * pacing.min_gap { return course }
    }
  }

  none
}

// Scouts some of the stripes that lie beyond the node `start`.
simd fn run_party(
  heap: ObjectHeap,
  course: Course,
  start: Address,
  party: Size,
  pacing: Pacing,
) -> List<Scout> {
  header = heap.load(start - 1)
  guesses = List.filled_by(scouts_per_party + 1, index => {
    edge = start + course.direction * (party * scouts_per_party + index) * pacing.stripe_words

    // A guess in the next stripe might be `start` itself, and then the list would get no further.
    (edge, find_header(heap, edge, edge + pacing.stripe_words, header))
  })

  var scouts = List.filled_by(scouts_per_party, index => {
    (next_edge, next_guess) = guesses[index + 1]
    Scout { at: guesses[index].1 else 0, limit: next_guess else next_edge }
  })

  var is_moving = true
  while is_moving {
    is_moving = false
    for edit one in scouts {
      if not one.is_under_way(course) { continue }
      one.step(heap, course, pacing)
      is_moving = true
    }
  }

  scouts
}

// Looks for an object with this header, among the first whose addresses are in `from..to`.
fn find_header(heap: ObjectHeap, from: Int, to: Int, header: u64) -> Address? {
  if not (1 <= from <= heap.size) { return none }
  var object =
    from + heap.regions[heap.region_of(from - 1)].overhang_at(heap.offset_of(from - 1)).end
  for _ in 0..objects_to_search {
    if object >= to or object > heap.size { break }
    if heap.load(object - 1) == header { return object }
    object = Extent(object - 1, heap.load(object - 1)).end + 1
  }

  none
}

// Follows the real list from `start` until it meets the trail of the scout `ahead`, or else reaches
// that one's limit. Returns the node to go on from, or 0 if the list has ended.
fn catch_up(
  heap: ObjectHeap,
  course: Course,
  start: Address,
  ahead: Scout,
  pacing: Pacing,
  found: fn([Address]),
) -> Address {
  var real = Scout { at: start, limit: ahead.limit }, passed: Size = 0
  while real.is_under_way(course) {
    while ahead.trail.get(passed) is some(node) and course.is_before(node, real.at) { passed += 1 }
    if ahead.trail.get(passed) == real.at {
      found(ahead.trail[passed..])
      real.at = ahead.at
    } else {
      real.step(heap, course, pacing)
    }
  }

  if not real.trail.is_empty() { found(real.trail) }
  real.at
}

inline fn Scout.is_under_way(self, course: Course) -> Bool {
  @at != 0 and course.is_before(@at, @limit)
}

inline fn Scout.step(edit self, heap: ObjectHeap, course: Course, pacing: Pacing) {
  if not (@trail.last() is some(last) and (@at - last).abs() < pacing.min_gap) { @trail.push(@at) }
  @at = course.after(heap, @at)
  if @at != 0 {
    heap.prefetch(@at - 1)
    heap.prefetch(min(@at + course.link, heap.size - 1))
  }
}

// Returns the next node, or 0 if the list ends or turns back. A weak link ends it.
inline fn Course.after(self, heap: ObjectHeap, node: Address) -> Address {
  if @link >= links_in(heap.load(node - 1)) { return 0 }
  link = heap.load(node + @link)
  if is_weak(link) { return 0 }
  next = Address(link)
  if @is_before(node, next) { next } else { 0 }
}

inline fn Course.is_before(self, one: Int, other: Int) -> Bool {
  if @direction > 0 { one < other } else { one > other }
}
