// Follows a long linked list from many places at once.
//
// Following a list takes a cache miss for each node, and no other thread can help. But a list that
// grew at one end lies in order, and sliding keeps it so. So the heap is cut into stripes, and in
// each a scout guesses at a node, by its header, and follows the links from there. A scout's trail
// is only believed from where the real list runs into it, so a wrong guess just wastes time.

import ./crew
import ./heap { Address, ObjectHeap }
import ./region { Extent, is_weak, links_in }

// A list may run through any of a node's first few links.
const links_to_try = 4

// A thread's scouts take turns to make a step, so that their cache misses overlap.
const scouts_per_party = 24
const objects_to_search = 1000

// In a huge region, the header before a guess may be very far back. It's only sought this far.
const words_to_search = 1 << 19

// Scouts beyond a list's end are wasted, and may be following any amount of garbage. So they start
// on a part of a stripe, and go twice as far each time that the list goes on past them all. Their
// stripes only widen once there are enough scouts for `first_parties`, since a lone one is slow.
const first_stripe_parts = 16
const first_parties = 4

// And their trails only get this many nodes in all for each one that's been found on the real list.
const trail_per_found = 3

// Tests make these small, so that a small heap has lists to scout.
pub data Pacing {
  stripe_words: Size where it >= 1 = 1 << 20,
  // A list that's shorter than this isn't worth scouting.
  min_nodes: Size where it >= 1 = 256,
  // A node that's nearer than this to the last one in a trail is left out. It's cheap for the
  // marker to find, and a dense list's letters would take much memory.
  min_gap: Size = 32,
}

// A list goes by each node's link number `link`. `direction` is 1 if it goes up the heap, or
// else -1.
type Course { link: Size, direction: Int }

// A scout is `at` a node, or at 0 if its list has ended. It stops when it reaches `limit`, or
// passes it. `trail` has nodes that it came by, in order, and each of them leads to all of the
// later ones.
type Scout { at: Address, limit: Int, trail: List<Address> = [] }

// A scout for each of the next stripes beyond the node `start`. A party stops once its trails have
// `allowance` nodes.
type Outing { start: Address, scout_count: Size, stripe_words: Size, allowance: Size }

// If a long list starts at `head`, calls `found` with objects along it. They're all reachable from
// `head`, but needn't be all of the list. Returns the number of nodes that were scouted, plus the
// number that were found, as a measure of the work.
pub fn scout(
  heap: ObjectHeap,
  head: Address,
  threads: Int,
  pacing: Pacing,
  found: fn([Address]),
) -> Size {
  require heap.has_object(head), threads >= 1

  course = find_course(heap, head, pacing) else return 0
  narrowest = pacing.stripe_words.ceil_div(first_stripe_parts)
  var at = head, distance = narrowest, trail_nodes: Size = 0, found_nodes: Size = 0
  while at != 0 {
    stripe_words = (distance / (min(threads, first_parties) * scouts_per_party)).clamp(
      narrowest, pacing.stripe_words,
    )
    scout_count = min(distance / stripe_words, threads * scouts_per_party)
    party_count = scout_count.ceil_div(scouts_per_party)
    allowance = Size((trail_per_found * found_nodes - trail_nodes) / party_count)
    outing = Outing { start: at, scout_count, stripe_words, allowance }
    scouts =
      crew.filled_by(party_count, party => run_party(heap, course, outing, party, pacing)).flatten()
    trail_nodes += scouts.sum(one => one.trail.size)
    distance = 2 * scout_count * stripe_words
    for ahead in scouts {
      at = catch_up(heap, course, at, ahead, pacing, nodes => {
        found_nodes += nodes.size
        found(nodes)
      })

      // Its party used up its allowance. New scouts are quicker than finishing all their stripes.
      if ahead.is_under_way(course) {
        distance = narrowest
        break
      }
    }
  }

  trail_nodes + found_nodes
}

fn find_course(heap: ObjectHeap, head: Address, pacing: Pacing) -> Course? {
  for link in 0..links_to_try {
    for direction in [-1, 1] {
      course = Course { link, direction }
      var at = head, nodes = 0
      while at != 0 and nodes < pacing.min_nodes {
        (at, nodes) = (course.after(heap, at), nodes + 1)
      }

      // The processor fetches a dense list's nodes ahead by itself.
      if at != 0 and (at - head).abs() >= nodes * pacing.min_gap { return course }
    }
  }

  none
}

// Scouts one party's share of the stripes.
simd fn run_party(
  heap: ObjectHeap,
  course: Course,
  outing: Outing,
  party: Size,
  pacing: Pacing,
) -> List<Scout> {
  header = heap.load(outing.start - 1)
  first = party * scouts_per_party
  count = min(scouts_per_party, outing.scout_count - first)
  guesses = List.filled_by(count + 1, index => {
    edge = outing.start + course.direction * (first + index) * outing.stripe_words

    // A guess in the next stripe might be `start` itself, and then the list would get no further.
    (edge, find_header(heap, edge, edge + outing.stripe_words, header))
  })

  var scouts = List.filled_by(count, index => {
    (next_edge, next_guess) = guesses[index + 1]
    Scout { at: guesses[index].1 else 0, limit: next_guess else next_edge }
  })

  var is_moving = true, left = Int(outing.allowance)
  while is_moving {
    is_moving = false
    for edit one in scouts {
      if not one.is_under_way(course) { continue }
      if left == 0 { return scouts }
      before = one.trail.size
      one.step(heap, course, pacing)
      left -= one.trail.size - before
      is_moving = true
    }
  }

  scouts
}

// Looks for an object with this header, among the first whose addresses are in `from..to`.
fn find_header(heap: ObjectHeap, from: Int, to: Int, header: u64) -> Address? {
  if not (1 <= from <= heap.size) { return none }
  contents = heap.regions[heap.region_of(from - 1)]
  offset = heap.offset_of(from - 1)
  if offset > words_to_search and not contents.has_header_near(offset, words_to_search) {
    return none
  }

  var object = from + contents.overhang_at(offset).end
  for _ in 0..objects_to_search {
    if object >= to or object > heap.size { break }
    if heap.load(object - 1) == header { return object }
    object = Extent(object - 1, heap.load(object - 1)).end + 1
  }

  none
}

// Follows the real list from `start` until it meets the trail of the scout `ahead`, or else reaches
// that one's limit. Returns the node to go on from, or 0 if the list has ended.
fn catch_up(
  heap: ObjectHeap,
  course: Course,
  start: Address,
  ahead: Scout,
  pacing: Pacing,
  found: fn([Address]),
) -> Address {
  var real = Scout { at: start, limit: ahead.limit }, passed: Size = 0
  while real.is_under_way(course) {
    while ahead.trail.get(passed) is some(node) and course.is_before(node, real.at) { passed += 1 }
    if ahead.trail.get(passed) == real.at {
      found(ahead.trail[passed..])
      real.at = ahead.at
    } else {
      real.step(heap, course, pacing)
    }
  }

  if not real.trail.is_empty() { found(real.trail) }
  real.at
}

inline fn Scout.is_under_way(self, course: Course) -> Bool {
  @at != 0 and course.is_before(@at, @limit)
}

inline fn Scout.step(edit self, heap: ObjectHeap, course: Course, pacing: Pacing) {
  if not (@trail.last() is some(last) and (@at - last).abs() < pacing.min_gap) { @trail.push(@at) }
  @at = course.after(heap, @at)
  if @at != 0 {
    heap.prefetch(@at - 1)
    heap.prefetch(min(@at + course.link, heap.size - 1))
  }
}

// Returns the next node, or 0 if the list ends or turns back. A weak link ends it.
inline fn Course.after(self, heap: ObjectHeap, node: Address) -> Address {
  if @link >= links_in(heap.load(node - 1)) { return 0 }
  link = heap.load(node + @link)
  if is_weak(link) { return 0 }
  next = Address(link)
  if @is_before(node, next) { next } else { 0 }
}

inline fn Course.is_before(self, one: Int, other: Int) -> Bool {
  if @direction > 0 { one < other } else { one > other }
}
