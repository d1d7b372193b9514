// Follows a long linked list from many places at once.
//
// Following a list takes a cache miss for each node, and no other thread can help. But a list that
// grew at one end lies in order, and sliding keeps it so. So the heap is cut into stripes, and in
// each a scout guesses at a node, by its header, and follows the links from there. A scout's trail
// is only believed from where the real list runs into it, so a wrong guess just wastes time.

import ./crew
import ./heap { Address, ObjectHeap }
import ./region { Extent, is_weak, links_in }

// A list may run through any of a node's first few links.
const links_to_try = 4

// A thread's scouts take turns to make a step, so that their cache misses overlap.
const scouts_per_party = 24
const objects_to_search = 1000

// In a huge region, the header before a guess may be very far back. It's only sought this far.
const words_to_search = 1 << 19

// The narrowest stripe is this many times narrower than the widest.
const first_stripe_parts = 16

// A lone scout is slow, so stripes only widen once there are enough for this many parties, or for
// one on each thread if that's fewer.
const first_parties = 4

// Scouts beyond a list's end may be following any amount of garbage. So their trails only get this
// many nodes in all for each one that's been found on the real list. That limits one call of
// `scout`. Many calls may find the same list, so marking.stet also limits their total.
const trail_per_found = 3

// Tests make these small, so that a small heap has lists to scout.
pub data Pacing {
  // The size of the widest stripe.
  stripe_words: Size where it >= 1 = 1 << 20,
  // A list that's shorter than this isn't worth scouting.
  min_nodes: Size where it >= 1 = 256,
  // A node that's nearer than this to the last one in a trail is left out. It's cheap for the
  // marker to find, and a dense list's letters would take much memory.
  min_gap: Size = 32,
}

// A list goes by each node's link number `link`. `direction` is 1 if it goes up the heap, or
// else -1.
type Course { link: Size, direction: Int }

// A scout is `at` a node, or at 0 if its list has ended. It stops when it reaches `limit`, or
// passes it. `trail` has nodes that it came by, in order, and each of them leads to all of the
// later ones.
type Scout { at: Address, limit: Int, trail: List<Address> = [] }

// The part of the heap that one round of scouts covers, with one scout for each stripe.
data Stripes { count: Size, words: Size }

// One round of scouts, in the stripes beyond the node `start`. Their trails may have `allowance`
// nodes in all.
type Outing { start: Address, stripes: Stripes, allowance: Size }

// The nodes in all of the scouts' trails so far, and those that were found on the real list.
type Work { trail_nodes: Size = 0, found_nodes: Size = 0 }

// If a long list starts at `head`, calls `found` with objects along it. They're all reachable from
// `head`, but needn't be all of the list. Returns the number of nodes that were scouted, plus the
// number that were found, as a measure of the work.
pub fn scout(
  heap: ObjectHeap,
  head: Address,
  threads: Int,
  pacing: Pacing,
  found: fn([Address]),
) -> Size {
  require heap.has_object(head), threads >= 1

  course = find_course(heap, head, pacing) else return 0
  var at = head, stripes = Stripes.first(pacing), work = Work {}
  while at != 0 {
    outing = Outing { start: at, stripes, allowance: work.allowance() }
    scouts = run_parties(heap, course, outing, pacing)
    work.trail_nodes += scouts.sum(one => one.trail.size)
    at = follow_list(heap, course, at, scouts, pacing, nodes => {
      work.found_nodes += nodes.size
      found(nodes)
    })

    // If the allowance ran out before the stripes did, they covered too much.
    is_cut_short = scouts.any(one => one.is_under_way(course))
    stripes = if is_cut_short { Stripes.first(pacing) } else { stripes.doubled(threads, pacing) }
  }

  work.trail_nodes + work.found_nodes
}

// The list may end soon, so scouting starts with one narrow stripe.
fn Stripes.first(pacing: Pacing) -> Stripes {
  Stripes { count: 1, words: pacing.narrowest_stripe() }
}

// Returns stripes that go about twice as far, up to a party of the widest for each thread.
fn Stripes.doubled(self, threads: Int, pacing: Pacing) -> Stripes {
  distance = 2 * @count * @words
  enough_scouts = min(threads, first_parties) * scouts_per_party
  words = (distance / enough_scouts).clamp(pacing.narrowest_stripe(), pacing.stripe_words)
  Stripes { count: min(distance / words, threads * scouts_per_party), words }
}

fn Pacing.narrowest_stripe(self) -> Size { @stripe_words.ceil_div(first_stripe_parts) }

// How many more nodes the trails may have.
fn Work.allowance(self) -> Size { trail_per_found * @found_nodes - @trail_nodes }

fn find_course(heap: ObjectHeap, head: Address, pacing: Pacing) -> Course? {
  for link in 0..links_to_try {
    for direction in [-1, 1] {
      course = Course { link, direction }
      var at = head, nodes = 0
      while at != 0 and nodes < pacing.min_nodes {
        (at, nodes) = (course.after(heap, at), nodes + 1)
      }

      // The processor fetches a dense list's nodes ahead by itself.
      if at != 0 and (at - head).abs() >= nodes * pacing.min_gap { return course }
    }
  }

  none
}

// Returns all of an outing's scouts, in the order of their stripes. Each party may take a thread.
fn run_parties(heap: ObjectHeap, course: Course, outing: Outing, pacing: Pacing) -> List<Scout> {
  crew
    .filled_by(outing.party_count(), party => run_party(heap, course, outing, party, pacing))
    .flatten()
}

fn Outing.party_count(self) -> Size { @stripes.count.ceil_div(scouts_per_party) }

// Scouts one party's share of the stripes, or stops early if it uses up its share of the allowance.
simd fn run_party(
  heap: ObjectHeap,
  course: Course,
  outing: Outing,
  party: Size,
  pacing: Pacing,
) -> List<Scout> {
  header = heap.load(outing.start - 1)
  first = party * scouts_per_party
  count = min(scouts_per_party, outing.stripes.count - first)
  guesses = List.filled_by(count + 1, index => {
    edge = outing.start + course.direction * (first + index) * outing.stripes.words

    // A guess in the next stripe might be `start` itself, and then the list would get no further.
    (edge, find_header(heap, edge, edge + outing.stripes.words, header))
  })

  var scouts = List.filled_by(count, index => {
    (next_edge, next_guess) = guesses[index + 1]
    Scout { at: guesses[index].1 else 0, limit: next_guess else next_edge }
  })

  var is_moving = true, left = outing.allowance / outing.party_count()
  while is_moving {
    is_moving = false
    for edit one in scouts {
      if not one.is_under_way(course) { continue }
      if left == 0 { return scouts }
      before = one.trail.size
      one.step(heap, course, pacing)
      left -= one.trail.size - before
      is_moving = true
    }
  }

  scouts
}

// Looks for an object with this header, among the first whose addresses are in `from..to`.
fn find_header(heap: ObjectHeap, from: Int, to: Int, header: u64) -> Address? {
  if not (1 <= from <= heap.size) { return none }
  contents = heap.regions[heap.region_of(from - 1)]
  offset = heap.offset_of(from - 1)
  if offset > words_to_search and not contents.has_header_near(offset, words_to_search) {
    return none
  }

  var object = from + contents.overhang_at(offset).end
  for _ in 0..objects_to_search {
    if object >= to or object > heap.size { break }
    if heap.load(object - 1) == header { return object }
    object = Extent(object - 1, heap.load(object - 1)).end + 1
  }

  none
}

// Follows the real list from `start` through the scouts' stripes. Returns the node to go on from,
// or 0 if the list has ended.
fn follow_list(
  heap: ObjectHeap,
  course: Course,
  start: Address,
  scouts: [Scout],
  pacing: Pacing,
  found: fn([Address]),
) -> Address {
  var at = start
  for ahead in scouts {
    at = catch_up(heap, course, at, ahead, pacing, found)

    // Its party used up its allowance. New scouts are quicker than finishing all their stripes.
    if ahead.is_under_way(course) { break }
  }

  at
}

// Follows the real list from `start` until it meets the trail of the scout `ahead`, or else reaches
// that one's limit. Returns the node to go on from, or 0 if the list has ended.
fn catch_up(
  heap: ObjectHeap,
  course: Course,
  start: Address,
  ahead: Scout,
  pacing: Pacing,
  found: fn([Address]),
) -> Address {
  var real = Scout { at: start, limit: ahead.limit }, passed: Size = 0
  while real.is_under_way(course) {
    while ahead.trail.get(passed) is some(node) and course.is_before(node, real.at) { passed += 1 }
    if ahead.trail.get(passed) == real.at {
      found(ahead.trail[passed..])
      real.at = ahead.at
    } else {
      real.step(heap, course, pacing)
    }
  }

  if not real.trail.is_empty() { found(real.trail) }
  real.at
}

inline fn Scout.is_under_way(self, course: Course) -> Bool {
  @at != 0 and course.is_before(@at, @limit)
}

inline fn Scout.step(edit self, heap: ObjectHeap, course: Course, pacing: Pacing) {
  if not (@trail.last() is some(last) and (@at - last).abs() < pacing.min_gap) { @trail.push(@at) }
  @at = course.after(heap, @at)
  if @at != 0 {
    heap.prefetch(@at - 1)
    heap.prefetch(min(@at + course.link, heap.size - 1))
  }
}

// Returns the next node, or 0 if the list ends or turns back. A weak link ends it.
inline fn Course.after(self, heap: ObjectHeap, node: Address) -> Address {
  if @link >= links_in(heap.load(node - 1)) { return 0 }
  link = heap.load(node + @link)
  if is_weak(link) { return 0 }
  next = Address(link)
  if @is_before(node, next) { next } else { 0 }
}

inline fn Course.is_before(self, one: Int, other: Int) -> Bool {
  if @direction > 0 { one < other } else { one > other }
}
