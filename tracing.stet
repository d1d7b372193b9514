// Marks what can be reached by strong links without leaving one region.
//
// A *letter* tells a region that one of its objects is reachable, and is that object's address. An
// overhang counts as an object of its own, whose address is one past the region's start.

part proofs/tracing

import ./bitmap { block_words, is_set }
import ./effort
import ./heap { Address, ObjectHeap }
import ./layout { Layout, kept_by }
import ./live_words { LiveWords }
import ./region { Extent, data_in, is_weak, line_words, links_in }
import ./walk { Progress, Walk, leads_along_link }

// A region that's come back to more often than this keeps its whole bitmap, which saves unpacking
// it.
const max_packings = 3
const prefetch_links = 64
const most_prefetched_words = 512
const recent_slots = 512

// The words of one region that are known to be live. The Int counts how often they've been packed.
pub type Marks = blank | packed(LiveWords, Int) | open(List<u64>)

pub spec fn Marks.bitmap(self, region_words: Size) -> [u64] {
  match self {
    :blank => range_list(0, region_words / 64).map(_ => u64(0))
    :packed(live, _) => live.marks
    :open(bits) => bits
  }
}

pub spec fn Marks.has(self, offset: Int) -> Bool {
  self is not :blank and is_set(@bitmap(0), offset)
}

pub spec fn Marks.has_all_of(self, other: Marks) -> Bool {
  every at: Size { @has(at) or not other.has(at) }
}

pub fn Marks.into_live_words(take self, region_words: Size) -> LiveWords {
  claim result.marks == (old self).bitmap(region_words)

  match take self {
    :blank => LiveWords(blank_bits(region_words))
    :packed(live, _) => live
    :open(bits) => LiveWords(bits)
  }
}

// Returns the first offset from `start` on whose word isn't marked, or else the region's size.
pub fn Marks.end_of_run(self, start: Size) -> Size {
  claim every at in start..result { @has(at) }

  match self {
    :blank => start
    :packed(live, _) => live.find(false, start, live.size)
    :open(bits) => {
      var end = start
      while end < block_words * bits.size and bitmap.has(bits, end) { end += 1 }
      end
    }
  }
}

pub fn Marks.is_marked(self, offset: Size) -> Bool {
  claim result == @has(offset)

  match self {
    :blank => false
    :packed(live, _) => live.has(offset)
    :open(bits) => bitmap.has(bits, offset)
  }
}

pub inline fn Marks.prefetch(self, offset: Size) {
  if self is :open(bits) { bits.prefetch(offset / block_words) }
}

fn blank_bits(region_words: Size) -> List<u64> { List.filled(region_words / block_words, u64(0)) }

// A marked object, or a piece of one, whose links are at the offsets `start..end`.
type Parent { address: u64, start: Size, end: Size }

// A region's words, and the address of an object whose header is the first of them.
type View { words: [u64], first_address: Address, walk: ProofOnly<Walk> }
  claim @words == @walk.layout.words
    and @first_address == @walk.first_address
    and @first_address > 0

// A link to an earlier region wraps around, so it's past the end just as one to a later region is.
// So is any weak link.
inline fn View.offset_of(self, link: u64) -> u64 { link -% u64(@first_address) }

// Fetches the header and the first few links of an object, if it's in this region.
inline fn View.prefetch(self, link: u64) {
  offset = Int(min(@offset_of(link), u64(@words.size)))
  @words.prefetch(offset)
  @words.prefetch(offset + line_words / 2)
}

pub type Tracer {
  // Every object up to this address is marked, so a link that's no higher can be passed over. That
  // covers the empty links, and often the oldest objects, which tend to be the most shared.
  pub readonly settled: Address,
  // With more letters than this in `sent`, it has to hand them over before its next visit.
  pub readonly max_sent: Size,
  // The work that its visits have done, as effort.stet counts it.
  pub readonly effort: Size = 0,
  // Without this, each link to a popular object would be another letter.
  recent: Recent = Recent {},
  // The links that are being followed, and the objects that they were copied from.
  links: List<u64> = [],
  parents: List<Parent> = [],
  // The objects that have been marked since then.
  found: List<Parent> = [],
  // The letters to other regions, and those that have been handed over already.
  pub readonly sent: List<Address> = [],
  pub readonly handed_over: ProofOnly<List<Address>> = proof_only([]),
}
  // A link is never taken for one that was recently sent unless it was.
  claim every address: Address {
    not @recent.holds(address) or @handed_over.has(address) or @sent.has(address)
  }

pub fn Tracer.new(settled: Address, max_sent: Size) -> Tracer {
  claim result.settled == settled and result.sent.is_empty() and result.handed_over.is_empty()

  Tracer { settled, max_sent }
}

// Replaces `letters` by those that have been sent since the last call.
pub fn Tracer.hand_over(edit self, edit letters: List<Address>) {
  claim letters == old @sent and @sent.is_empty() and @handed_over == old @handed_over + letters
  claim @settled == old @settled

  letters.clear()
  swap(edit letters, edit @sent)
  @handed_over = proof_only(@handed_over + letters)
}

pub spec fn Tracer.progress(self, bits: [u64]) -> Progress {
  Progress { bits, sent: @handed_over + @sent }
}

pub spec fn Tracer.walk(
  self,
  heap: ObjectHeap,
  region: Size,
  letters: [Address],
  bits: [u64],
) -> Walk {
  layout = if heap.regions.get(region) is some(contents) {
    contents.layout()
  } else {
    Layout { words: [] }
  }

  Walk {
    layout,
    first_address: region * heap.region_words + 1,
    letters,
    settled: @settled,
    start: @progress(bits),
  }
}

// Marks the objects that `letters` name, which are all in `region`, and all that they lead to
// there.
pub fn Tracer.visit(
  edit self,
  heap: ObjectHeap,
  region: Size,
  letters: [Address],
  edit marks: Marks,
) {
  spec walk = (old self).walk(heap, region, letters, (old marks).bitmap(heap.region_words))
  spec is_sound = walk.is_sound() and walk.size() == heap.region_words
  proved require @sent.size <= @max_sent
  claim every letter in letters {
    not (0 <= walk.offset_of(letter) < heap.region_words) or marks.has(walk.offset_of(letter))
  }

  claim marks.has_all_of(old marks) and (old @sent).is_prefix_of(@sent)
  claim @settled == old @settled and @handed_over == old @handed_over
  claim if is_sound {
    walk.loses_nothing(@progress(marks.bitmap(heap.region_words)))
  }

  claim if is_sound {
    walk.marks_whole_objects(@progress(marks.bitmap(heap.region_words)))
  }

  claim if is_sound {
    walk.keeps_no_garbage(@progress(marks.bitmap(heap.region_words)))
  }

  if edit marks is :open(open) { return @trace(heap, region, letters, edit open) }

  var bits = List<u64>(), packings = 0
  if marks is :packed(live, count) {
    prove every letter in letters {
      not (0 <= walk.offset_of(letter) < heap.region_words)
        or heap.offset_of(letter - 1) == walk.offset_of(letter)
    }

    if letters.all(letter => live.has(heap.offset_of(letter - 1))) { return }
    (bits, packings) = (live.bits(), count)
  } else {
    bits = blank_bits(heap.region_words)
  }

  @effort += bits.size
  @trace(heap, region, letters, edit bits)
  marks = if packings < max_packings { :packed(LiveWords(bits), packings + 1) } else { :open(bits) }
}

// It goes breadth first, so that it knows in good time which objects to fetch.
simd fn Tracer.trace(
  edit self,
  heap: ObjectHeap,
  region: Size,
  letters: [Address],
  edit bits: [u64],
) {
  spec walk = (old self).walk(heap, region, letters, old bits)
  claim @progress(bits).is_after(walk.start)
    and @settled == old @settled
    and @handed_over == old @handed_over
  claim every letter in letters { is_set(bits, walk.offset_of(letter)) }
  claim if walk.is_sound() {
    walk.loses_nothing(@progress(bits))
      and walk.marks_whole_objects(@progress(bits))
      and walk.keeps_no_garbage(@progress(bits))
  }

  overhang = heap.regions[region].overhang
  view = View {
    words: heap.regions[region].words,
    first_address: region * heap.region_words + 1,
    walk: proof_only(walk),
  }

  @parents.clear()
  @found.clear()
  for index, letter in letters {
    invariant @progress(bits).is_after(walk.start) and @is_like(old self) and @parents.is_empty()
    invariant every done in letters[..index] { is_set(bits, walk.offset_of(done)) }
    invariant if walk.is_sound() { @is_on_track(walk, bits) }

    if index % prefetch_links == 0 {
      for later in letters[index..].first_items(prefetch_links) {
        if not bitmap.has(bits, later - view.first_address) { view.prefetch(u64(later)) }
      }
    }

    offset = letter - view.first_address
    if bitmap.has(bits, offset) { continue }
    if offset == 0 and overhang.end > 0 {
      @mark_overhang(view, overhang, edit bits)
    } else {
      @mark_object(view, offset, edit bits)
    }
  }

  while not @found.is_empty() {
    invariant if walk.is_sound() {
      @is_on_track(walk, bits) and are_followed(walk, @progress(bits), @parents)
    }

    swap(edit @parents, edit @found)
    @found.clear()
    @follow_parents(view, edit bits)
  }
}

inline fn Tracer.follow_parents(edit self, view: View, edit bits: [u64]) {
  spec walk = view.walk
  spec is_on_track = (old self).is_on_track(walk, old bits)
  claim @goes_on_from(old self, bits, old bits)
  claim if is_on_track {
    @is_on_track(walk, bits) and are_followed(walk, @progress(bits), @parents)
  }

  @links.clear()
  for index, parent in @parents {
    invariant @links == @parents[..index].flat_map(one => one.links(walk))

    @links.extend(view.words[parent.start..parent.end])
  }

  @effort += @links.size
  spec links = @links
  var start: Size = 0
  for index in 0..@parents.size {
    invariant if is_on_track {
      @is_on_track(walk, bits) and are_followed(walk, @progress(bits), @parents[..index])
    }

    invariant if is_on_track {
      start == @parents[..index].flat_map(one => one.links(walk)).size
    }

    parent = @parents[index]
    end = start + parent.end - parent.start
    proof if is_on_track { finds_links(walk, @progress(bits), @parents, index, start) }
    @follow(view, parent.address, start, end, edit bits)
    prove not is_on_track or every at in parent.start..parent.end {
      walk.is_followed(@progress(bits), walk.link_at(at))
    } by {
      prove not is_on_track or every at in parent.start..parent.end {
        kept_by(links[start + at - parent.start]) == walk.link_at(at)
      }
    }

    start = end
  }
}

// Follows `links[start..end]`, which are those of `parent`.
inline fn Tracer.follow(
  edit self,
  view: View,
  parent: u64,
  start: Size,
  end: Size,
  edit bits: [u64],
) {
  spec walk = view.walk
  spec is_on_track = (old self).is_on_track(walk, old bits)
    and walk.is_followed((old self).progress(old bits), Int(parent))
    and end <= old @links.size
    and every index in start..end { may_follow(walk, kept_by((old @links)[index])) }
  claim @goes_on_from(old self, bits, old bits) and @links == old @links
  claim if is_on_track {
    @is_on_track(walk, bits)
      and every index in start..end { walk.is_followed(@progress(bits), kept_by(@links[index])) }
  }

  var next = start
  while next < end {
    invariant @goes_on_from(old self, bits, old bits) and @links == old @links and start <= next
    invariant if is_on_track {
      @is_on_track(walk, bits) and every index in start..min(next, end) {
        walk.is_followed(@progress(bits), kept_by(@links[index]))
      }
    }

    link = @links[next]
    next += 1
    if link <= u64(@settled) { continue }
    if view.offset_of(link) >= u64(view.words.size) {
      if is_weak(link) { continue }
      spec before = self
      @send(Address(link))
      proof if is_on_track { sends_more(walk, before, self, bits) }
      continue
    }

    offset = Size(view.offset_of(link))
    if bitmap.has(bits, offset) { continue }
    @effort += effort.for_finding
    (count, leaves_end) = @pass_leaves(view, bits, parent, @links[next - 1..], end - next + 1)
    if count == 0 {
      @mark_object(view, offset, edit bits)
    } else {
      spec unmarked = bits
      bitmap.set_range(edit bits, offset, leaves_end)
      proof if is_on_track {
        marks_leaves(walk, self, unmarked, bits, parent, offset, leaves_end)
      }

      next += count - 1
    }
  }
}

// An object's children often lie end to end, and lead only to their parent and to shared objects
// that have been found already. Such leaves can be marked as one. Returns how many of the first
// `most` links lead to a row of them, and the offset at which it ends.
simd fn Tracer.pass_leaves(
  self,
  view: View,
  bits: [u64],
  parent: u64,
  links: [u64],
  most: Size,
) -> (Size, Size) {
  spec walk = view.walk
  spec first = walk.offset_of(Int(links[0]))
  spec is_sound = walk.layout.is_header(first) and every link in links[..most] {
    kept_by(link) == 0 or walk.leads_to(walk.offset_of(Int(link)))
  }

  require 1 <= most <= links.size
  proved require walk.has(Int(links[0]))
  claim result.0 <= most
    and every link in links[..result.0] { first <= walk.offset_of(Int(link)) < result.1 }
  claim if is_sound { @is_row_of_leaves(walk, parent, first, result.1) }

  // A row never takes in a marked object. Lists that share their children would otherwise read
  // those again for each list.
  claim every link in links[..result.0] { not is_set(bits, walk.offset_of(Int(link))) }

  words = view.words
  var passed = Size(view.offset_of(links[0]))
  for count, child in links[..most] {
    invariant if is_sound { @is_row_of_leaves(walk, parent, first, passed) }

    if view.offset_of(child) != u64(passed) { return (count, passed) }
    if links.get(count + prefetch_links) is some(later) { view.prefetch(later) }

    // This equals `passed`, but doesn't have to wait for the last header to be read.
    at = Int(view.offset_of(child))
    if bitmap.has(bits, at) { return (count, passed) }
    links_end = at + 1 + links_in(words[at])
    end = links_end + data_in(words[at])
    if end >= words.size { return (count, passed) }
    for index in at + 1..links_end {
      invariant every earlier in at + 1..index { @is_known(walk.link_at(earlier), parent) }

      link = words[index]
      if link > u64(@settled)
          and link != parent
          and not is_weak(link)
          and not @recent.has(Address(link)) {
        return (count, passed)
      }
    }

    proof if is_sound { spans_object(walk, at, Extent { links_end, end }) }
    passed = end
  }

  (most, passed)
}

// Marks the part of an object that's in this region, and writes to the regions that have the rest.
inline fn Tracer.mark_object(edit self, view: View, offset: Size, edit bits: [u64]) {
  spec walk = view.walk
  spec is_on_track = (old self).is_on_track(walk, old bits)
    and walk.layout.is_header(offset)
    and walk.leads_to(offset)
  claim @goes_on_from(old self, bits, old bits) and @links == old @links and is_set(bits, offset)
  claim if is_on_track { @is_on_track(walk, bits) }

  extent = Extent(offset, view.words[offset])
  @mark_piece(view, offset, offset + 1, extent, edit bits)
  if extent.end > view.words.size {
    @send_overhangs(view.first_address, extent.end, view.words.size)
  }

  proof if is_on_track {
    spans_object(walk, offset, extent)
    marks_piece(walk, old self, old bits, self, bits, offset, offset + 1, extent)
  }
}

inline fn Tracer.mark_overhang(edit self, view: View, overhang: Extent, edit bits: [u64]) {
  spec walk = view.walk
  spec is_on_track = (old self).is_on_track(walk, old bits) and walk.leads_to(0)
  proved require overhang == walk.layout.overhang
  claim @goes_on_from(old self, bits, old bits) and is_set(bits, 0)
  claim if is_on_track { @is_on_track(walk, bits) }

  @mark_piece(view, 0, 0, overhang, edit bits)
  proof if is_on_track {
    spans_overhang(walk)
    marks_piece(walk, old self, old bits, self, bits, 0, 0, overhang)
  }
}

inline fn Tracer.mark_piece(
  edit self,
  view: View,
  offset: Size,
  links_start: Size,
  extent: Extent,
  edit bits: [u64],
) {
  claim offset < min(extent.end, view.words.size)
    and has_range(bits, old bits, offset, min(extent.end, view.words.size))
  claim @found == old @found + parents_in(view.walk, offset, links_start, extent)
  claim self == Tracer { ..old self, found: @found }

  bitmap.set_range(edit bits, offset, min(extent.end, view.words.size))
  end = min(extent.links_end, view.words.size)
  if end == links_start { return }
  @found.push(Parent { address: u64(view.first_address + offset), start: links_start, end })
  for at in offset + line_words..min(end, offset + most_prefetched_words) by line_words {
    view.words.prefetch(at)
  }
}

inline fn Tracer.send(edit self, letter: Address) {
  claim (@handed_over + @sent).has(letter) and (@sent == old @sent or @sent == old @sent + [letter])
  claim @only_sent_since(old self)

  if @recent.has(letter) { return }
  @recent.add(letter)
  @sent.push(letter)
}

fn Tracer.send_overhangs(edit self, first_address: Address, end: Size, region_words: Size) {
  require region_words > 0
  claim @only_sent_since(old self)
    and are_edges(@sent[old @sent.size..], first_address, end, region_words)

  var start = region_words
  while start < end {
    invariant @only_sent_since(old self)
      and @recent == old @recent
      and start % region_words == 0
      and start >= region_words

    @sent.push(first_address + start)
    start += region_words
  }
}

// Some of the addresses that letters have been sent to. A slot has those of one block, so neighbors
// never push each other out.
type Recent { slots: [Slot; recent_slots] = [Slot {}; recent_slots] }
type Slot { block: Size = 0, bits: u64 = 0 }

spec fn Recent.holds(self, address: Address) -> Bool {
  slot = @slots[address / 64 % recent_slots]
  slot.block == address / 64 and has_bit(slot.bits, address % 64)
}

inline fn Recent.has(self, address: Address) -> Bool {
  claim result == @holds(address)

  (@bits_near(address) & bitmap.bit_for(address)) != 0
}

inline fn Recent.add(edit self, address: Address) {
  claim @holds(address)
  claim every other: Address {
    not @holds(other) or other == address or (old self).holds(other)
  }

  block = address / block_words
  @slots[block % recent_slots] = Slot { block, bits: @bits_near(address) | bitmap.bit_for(address) }
}

inline fn Recent.bits_near(self, address: Address) -> u64 {
  slot = @slots[address / block_words % recent_slots]
  slot.bits & bitmap.all_if(slot.block == address / block_words)
}
