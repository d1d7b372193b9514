// Marks what can be reached without leaving one region.
//
// A *letter* tells a region that one of its objects is reachable, and is that object's address. An
// overhang counts as an object of its own, whose address is one past the region's start.

import hint
import ./bitmap { block_words }
import ./heap { Address, ObjectHeap }
import ./live_words { LiveWords }
import ./region { Extent, data_in, links_in }

// A region that's come back to more often than this keeps its whole bitmap, which saves unpacking
// it.
const max_packings = 3
const prefetch_words = 768
const recent_slots = 512
const line_words = 8

// The words of one region that are known to be live. The Int counts how often they've been packed.
pub type Marks = blank | packed(LiveWords, Int) | open(List<u64>)

pub fn Marks.into_live_words(take self, region_words: Size) -> LiveWords {
  match take self {
    :blank => LiveWords(blank_bits(region_words))
    :packed(live, _) => live
    :open(bits) => LiveWords(bits)
  }
}

fn blank_bits(region_words: Size) -> List<u64> { List.filled(region_words / block_words, u64(0)) }

pub type Tracer {
  // Every object up to this address is marked, so a link that's no higher can be passed over. That
  // covers the empty links, and often the oldest objects, which tend to be the most shared.
  settled: Address,
  // Without this, each link to a popular object would be another letter.
  recent: Recent = Recent {},
  // The offsets of the marked objects whose links are yet to be followed.
  pending: List<Size> = [],
  // The letters to other regions.
  pub sent: List<Address> = [],
}

pub fn Tracer.new(settled: Address) -> Tracer { Tracer { settled } }

// Marks the objects that `letters` name, which are all in `region`, and all that they lead to
// there.
pub fn Tracer.visit(
  edit self,
  heap: ObjectHeap,
  region: Size,
  letters: [Address],
  edit marks: Marks,
) {
  if edit marks is :open(open) { return @trace(heap, region, letters, edit open) }

  var bits = List<u64>(), packings = 0
  if marks is :packed(live, count) {
    if letters.all(letter => live.has(heap.offset_of(letter - 1))) { return }
    (bits, packings) = (live.bits(heap.region_words / block_words), count)
  } else {
    bits = blank_bits(heap.region_words)
  }

  @trace(heap, region, letters, edit bits)
  marks = if packings < max_packings { :packed(LiveWords(bits), packings + 1) } else { :open(bits) }
}

simd fn Tracer.trace(
  edit self,
  heap: ObjectHeap,
  region: Size,
  letters: [Address],
  edit bits: [u64],
) {
  overhang = heap.regions[region].overhang
  words = heap.regions[region].words[..]
  first_address = region * heap.region_words + 1
  for letter in letters { words.prefetch(letter - first_address) }
  for letter in letters {
    offset = letter - first_address
    if bitmap.has(bits, offset) { continue }
    if offset < overhang.end {
      bitmap.set_range(edit bits, 0, min(overhang.end, words.size))
      @pending.push(0)
    } else {
      @mark_object(words, first_address, offset, edit bits)
    }

    while @pending.pop() is some(at) {
      (start, end) = if at < overhang.end {
        (0, overhang.links_end)
      } else {
        (at + 1, Extent(at, words[at]).links_end)
      }

      @follow(
        words,
        first_address,
        first_address + at,
        words[start..min(end, words.size)],
        edit bits,
      )
    }
  }
}

// Follows some links of the marked object `parent`. `first_address` goes with a header at offset 0.
inline fn Tracer.follow(
  edit self,
  words: [u64],
  first_address: Address,
  parent: Address,
  links: [u64],
  edit bits: [u64],
) {
  var next: Size = 0
  while next < links.size {
    link = Address(links[next])
    next += 1
    if link <= @settled { continue }
    offset = link - first_address
    if not (0 <= offset < words.size) {
      @send(link)
    } else if not bitmap.has(bits, offset) {
      (count, end) = @pass_leaves(words, first_address, parent, links[next - 1..], offset)
      if count == 0 {
        @mark_object(words, first_address, offset, edit bits)
      } else {
        bitmap.set_range(edit bits, offset, end)
        next += count - 1
      }
    }
  }
}

// An object's children often lie end to end, and lead only to their parent and to shared objects
// that have been found already. Such leaves can be marked as one. Returns how many of the first
// `links` are like that, from the offset `start`, and where the last of them ends.
simd fn Tracer.pass_leaves(
  self,
  words: [u64],
  first_address: Address,
  parent: Address,
  links: [u64],
  start: Size,
) -> (Size, Size) {
  // By itself, the loop has its values in registers.
  hint.no_inline()
  var passed = start
  for count, child in links {
    // A link to an earlier region wraps around, and so fails the test too.
    at = child -% u64(first_address)
    if at != u64(passed) { return (count, passed) }
    words.prefetch(passed + prefetch_words)
    words.prefetch(passed + prefetch_words + line_words)
    header = words[Int(at)]
    links_end = Int(at) + 1 + links_in(header)
    end = links_end + data_in(header)
    if end >= words.size { return (count, passed) }
    for index in Int(at) + 1..links_end {
      link = words[index]
      if link > u64(@settled) and link != u64(parent) and not @recent.has(Address(link)) {
        return (count, passed)
      }
    }

    passed = end
  }

  (links.size, passed)
}

// Marks the part of an object that's in this region, and writes to the regions that have the rest.
inline fn Tracer.mark_object(
  edit self,
  words: [u64],
  first_address: Address,
  offset: Size,
  edit bits: [u64],
) {
  extent = Extent(offset, words[offset])
  bitmap.set_range(edit bits, offset, min(extent.end, words.size))
  if extent.links_end > offset + 1 { @pending.push(offset) }
  if extent.end > words.size { @send_overhangs(first_address, extent.end, words.size) }
}

inline fn Tracer.send(edit self, letter: Address) {
  if @recent.has(letter) { return }
  @recent.add(letter)
  @sent.push(letter)
}

fn Tracer.send_overhangs(edit self, first_address: Address, end: Size, region_words: Size) {
  for start in region_words..end by region_words { @sent.push(first_address + start) }
}

// Some of the addresses that letters have been sent to. A slot has those of one block, so neighbors
// never push each other out.
type Recent { slots: [Slot; recent_slots] = [Slot {}; recent_slots] }
type Slot { block: Size = 0, bits: u64 = 0 }

inline fn Recent.has(self, address: Address) -> Bool {
  (@bits_near(address) & bitmap.bit_for(address)) != 0
}

inline fn Recent.add(edit self, address: Address) {
  block = address / block_words
  @slots[block % recent_slots] = Slot { block, bits: @bits_near(address) | bitmap.bit_for(address) }
}

inline fn Recent.bits_near(self, address: Address) -> u64 {
  slot = @slots[address / block_words % recent_slots]
  slot.bits & bitmap.all_if(slot.block == address / block_words)
}
