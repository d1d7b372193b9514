// Marks what can be reached without leaving one region.
//
// A *letter* tells a region that one of its objects is reachable, and is that object's address. An
// overhang counts as an object of its own, whose address is one past the region's start.

import ./bitmap { block_words }
import ./heap { Address, ObjectHeap }
import ./live_words { LiveWords }
import ./region { Extent, Region }

// A region that's come back to more often than this keeps its whole bitmap, which saves unpacking
// it.
const max_packings = 3
const prefetch_objects = 48
const recent_slots = 512
const line_words = 8

// The words of one region that are known to be live. The Int counts how often they've been packed.
pub type Marks = blank | packed(LiveWords, Int) | open(List<u64>)

pub fn Marks.into_live_words(take self, region_words: Size) -> LiveWords {
  match take self {
    :blank => LiveWords(blank_bits(region_words))
    :packed(live, _) => live
    :open(bits) => LiveWords(bits)
  }
}

fn blank_bits(region_words: Size) -> List<u64> { List.filled(region_words / block_words, u64(0)) }

// Some addresses in one block that letters have been sent to.
type Recent { block: Size = 0, bits: u64 = 0 }

pub type Tracer {
  // Every object up to this address is marked, so a link that's no higher can be passed over. That
  // covers the empty links, and often the oldest objects, which tend to be the most shared.
  settled: Address,
  // Without this, each link to a popular object would be another letter.
  recent: [Recent; recent_slots] = [Recent {}; recent_slots],
  // The offsets of the headers that this visit has found.
  queue: List<Size> = [],
  // The letters to other regions.
  pub sent: List<Address> = [],
}

pub fn Tracer.new(settled: Address) -> Tracer { Tracer { settled } }

// Marks the objects that `letters` name, which are all in `region`, and all that they lead to
// there.
pub fn Tracer.visit(
  edit self,
  heap: ObjectHeap,
  region: Size,
  letters: [Address],
  edit marks: Marks,
) {
  if edit marks is :open(open) { return @trace(heap, region, letters, edit open) }

  var bits = List<u64>(), packings = 0
  if marks is :packed(live, count) {
    if letters.all(letter => live.has(heap.offset_of(letter - 1))) { return }
    (bits, packings) = (live.bits(heap.region_words / block_words), count)
  } else {
    bits = blank_bits(heap.region_words)
  }

  @trace(heap, region, letters, edit bits)
  marks = if packings < max_packings { :packed(LiveWords(bits), packings + 1) } else { :open(bits) }
}

// It goes breadth first, so that it knows in good time which headers to fetch.
simd fn Tracer.trace(
  edit self,
  heap: ObjectHeap,
  region: Size,
  letters: [Address],
  edit bits: [u64],
) {
  contents = heap.regions[region]
  words = contents.words[..]
  base = region * heap.region_words
  var queue = @queue.take()
  for letter in letters {
    offset = letter - 1 - base
    if bitmap.has(bits, offset) { continue }
    if offset < contents.overhang.end {
      @mark_piece(words, base, 0, 0, contents.overhang, edit bits, edit queue)
    } else {
      words.prefetch(offset)
      queue.push(offset)
    }
  }

  var next: Size = 0
  while next < queue.size {
    if queue.get(next + prefetch_objects) is some(later) {
      words.prefetch(later)
      words.prefetch(later + line_words - 1)
    }

    header = queue[next]
    next += 1
    if bitmap.has(bits, header) { continue }
    extent = Extent(header, words[header])
    @mark_piece(words, base, header, header + 1, extent, edit bits, edit queue)
    if extent.end > words.size { @send_overhangs(base, extent.end, words.size) }
  }

  queue.clear()
  @queue = queue
}

// Marks the part of an object that's in this region, and follows its links.
inline fn Tracer.mark_piece(
  edit self,
  words: [u64],
  base: Size,
  start: Size,
  links_start: Size,
  extent: Extent,
  edit bits: [u64],
  edit queue: List<Size>,
) {
  bitmap.set_range(edit bits, start, min(extent.end, words.size))
  for link in words[links_start..min(extent.links_end, words.size)] {
    if link <= u64(@settled) { continue }
    offset = Address(link) - 1 - base
    if 0 <= offset < words.size {
      if not bitmap.has(bits, offset) { queue.push(offset) }
    } else {
      @send(Address(link))
    }
  }
}

inline fn Tracer.send(edit self, letter: Address) {
  block = letter / block_words
  edit slot = @recent[block % recent_slots]
  known = slot.bits & bitmap.all_if(slot.block == block)
  if (known & bitmap.bit_for(letter)) != 0 { return }
  slot = Recent { block, bits: known | bitmap.bit_for(letter) }
  @sent.push(letter)
}

fn Tracer.send_overhangs(edit self, base: Size, end: Size, region_words: Size) {
  for start in region_words..end by region_words { @sent.push(base + start + 1) }
}
