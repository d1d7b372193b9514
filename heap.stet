// A heap of 64-bit words, which is kept in regions of equal size.
//
// Objects lie end to end, and pay no attention to the regions' edges. Each is a header, then its
// links, then its data. A header has the number of links in its low half, and the number of data
// words in its high half.

import ./bitmap
import ./forwarding
import ./region { Extent, Region, data_in, links_in, note_header }

// An object's address is the position of the word after its header. So no object has the address
// 0, which is what an empty link holds.
pub type Address = Size

// A power of two, so that finding a word takes a shift and not a division.
pub type RegionWords = Size where it >= bitmap.block_words and it.is_power_of_two()

pub const default_region_words = 1 << 16

// It's unique so that a huge heap is never copied by accident.
pub unique type ObjectHeap {
  pub readonly region_words: RegionWords,
  // The number of words in use.
  pub readonly size: Size = 0,
  pub readonly roots: List<Address> = [],
  // The words past `size` are all 0.
  internal regions: List<Region> = [],
  // The object that was allocated last, if it hasn't been moved. Its caller is usually still
  // filling it in, and this saves searching a card for it each time.
  newest: Address = 0,
  // Whether anything has happened since the last compaction that could leave an object unreachable.
  internal may_have_garbage: Bool = false,
}

// These hold the object's address, the link's position in the words, and the root's index.
pub type BadImage = cut_off(Address) | bad_link(Size) | bad_root(Size)

BadImage is Shown {
  fn text(self) -> Text {
    match self {
      :cut_off(object) => "the object at {object} runs past the end of the heap"
      :bad_link(at) => "the link in word {at} doesn't lead to an object"
      :bad_root(index) => "root {index} doesn't lead to an object"
    }
  }
}

pub fn ObjectHeap.new(region_words: RegionWords = default_region_words) -> ObjectHeap {
  ObjectHeap { region_words }
}

// Loads a heap that `words` returned, or that other code laid out in the same way.
pub fn ObjectHeap.from_words(
  words: [u64],
  roots: [Address],
  region_words: RegionWords = default_region_words,
) -> ObjectHeap fails BadImage {
  var heap = ObjectHeap.new(region_words)
  while heap.size < words.size {
    header = words[heap.size]
    if Int(links_in(header)) + data_in(header) >= words.size - heap.size {
      fail BadImage.cut_off(heap.size + 1)
    }

    object = heap.allocate(links_in(header), data_in(header))
    for at in object..heap.size { heap.store(at, words[at]) }
  }

  var header_at: Size = 0
  while header_at < words.size {
    extent = Extent(header_at, words[header_at])
    for at in header_at + 1..extent.links_end {
      if words[at] != 0 and not (Int.of(words[at]) is some(target) and heap.has_object(target)) {
        fail BadImage.bad_link(at)
      }
    }

    header_at = extent.end
  }

  if roots.find_where(root => not heap.has_object(root)) is some(index) {
    fail BadImage.bad_root(index)
  }

  heap.roots = roots.list()
  heap
}

internal fn ObjectHeap.from_parts(
  region_words: RegionWords,
  size: Size,
  take roots: List<Address>,
  take regions: List<Region>,
) -> ObjectHeap {
  ObjectHeap { region_words, size, roots, regions }
}

// Adds an object at the end of the heap. Its links start out empty, and its data as 0.
pub fn ObjectHeap.allocate(edit self, link_count: u32, data_count: u32) -> Address {
  @may_have_garbage = true
  header = @size
  object = header + 1
  @newest = object
  @size = object + link_count + data_count
  while @regions.size * @region_words < @size {
    start = @regions.size * @region_words
    var added = Region(@region_words)
    if start > header {
      added.overhang = Extent { links_end: object + link_count, end: @size }.rest_from(start)
    }

    @regions.push(added)
  }

  @store(header, (u64(data_count) << 32) | u64(link_count))
  note_header(edit @regions[@region_of(header)].first_headers, @offset_of(header))
  object
}

pub fn ObjectHeap.has_object(self, address: Int) -> Bool {
  1 <= address <= @size
    and (address == @newest
      or @regions[@region_of(address - 1)].has_header(@offset_of(address - 1)))
}

// Replaces the roots. They and whatever they lead to are what a compaction keeps.
pub fn ObjectHeap.set_roots(edit self, take roots: List<Address>) {
  if not roots.all(root => @has_object(root)) { panic("a root isn't an object's address") }
  if roots != @roots { @may_have_garbage = true }
  @roots = roots
}

// allow(slow-guard): has_object searches one card at most.
pub fn ObjectHeap.link_count(self, object: Address) -> u32 {
  require @has_object(object)

  links_in(@load(object - 1))
}

// allow(slow-guard): has_object searches one card at most.
pub fn ObjectHeap.data_count(self, object: Address) -> u32 {
  require @has_object(object)

  data_in(@load(object - 1))
}

// allow(slow-guard): has_object searches one card at most.
pub fn ObjectHeap.link(self, object: Address, index: Size) -> Address? {
  require @has_object(object), index < @link_count(object)

  target = @load(object + index)
  if target == 0 { none } else { Address(target) }
}

// allow(slow-guard): has_object searches one card at most.
pub fn ObjectHeap.set_link(edit self, object: Address, index: Size, target: Address?) {
  require @has_object(object), index < @link_count(object)
  require if target is some(address) { @has_object(address) }

  @may_have_garbage = true
  @store(object + index, u64(target else 0))
}

// allow(slow-guard): has_object searches one card at most.
pub fn ObjectHeap.data(self, object: Address, index: Size) -> u64 {
  require @has_object(object), index < @data_count(object)

  @load(object + @link_count(object) + index)
}

// allow(slow-guard): has_object searches one card at most.
pub fn ObjectHeap.set_data(edit self, object: Address, index: Size, value: u64) {
  require @has_object(object), index < @data_count(object)

  @store(object + @link_count(object) + index, value)
}

// Returns a copy of all the words in use.
pub fn ObjectHeap.words(self) -> List<u64> {
  var words = List<u64>()
  words.reserve_exact(@size)
  for region in @regions { words.extend(region.words.first_items(@size - words.size)) }
  words
}

internal inline fn ObjectHeap.prefetch(self, at: Size) {
  @regions[@region_of(at)].words.prefetch(@offset_of(at))
}

internal inline fn ObjectHeap.load(self, at: Size) -> u64 {
  @regions[@region_of(at)].words[@offset_of(at)]
}

inline fn ObjectHeap.store(edit self, at: Size, word: u64) {
  @regions[@region_of(at)].words[@offset_of(at)] = word
}

internal inline fn ObjectHeap.region_of(self, at: Size) -> Size {
  at >> @region_words.trailing_zeros()
}

internal inline fn ObjectHeap.offset_of(self, at: Size) -> Size { at & (@region_words - 1) }

pub proof fn ObjectHeap.finds_word(self, region: Size, offset: Int) {
  require 0 <= offset < @region_words
  claim every at: Size {
    at != region * @region_words + offset or (@region_of(at) == region and @offset_of(at) == offset)
  } by {
    forwarding.splits(at, @region_words)
  }
}
