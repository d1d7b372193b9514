// A heap of 64-bit words, which is kept in regions of equal size.
//
// Objects lie end to end, and pay no attention to the regions' edges. Each is a header, then its
// links, then its data. A header has the number of links in its low half, and the number of data
// words in its high half. A link is strong or weak, and only a strong one keeps its object alive.

part dropping, proofs/dropping, proofs/heap

import ./bitmap
import ./handles { BadHandles, Handle, Handles, SavedHandles }
import ./layout { Layout, kept_by, same_headers, steps_over }
import ./region {
  Extent, FoundLinks, Region, are_cards_of, data_in, fit_together, layout_of, links_in,
  misses_no_header, note_header, target_of, weak_bit,
}

// An object's address is the position of the word after its header. So no object has the address
// 0, which is what an empty link holds.
pub type Address = Size

// A power of two, so that finding a word takes a shift and not a division.
pub type RegionWords = Size where it >= bitmap.block_words and it.is_power_of_two()

pub const default_region_words = 1 << 16

// It's unique so that a huge heap is never copied by accident.
pub unique type ObjectHeap {
  pub readonly region_words: RegionWords,
  // The number of words in use.
  pub readonly size: Size = 0,
  pub readonly roots: List<Address> = [],
  // The words past `size` are all 0.
  internal readonly regions: List<Region> = [],
  // For each region, an address that none of its links leads past. It may be higher than it has to
  // be. A drop only reads the regions whose reach takes in a dropped object.
  internal readonly reaches: List<Address> = [],
  internal readonly handles: Handles = Handles.new(),
  // The object that was allocated last, or 0 if a compaction or a drop has come since. Its caller
  // is usually still filling it in, and this saves searching a card for it each time.
  newest: Address = 0,
  // Whether anything has happened since the last compaction that could leave an object unreachable.
  internal readonly may_have_garbage: Bool = false,
}
  claim every pub method {
    if (old self).is_sound() { @is_sound() }
  }
  // `compact` passes over a heap that can't have garbage. So any change but one to an object's data
  // has to say that it may. Handles keep nothing alive, so they don't count.
  claim every pub method {
    @may_have_garbage
      or (not old @may_have_garbage and (@has_the_graph_of(old self) or not (old self).is_sound()))
  }
  // No other method gives, moves or takes a handle.
  claim every pub method except [new_handle, release_handle, drop_from] {
    identical(@handles, old @handles)
  }

internal spec fn ObjectHeap.layout(self) -> Layout { layout_of(@regions) }

internal spec fn ObjectHeap.is_object(self, address: Int) -> Bool {
  1 <= address <= @size and @layout().is_header(address - 1)
}

// Whether whole objects fill the heap, and each link, root and handle leads to one. No link leads
// past its region's reach.
internal spec fn ObjectHeap.is_sound(self) -> Bool {
  @is_laid_out()
    and @has_sound_links(@size)
    and @has_reaches_for(@size)
    and (every root in @roots { @is_object(root) })
    and every handle: Handle, object: Address {
      not @handles.leads(handle, object) or @is_object(object)
    }
}

spec fn ObjectHeap.has_sound_links(self, end: Int) -> Bool {
  every at in 0..end {
    not @layout().is_link(at) or @layout().word(at) == 0 or @is_object(@layout().target(at))
  }
}

spec fn ObjectHeap.has_reaches_for(self, end: Int) -> Bool {
  every at in 0..end {
    not @layout().is_link(at) or @layout().target(at) <= @reach_at(at)
  }
}

internal spec fn ObjectHeap.reach_at(self, at: Int) -> Int {
  @reaches.get(at / @region_words) else 0
}

spec fn ObjectHeap.has_words(self, words: [u64]) -> Bool {
  @size == words.size and every at, word in words { @layout().word(at) == word }
}

spec fn ObjectHeap.is_laid_out(self) -> Bool {
  fit_together(@regions, @region_words)
    and @size <= @regions.size * @region_words < @size + @region_words
    and @layout().is_header(@size)
    and (every at, word in @layout().words { at < @size or word == 0 })
    and (every index, one in @regions { one.has_cards_below(@size - index * @region_words) })
    and (every index, one in @regions {
      misses_no_header(one.layout(), one.first_headers, @size - index * @region_words)
    })
    and (@newest == 0 or @is_object(@newest))
}

// Whether the two have the same roots, objects and links, and so differ at most in their data.
internal spec fn ObjectHeap.has_the_graph_of(self, other: ObjectHeap) -> Bool {
  @size == other.size and @roots == other.roots and every at in 0..@size {
    @layout().word(at) == other.layout().word(at) or other.layout().is_data(at)
  }
}

spec fn ObjectHeap.data_start(self, object: Address) -> Int {
  object + @layout().rest_at(object).links_end
}

// Whether this is `before`, but for the one word at `at`.
spec fn ObjectHeap.has_only_changed(self, before: ObjectHeap, at: Int, word: u64) -> Bool {
  @size == before.size and @roots == before.roots and at < @size and every other in 0..@size {
    @layout().word(other) == if other == at { word } else { before.layout().word(other) }
  }
}

spec fn ObjectHeap.differs_only_in_handles(self, other: ObjectHeap) -> Bool {
  identical(self, ObjectHeap { ..other, handles: @handles })
}

// What one compaction or drop took away. It's the same with any threads or spares.
pub data Report {
  // The handles whose objects were removed, in ascending order. Released ones are left out.
  dead_handles: List<Handle> = [],
  // The number of weak links in survivors whose objects were removed.
  emptied_links: Size = 0,
}

// These hold the object's address, the link's position in the words, and the root's index.
pub type BadImage = cut_off(Address) | bad_link(Size) | bad_root(Size)

BadImage is Shown {
  fn text(self) -> Text {
    match self {
      :cut_off(object) => "the object at {object} runs past the end of the heap"
      :bad_link(at) => "the link in word {at} doesn't lead to an object"
      :bad_root(index) => "root {index} doesn't lead to an object"
    }
  }
}

pub fn ObjectHeap.new(region_words: RegionWords = default_region_words) -> ObjectHeap {
  claim result.is_sound() and result.size == 0 and result.handles.is_new()

  ObjectHeap { region_words }
}

// Loads a heap that `words` returned, or that other code laid out in the same way. It has no
// handles.
pub fn ObjectHeap.from_words(
  words: [u64],
  roots: [Address],
  region_words: RegionWords = default_region_words,
) -> ObjectHeap fails BadImage {
  // No damaged image gets in.
  claim if succeeds {
    result.is_sound() and result.has_words(words) and result.roots == roots
  }

  claim if succeeds { result.may_have_garbage or result.size == 0 }
  claim if succeeds { result.handles.is_new() }

  var heap = ObjectHeap.new(region_words)
  heap.copy_objects(words)
  heap.check_and_note_links(words)
  heap.check_roots(roots)
  heap.roots = roots.list()
  heap
}

// Fills a new heap with the objects in `words`. Their links may still lead anywhere.
fn ObjectHeap.copy_objects(edit self, words: [u64]) fails BadImage {
  proved require @size == 0, @is_laid_out()
  claim @roots == old @roots and identical(@handles, old @handles)
  claim if succeeds {
    @is_laid_out() and @has_words(words) and (@may_have_garbage or @size == 0)
  }

  while @size < words.size {
    invariant @size <= words.size and @is_laid_out() and @has_words(words[..@size])

    header = words[@size]
    if Int(links_in(header)) + data_in(header) >= words.size - @size {
      fail BadImage.cut_off(@size + 1)
    }

    object = @allocate(links_in(header), data_in(header))
    prove @layout().word(object - 1) == header
    proof reads_object(self, object)
    spec allocated = self
    for at in object..@size {
      invariant @size == allocated.size and @may_have_garbage and @is_laid_out()
      invariant every other in 0..@size {
        @layout().rest_at(other) == allocated.layout().rest_at(other)
      }

      spec before = self
      @store(at, words[at])
      proof stores_inside(before, self, at, words[at])
    }
  }
}

// Fails at the first link that doesn't lead to an object, and raises the reaches for the others.
// `words` are the heap's own, which are quicker to read in one piece.
fn ObjectHeap.check_and_note_links(edit self, words: [u64]) fails BadImage {
  proved require @is_laid_out(), @has_words(words)
  claim identical(self, ObjectHeap { ..old self, reaches: @reaches })
  claim if succeeds { @has_sound_links(@size) and @has_reaches_for(@size) }

  var header_at: Size = 0
  while header_at < words.size {
    extent = Extent(header_at, words[header_at])
    proof steps_over(@layout(), header_at, extent)
    for at in header_at + 1..extent.links_end {
      invariant @has_sound_links(min(at, @size)) and @has_reaches_for(min(at, @size))

      if words[at] != 0 and not @has_object(target_of(words[at])) { fail BadImage.bad_link(at) }
      @note_link(at, target_of(words[at]))
    }

    header_at = extent.end
  }
}

fn ObjectHeap.check_roots(self, roots: [Address]) fails BadImage {
  if roots.find_where(root => not @has_object(root)) is some(index) {
    fail BadImage.bad_root(index)
  }
}

// Loads a heap as `from_words` does, along with what `saved_handles` returned.
pub fn ObjectHeap.from_words_and_handles(
  words: [u64],
  roots: [Address],
  saved: SavedHandles,
  region_words: RegionWords = default_region_words,
) -> ObjectHeap fails BadImage | BadHandles {
  claim if succeeds {
    result.is_sound()
      and result.has_words(words)
      and result.roots == roots
      and result.handles.are_saved_as(saved)
  }

  claim if succeeds { result.may_have_garbage or result.size == 0 }

  var heap = ObjectHeap.from_words(words, roots, region_words)
  heap.handles = Handles.load(saved, heap)
  heap
}

internal fn ObjectHeap.from_parts(
  region_words: RegionWords,
  size: Size,
  take roots: List<Address>,
  take regions: List<Region>,
  take reaches: List<Address>,
  take handles: Handles,
) -> ObjectHeap {
  ObjectHeap { region_words, size, roots, regions, reaches, handles }
}

internal fn ObjectHeap.into_regions(take self) -> List<Region> { take @regions }

// Adds an object at the end of the heap. Its links start out empty, and its data as 0.
pub fn ObjectHeap.allocate(edit self, link_count: u32, data_count: u32) -> Address {
  claim result == old @size + 1 and @size == result + link_count + data_count
  claim @may_have_garbage
  claim if (old self).is_laid_out() {
    @is_laid_out()
      and @is_object(result)
      and Int(@layout().word(result - 1)) == (Int(data_count) << 32) + link_count
      and every at in 0..result - 1 { @layout().word(at) == (old self).layout().word(at) }
  }

  claim if (old self).is_laid_out() {
    every at in result..@size { @layout().word(at) == 0 }
  }

  @may_have_garbage = true
  header = @size
  object = header + 1
  @newest = object
  @size = object + link_count + data_count
  spec extent = Extent { links_end: object + link_count, end: @size }
  while @regions.size * @region_words < @size {
    start = @regions.size * @region_words
    var added = Region(@region_words)
    if start > header {
      added.overhang = Extent { links_end: object + link_count, end: @size }.rest_from(start)
    }

    @regions.push(added)
    @reaches.push(0)
  }

  spec grown = @regions
  word = (u64(data_count) << 32) | u64(link_count)
  prove extent.is_for_header(header, word)
  @store(header, word)
  spec stored = @regions
  note_header(edit @regions[@region_of(header)].first_headers, @offset_of(header))
  proof if (old self).is_laid_out() { adds_object(old self, grown, stored, self, word, extent) }
  object
}

pub fn ObjectHeap.has_object(self, address: Int) -> Bool {
  claim if @is_laid_out() { result == @is_object(address) }

  proof if @is_laid_out() and 1 <= address <= @size { locates(self, address - 1) }
  1 <= address <= @size
    and (address == @newest
      or @regions[@region_of(address - 1)].has_header(@offset_of(address - 1)))
}

// Replaces the roots. They and whatever strong links lead to from them are what a compaction keeps.
pub fn ObjectHeap.set_roots(edit self, take roots: List<Address>) {
  claim @roots == old roots and @size == old @size and @regions == old @regions

  if not roots.all(root => @has_object(root)) { panic("a root isn't an object's address") }
  if roots != @roots { @may_have_garbage = true }
  @roots = roots
}

// allow(slow-guard): has_object searches one card at most.
pub fn ObjectHeap.link_count(self, object: Address) -> u32 {
  require @has_object(object)
  claim if @is_laid_out() { Int(result) == @layout().rest_at(object).links_end }

  links_in(@load(object - 1))
}

// allow(slow-guard): has_object searches one card at most.
pub fn ObjectHeap.data_count(self, object: Address) -> u32 {
  require @has_object(object)
  claim if @is_laid_out() {
    Int(result) == @layout().rest_at(object).end - @layout().rest_at(object).links_end
  }

  data_in(@load(object - 1))
}

// allow(slow-guard): has_object searches one card at most.
pub fn ObjectHeap.link(self, object: Address, index: Size) -> Address? {
  require @has_object(object), index < @link_count(object)
  claim if @is_laid_out() {
    (result else 0) == @layout().target(object + index) and result != 0
  }

  target = target_of(@load(object + index))
  if target == 0 { none } else { Address(target) }
}

// allow(slow-guard): has_object searches one card at most.
pub fn ObjectHeap.is_weak_link(self, object: Address, index: Size) -> Bool {
  require @has_object(object), index < @link_count(object)
  claim if @is_laid_out() { result == @layout().is_weak(object + index) }

  // An empty link is never weak.
  claim if @is_sound() and result { @is_object(@layout().target(object + index)) }

  proof if @is_sound() { reads_object(self, object) }
  region.is_weak(@load(object + index))
}

// Makes the link strong, whatever it was.
// allow(slow-guard): has_object searches one card at most.
pub fn ObjectHeap.set_link(edit self, object: Address, index: Size, target: Address?) {
  require @has_object(object), index < @link_count(object)
  require if target is some(address) { @has_object(address) }
  claim if (old self).is_sound() {
    @has_only_changed(old self, object + index, u64(target else 0))
  }

  @store_link(object, index, u64(target else 0))
}

// Sets a link that doesn't keep `target` alive. The compaction or the drop that removes `target`
// empties the link.
// allow(slow-guard): has_object searches one card at most.
pub fn ObjectHeap.set_weak_link(edit self, object: Address, index: Size, target: Address?) {
  require @has_object(object), index < @link_count(object)
  require if target is some(address) { @has_object(address) }
  claim if (old self).is_sound() {
    @has_only_changed(old self, object + index, @layout().word(object + index))
      and @layout().target(object + index) == (target else 0)
      and @layout().is_weak(object + index) == (target is not none)
  }

  @store_link(object, index, if target is some(address) { weak_bit + u64(address) } else { 0 })
}

// Stores a link of either kind, as the word that it's given.
inline fn ObjectHeap.store_link(edit self, object: Address, index: Size, link: u64) {
  spec given = old self
  spec is_ready = given.is_sound()
    and given.is_object(object)
    and index < given.layout().rest_at(object).links_end
    and (link == 0 or given.is_object(target_of(link)))
  claim @may_have_garbage and identical(@handles, given.handles)
  claim if is_ready {
    @is_sound() and @has_only_changed(given, object + index, link)
  }

  @may_have_garbage = true
  @note_link(object + index, target_of(link))
  @store(object + index, link)
  proof if is_ready {
    reads_object(given, object)
    stores_inside(given, self, object + index, link)
  }
}

// allow(slow-guard): has_object searches one card at most.
pub fn ObjectHeap.data(self, object: Address, index: Size) -> u64 {
  require @has_object(object), index < @data_count(object)
  claim if @is_laid_out() { result == @layout().word(@data_start(object) + index) }

  @load(object + @link_count(object) + index)
}

// allow(slow-guard): has_object searches one card at most.
pub fn ObjectHeap.set_data(edit self, object: Address, index: Size, value: u64) {
  require @has_object(object), index < @data_count(object)
  claim if (old self).is_sound() {
    @has_only_changed(old self, (old self).data_start(object) + index, value)
  }

  at = object + @link_count(object) + index
  @store(at, value)
  proof if (old self).is_sound() {
    reads_object(old self, object)
    stores_inside(old self, self, at, value)
  }
}

// Returns a number that follows `object` through compactions, without keeping it alive. Each call
// gives the next of 1, 2, 3 and so on.
// allow(slow-guard): has_object searches one card at most.
pub fn ObjectHeap.new_handle(edit self, object: Address) -> Handle {
  require @has_object(object)
  claim not (old self).has_given(result) and @has_given(result)
  claim @handles.is_with(old @handles, result, object) and @differs_only_in_handles(old self)

  @handles.add(object)
}

// Whether `new_handle` has ever returned this number, even if it's dead or released now.
pub fn ObjectHeap.has_given(self, handle: Handle) -> Bool { 1 <= handle < @handles.next }

// Returns none once the handle's object has been removed or dropped, or the handle released.
pub fn ObjectHeap.address_of(self, handle: Handle) -> Address? {
  require @has_given(handle)
  claim every object: Address { @handles.leads(handle, object) == (result == object) }

  @handles.object_of(handle)
}

// The handle gives nothing from now on, and is never reported. It may be dead or released already.
pub fn ObjectHeap.release_handle(edit self, handle: Handle) {
  require @has_given(handle)
  claim @handles.is_without(old @handles, handle) and @differs_only_in_handles(old self)

  @handles.release(handle)
}

// Returns a copy of the living handles, and the next number to be given.
pub fn ObjectHeap.saved_handles(self) -> SavedHandles {
  claim @handles.are_saved_as(result)

  @handles.save()
}

// Returns a copy of all the words in use.
pub fn ObjectHeap.words(self) -> List<u64> {
  var words = List<u64>()
  words.reserve_exact(@size)
  for region in @regions { words.extend(region.words.first_items(@size - words.size)) }
  words
}

internal inline fn ObjectHeap.prefetch(self, at: Size) {
  @regions[@region_of(at)].words.prefetch(@offset_of(at))
}

internal inline fn ObjectHeap.load(self, at: Size) -> u64 {
  claim if @is_laid_out() { result == @layout().word(at) }

  proof if @is_laid_out() and @region_of(at) < @regions.size { locates(self, at) }
  @regions[@region_of(at)].words[@offset_of(at)]
}

inline fn ObjectHeap.store(edit self, at: Size, word: u64) {
  claim @region_of(at) < @regions.size and self == ObjectHeap { ..old self, regions: @regions }
  claim has_stored(@regions, old @regions, @region_of(at), @offset_of(at), word)

  @regions[@region_of(at)].words[@offset_of(at)] = word
}

inline fn ObjectHeap.note_link(edit self, at: Size, target: Address) {
  claim identical(self, ObjectHeap { ..old self, reaches: @reaches }) and @reach_at(at) >= target
  claim every other: Size { @reach_at(other) >= (old self).reach_at(other) }

  edit reach = @reaches[@region_of(at)]
  reach = max(reach, target)
}

internal inline fn ObjectHeap.region_of(self, at: Size) -> Size {
  at >> @region_words.trailing_zeros()
}

internal inline fn ObjectHeap.offset_of(self, at: Size) -> Size { at & (@region_words - 1) }
