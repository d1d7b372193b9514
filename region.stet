// One region of a heap, with what it takes to find its objects without reading any other region.
// An offset counts words from the region's start.

part proofs/region

import ./layout { Layout, steps_over }

// A card is the words that share one item of `first_headers`.
const card_words = 64
const no_header = u8(card_words)

// The words in one line of the processor's cache.
pub const line_words = 8

// Each step from one header to the next would otherwise wait for memory.
const prefetch_words = 512

// The offsets at which an object's links and the whole object end. They may be past the region's
// end.
pub data Extent { links_end: Size = 0, end: Size = 0 } where links_end <= end

pub spec fn Extent.is_for_header(self, at: Int, header: u64) -> Bool {
  @links_end == at + 1 + Int(header) % (1 << 32) and @end == @links_end + Int(header) / (1 << 32)
}

pub inline fn Extent.new(header_at: Size, header: u64) -> Extent {
  claim result.is_for_header(header_at, header)

  links_end = header_at + 1 + links_in(header)
  Extent { links_end, end: links_end + data_in(header) }
}

// Returns what's left of an object from `offset`, as if a region began there.
pub fn Extent.rest_from(self, offset: Size) -> Extent {
  require offset <= @end

  Extent { links_end: max(@links_end - offset, 0), end: @end - offset }
}

pub inline fn links_in(header: u64) -> u32 { u32.wrap(header) }

pub inline fn data_in(header: u64) -> u32 { u32(header >> 32) }

// A weak link is its target's address plus this.
pub const weak_bit: u64 = 1 << 63

pub inline fn is_weak(link: u64) -> Bool { link >= weak_bit }

// The address in a link of either kind.
pub inline fn target_of(link: u64) -> Int { Int(link % weak_bit) }

pub data Region {
  words: List<u64>,
  // Where in each card its first header is. The others are found by stepping from that one.
  first_headers: List<u8>,
  // The rest of an object whose header is in an earlier region. It's empty if there's none.
  overhang: Extent = Extent {},
}

pub spec fn Region.layout(self) -> Layout { Layout { words: @words, overhang: @overhang } }

// Whether each word that the cards name is a header.
pub spec fn are_cards_of(layout: Layout, first_headers: [u8]) -> Bool {
  every card, first in first_headers {
    first == no_header
      or (first < no_header
        and 64 * card + first < layout.words.size
        and layout.is_header(64 * card + first))
  }
}

// Whether each header before `end` can be found, since its card names it or an earlier one.
pub spec fn misses_no_header(layout: Layout, first_headers: [u8], end: Int) -> Bool {
  every at in 0..min(end, layout.words.size) {
    not layout.is_header(at) or (at / 64 < first_headers.size and first_headers[at / 64] <= at % 64)
  }
}

pub spec fn Region.has_cards_below(self, end: Int) -> Bool {
  every card, first in @first_headers { first == no_header or 64 * card + first < end }
}

// The heap that some regions make up.
pub spec fn layout_of(regions: [Region]) -> Layout {
  Layout { words: regions.flat_map(region => region.words) }
}

// Whether each region's cards and overhang are true to the words.
pub spec fn fit_together(regions: [Region], region_words: Int) -> Bool {
  every index, region in regions {
    region.words.size == region_words
      and are_cards_of(region.layout(), region.first_headers)
      and region.overhang
        == if index == 0 { Extent {} } else { regions[index - 1].layout().rest_at(region_words) }
  }
}

// What the claims about sliding suppose of the heap and its marks.
pub spec fn is_marked_heap(regions: [Region], marks: [u64], region_words: Int) -> Bool {
  fit_together(regions, region_words) and layout_of(regions).is_marked_whole(marks)
}

pub spec fn Region.is_blank(self) -> Bool {
  (every word in @words { word == 0 }) and every first in @first_headers { first == no_header }
}

pub fn Region.new(region_words: Size) -> Region {
  claim result.is_blank() and result.words.size == region_words and result.overhang == Extent {}

  Region {
    words: List.filled(region_words, u64(0)),
    first_headers: List.filled(region_words / card_words, no_header),
  }
}

pub fn Region.forget_headers(edit self) { @first_headers.fill(no_header) }

// Whether this is `before`, but with no words or headers from `start` on.
pub spec fn Region.is_cut_from(self, before: Region, start: Int) -> Bool {
  @overhang == before.overhang
    and @words.size == before.words.size
    and @first_headers.size == before.first_headers.size
    and (every at, word in before.words {
      @words[at] == if at < start { word } else { 0 }
    })
    and every card, first in before.first_headers {
      @first_headers[card] == if 64 * card + first < start { first } else { no_header }
    }
}

// Blanks the words `start..end`, which have to be the last in use.
pub fn Region.erase(edit self, start: Size, end: Size) {
  spec given = old self
  claim if given.has_cards_below(end)
      and are_cards_of(given.layout(), given.first_headers)
      and every at, word in given.words { at < end or word == 0 } {
    @is_cut_from(given, start)
  }

  @words[start..end].fill(0)
  for card in start / card_words..end.ceil_div(card_words) {
    if @first_header(card) >= start { @first_headers[card] = no_header }
  }
}

pub inline fn note_header(edit first_headers: [u8], offset: Size) {
  edit first = first_headers[offset / card_words]
  first = min(first, u8(offset % card_words))
}

// `offset` has to be in use, since the zeros past a heap's end look like headers.
pub inline fn Region.has_header(self, offset: Size) -> Bool {
  spec is_sound = are_cards_of(@layout(), @first_headers)
  spec is_findable = is_sound
    and offset < @words.size
    and misses_no_header(@layout(), @first_headers, offset + 1)
    and @layout().is_header(offset)
  claim if is_sound and result { @layout().is_header(offset) }
  claim if is_findable { result }

  var at = @first_header(offset / card_words)
  while at < offset {
    extent = @extent(at)
    proof if is_sound { steps_over(@layout(), at, extent) }
    at = extent.end
  }

  at == offset
}

// Whether there's a header in the cards of about `words` words before `offset`.
pub fn Region.has_header_near(self, offset: Size, words: Size) -> Bool {
  @first_headers[..offset / card_words].last_items(words / card_words)
    .any(first => first != no_header)
}

// Returns the overhang that a region would have if it began at `offset`.
pub fn Region.overhang_at(self, offset: Size) -> Extent {
  spec is_sound = are_cards_of(@layout(), @first_headers)
  claim if is_sound { result == @layout().rest_at(offset) }

  if offset <= @overhang.end { return @overhang.rest_from(offset) }
  header_at = @header_before(offset)
  extent = @extent(header_at)
  extent.rest_from(offset)
}

// Returns the offset of the last header before `offset`, which has to be past the overhang's end.
pub fn Region.header_before(self, offset: Size) -> Size {
  spec is_sound = are_cards_of(@layout(), @first_headers)
  claim result < offset and result < @words.size
  claim if is_sound {
    @layout().is_header(result) and every at in result + 1..offset { not @layout().is_header(at) }
  }

  var card = (offset - 1) / card_words
  while @first_headers[card] == no_header or @first_header(card) >= offset { card -= 1 }
  var at = @first_header(card)
  loop {
    extent = @extent(at)
    proof if is_sound { steps_over(@layout(), at, extent) }
    if extent.end >= offset { return at }
    at = extent.end
  }
}

// What a search of one region finds: the offsets of the links that were sought, from the lowest,
// and the highest address that the others lead to.
pub data FoundLinks { offsets: List<Size>, reach: Size }

pub spec fn Region.are_links_reaching(self, offsets: [Size], lowest: Int, end: Int) -> Bool {
  every at: Size {
    offsets.has(at) == (at < end and @layout().is_link(at) and @layout().target(at) >= lowest)
  }
}

// Whether `reach` is the highest address below `limit` that a link before `end` leads to, or
// else 0.
pub spec fn is_reach(layout: Layout, end: Int, limit: Int, reach: Int) -> Bool {
  (every at in 0..end {
    not layout.is_link(at) or layout.target(at) >= limit or layout.target(at) <= reach
  })
    and (reach == 0
      or (reach < limit and any at in 0..end { layout.is_link(at) and layout.target(at) == reach }))
}

// Finds the links before `end` that lead to the address `lowest` or a higher one.
pub fn Region.links_reaching(self, lowest: Size, end: Size) -> FoundLinks {
  claim @are_links_reaching(result.offsets, lowest, end)
  claim is_reach(@layout(), end, lowest, result.reach)

  var found = List<Size>(), highest: Size = 0, at = 0, extent = @overhang
  loop {
    invariant at <= end
      and @layout().is_inside(extent, at)
      and @are_links_reaching(found, lowest, at)
    invariant is_reach(@layout(), at, lowest, highest)

    proof layout.goes_on(@layout(), extent, at)
    for offset in at..min(extent.links_end, end) {
      invariant @are_links_reaching(found, lowest, max(at, offset))
      invariant is_reach(@layout(), max(at, offset), lowest, highest)

      target = target_of(@words[offset])
      if target >= lowest { found.push(offset) } else { highest = max(highest, target) }
    }

    if extent.end >= end { return FoundLinks { offsets: found, reach: highest } }
    @words.prefetch(extent.end + prefetch_words)
    at = extent.end + 1
    extent = @extent(extent.end)
  }
}

pub inline fn Region.extent(self, header_at: Size) -> Extent {
  Extent(header_at, @words[header_at])
}

// It's the end of the card if that has no header.
inline fn Region.first_header(self, card: Size) -> Size { card * card_words + @first_headers[card] }
