// Says where each live word goes. Its new position is the number of live words before it, so the
// survivors keep their order, and a link can be corrected without reading the object that it leads
// to, which another thread may be moving.

import ./live_words { LiveWords }

type Source { live: LiveWords, live_before: Size }

pub type Forwarding {
  pub readonly region_words: Size,
  sources: List<Source>,
  pub readonly live_words: Size,
  // The position of the first dead word. No address up to here changes.
  pub readonly first_dead: Size,
}

// The addresses from `start` to `start + size` inclusive, which all go down by `distance`. Most
// links are short, and one that stays inside its stretch is corrected by a subtraction.
pub data Stretch { start: Size = 0, size: Size = 0, distance: Size = 0 }

// `regions` has each region's live words. It covers the position just past the heap's last word,
// since that can be an object's address.
pub fn Forwarding.new(take regions: List<LiveWords>, region_words: Size) -> Forwarding {
  var sources = List<Source>(), live_words = 0, first_dead = 0
  sources.reserve_exact(regions.size)
  for live in take regions {
    if first_dead == sources.size * region_words { first_dead += live.find(false, 0, region_words) }
    live_before = live_words
    live_words += live.count
    sources.push(Source { live, live_before })
  }

  Forwarding { region_words, sources, live_words, first_dead }
}

// Returns the number of live words before `at`. That's also the new address of the object at `at`,
// and it leaves an empty link's 0 as it is.
pub inline fn Forwarding.new_position(self, at: Size) -> Size {
  source = @source_of(at)
  source.live_before + source.live.count_before(@offset_of(at))
}

// Replaces each address by its new one. It takes three passes, so that the cache misses overlap.
pub simd fn Forwarding.forward_all(self, edit addresses: [Size]) {
  for at in addresses { @source_of(at).live.prefetch_page(@offset_of(at)) }
  for at in addresses { @source_of(at).live.prefetch_block(@offset_of(at)) }
  for edit at in addresses { at = @new_position(at) }
}

inline fn Forwarding.source_of(self, at: Size) -> read Source {
  @sources[at >> @region_words.trailing_zeros()]
}

inline fn Forwarding.offset_of(self, at: Size) -> Size { at & (@region_words - 1) }

// Returns a stretch that covers the live words `start..end`. A region's edge may have cut them from
// a longer run, so it takes in some thousands of words more on each side if it can.
pub simd fn Forwarding.stretch_around(self, start: Size, end: Size) -> Stretch {
  distance = @dead_before(start)
  var low = start, high = end
  for bit in reverse 7..13 {
    (lower, higher) = (low - (1 << bit), high + (1 << bit))
    if lower >= 0 and @dead_before(lower) == distance { low = lower }
    if higher < @sources.size * @region_words and @dead_before(higher) == distance { high = higher }
  }

  Stretch { start: low, size: high - low, distance }
}

inline fn Forwarding.dead_before(self, at: Size) -> Size { at - @new_position(at) }

pub fn Forwarding.live_in(self, region: Size) -> read LiveWords { @sources[region].live }

// Counts the live words in each of the first `regions` regions.
pub fn Forwarding.live_counts(self, regions: Size) -> List<Size> {
  @sources[..regions].map(source => source.live.count)
}

// Returns the range of offsets in `region` whose live words go to `destination`.
pub fn Forwarding.range_for(self, region: Size, destination: Size) -> (Size, Size) {
  start = destination * @region_words
  (@first_offset(region, start), @first_offset(region, start + @region_words))
}

// Returns the offset of a region's first live word that goes to `position` or later, or the
// region's size if there's none.
simd fn Forwarding.first_offset(self, region: Size, position: Size) -> Size {
  source = @sources[region]
  skipped = max(position - source.live_before, 0)
  if skipped >= source.live.count { return @region_words }

  var offset: Size = 0
  for bit in reverse 0..@region_words.trailing_zeros() {
    further = offset + (1 << bit)
    if source.live.count_before(further) <= skipped { offset = further }
  }

  offset
}
