// Says where each live word goes. Its new position is the number of live words before it, so the
// survivors keep their order, and a link can be corrected without reading the object that it leads
// to, which another thread may be moving.

part proofs/forwarding

import ./bitmap { is_set, set_before }
import ./heap { RegionWords, splits }
import ./live_words { LiveWords }

// A region's live words, and the number of them in all the regions before it.
type CountedRegion { live: LiveWords, live_before: Size }

pub type Forwarding {
  pub readonly region_words: RegionWords,
  regions: List<CountedRegion>,
  pub readonly live_words: Size,
  // The position of the first dead word. No address up to here changes.
  pub readonly first_dead: Size,
  // The whole heap's bitmap of live words. So `set_before(@marks, at)` is the number of live words
  // before `at`.
  pub readonly marks: ProofOnly<List<u64>>,
}
  claim @live_words == set_before(@marks, 64 * @marks.size)
  claim set_before(@marks, @first_dead) == @first_dead and not is_set(@marks, @first_dead)
  claim 64 * @marks.size == @regions.size * @region_words
  claim every region, counted in @regions {
    is_counted_in(@marks, counted, region * @region_words, @region_words)
  }

// The addresses from `start` to `start + size` inclusive, which all go down by `distance`. Most
// links are short, and one that stays inside its stretch is corrected by a subtraction.
pub data Stretch { start: Size = 0, size: Size = 0, distance: Size = 0 }

pub spec fn Stretch.is_right_for(self, marks: [u64]) -> Bool {
  every at in @start..@start + @size + 1 { at - @distance == set_before(marks, at) }
}

// Whether the heap's bitmap has a region's live words from `base` on.
pub spec fn has_region(marks: [u64], base: Int, live: LiveWords) -> Bool {
  every offset in 0..live.size { is_set(marks, base + offset) == is_set(live.marks, offset) }
}

// `regions` has each region's live words. It covers the position just past the heap's last word,
// since that can be an object's address.
pub fn Forwarding.new(take regions: List<LiveWords>, region_words: RegionWords) -> Forwarding {
  require regions.all(live => live.size == region_words)
  claim result.region_words == region_words
    and 64 * result.marks.size == (old regions).size * region_words
  claim every region, live in old regions { has_region(result.marks, region * region_words, live) }

  spec marks = joined(regions)
  proof joined_has_regions(regions, region_words)
  var counted = List<CountedRegion>(), live_words = 0, first_dead = 0
  counted.reserve_exact(regions.size)
  for region, live in take regions {
    invariant counted.size == region and live_words == set_before(marks, region * region_words)
    invariant first_dead == region * region_words or not is_set(marks, first_dead)

    spec base = region * region_words
    proof counts_in_region(marks, base, live, region_words)
    if first_dead == region * region_words {
      first_dead += live.find(false, 0, region_words)
      proof bitmap.counts_a_run(marks, base, first_dead)
    }

    live_before = live_words
    live_words += live.count
    counted.push(CountedRegion { live, live_before })
  }

  Forwarding { region_words, regions: counted, live_words, first_dead, marks: proof_only(marks) }
}

// Returns the number of live words before `at`. That's also the new address of the object at `at`,
// and it leaves an empty link's 0 as it is.
pub inline fn Forwarding.new_position(self, at: Size) -> Size {
  claim result == set_before(@marks, at)

  proof splits(at, @region_words)
  counted = @region_with(at)
  proof counts_in_region(
    @marks,
    at / @region_words * @region_words,
    counted.live,
    at % @region_words,
  )
  counted.live_before + counted.live.count_before(@offset_of(at))
}

// Whether the object at `address` survives. It goes by the header, since the word at an address
// belongs to the next object if this one is empty.
pub inline fn Forwarding.keeps(self, address: Size) -> Bool {
  require address >= 1
  claim result == is_set(@marks, address - 1)

  header = address - 1
  proof splits(header, @region_words)
  @region_with(header).live.has(@offset_of(header))
}

// Replaces each address by its new one. It takes three passes, so that the cache misses overlap.
pub simd fn Forwarding.forward_all(self, edit addresses: [Size]) {
  claim addresses.size == old addresses.size
  claim every index, at in old addresses { addresses[index] == set_before(@marks, at) }

  for at in addresses { @region_with(at).live.prefetch_page(@offset_of(at)) }
  for at in addresses { @region_with(at).live.prefetch_block(@offset_of(at)) }
  for edit at in addresses { at = @new_position(at) }
}

inline fn Forwarding.region_with(self, at: Size) -> read CountedRegion {
  @regions[at >> @region_words.trailing_zeros()]
}

inline fn Forwarding.offset_of(self, at: Size) -> Size { at & (@region_words - 1) }

// Returns a stretch that covers the live words `start..end`. A region's edge may have cut them from
// a longer run, so it takes in some thousands of words more on each side if it can.
pub simd fn Forwarding.stretch_around(self, start: Size, end: Size) -> Stretch {
  proved require start <= end, every at in start..end { is_set(@marks, at) }
  claim result.is_right_for(@marks) and result.start <= start and end <= result.start + result.size

  proof bitmap.counts_a_run(@marks, start, end)
  distance = @dead_before(start)
  var low = start, high = end
  for bit in reverse 7..13 {
    invariant low - set_before(@marks, low) == distance
      and high - set_before(@marks, high) == distance

    (lower, higher) = (low - (1 << bit), high + (1 << bit))
    if lower >= 0 and @dead_before(lower) == distance { low = lower }
    if higher < @regions.size * @region_words and @dead_before(higher) == distance { high = higher }
  }

  prove every at in low..high + 1 { at - distance == set_before(@marks, at) } by {
    bitmap.set_before_grows(@marks, at, high)
  }

  Stretch { start: low, size: high - low, distance }
}

inline fn Forwarding.dead_before(self, at: Size) -> Size { at - @new_position(at) }

pub fn Forwarding.live_in(self, region: Size) -> read LiveWords {
  claim has_region(@marks, region * @region_words, result) and result.size == @region_words

  @regions[region].live
}

// Counts the live words in each of the first `count` regions, which have to hold them all.
pub fn Forwarding.live_counts(self, count: Size) -> List<Size> {
  require count <= @regions.size
  require count == @regions.size or @regions[count].live_before == @live_words
  claim result.size == count and result.sum() == @live_words
  claim every region in 0..count + 1 {
    result[..region].sum() == set_before(@marks, region * @region_words)
  }

  prove every region in 0..@regions.size {
    set_before(@marks, (region + 1) * @region_words)
      == set_before(@marks, region * @region_words) + @regions[region].live.count
  } by {
    counts_in_region(@marks, region * @region_words, @regions[region].live, @region_words)
  }

  counts = @regions[..count].map(counted => counted.live.count)
  prove every region in 0..count + 1 {
    counts[..region].sum() == set_before(@marks, region * @region_words)
  }

  prove counts[..count].sum() == @live_words
  counts
}

// Returns the range of offsets in `region` whose live words go to `destination`.
pub fn Forwarding.range_for(self, region: Size, destination: Size) -> (Size, Size) {
  spec base = region * @region_words
  claim result.0 <= result.1 <= @region_words
  claim result.0 == @region_words or is_set(@marks, base + result.0)
  claim every at in base..base + @region_words {
    if is_set(@marks, at) {
      (result.0 <= at - base < result.1)
        == (destination * @region_words
          <= set_before(@marks, at)
          < (destination + 1) * @region_words)
    }
  }

  start = destination * @region_words
  (@first_offset(region, start), @first_offset(region, start + @region_words))
}

// Returns the offset of a region's first live word that goes to `position` or later, or the
// region's size if there's none.
simd fn Forwarding.first_offset(self, region: Size, position: Size) -> Size {
  spec base = region * @region_words
  claim result == @region_words or (result < @region_words and is_set(@marks, base + result))
  claim every at in base..base + @region_words {
    if is_set(@marks, at) {
      (at >= base + result) == (set_before(@marks, at) >= position)
    }
  }

  counted = @regions[region]
  prove every at in base..base + @region_words {
    if is_set(@marks, at) {
      counted.live_before <= set_before(@marks, at) < counted.live_before + counted.live.count
    }
  } by {
    counts_in_region(@marks, base, counted.live, @region_words)
    bitmap.set_before_grows(@marks, base, at)
    bitmap.set_before_grows(@marks, at + 1, base + @region_words)
  }

  skipped = max(position - counted.live_before, 0)
  if skipped >= counted.live.count { return @region_words }

  var offset: Size = 0
  for bit in reverse 0..@region_words.trailing_zeros() {
    invariant offset + (1 << bit) <= @region_words
    invariant set_before(counted.live.marks, offset)
      <= skipped
      < set_before(counted.live.marks, offset + (1 << bit))

    further = offset + (1 << bit)
    if counted.live.count_before(further) <= skipped { offset = further }
  }

  proof counts_in_region(@marks, base, counted.live, offset)
  prove is_set(counted.live.marks, offset)
    and set_before(@marks, base + offset) == counted.live_before + skipped
  prove every at in base..base + @region_words {
    if is_set(@marks, at) {
      (at >= base + offset) == (set_before(@marks, at) >= position)
    }
  } by {
    if at >= base + offset {
      bitmap.set_before_grows(@marks, base + offset, at)
    } else {
      bitmap.set_before_grows(@marks, at + 1, base + offset)
    }
  }

  offset
}
