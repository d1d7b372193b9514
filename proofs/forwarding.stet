part of forwarding

spec fn is_counted_in(marks: [u64], counted: CountedRegion, base: Int, region_words: Int) -> Bool {
  counted.live.size == region_words
    and counted.live_before == set_before(marks, base)
    and has_region(marks, base, counted.live)
}

spec fn joined(regions: [LiveWords]) -> [u64] {
  last = regions.last() else return []
  joined(regions[..regions.size - 1]) + last.marks
}

proof fn joined_has_regions(regions: [LiveWords], region_words: Int) {
  require every live in regions { live.size == region_words }
  claim 64 * joined(regions).size == regions.size * region_words
  claim every region, live in regions { has_region(joined(regions), region * region_words, live) }

  if regions.last() is some(last) {
    earlier = regions[..regions.size - 1]
    joined_has_regions(earlier, region_words)
  }
}

proof fn counts_in_region(marks: [u64], base: Int, live: LiveWords, offset: Int) {
  require 0 <= base, 0 <= offset <= live.size, has_region(marks, base, live)
  claim set_before(marks, base + offset) == set_before(marks, base) + set_before(live.marks, offset)

  if offset > 0 { counts_in_region(marks, base, live, offset - 1) }
}
