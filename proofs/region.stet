part of region

// Whether a region, read by itself, is what the whole heap has from `base` on.
pub spec fn Region.is_part_of(self, heap: Layout, base: Int) -> Bool {
  (every offset, word in @words { word == heap.word(base + offset) })
    and every offset in 0..@words.size + 1 {
      @layout().rest_at(offset) == heap.rest_at(base + offset)
    }
}

pub proof fn is_part(regions: [Region], region_words: Int, index: Int) {
  require fit_together(regions, region_words), 0 <= index < regions.size
  claim regions[index].is_part_of(layout_of(regions), index * region_words)

  has_words_of(regions, region_words, index)
  if index > 0 { is_part(regions, region_words, index - 1) }
}

pub proof fn reads_on(region: Region, heap: Layout, base: Int, end: Int) {
  require 0 <= base, 0 <= end <= region.words.size, region.overhang == heap.rest_at(base)
  require every offset, word in region.words { word == heap.word(base + offset) }
  claim every offset in 0..end + 1 {
    region.layout().rest_at(offset) == heap.rest_at(base + offset)
  }

  if end > 0 { reads_on(region, heap, base, end - 1) }
}

pub proof fn finds_in_regions(regions: [Region], region_words: Int, at: Int) {
  require region_words > 0, at >= 0, every region in regions { region.words.size == region_words }
  claim layout_of(regions).words.size == regions.size * region_words
  claim layout_of(regions).word(at)
    == if regions.get(at / region_words) is some(region) {
      region.words[at % region_words]
    } else {
      0
    }
}

pub proof fn has_words_of(regions: [Region], region_words: Int, index: Int) {
  require every region in regions { region.words.size == region_words }, 0 <= index < regions.size
  claim layout_of(regions).words.size == regions.size * region_words
  claim every offset, word in regions[index].words {
    word == layout_of(regions).word(index * region_words + offset)
  }

  earlier = regions[..regions.size - 1]
  if earlier.size > 0 {
    has_words_of(earlier, region_words, min(index, earlier.size - 1))
  }
}
