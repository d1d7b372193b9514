part of heap

// A shift and a mask divide by a region's size.
pub proof fn splits(at: Size, region_words: RegionWords) {
  claim at >> region_words.trailing_zeros() == at / region_words
  claim at & (region_words - 1) == at % region_words
}

// Whether just one word has been stored.
spec fn has_stored(now: [Region], before: [Region], index: Int, offset: Int, word: u64) -> Bool {
  now.size == before.size and every r, was in before {
    now[r].overhang == was.overhang
      and now[r].first_headers == was.first_headers
      and now[r].words.size == was.words.size
      and every o, old_word in was.words {
        now[r].words[o] == if r == index and o == offset { word } else { old_word }
      }
  }
}

proof fn locates(heap: ObjectHeap, at: Size) {
  require heap.is_laid_out(), at < heap.size or heap.region_of(at) < heap.regions.size

  spec index = heap.region_of(at)
  spec offset = heap.offset_of(at)
  claim index < heap.regions.size
    and offset < heap.region_words
    and at == index * heap.region_words + offset
  claim heap.regions[index].words[offset] == heap.layout().word(at)
  claim heap.regions[index].layout().rest_at(offset) == heap.layout().rest_at(at)

  region.is_part(heap.regions, heap.region_words, index)
}

proof fn reads_object(heap: ObjectHeap, object: Address) {
  require heap.is_laid_out(), heap.is_object(object)

  spec header = Int(heap.layout().word(object - 1))
  spec links_end = object + header % (1 << 32)
  spec end = links_end + header / (1 << 32)
  claim end <= heap.size
  claim every at in object..end {
    not heap.layout().is_header(at) and heap.layout().is_link(at) == (at < links_end)
  }

  layout.counts_down(heap.layout(), object)
}

// Storing one word changes just that word of the whole heap.
proof fn stores_word(
  now: [Region],
  before: [Region],
  region_words: RegionWords,
  at: Size,
  word: u64,
) {
  require every was in before { was.words.size == region_words }, at / region_words < before.size
  require has_stored(now, before, at / region_words, at % region_words, word)
  claim at < layout_of(before).words.size
    and layout_of(now).words == layout_of(before).words.with_item_at(at, word)

  region.finds_in_regions(before, region_words, at)
  region.finds_in_regions(now, region_words, at)
  prove every other in 0..before.size * region_words {
    layout_of(now).word(other) == if other == at { word } else { layout_of(before).word(other) }
  } by {
    region.finds_in_regions(before, region_words, other)
    region.finds_in_regions(now, region_words, other)
  }
}

// Storing a link or some data leaves each object where it was.
proof fn stores_inside(before: ObjectHeap, after: ObjectHeap, at: Size, word: u64) {
  require before.is_laid_out(), at < before.size, not before.layout().is_header(at)
  require has_stored(
    after.regions,
    before.regions,
    before.region_of(at),
    before.offset_of(at),
    word,
  )
  require after.size == before.size,
    after.newest == before.newest,
    after.region_words == before.region_words
  claim after.is_laid_out()
  claim every other in 0..before.size + 1 {
    after.layout().rest_at(other) == before.layout().rest_at(other)
  }

  claim every other in 0..before.size {
    after.layout().word(other) == if other == at { word } else { before.layout().word(other) }
  }

  size = before.region_words
  locates(before, at)
  stores_word(after.regions, before.regions, size, at, word)
  same_headers(before.layout(), after.layout(), before.size)
  prove every index, was in before.regions {
    every offset in 0..size + 1 {
      after.regions[index].layout().rest_at(offset) == was.layout().rest_at(offset)
    }
  }
}

// Whether `regions` are the heap's, and then blank ones for an object that goes at its end.
spec fn has_grown(regions: [Region], before: ObjectHeap, extent: Extent) -> Bool {
  size = before.region_words
  before.regions.is_prefix_of(regions)
    and regions.size * size < extent.end + size
    and every index, added in regions {
      index < before.regions.size
        or (added.is_blank()
          and added.words.size == size
          and added.overhang.end
            == (if index * size > before.size { extent.end - index * size } else { 0 })
          and added.overhang.links_end
            == (if index * size > before.size {
              max(extent.links_end - index * size, 0)
            } else {
              0
            }))
    }
}

// Whether `after` is `stored`, with a card that has been told of the header at `at`.
spec fn has_noted(after: ObjectHeap, stored: [Region], at: Size) -> Bool {
  after.regions.size == stored.size
    and stored.get(after.region_of(at)) is some(noted)
    and after.offset_of(at) / 64 < noted.first_headers.size
    and every index, was in stored {
      after.regions[index].words == was.words
        and after.regions[index].overhang == was.overhang
        and after.regions[index].first_headers.size == was.first_headers.size
        and every card, first in after.regions[index].first_headers {
          Int(first)
            == if index == after.region_of(at) and card == after.offset_of(at) / 64 {
              min(Int(was.first_headers[card]), after.offset_of(at) % 64)
            } else {
              Int(was.first_headers[card])
            }
        }
    }
}

proof fn adds_object(
  before: ObjectHeap,
  grown: [Region],
  stored: [Region],
  after: ObjectHeap,
  word: u64,
  extent: Extent,
) {
  spec header = before.size
  spec size = before.region_words

  require before.is_laid_out(), has_grown(grown, before, extent), extent.is_for_header(header, word)
  require has_stored(stored, grown, before.region_of(header), before.offset_of(header), word),
    has_noted(after, stored, header)
  require after.region_words == size, after.roots == before.roots, after.newest == header + 1
  require after.size == extent.end, extent.end <= grown.size * size
  require identical(after.handles, before.handles), before.reaches.is_prefix_of(after.reaches)

  claim after.is_laid_out() and after.is_object(header + 1) and after.layout().word(header) == word
  claim every at in 0..header { after.layout().word(at) == before.layout().word(at) }
  claim every at in header + 1..after.size { after.layout().word(at) == 0 }
  claim if before.is_sound() { after.is_sound() }

  (was, now) = (before.layout(), after.layout())
  splits(header, size)
  prove header / size < grown.size
  prove every one in after.regions { one.words.size == size }
  region.finds_in_regions(before.regions, size, 0)
  region.finds_in_regions(after.regions, size, 0)
  prove every at in 0..now.words.size {
    now.word(at) == if at == header { word } else { was.word(at) }
  } by {
    region.finds_in_regions(before.regions, size, at)
    region.finds_in_regions(after.regions, size, at)
    prove at / size < grown.size
      and (at == header) == (at / size == header / size and at % size == header % size)
  }

  same_headers(was, now, header)
  steps_over(now, header, extent)
  prove now.is_inside(extent, extent.end)
  prove every index, one in after.regions {
    one.overhang == now.rest_at(index * size) and one.is_part_of(now, index * size)
  } by {
    if index < before.regions.size {
      region.is_part(before.regions, size, index)
      prove index * size < header
      prove before.regions[index].layout().rest_at(0) == was.rest_at(index * size)
    } else {
      prove header <= index * size < extent.end
      prove index * size == header or now.is_inside(extent, index * size)
    }

    region.has_words_of(after.regions, size, index)
    region.reads_on(after.regions[index], now, index * size, size)
  }

  prove every index, one in after.regions {
    are_cards_of(one.layout(), one.first_headers) and one.has_cards_below(header + 1 - index * size)
  } by {
    if index < before.regions.size { region.is_part(before.regions, size, index) }
  }

  prove every index, one in after.regions {
    misses_no_header(one.layout(), one.first_headers, after.size - index * size)
  } by {
    if index < before.regions.size { region.is_part(before.regions, size, index) }
  }

  prove fit_together(after.regions, size)
  prove after.is_laid_out()
}
