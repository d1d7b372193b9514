part of heap

// Whether this is `before`, with the links at those positions emptied.
spec fn ObjectHeap.has_emptied(self, before: ObjectHeap, links: [Size]) -> Bool {
  @is_laid_out()
    and (every at in 0..before.size + 1 { @layout().rest_at(at) == before.layout().rest_at(at) })
    and every at in 0..before.size {
      @layout().word(at) == if links.has(at) { 0 } else { before.layout().word(at) }
    }
}

// Whether this has the first objects of `before`.
spec fn ObjectHeap.is_start_of(self, before: ObjectHeap) -> Bool {
  @is_laid_out()
    and (every at in 0..@size + 1 { @layout().rest_at(at) == before.layout().rest_at(at) })
    and (every at in 0..@size { @layout().word(at) == before.layout().word(at) })
}

// A region can be searched for links by itself, and has none beyond its reach.
proof fn reads_links(heap: ObjectHeap, index: Size, first: Address) {
  require heap.is_sound(), index < heap.regions.size

  spec start = index * heap.region_words
  spec one = heap.regions[index].layout()
  claim every at in start..start + heap.region_words {
    one.is_link(at - start) == heap.layout().is_link(at)
      and one.word(at - start) == heap.layout().word(at)
  }

  claim every at in start..min(start + heap.region_words, heap.size) {
    not heap.leads_into(at, first)
      or (index < heap.reaches.size and heap.reaches[index] >= first)
      or first == 0
  }

  region.is_part(heap.regions, heap.region_words, index)
}

// A region has nothing past the heap's end.
proof fn ends_in(heap: ObjectHeap, index: Size) {
  require heap.is_laid_out(), index < heap.regions.size

  spec end = heap.size - index * heap.region_words
  claim every at, word in heap.regions[index].words { at < end or word == 0 }

  region.has_words_of(heap.regions, heap.region_words, index)
}

// Nothing that's left leads to a dropped object.
proof fn stays_sound(before: ObjectHeap, after: ObjectHeap) {
  spec (was, now) = (before.layout(), after.layout())

  require before.is_sound(), after.is_laid_out(), after.size < before.size
  require every at in 0..after.size + 1 { now.rest_at(at) == was.rest_at(at) }
  require every at in 0..after.size {
    now.word(at) == if before.leads_into(at, after.size + 1) { 0 } else { was.word(at) }
  }

  require after.region_words == before.region_words
  require before.are_reaches_below(after.reaches, after.size + 1, after.size)
  require after.roots == before.roots, every root in before.roots { root <= after.size }
  require every handle: Handle, object: Address {
    not after.handles.leads(handle, object)
      or (object <= after.size and before.handles.leads(handle, object))
  }

  claim after.is_sound()
}

proof fn cuts_back(before: ObjectHeap, after: ObjectHeap) {
  spec size = before.region_words

  require before.is_laid_out(), before.is_object(after.size + 1)
  require after.region_words == size, after.newest == 0
  require after.size <= after.regions.size * size < after.size + size,
    after.regions.size <= before.regions.size
  require every index, one in after.regions {
    if (index + 1) * size <= after.size {
      one == before.regions[index]
    } else {
      one.is_cut_from(before.regions[index], after.size - index * size)
    }
  }

  claim after.is_start_of(before)

  (was, now) = (before.layout(), after.layout())
  region.finds_in_regions(before.regions, size, 0)
  region.finds_in_regions(after.regions, size, 0)
  prove every at in 0..now.words.size {
    now.word(at) == if at < after.size { was.word(at) } else { 0 }
  } by {
    region.finds_in_regions(before.regions, size, at)
    region.finds_in_regions(after.regions, size, at)
  }

  same_headers(was, now, after.size)
  prove every index, one in after.regions {
    one.overhang == now.rest_at(index * size) and one.is_part_of(now, index * size)
  } by {
    region.is_part(before.regions, size, index)
    prove before.regions[index].layout().rest_at(0) == was.rest_at(index * size)
  }

  prove every index, one in after.regions {
    are_cards_of(one.layout(), one.first_headers) and one.has_cards_below(after.size - index * size)
  } by {
    region.is_part(before.regions, size, index)
  }

  prove every index, one in after.regions {
    misses_no_header(one.layout(), one.first_headers, after.size - index * size)
  } by {
    region.is_part(before.regions, size, index)
  }
}

spec fn ObjectHeap.has_links_up_to(self, object: Int, end: Int) -> Bool {
  end == 0 or (@is_object(object) and end == object + @layout().rest_at(object).links_end)
}

// A region's headers are the heap's, and none is in its overhang.
proof fn has_headers_of(heap: ObjectHeap, index: Int) {
  require heap.is_laid_out(), 0 <= index < heap.regions.size

  spec start = index * heap.region_words
  spec one = heap.regions[index].layout()
  claim every at in start..start + heap.region_words {
    heap.layout().is_header(at) == one.is_header(at - start)
      and (at - start >= one.overhang.end or not heap.layout().is_header(at))
  }

  region.is_part(heap.regions, heap.region_words, index)
  layout.counts_down(one, 0)
}

// A link belongs to the last object that begins before it.
proof fn holds_link(heap: ObjectHeap, object: Address, at: Size) {
  require heap.is_laid_out(), heap.is_object(object), object <= at, heap.layout().is_link(at)
  require every other in object..at + 1 { not heap.layout().is_header(other) }
  claim at < object + heap.layout().rest_at(object).links_end
  claim heap.layout().rest_at(object).links_end == Int(heap.layout().word(object - 1)) % (1 << 32)

  layout.counts_down(heap.layout(), object)
  prove heap.layout().is_header(object + heap.layout().rest_at(object).end)
}
