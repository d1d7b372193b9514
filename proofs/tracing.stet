part of tracing

spec fn Tracer.is_like(self, before: Tracer) -> Bool {
  @settled == before.settled and @handed_over == before.handed_over
}

spec fn Tracer.goes_on_from(self, before: Tracer, bits: [u64], old_bits: [u64]) -> Bool {
  @is_like(before)
    and @parents == before.parents
    and @progress(bits).is_after(before.progress(old_bits))
}

spec fn Tracer.only_sent_since(self, before: Tracer) -> Bool {
  @is_like(before)
    and @parents == before.parents
    and @found == before.found
    and @links == before.links
    and before.sent.is_prefix_of(@sent)
}

// What's true all through a walk. A link that has been marked may still be waiting in a parent.
spec fn Tracer.is_on_track(self, walk: Walk, bits: [u64]) -> Bool {
  now = @progress(bits)
  walk.is_sound()
    and walk.settled == @settled
    and now.is_after(walk.start)
    and walk.marks_whole_objects(now)
    and walk.keeps_no_garbage(now)
    and walk.has_sent_overhangs(now)
    and (every parent in @parents { parent.is_right(walk, now) })
    and (every parent in @found { parent.is_right(walk, now) })
    and every at in 0..walk.size() {
      not (walk.has_marked(now, at) and walk.layout.is_link(at))
        or walk.is_followed(now, walk.link_at(at))
        or is_among(@parents, at)
        or is_among(@found, at)
    }
}

spec fn is_among(parents: [Parent], at: Int) -> Bool {
  any parent in parents { parent.start <= at < parent.end }
}

spec fn Parent.is_right(self, walk: Walk, now: Progress) -> Bool {
  @start <= @end <= walk.size()
    and is_set(now.bits, walk.offset_of(Int(@address)))
    and every at in @start..@end { walk.layout.is_link(at) and walk.leads_to(at) }
}

spec fn Parent.links(self, walk: Walk) -> [u64] {
  if @start <= @end <= walk.size() { walk.layout.words[@start..@end] } else { [] }
}

spec fn are_followed(walk: Walk, now: Progress, parents: [Parent]) -> Bool {
  every parent in parents {
    every at in parent.start..parent.end { walk.is_followed(now, walk.link_at(at)) }
  }
}

spec fn may_follow(walk: Walk, link: Int) -> Bool {
  link == 0
    or (walk.leads_to(walk.offset_of(link))
      and (not walk.has(link) or walk.layout.is_header(walk.offset_of(link))))
}

spec fn Tracer.is_known(self, link: Int, parent: u64) -> Bool {
  link <= @settled or link == Int(parent) or any letter in @handed_over + @sent { letter == link }
}

spec fn Tracer.is_row_of_leaves(self, walk: Walk, parent: u64, start: Int, end: Int) -> Bool {
  end < walk.size() and walk.layout.is_header(end) and every at in start..end {
    walk.leads_to(at) and (not walk.layout.is_link(at) or @is_known(walk.link_at(at), parent))
  }
}

spec fn has_range(bits: [u64], before: [u64], start: Int, end: Int) -> Bool {
  bits.size == before.size and end <= 64 * bits.size and every at in 0..64 * bits.size {
    is_set(bits, at) == (start <= at < end or is_set(before, at))
  }
}

spec fn parents_in(walk: Walk, offset: Size, links_start: Size, extent: Extent) -> [Parent] {
  end = min(extent.links_end, walk.size())
  address = u64.of(walk.first_address + offset) else return []
  if end == links_start { [] } else { [Parent { address, start: links_start, end }] }
}

// Whether `letters` are for the overhangs of an object that ends at `end`.
spec fn are_edges(letters: [Address], first_address: Int, end: Int, region_words: Int) -> Bool {
  (every letter in letters { region_words <= letter - first_address < end })
    and every edge in region_words..end {
      region_words <= 0
        or edge % region_words != 0
        or any letter in letters { letter == first_address + edge }
    }
}

// Whether `offset..extent.end` is one object, or the rest of one, that the letters lead to.
spec fn is_piece(walk: Walk, offset: Int, links_start: Int, extent: Extent) -> Bool {
  (offset == 0 or walk.layout.is_header(offset))
    and offset <= links_start <= min(offset + 1, extent.links_end)
    and (every at in offset + 1..extent.end + 1 { walk.layout.is_inside(extent, at) })
    and every at in offset..extent.end {
      walk.leads_to(at) and walk.layout.is_link(at) == (links_start <= at < extent.links_end)
    }
}

proof fn spans_object(walk: Walk, offset: Size, extent: Extent) {
  require offset < walk.size(), walk.layout.is_header(offset), walk.leads_to(offset)
  require extent.is_for_header(offset, walk.layout.word(offset))
  claim is_piece(walk, offset, offset + 1, extent)
}

proof fn spans_overhang(walk: Walk) {
  require walk.size() > 0, walk.layout.overhang.end > 0, walk.leads_to(0)
  claim is_piece(walk, 0, 0, walk.layout.overhang)
}

proof fn marks_piece(
  walk: Walk,
  before: Tracer,
  old_bits: [u64],
  after: Tracer,
  bits: [u64],
  offset: Size,
  links_start: Size,
  extent: Extent,
) {
  spec end = min(extent.end, walk.size())

  require before.is_on_track(walk, old_bits),
    is_piece(walk, offset, links_start, extent),
    offset < end
  require has_range(bits, old_bits, offset, end), 0 < walk.first_address <= 1 << 56
  require after.is_like(before),
    after.parents == before.parents,
    before.sent.is_prefix_of(after.sent)
  require after.found == before.found + parents_in(walk, offset, links_start, extent)
  require if extent == walk.layout.overhang and links_start == 0 {
    after.sent == before.sent
  } else {
    are_edges(after.sent[before.sent.size..], walk.first_address, extent.end, walk.size())
  }

  claim after.is_on_track(walk, bits)

  (was, now) = (before.progress(old_bits), after.progress(bits))
  prove now.is_after(was)
  prove walk.has_sent_overhangs(now)
}

proof fn marks_leaves(
  walk: Walk,
  tracer: Tracer,
  old_bits: [u64],
  bits: [u64],
  parent: u64,
  start: Size,
  end: Size,
) {
  require tracer.is_on_track(walk, old_bits),
    has_range(bits, old_bits, start, end),
    walk.layout.is_header(start)
  require tracer.is_row_of_leaves(walk, parent, start, end),
    walk.is_followed(tracer.progress(old_bits), Int(parent))
  claim tracer.is_on_track(walk, bits)
}

proof fn sends_more(walk: Walk, before: Tracer, after: Tracer, bits: [u64]) {
  require before.is_on_track(walk, bits), after.only_sent_since(before)
  require every letter in after.sent[before.sent.size..] { walk.leads_to(walk.offset_of(letter)) }
  claim after.is_on_track(walk, bits)

  prove after.progress(bits).is_after(before.progress(bits))
}

// A parent's links come next in the list of them all.
proof fn finds_links(walk: Walk, now: Progress, parents: [Parent], index: Int, start: Int) {
  require walk.is_sound(), 0 <= index < parents.size, parents[index].is_right(walk, now)
  require start == parents[..index].flat_map(one => one.links(walk)).size

  spec parent = parents[index]
  spec links = parents.flat_map(one => one.links(walk))
  spec end = start + parent.end - parent.start
  claim end == parents[..index + 1].flat_map(one => one.links(walk)).size and end <= links.size
  claim every at in parent.start..parent.end {
    kept_by(links[start + at - parent.start]) == walk.link_at(at)
  }

  claim every at in start..end { may_follow(walk, kept_by(links[at])) }
}
