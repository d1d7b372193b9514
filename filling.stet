// Fills one destination: gathers its live words, and corrects the links among them. A weak link to
// an object that has been removed is emptied instead.
//
// Each word lands in just one destination, and only that one's job corrects it. A region's overhang
// says which of its first words are links, so the pieces of a split object don't need each other.

part proofs/filling

import ./bitmap { is_set, set_before }
import ./forwarding { Forwarding, Stretch }
import ./layout { Layout, weak_offset }
import ./plan
import ./region {
  Extent, Region, are_cards_of, is_reach, layout_of, line_words, misses_no_header, note_header,
  is_weak, target_of, weak_bit,
}

// Words are moved and corrected this many at a time, so that they're still in the nearest cache,
// and the next ones can be fetched meanwhile.
const batch_words = 128
const prefetch_words = 512
const lookup_batch = 128

// A region's old contents. Two destinations may be reading them at once.
pub data Source { region: Size, contents: Frozen<Region> }

// If `buffer` is the destination's own region, the live words that are there aren't in `sources`.
pub data Job {
  destination: Size,
  buffer: Region,
  // The buffer's words from here on are 0 already, so they needn't be blanked.
  used_words: Size,
  is_in_place: Bool,
  sources: List<Source>,
  // All of the heap's regions, as they were before anything moved.
  original: ProofOnly<List<Region>>,
}

// The regions that a job takes words from, in order.
pub spec fn Job.regions(self) -> [Size] {
  others = @sources.map(source => source.region)
  if @is_in_place { [@destination] + others } else { others }
}

pub spec fn Job.has_the_originals(self) -> Bool {
  (not @is_in_place or @original.get(@destination) == some(@buffer))
    and every source in @sources { @original.get(source.region) == some(source.contents.value) }
}

pub spec fn Job.is_blank_past_used_words(self) -> Bool {
  every at, word in @buffer.words { at < @used_words or word == 0 }
}

// Whether the job has just the regions that feed its destination.
pub spec fn Job.is_ready_for(self, marks: [u64], region_words: Int) -> Bool {
  @has_the_originals()
    and region.is_marked_heap(@original, marks, region_words)
    and is_rising(@regions())
    and every source: Size {
      @regions().has(source) == plan.feeds(marks, region_words, source, @destination)
    }
}

// `reach` is the highest address that a link in `contents` leads to.
pub data Filled { destination: Size, contents: Region, reach: Size, emptied_links: Size }

// The first `filled` words have been moved in, and the first `corrected` of those have been stepped
// through. `latest` is the last object that begins among those.
type Filler {
  destination: Size,
  region: Region,
  latest: Extent,
  stretch: Stretch = Stretch {},
  filled: Size = 0,
  corrected: Size = 0,
  // The offsets of the links among those that are still to be looked up.
  far_links: List<Size> = [],
  emptied_links: Size = 0,
  // The highest address in the links that have been corrected.
  reach: Size = 0,
  // The words that have been moved in, as they were before any was corrected.
  moved: ProofOnly<Layout>,
  marks: ProofOnly<List<u64>>,
}
  claim @corrected <= @filled <= @region.words.size and @moved.words.size == @filled
  // Each link has been corrected once or is waiting for that, and no other word has been touched.
  claim is_corrected(@region.words[..@filled], @moved, @marks, @corrected, @far_links)
  // Each lost link has been counted once, or is waiting for that.
  claim @emptied_links + lost_among(@moved, @marks, @far_links)
    == lost_before(@moved, @marks, @corrected)
  claim is_highest(@moved, @marks, @corrected, @far_links, @reach)
  claim @stretch.is_right_for(@marks)
  claim @moved.overhang == @region.overhang and @moved.is_inside(@latest, @corrected)
  claim are_cards_of(@moved, @region.first_headers)
  claim misses_no_header(@moved, @region.first_headers, @corrected)

// What a word should be once the live words in `marks` have been packed.
pub spec fn corrected_word(layout: Layout, marks: [u64], at: Int) -> Int {
  if layout.is_link(at) { corrected_link(marks, layout.word(at)) } else { Int(layout.word(at)) }
}

pub spec fn corrected_link(marks: [u64], link: u64) -> Int {
  if Int(link) < weak_offset() { return set_before(marks, Int(link)) }
  if is_lost(marks, link) {
    0
  } else {
    weak_offset() + set_before(marks, Int(link) - weak_offset())
  }
}

// Whether a link is weak, and its object's header isn't live.
pub spec fn is_lost(marks: [u64], link: u64) -> Bool {
  Int(link) >= weak_offset() and not is_set(marks, Int(link) - weak_offset() - 1)
}

// A destination's share of the packed heap: the `size` words from the position `start`.
pub spec data Share { heap: Layout, marks: List<u64>, start: Int, size: Int }

pub spec fn Job.share(self, forwarding: Forwarding) -> Share {
  size = forwarding.region_words
  Share { heap: layout_of(@original), marks: forwarding.marks, start: @destination * size, size }
}

// Where in the destination the old word `at` goes, if it's live and goes there.
pub spec fn Share.offset_of(self, at: Int) -> Int { set_before(@marks, at) - @start }

pub spec fn Share.gets(self, at: Int) -> Bool { is_set(@marks, at) and 0 <= @offset_of(at) < @size }

// How many of the share's words from before the old position `end` are lost links.
pub spec fn Share.lost_links(self, end: Int) -> Int {
  if end <= 0 { return 0 }
  at = end - 1
  @lost_links(at) + Int(@gets(at) and @heap.is_link(at) and is_lost(@marks, @heap.word(at)))
}

// Whether each word of the share is in its place in `region`, and is still the same part of its
// object. A link has been corrected once, any other word is unchanged, and all that follows is 0.
pub spec fn Share.is_in(self, region: Region) -> Bool {
  (every at in 0..64 * @marks.size {
    if @gets(at) {
      @offset_of(at) < region.words.size
        and Int(region.words[@offset_of(at)]) == corrected_word(@heap, @marks, at)
        and region.layout().rest_at(@offset_of(at)) == @heap.rest_at(at)
    }
  })
    and (every offset, word in region.words {
      offset < min(@offset_of(64 * @marks.size), @size) or word == 0
    })
    and are_cards_of(region.layout(), region.first_headers)
    and misses_no_header(
      region.layout(),
      region.first_headers,
      min(@offset_of(64 * @marks.size), @size),
    )
}

// The job's sources are let go when this returns.
pub fn fill(take job: Job, forwarding: Forwarding) -> Filled {
  spec given = old job
  spec share = given.share(forwarding)
  spec is_ready = given.is_ready_for(forwarding.marks, forwarding.region_words)
    and given.is_blank_past_used_words()
  claim result.destination == given.destination
    and result.contents.words.size == given.buffer.words.size
  claim if is_ready { share.is_in(result.contents) }

  // A drop passes over a region whose reach is too low, and wastes time on one that's too high.
  claim if is_ready {
    is_reach(result.contents.layout(), result.contents.words.size, weak_offset(), result.reach)
  }

  claim if is_ready {
    result.emptied_links == share.lost_links(64 * share.marks.size)
  }

  overhang = job.first_overhang(forwarding)
  var filler = Filler(job.destination, take job.buffer, overhang, forwarding.marks)

  // The region's own words come first, and get out of the way of the rest.
  if job.is_in_place {
    proof if is_ready { takes_next(given, forwarding, 0, []) }
    filler.add_runs(job.destination, none, forwarding, proof_only(share))
  }

  spec own = Int(given.is_in_place)
  for index, source in job.sources {
    invariant filler.is_for(given, forwarding) and filler.moved.overhang == overhang
    invariant every at in filler.filled..given.buffer.words.size {
      filler.region.words[at] == given.buffer.words[at]
    }

    invariant if is_ready {
      share.is_moved(filler.moved.words, given.end_of(own + index, share.size))
    }

    proof if is_ready {
      takes_next(given, forwarding, own + index, filler.moved.words)
    }

    filler.add_runs(source.region, source.contents.words[..], forwarding, proof_only(share))
  }

  spec moved = filler.moved
  proof if is_ready { takes_no_more(given, forwarding, moved.words) }
  filled = filler.finish(forwarding, job.used_words)
  proof if is_ready { is_all_in(share, moved, filled.contents) }
  proof if is_ready {
    has_its_reach(moved, share.marks, filled.contents, filled.reach)
  }

  proof if is_ready { loses_the_same(share, moved, 64 * share.marks.size) }
  filled
}

// Returns what's left, at the destination's first word, of an object that began before it.
fn Job.first_overhang(self, forwarding: Forwarding) -> Extent {
  spec is_ready = @is_ready_for(forwarding.marks, forwarding.region_words)
  claim if is_ready { @share(forwarding).starts_with(result) }

  source = if @is_in_place { @destination } else { @sources[0].region }
  offset = forwarding.range_for(source, @destination).0
  proof if is_ready { starts_at(self, forwarding, offset) }
  if @is_in_place { @buffer.overhang_at(offset) } else { @sources[0].contents.overhang_at(offset) }
}

fn Filler.new(
  destination: Size,
  take region: Region,
  overhang: Extent,
  marks: ProofOnly<List<u64>>,
) -> Filler {
  claim result.destination == destination and result.marks == marks and result.filled == 0
  claim result.moved.overhang == overhang and result.region.words == old region.words

  region.overhang = overhang
  region.forget_headers()
  Filler {
    destination,
    region,
    latest: overhang,
    moved: proof_only(Layout { words: [], overhang }),
    marks,
  }
}

// Corrects the last links, and blanks what's left of the buffer's first `used_words`.
fn Filler.finish(take self, forwarding: Forwarding, used_words: Size) -> Filled {
  proved require @marks == forwarding.marks
  spec moved = old @moved
  claim result.destination == old @destination
  claim result.contents.words.size == old @region.words.size
    and result.contents.overhang == moved.overhang
  claim every at, word in result.contents.words {
    Int(word)
      == if at < moved.words.size {
        corrected_word(moved, forwarding.marks, at)
      } else if at < used_words {
        0
      } else {
        Int((old @region.words)[at])
      }
  }

  claim are_cards_of(moved, result.contents.first_headers)
  claim misses_no_header(moved, result.contents.first_headers, moved.words.size)
  claim is_highest(moved, forwarding.marks, moved.words.size, [], result.reach)
  claim result.emptied_links == lost_before(moved, forwarding.marks, moved.words.size)

  @correct(forwarding.first_dead)
  @look_up(forwarding)
  @region.words[@filled..used_words].fill(0)
  Filled {
    destination: @destination,
    contents: take @region,
    reach: @reach,
    emptied_links: @emptied_links,
  }
}

inline fn prefetch_after(words: [u64], from: Size, size: Size) {
  for at in from..from + size by line_words { words.prefetch(at + prefetch_words) }
}

// Adds the words that the region `source` has for this destination. They're in `old_words`, or if
// that's none, in the destination's own buffer.
inline fn Filler.add_runs(
  edit self,
  source: Size,
  old_words: [u64]?,
  forwarding: Forwarding,
  share: ProofOnly<Share>,
) {
  spec words = old_words else (old @region.words)
  spec size = forwarding.region_words
  spec is_next =
    share.has_words(words, source * size) and share.is_moved(old @moved.words, source * size)
  proved require @marks == forwarding.marks, old_words is not none or @filled == 0
  proved require share.marks == @marks, share.start == @destination * size, share.size == size
  claim @is_later_than(old self)
  claim if is_next { share.is_moved(@moved.words, source * size + size) }

  base = source * forwarding.region_words
  (first, last) = forwarding.range_for(source, @destination)
  live = forwarding.live_in(source)
  prove every at in base..base + size {
    share.gets(at) == (first <= at - base < last and is_set(live.marks, at - base))
  }

  var start = live.find(true, first, last)
  while start < last {
    invariant @is_later_than(old self)
      and first <= start <= last
      and (old_words is not none or @filled <= start)

    // Just the destination's words from before this run have been moved in.
    invariant if is_next { share.is_moved(@moved.words, base + start) }

    end = live.find(false, start, last)
    if end - start >= batch_words {
      @stretch = forwarding.stretch_around(base + start, base + end)
    }

    proof if is_next { moves_run(share, @moved.words, words, base, start, end) }
    @add_run(old_words, start, end, forwarding)
    start = live.find(true, end, last)
    proof if is_next { passes_over(share, @moved.words, base + end, base + start) }
  }
}

inline fn Filler.add_run(
  edit self,
  old_words: [u64]?,
  start: Size,
  end: Size,
  forwarding: Forwarding,
) {
  spec words = old_words else (old @region.words)
  proved require @marks == forwarding.marks, start <= end, old_words is not none or @filled <= start
  claim @is_later_than(old self) and @filled == old @filled + end - start
  claim if start == end {
    @moved == old @moved
  } else {
    end <= words.size and @moved.words == old @moved.words + words[start..end]
  }

  var from = start
  while from < end {
    size = min(batch_words, end - from)
    @move_in(old_words, from, size)
    from += size
    if @filled - @corrected >= batch_words or end - start >= batch_words {
      @correct(forwarding.first_dead)
      if @far_links.size >= 4 * lookup_batch { @look_up(forwarding) }
    }
  }
}

inline fn Filler.move_in(edit self, old_words: [u64]?, from: Size, size: Size) {
  spec words = old_words else (old @region.words)
  require @filled + size <= @region.words.size
  claim @is_later_than(old self) and @filled == old @filled + size
  claim from + size <= words.size and @moved.words == old @moved.words + words[from..from + size]

  if old_words is some(other) {
    prefetch_after(other, from, size)
    @region.words[@filled..@filled + size].copy_from(other[from..from + size])
  } else {
    prefetch_after(@region.words, from, size)
    if from != @filled { @region.words.copy_items(from, @filled, size) }
  }

  @moved = proof_only(Layout { ..@moved, words: @moved.words + words[from..from + size] })
  proof layout.same_headers(old @moved, @moved, @filled)
  @filled += size
}

// Steps through the objects that have been moved in since the last call, to correct their links
// and note their headers. Most objects have too few links for `simd` to pay.
fn Filler.correct(edit self, first_dead: Size) {
  proved require set_before(@marks, first_dead) == first_dead
  claim @is_later_than(old self) and @moved == old @moved and @corrected == @filled

  spec (moved, marks) = (@moved, @marks)
  proof stays_below(marks, first_dead)
  edit words = @region.words[..@filled]
  edit first_headers = @region.first_headers[..]
  var at = @corrected, extent = @latest, reach = Int(@reach)
  stretch = @stretch

  // A link that's no higher than `floor` neither moves nor raises the reach, so one test passes
  // over it. Since `floor` changes in the loop, it also keeps that from getting vector code, which
  // costs too much for a few links.
  var floor = u64(min(first_dead, reach))
  loop {
    invariant at <= words.size and words.size == @filled and moved.is_inside(extent, at)
    invariant is_corrected(words, moved, marks, at, @far_links)
      and are_cards_of(moved, first_headers)
    invariant misses_no_header(moved, first_headers, at)
    invariant is_highest(moved, marks, at, @far_links, reach)
      and Int(floor) <= min(first_dead, reach)
    invariant @emptied_links + lost_among(moved, marks, @far_links) == lost_before(moved, marks, at)

    proof layout.goes_on(moved, extent, at)
    for index in at..min(extent.links_end, words.size) {
      invariant words.size == @filled
        and is_corrected(words, moved, marks, max(at, index), @far_links)
      invariant is_highest(moved, marks, max(at, index), @far_links, reach)
        and Int(floor) <= min(first_dead, reach)
      invariant @emptied_links + lost_among(moved, marks, @far_links)
        == lost_before(moved, marks, max(at, index))

      link = words[index]
      prove moved.is_link(index) and link == moved.word(index)
      prove if link <= floor { new_target(moved, marks, index) == Int(link) }
      if link <= floor { continue }

      // Any other link stays as it is, moves with the stretch, or waits to be looked up.
      if link <= u64(first_dead) {
        prove new_target(moved, marks, index) == Int(link)
        reach = max(reach, Int(link))
        floor = u64(min(first_dead, reach))
      } else if is_in_stretch(link, stretch) {
        corrected = link - u64(stretch.distance)
        prove Int(corrected) == corrected_link(marks, link)
        words[index] = corrected
        reach = max(reach, target_of(corrected))
      } else {
        @far_links.push(index)
      }
    }

    proof passes_data(
      moved,
      marks,
      min(max(at, extent.links_end), words.size),
      min(extent.end, words.size),
    )
    if extent.end >= words.size { break }
    note_header(edit first_headers, extent.end)
    at = extent.end + 1
    extent = Extent(extent.end, words[extent.end])
  }

  (@corrected, @latest, @reach) = (@filled, extent, Size(reach))
}

// Whether a link leads into the stretch, and to an object that's sure to be alive.
inline fn is_in_stretch(link: u64, stretch: Stretch) -> Bool {
  (start, size) = (u64(stretch.start), u64(stretch.size))

  // The object at `start` has its header before the stretch, so a weak link to it may be lost.
  weak_start = weak_bit + start + 1

  // A link below either start wraps around to a huge number, so one comparison tests both ends.
  link -% start <= size or link -% weak_start < size
}

fn Filler.look_up(edit self, forwarding: Forwarding) {
  proved require @marks == forwarding.marks
  claim @is_later_than(old self)
    and @moved == old @moved
    and @corrected == old @corrected
    and @far_links.is_empty()

  var addresses = [Size(0); lookup_batch]
  edit words = @region.words[..@filled]
  var done: Size = 0
  while done < @far_links.size {
    // A link stops waiting as it's looked up, so none is looked up twice.
    invariant is_corrected(words, @moved, @marks, @corrected, @far_links[done..])
    invariant @emptied_links + lost_among(@moved, @marks, @far_links[done..])
      == lost_before(@moved, @marks, @corrected)

    batch = @far_links[done..].first_items(lookup_batch)
    spec before = words
    @emptied_links += look_up_batch(edit words, batch, edit addresses[..batch.size], forwarding)
    proof corrects_batch(before, words, @moved, @marks, @corrected, @far_links[done..], batch.size)
    proof counts_batch(before, @moved, @marks, @corrected, @far_links[done..], batch.size)
    for index, at in batch {
      invariant is_highest(@moved, @marks, @corrected, @far_links[done + index..], @reach)

      @reach = max(@reach, Size(target_of(words[at])))
    }

    done += batch.size
  }

  @far_links.clear()
}

// Returns how many of the links it emptied. `addresses` is room to work in.
inline fn look_up_batch(
  edit words: [u64],
  batch: [Size],
  edit addresses: [Size],
  forwarding: Forwarding,
) -> Size {
  proved require is_rising(batch), addresses.size == batch.size
  claim words.size == old words.size and every at, word in old words {
    Int(words[at]) == if batch.has(at) { corrected_link(forwarding.marks, word) } else { Int(word) }
  }

  claim result == lost_among(Layout { words: old words }, forwarding.marks, batch)

  for index, at in batch { addresses[index] = Size(target_of(words[at])) }

  forwarding.forward_all(edit addresses)
  var emptied: Size = 0
  for index, at in batch {
    invariant words.size == old words.size and every i, word in old words {
      Int(words[i])
        == if batch[..index].has(i) { corrected_link(forwarding.marks, word) } else { Int(word) }
    }

    invariant emptied == lost_among(Layout { words: old words }, forwarding.marks, batch[..index])

    link = words[at]
    if not is_weak(link) {
      words[at] = u64(addresses[index])
    } else if forwarding.keeps(target_of(link)) {
      words[at] = weak_bit + u64(addresses[index])
    } else {
      words[at] = 0
      emptied += 1
    }
  }

  emptied
}
