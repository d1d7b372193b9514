// Fills one destination: gathers its live words, and corrects the links among them.
//
// Each word lands in just one destination, and only that one's job corrects it. A region's overhang
// says which of its first words are links, so the pieces of a split object don't need each other.

part proofs/filling

import ./bitmap { is_set, set_before }
import ./forwarding { Forwarding, Stretch }
import ./layout { Layout }
import ./region { Extent, Region, are_cards_of, note_header }

// Words are moved and corrected this many at a time, so that they're still in the nearest cache,
// and the next ones can be fetched meanwhile.
const batch_words = 128
const prefetch_words = 512
const line_words = 8
const lookup_batch = 128

// A region's old contents. Two destinations may be reading them at once.
pub data Source { region: Size, contents: Frozen<Region> }

// If `buffer` is the destination's own region, the live words that are there aren't in `sources`.
pub data Job { destination: Size, buffer: Region, is_in_place: Bool, sources: List<Source> }

// The regions that a job takes words from, in order.
pub spec fn Job.regions(self) -> [Size] {
  others = @sources.map(source => source.region)
  if @is_in_place { [@destination] + others } else { others }
}

// Whether the job has those regions as they are in `regions`.
pub spec fn Job.reads(self, regions: [Region]) -> Bool {
  (not @is_in_place or regions.get(@destination) == some(@buffer))
    and every source in @sources { regions.get(source.region) == some(source.contents.value) }
}

pub data Filled { destination: Size, contents: Region }

// The first `filled` words have been moved in, and the first `corrected` of those have been stepped
// through. `latest` is the last object that begins among those.
type Filler {
  destination: Size,
  region: Region,
  latest: Extent,
  stretch: Stretch = Stretch {},
  filled: Size = 0,
  corrected: Size = 0,
  // The offsets of the links among those that are still to be looked up.
  far_links: List<Size> = [],
  // The words that have been moved in, as they were before any was corrected.
  moved: ProofOnly<Layout>,
  marks: ProofOnly<List<u64>>,
}
  claim @corrected <= @filled <= @region.words.size and @moved.words.size == @filled
  // Each link has been corrected once or is waiting for that, and no other word has been touched.
  claim is_corrected(@region.words[..@filled], @moved, @marks, @corrected, @far_links)
  claim @stretch.is_right_for(@marks)
  claim @moved.overhang == @region.overhang and @moved.is_inside(@latest, @corrected)
  claim are_cards_of(@moved, @region.first_headers)

// What a word should be once the live words in `marks` have been packed.
pub spec fn corrected_word(layout: Layout, marks: [u64], at: Int) -> Int {
  if layout.is_link(at) { set_before(marks, Int(layout.word(at))) } else { Int(layout.word(at)) }
}

// The job's sources are let go when this returns.
pub fn fill(take job: Job, forwarding: Forwarding) -> Filled {
  overhang = if job.is_in_place {
    job.buffer.overhang_at(forwarding.range_for(job.destination, job.destination).0)
  } else {
    first = job.sources[0]
    first.contents.overhang_at(forwarding.range_for(first.region, job.destination).0)
  }

  var filler = Filler(job.destination, take job.buffer, overhang, forwarding.marks)

  // The region's own words come first, and get out of the way of the rest.
  if job.is_in_place { filler.add_runs(job.destination, none, forwarding) }
  for source in job.sources {
    invariant filler.marks == forwarding.marks

    filler.add_runs(source.region, source.contents.words[..], forwarding)
  }

  Filled { destination: job.destination, contents: filler.finish(forwarding) }
}

fn Filler.new(
  destination: Size,
  take region: Region,
  overhang: Extent,
  marks: ProofOnly<List<u64>>,
) -> Filler {
  claim result.destination == destination and result.marks == marks and result.filled == 0
  claim result.moved.overhang == overhang and result.region.words == old region.words

  region.overhang = overhang
  region.forget_headers()
  Filler {
    destination,
    region,
    latest: overhang,
    moved: proof_only(Layout { words: [], overhang }),
    marks,
  }
}

fn Filler.finish(take self, forwarding: Forwarding) -> Region {
  proved require @marks == forwarding.marks
  spec moved = old @moved
  claim result.words.size == old @region.words.size and result.overhang == moved.overhang
  claim every at, word in result.words {
    Int(word) == if at < moved.words.size { corrected_word(moved, forwarding.marks, at) } else { 0 }
  }

  claim are_cards_of(moved, result.first_headers)

  @correct(forwarding.first_dead)
  @look_up(forwarding)
  @region.words[@filled..].fill(0)
  take @region
}

inline fn prefetch_after(words: [u64], from: Size, size: Size) {
  for at in from..from + size by line_words { words.prefetch(at + prefetch_words) }
}

// Adds the words that the region `source` has for this destination. They're in `old_words`, or if
// that's none, in the destination's own buffer.
inline fn Filler.add_runs(edit self, source: Size, old_words: [u64]?, forwarding: Forwarding) {
  proved require @marks == forwarding.marks
  claim @marks == old @marks

  base = source * forwarding.region_words
  (first, last) = forwarding.range_for(source, @destination)
  live = forwarding.live_in(source)
  var start = live.find(true, first, last)
  while start < last {
    invariant @marks == old @marks

    end = live.find(false, start, last)
    prove every at in base + start..base + end { is_set(@marks, at) } by {
      prove is_set(live.marks, at - base)
    }

    if end - start >= batch_words {
      @stretch = forwarding.stretch_around(base + start, base + end)
    }

    @add_run(old_words, start, end, forwarding)
    start = live.find(true, end, last)
  }
}

inline fn Filler.add_run(
  edit self,
  old_words: [u64]?,
  start: Size,
  end: Size,
  forwarding: Forwarding,
) {
  proved require @marks == forwarding.marks
  claim @marks == old @marks

  for from in start..end by batch_words {
    invariant @marks == old @marks

    @move_in(old_words, from, min(batch_words, end - from))
    if @filled - @corrected >= batch_words or end - start >= batch_words {
      @correct(forwarding.first_dead)
      if @far_links.size >= 4 * lookup_batch { @look_up(forwarding) }
    }
  }
}

inline fn Filler.move_in(edit self, old_words: [u64]?, from: Size, size: Size) {
  spec words = old_words else (old @region.words)
  require @filled + size <= @region.words.size
  claim @is_later_than(old self) and @filled == old @filled + size
  claim from + size <= words.size and @moved.words == old @moved.words + words[from..from + size]

  if old_words is some(other) {
    prefetch_after(other, from, size)
    @region.words[@filled..@filled + size].copy_from(other[from..from + size])
  } else {
    prefetch_after(@region.words, from, size)
    if from != @filled { @region.words.copy_items(from, @filled, size) }
  }

  @moved = proof_only(Layout { ..@moved, words: @moved.words + words[from..from + size] })
  proof layout.same_headers(old @moved, @moved, @filled)
  @filled += size
}

// Steps through the objects that have been moved in since the last call, to correct their links
// and note their headers. Most objects have too few links for `simd` to pay.
fn Filler.correct(edit self, first_dead: Size) {
  proved require set_before(@marks, first_dead) == first_dead
  claim @is_later_than(old self) and @moved == old @moved and @corrected == @filled

  spec (moved, marks) = (@moved, @marks)
  proof stays_below(marks, first_dead)
  edit words = @region.words[..@filled]
  edit first_headers = @region.first_headers[..]
  var at = @corrected, extent = @latest
  (start, size, distance) = (u64(@stretch.start), u64(@stretch.size), u64(@stretch.distance))
  loop {
    invariant at <= words.size and words.size == @filled and moved.is_inside(extent, at)
    invariant is_corrected(words, moved, marks, at, @far_links)
      and are_cards_of(moved, first_headers)

    proof layout.goes_on(moved, extent, at)
    for index in at..min(extent.links_end, words.size) {
      invariant words.size == @filled
        and is_corrected(words, moved, marks, max(at, index), @far_links)

      prove moved.is_inside(extent, index)
      link = words[index]
      prove link == moved.word(index)
      if link <= u64(first_dead) { continue }

      // A link below `start` wraps around, and so fails the test too.
      if link -% start <= size { words[index] = link - distance } else { @far_links.push(index) }
    }

    prove is_corrected(words, moved, marks, min(extent.end, words.size), @far_links)
    if extent.end >= words.size { break }
    prove moved.is_inside(extent, extent.end)
    note_header(edit first_headers, extent.end)
    at = extent.end + 1
    extent = Extent(extent.end, words[extent.end])
    proof layout.steps_over(moved, at - 1, extent)
  }

  (@corrected, @latest) = (@filled, extent)
}

fn Filler.look_up(edit self, forwarding: Forwarding) {
  proved require @marks == forwarding.marks
  claim @is_later_than(old self)
    and @moved == old @moved
    and @corrected == old @corrected
    and @far_links.is_empty()

  var addresses = [Size(0); lookup_batch]
  edit words = @region.words[..@filled]
  var done: Size = 0
  while done < @far_links.size {
    invariant done <= @far_links.size and words.size == @filled
    invariant is_corrected(words, @moved, @marks, @corrected, @far_links[done..])

    batch = @far_links[done..].first_items(lookup_batch)
    spec before = words
    look_up_batch(edit words, batch, edit addresses[..batch.size], forwarding)
    proof corrects_batch(before, words, @moved, @marks, @corrected, @far_links[done..], batch.size)
    done += batch.size
  }

  @far_links.clear()
}

// `addresses` is room to work in.
inline fn look_up_batch(
  edit words: [u64],
  batch: [Size],
  edit addresses: [Size],
  forwarding: Forwarding,
) {
  proved require is_rising(batch), addresses.size == batch.size
  claim words.size == old words.size and every at, word in old words {
    Int(words[at])
      == if batch.has(at) { set_before(forwarding.marks, Int(word)) } else { Int(word) }
  }

  for index, at in batch {
    invariant every i in 0..index {
      batch[i] < words.size and addresses[i] == Int(words[batch[i]])
    }

    addresses[index] = Size(words[at])
  }

  forwarding.forward_all(edit addresses)
  for index, at in batch {
    invariant words.size == old words.size and every i, word in old words {
      Int(words[i])
        == if batch[..index].has(i) { set_before(forwarding.marks, Int(word)) } else { Int(word) }
    }

    words[at] = u64(addresses[index])
  }
}
