// Fills one destination: gathers its live words, and corrects the links among them.
//
// Each word lands in just one destination, and only that one's job corrects it. A region's overhang
// says which of its first words are links, so the pieces of a split object don't need each other.

import ./forwarding { Forwarding, Stretch }
import ./region { Extent, Region, note_header }

// Words are moved and corrected this many at a time, so that they're still in the nearest cache,
// and the next ones can be fetched meanwhile.
const batch_words = 128
const prefetch_words = 512
const line_words = 8
const lookup_batch = 128

// A region's old contents. Two destinations may be reading them at once.
pub data Source { region: Size, contents: Frozen<Region> }

// If `buffer` is the destination's own region, the live words that are there aren't in `sources`.
pub data Job { destination: Size, buffer: Region, is_in_place: Bool, sources: List<Source> }

// The regions that a job takes words from, in order.
pub spec fn Job.regions(self) -> [Size] {
  others = @sources.map(source => source.region)
  if @is_in_place { [@destination] + others } else { others }
}

// Whether the job has those regions as they are in `regions`.
pub spec fn Job.reads(self, regions: [Region]) -> Bool {
  (not @is_in_place or regions.get(@destination) == some(@buffer))
    and every source in @sources { regions.get(source.region) == some(source.contents.value) }
}

pub data Filled { destination: Size, contents: Region }

// The first `filled` words have been moved in, and the first `corrected` of those have been stepped
// through. `latest` is the last object that begins among those.
type Filler {
  destination: Size,
  region: Region,
  latest: Extent,
  stretch: Stretch = Stretch {},
  filled: Size = 0,
  corrected: Size = 0,
  // The offsets of the links among those that are still to be looked up.
  far_links: List<Size> = [],
}

// The job's sources are let go when this returns.
pub fn fill(take job: Job, forwarding: Forwarding) -> Filled {
  overhang = if job.is_in_place {
    job.buffer.overhang_at(forwarding.range_for(job.destination, job.destination).0)
  } else {
    first = job.sources[0]
    first.contents.overhang_at(forwarding.range_for(first.region, job.destination).0)
  }

  var filler = Filler { destination: job.destination, region: take job.buffer, latest: overhang }
  filler.region.overhang = overhang
  filler.region.forget_headers()

  // The region's own words come first, and get out of the way of the rest.
  if job.is_in_place {
    filler.add_runs(job.destination, forwarding, (edit words, from, to, size) => {
      prefetch_after(words, from, size)
      if from != to { words.copy_items(from, to, size) }
    })
  }

  for source in job.sources {
    old_words = source.contents.words[..]
    filler.add_runs(source.region, forwarding, (edit words, from, to, size) => {
      prefetch_after(old_words, from, size)
      words[to..to + size].copy_from(old_words[from..from + size])
    })
  }

  filler.correct(forwarding.first_dead)
  filler.look_up(forwarding)
  filler.region.words[filler.filled..].fill(0)
  Filled { destination: job.destination, contents: take filler.region }
}

inline fn prefetch_after(words: [u64], from: Size, size: Size) {
  for at in from..from + size by line_words { words.prefetch(at + prefetch_words) }
}

// Adds the words that `source` has for this destination, by calling `move(words, from, to, size)`
// for each batch of them.
inline fn Filler.add_runs(
  edit self,
  source: Size,
  forwarding: Forwarding,
  move: fn(edit [u64], Size, Size, Size),
) {
  base = source * forwarding.region_words
  (first, last) = forwarding.range_for(source, @destination)
  forwarding.live_in(source).each_run(first, last, (start, end) => {
    if end - start >= batch_words {
      @stretch = forwarding.stretch_around(base + start, base + end)
    }

    for from in start..end by batch_words {
      size = min(batch_words, end - from)
      move(edit @region.words, from, @filled, size)
      @filled += size
      if @filled - @corrected >= batch_words or end - start >= batch_words {
        @correct(forwarding.first_dead)
        if @far_links.size >= 4 * lookup_batch { @look_up(forwarding) }
      }
    }
  })
}

// Steps through the objects that have been moved in since the last call, to correct their links
// and note their headers. Most objects have too few links for `simd` to pay.
fn Filler.correct(edit self, first_dead: Size) {
  edit words = @region.words[..@filled]
  edit first_headers = @region.first_headers[..]
  var at = @corrected, extent = @latest
  (start, size, distance) = (u64(@stretch.start), u64(@stretch.size), u64(@stretch.distance))
  loop {
    for index in at..min(extent.links_end, words.size) {
      link = words[index]
      if link <= u64(first_dead) { continue }

      // A link below `start` wraps around, and so fails the test too.
      if link -% start <= size { words[index] = link - distance } else { @far_links.push(index) }
    }

    if extent.end >= words.size { break }
    note_header(edit first_headers, extent.end)
    at = extent.end + 1
    extent = Extent(extent.end, words[extent.end])
  }

  (@corrected, @latest) = (@filled, extent)
}

fn Filler.look_up(edit self, forwarding: Forwarding) {
  var addresses = [Size(0); lookup_batch]
  edit words = @region.words[..]
  for batch in @far_links.chunks(lookup_batch) {
    for index, at in batch { addresses[index] = Size(words[at]) }
    forwarding.forward_all(edit addresses[..batch.size])
    for index, at in batch { words[at] = u64(addresses[index]) }
  }

  @far_links.clear()
}
