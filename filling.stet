// Fills one destination: gathers its live words, and corrects the links among them.
//
// Each word lands in just one destination, and only that one's job corrects it. A region's overhang
// says which of its first words are links, so the pieces of a split object don't need each other.

import ./forwarding { Forwarding }
import ./region { Extent, Region, note_header }

// Words are moved and corrected this many at a time, so that they're still in the nearest cache,
// and the next ones can be fetched meanwhile.
const batch_words = 256
const prefetch_words = 512
const line_words = 8

// A region's old contents. Two destinations may be reading them at once.
pub data Source { region: Size, contents: Frozen<Region> }

// If `buffer` is the destination's own region, the live words that are there aren't in `sources`.
pub data Job { destination: Size, buffer: Region, is_in_place: Bool, sources: List<Source> }

pub data Filled { destination: Size, contents: Region }

// The first `filled` words have been moved in, and the first `corrected` of those are finished.
// `latest` is the last object that begins among the finished ones.
type Filler { region: Region, latest: Extent, filled: Size = 0, corrected: Size = 0 }

// The job's sources are let go when this returns.
pub fn fill(take job: Job, forwarding: Forwarding) -> Filled {
  region_words = job.buffer.words.size
  (start, end) = forwarding.old_range(job.destination, region_words)
  own_start = job.destination * region_words
  has_own_words = job.is_in_place and start < own_start + region_words
  overhang = if has_own_words {
    job.buffer.overhang_at(start % region_words)
  } else {
    job.sources[0].contents.overhang_at(start % region_words)
  }

  var filler = Filler { region: take job.buffer, latest: overhang }
  filler.region.overhang = overhang
  filler.region.forget_headers()

  // The region's own words come first, and get out of the way of the rest.
  if has_own_words {
    forwarding.each_run(start, min(end, own_start + region_words), (at, count) => {
      filler.slide_down(at - own_start, count, forwarding)
    })
  }

  for source in job.sources {
    base = source.region * region_words
    forwarding.each_run(max(start, base), min(end, base + region_words), (at, count) => {
      filler.gather(source.contents.words, at - base, count, forwarding)
    })
  }

  filler.correct(forwarding)
  filler.region.words[filler.filled..].fill(0)
  Filled { destination: job.destination, contents: take filler.region }
}

inline fn Filler.slide_down(edit self, start: Size, count: Size, forwarding: Forwarding) {
  @add_run(start, count, forwarding, (edit words, from, to, size) => {
    for ahead in 0..size by line_words { words.prefetch(from + ahead + prefetch_words) }
    if from != to { words.copy_items(from, to, size) }
  })
}

inline fn Filler.gather(
  edit self,
  source: [u64],
  start: Size,
  count: Size,
  forwarding: Forwarding,
) {
  @add_run(start, count, forwarding, (edit words, from, to, size) => {
    for ahead in 0..size by line_words { source.prefetch(from + ahead + prefetch_words) }
    words[to..to + size].copy_from(source[from..from + size])
  })
}

// Adds a run of live words, by calling `move(words, from, to, size)` for each batch of them.
inline fn Filler.add_run(
  edit self,
  start: Size,
  count: Size,
  forwarding: Forwarding,
  move: fn(edit [u64], Size, Size, Size),
) {
  for from in start..start + count by batch_words {
    size = min(batch_words, start + count - from)
    move(edit @region.words, from, @filled, size)
    @filled += size
    if @filled - @corrected >= batch_words { @correct(forwarding) }
  }
}

// Steps through the objects that have been moved in since the last call, to correct their links
// and note their headers.
simd fn Filler.correct(edit self, forwarding: Forwarding) {
  edit words = @region.words[..@filled]
  edit first_headers = @region.first_headers[..]
  var at = @corrected, extent = @latest
  loop {
    for index in at..min(extent.links_end, words.size) {
      words[index] = u64(forwarding.new_position(Size(words[index])))
    }

    if extent.end >= words.size { break }
    note_header(edit first_headers, extent.end)
    at = extent.end + 1
    extent = Extent(extent.end, words[extent.end])
  }

  (@corrected, @latest) = (@filled, extent)
}
