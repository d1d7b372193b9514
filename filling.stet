// Fills one destination: gathers its live words, and then corrects the links among them.
//
// Nothing here knows where an object starts. Each word lands in just one destination, and the tags
// say whether it's a link, so an object that's split between regions needs no special care.

import masks
import ./bitmap { block_words }
import ./forwarding { Forwarding }

// A region's old contents. Two destinations may be reading them at once.
pub data Source { region: Size, words: Frozen<List<u64>> }

// If `buffer` is the destination's own region, the live words that are there aren't in `sources`.
pub data Job { destination: Size, buffer: List<u64>, is_in_place: Bool, sources: List<Source> }

pub data Filled { destination: Size, words: List<u64> }

// `links` has the packed heap's links. The job's sources are let go when this returns.
pub fn fill(take job: Job, forwarding: Forwarding, links: [u64]) -> Filled {
  var words = take job.buffer
  region_words = words.size
  (start, end) = forwarding.old_range(job.destination, region_words)

  // The region's own words come first, and get out of the way of the rest.
  var filled: Size = 0
  own_start = job.destination * region_words
  if job.is_in_place and start < own_start + region_words {
    filled =
      slide_down(edit words, own_start, forwarding, start, min(end, own_start + region_words))
  }

  for source in job.sources {
    base = source.region * region_words
    filled += gather(
      source.words,
      base,
      forwarding,
      max(start, base),
      min(end, base + region_words),
      edit words[filled..],
    )
  }

  words[filled..].fill(0)
  correct_links(
    edit words,
    links.chunk_up_to(job.destination, region_words / block_words),
    forwarding,
  )
  Filled { destination: job.destination, words }
}

// Moves the live words in `start..end` to the front of their region, which begins at `base`.
// Returns how many there are.
fn slide_down(
  edit words: [u64],
  base: Size,
  forwarding: Forwarding,
  start: Size,
  end: Size,
) -> Size {
  var to: Size = 0
  forwarding.each_run(start, end, (at, count) => {
    if at - base != to { words.copy_items(at - base, to, count) }
    to += count
  })

  to
}

// The same, from one region to another.
fn gather(
  from: [u64],
  base: Size,
  forwarding: Forwarding,
  start: Size,
  end: Size,
  edit into: [u64],
) -> Size {
  var to: Size = 0
  forwarding.each_run(start, end, (at, count) => {
    into[to..to + count].copy_from(from[at - base..at - base + count])
    to += count
  })

  to
}

fn correct_links(edit words: [u64], links: [u64], forwarding: Forwarding) {
  for index, block_links in links {
    var left = block_links
    while left != 0 {
      edit link = words[index * block_words + masks.first_set_bit(left)]
      link = u64(forwarding.new_position(Size(link)))
      left = masks.clear_first_set_bit(left)
    }
  }
}
