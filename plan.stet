// Which source regions feed each destination, and so who has to wait for whom.

part proofs/plan

import ./bitmap { is_set, set_before }
import ./forwarding { Forwarding }

pub type Plan {
  pub readonly region_words: Size,
  // For each destination, the regions whose live words it gets, in order.
  pub readonly sources: List<List<Size>>,
  // For each region, the other destinations that get some of its live words. It can't be
  // overwritten until they're filled. There are at most two, and both are below it.
  pub readonly readers: List<List<Size>>,
}
  claim @region_words > 0 and @sources.size <= @readers.size
  claim are_in_order(@sources, @readers.size)
  // The two lists say the same thing, from either end.
  claim every region, readers in @readers {
    every destination: Size {
      readers.has(destination) == (destination != region and lists(@sources, destination, region))
    }
  }

pub spec fn lists(sources: [List<Size>], destination: Int, region: Size) -> Bool {
  0 <= destination < sources.size and sources[destination].has(region)
}

// Each destination's sources rise from it, with no repeats.
pub spec fn are_in_order(sources: [List<Size>], regions: Int) -> Bool {
  every destination, listed in sources {
    every j, region in listed {
      destination <= region < regions and every i in 0..j { listed[i] < region }
    }
  }
}

// Whether one of a region's live words has its new position in `destination`.
pub spec fn feeds(marks: [u64], region_words: Int, region: Int, destination: Int) -> Bool {
  any at in region * region_words..(region + 1) * region_words {
    is_set(marks, at)
      and destination * region_words <= set_before(marks, at) < (destination + 1) * region_words
  }
}

// Whether the plan lists each move that the words in `marks` make, and no other.
pub spec fn Plan.is_for(self, marks: [u64]) -> Bool {
  every destination: Size {
    every region: Size {
      lists(@sources, destination, region) == feeds(marks, @region_words, region, destination)
    }
  }
}

// The destination `region` can't be filled in place until the destination `waits_for` is full.
pub data Wait { region: Size, waits_for: Size }

// Plans the moves of a heap that has `regions` regions.
pub fn Plan.of(forwarding: Forwarding, regions: Size) -> Plan {
  claim result.is_for(forwarding.marks)
  claim result.region_words == forwarding.region_words and result.readers.size == regions
  claim result.sources.size == forwarding.live_words.ceil_div(forwarding.region_words)

  live_counts = forwarding.live_counts(regions)
  plan = Plan(live_counts, forwarding.region_words)
  prove every destination: Size {
    every region: Size {
      lists(plan.sources, destination, region)
        == feeds(forwarding.marks, plan.region_words, region, destination)
    }
  } by {
    counts_show_feeding(forwarding.marks, live_counts, plan.region_words, region, destination)
  }

  plan
}

// `live_counts` has the number of live words in each region.
pub fn Plan.new(live_counts: [Size], region_words: Size) -> Plan {
  require region_words > 0, live_counts.all(count => count <= region_words)
  claim result.region_words == region_words and result.readers.size == live_counts.size
  claim result.sources.size == live_counts.sum().ceil_div(region_words)
  claim every destination: Size {
    every region: Size {
      lists(result.sources, destination, region)
        == overlaps(live_counts, region_words, region, destination)
    }
  }

  proof sum_bounds(live_counts, count => Int(count), 0, region_words)
  destinations = live_counts.sum(count => Int(count)).ceil_div(region_words)
  var sources = List.filled(destinations, List<Size>())
  var readers = List.filled(live_counts.size, List<Size>())
  var filled = 0
  for region, count in live_counts {
    invariant filled == live_counts[..region].sum() and 0 <= filled <= region * region_words
    invariant sources.size == destinations and readers.size == live_counts.size
    invariant are_in_order(sources, region)
    invariant every d: Size {
      every r: Size {
        lists(sources, d, r) == (r < region and overlaps(live_counts, region_words, r, d))
      }
    }

    invariant every r, listed in readers {
      every d: Size { listed.has(d) == (d != r and lists(sources, d, r)) }
    }

    if count == 0 { continue }
    (first, end) = (filled / region_words, (filled + count).ceil_div(region_words))
    prove end <= region + 1
    prove every d: Size {
      overlaps(live_counts, region_words, region, d) == (first <= d < end)
    }

    add_source(edit sources, edit readers[region], region, first, end)
    filled += count
  }

  Plan { region_words, sources, readers }
}

// Lists `region` as a source of the destinations `first..end`, and them as its readers.
fn add_source(
  edit sources: [List<Size>],
  edit readers: List<Size>,
  region: Size,
  first: Size,
  end: Size,
) {
  proved require are_in_order(sources, region), end <= region + 1
  claim sources.size == old sources.size and are_in_order(sources, region + 1)
  claim every d: Size {
    every r: Size {
      lists(sources, d, r) == (lists(old sources, d, r) or (r == region and first <= d < end))
    }
  }

  claim every d: Size {
    readers.has(d) == ((old readers).has(d) or (d != region and first <= d < end))
  }

  for destination in first..end {
    sources[destination].push(region)
    if destination != region { readers.push(destination) }
  }
}

// Whether some of a region's live words stay in it.
pub fn Plan.feeds_itself(self, region: Size) -> Bool {
  claim result == lists(@sources, region, region)

  region < @sources.size and @sources[region].first() == region
}

// Whether each wait is for a destination that needs the region's words, and follows from the last.
pub spec fn Plan.is_chain(self, chain: [Wait]) -> Bool {
  every index, wait in chain {
    wait.region < @sources.size
      and @readers[wait.region].has(wait.waits_for)
      and (index == 0 or wait.waits_for == chain[index - 1].region)
  }
}

// Returns the most waits that follow one from another, starting with the first to end. A tie goes
// to the lower regions.
pub fn Plan.longest_chain(self) -> List<Wait> {
  claim @is_chain(result)
  claim every other: List<Wait> { not @is_chain(other) or other.size <= result.size }

  // The number of waits in the longest chain that ends at each destination.
  var depths = List<Int>()
  for region in 0..@sources.size {
    invariant depths.size == region and are_depths(@readers, depths)

    depths.push(@readers[region].map(reader => depths[reader] + 1).max() else 0)
  }

  prove every other: List<Wait> {
    not @is_chain(other) or other.is_empty() or other.size <= depths[other[other.size - 1].region]
  } by {
    if @is_chain(other) and not other.is_empty() {
      chain_is_no_deeper(self, depths, other, other.size - 1)
    }
  }

  var region = depths.find_max_by(depth => depth) else return []
  spec deepest = depths[region]
  var chain = List<Wait>()
  while @readers[region].max_by(reader => depths[reader]) is some(waits_for) {
    invariant 0 <= region < depths.size and chain.size + depths[region] == deepest
    invariant @is_chain(chain.reversed())
      and (chain.is_empty() or chain[chain.size - 1].waits_for == region)

    chain.push(Wait { region, waits_for })
    region = waits_for
  }

  chain.reverse()
  chain
}
