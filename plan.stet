// Which source regions feed each destination, and so who has to wait for whom.

pub type Plan {
  pub readonly region_words: Size,
  // For each destination, the regions whose live words it gets, in order.
  pub readonly sources: List<List<Size>>,
  // For each region, the other destinations that get some of its live words. It can't be
  // overwritten until they're filled. There are at most two, and both are below it.
  pub readonly readers: List<List<Size>>,
}

// The destination `region` can't be filled in place until the destination `waits_for` is full.
pub data Wait { region: Size, waits_for: Size }

// `live_counts` has the number of live words in each region.
pub fn Plan.new(live_counts: [Size], region_words: Size) -> Plan {
  require region_words > 0, live_counts.all(count => count <= region_words)

  var sources =
    List.filled(live_counts.sum(count => Int(count)).ceil_div(region_words), List<Size>())
  var readers = List.filled(live_counts.size, List<Size>())
  var filled = 0
  for region, count in live_counts {
    if count == 0 { continue }
    for destination in filled / region_words..(filled + count).ceil_div(region_words) {
      sources[destination].push(region)
      if destination != region { readers[region].push(destination) }
    }

    filled += count
  }

  Plan { region_words, sources, readers }
}

// Whether some of a region's live words stay in it.
pub fn Plan.feeds_itself(self, region: Size) -> Bool {
  region < @sources.size and @sources[region].first() == region
}

// Returns the most waits that follow one from another, starting with the first to end. A tie goes
// to the lower regions.
pub fn Plan.longest_chain(self) -> List<Wait> {
  // The number of waits in the longest chain that ends at each destination.
  var depths = List<Int>()
  for region in 0..@sources.size {
    depths.push(@readers[region].map(reader => depths[reader] + 1).max() else 0)
  }

  var region = depths.find_max_by(depth => depth) else return []
  var chain = List<Wait>()
  while @readers[region].max_by(reader => depths[reader]) is some(waits_for) {
    chain.push(Wait { region, waits_for })
    region = waits_for
  }

  chain.reverse()
  chain
}
