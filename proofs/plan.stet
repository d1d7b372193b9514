part of plan

// Whether the new positions of a region's live words overlap a destination.
spec fn overlaps(live_counts: [Size], region_words: Int, region: Size, destination: Int) -> Bool {
  region < live_counts.size
    and live_counts[region] > 0
    and live_counts[..region].sum() < (destination + 1) * region_words
    and destination * region_words < live_counts[..region].sum() + live_counts[region]
}

proof fn counts_show_feeding(
  marks: [u64],
  live_counts: [Size],
  region_words: Int,
  region: Size,
  destination: Size,
) {
  require region_words > 0, live_counts.sum() == set_before(marks, 64 * marks.size)
  require every r in 0..live_counts.size + 1 {
    live_counts[..r].sum() == set_before(marks, r * region_words)
  }

  claim overlaps(live_counts, region_words, region, destination)
    == feeds(marks, region_words, region, destination)

  (start, end) = (region * region_words, (region + 1) * region_words)
  bitmap.finds_by_count(
    marks,
    start,
    end,
    destination * region_words,
    (destination + 1) * region_words,
  )
  if region >= live_counts.size {
    prove live_counts[..live_counts.size].sum()
      == set_before(marks, live_counts.size * region_words)
  }
}

// Whether each destination is one deeper than the deepest that it waits for.
spec fn are_depths(readers: [List<Size>], depths: [Int]) -> Bool {
  depths.size <= readers.size and every region, depth in depths {
    depth >= 0
      and (every reader in readers[region] { reader < region and depths[reader] < depth })
      and (depth == 0
        or any reader in readers[region] { reader < region and depths[reader] == depth - 1 })
  }
}

proof fn chain_is_no_deeper(plan: Plan, depths: [Int], chain: [Wait], index: Int) {
  require depths.size == plan.sources.size, are_depths(plan.readers, depths)
  require plan.is_chain(chain), 0 <= index < chain.size
  claim index < depths[chain[index].region]

  if index > 0 { chain_is_no_deeper(plan, depths, chain, index - 1) }
}
