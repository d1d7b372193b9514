part of live_words

spec fn is_full(bits: [u64], block: Int) -> Bool { bitmap.block_at(bits, block) == u64.max_value() }

spec fn is_mixed(bits: [u64], block: Int) -> Bool {
  bitmap.block_at(bits, block) != 0 and not is_full(bits, block)
}

// These count what's in the blocks before `end`.
spec fn full_blocks(bits: [u64], end: Int) -> Int {
  claim result >= 0

  if end <= 0 { 0 } else { full_blocks(bits, end - 1) + Int(is_full(bits, end - 1)) }
}

spec fn mixed_blocks(bits: [u64], end: Int) -> Int {
  claim result >= 0

  if end <= 0 { 0 } else { mixed_blocks(bits, end - 1) + Int(is_mixed(bits, end - 1)) }
}

spec fn mixed_words(bits: [u64], end: Int) -> Int {
  if end <= 0 { return 0 }
  mixed_words(bits, end - 1) + if is_mixed(bits, end - 1) { bits[end - 1].count_ones() } else { 0 }
}

spec fn is_page_of(bits: [u64], page: Page, index: Int) -> Bool {
  page.full_before == full_blocks(bits, 64 * index)
    and page.mixed_before == mixed_blocks(bits, 64 * index)
    and (every k in 0..64 { has_bit(page.full, k) == is_full(bits, 64 * index + k) })
    and (every k in 0..64 { has_bit(page.mixed, k) == is_mixed(bits, 64 * index + k) })
}

spec fn are_pages_of(bits: [u64], pages: [Page]) -> Bool {
  pages.size == (bits.size + 63) / 64
    and every index, page in pages { is_page_of(bits, page, index) }
}

// Whether a search for `block` finds what it needs in `blocks`.
spec fn has_block(bits: [u64], blocks: [Block], block: Int) -> Bool {
  blocks.get(mixed_blocks(bits, block)) is some(found)
    and found.live_before == mixed_words(bits, block)
    and (not is_mixed(bits, block) or found.live == bits[block])
}

spec fn are_blocks_of(bits: [u64], blocks: [Block]) -> Bool {
  every block in 0..(bits.size + 63) / 64 * 64 { has_block(bits, blocks, block) }
}

// The blocks since the last mixed one are still waiting for the next.
spec fn has_blocks_up_to(bits: [u64], blocks: [Block], end: Int) -> Bool {
  blocks.size == mixed_blocks(bits, end) and every block in 0..end {
    has_block(bits, blocks, block)
      or (mixed_blocks(bits, block) == blocks.size
        and mixed_words(bits, block) == mixed_words(bits, end)
        and not is_mixed(bits, block))
  }
}

proof fn passes_unmixed(bits: [u64], blocks: [Block], from: Int, to: Int) {
  require 0 <= from <= to, has_blocks_up_to(bits, blocks, from)
  require every block in from..to { not is_mixed(bits, block) }
  claim has_blocks_up_to(bits, blocks, to) and mixed_words(bits, to) == mixed_words(bits, from)
  decreases to - from

  if from < to { passes_unmixed(bits, blocks, from, to - 1) }
}

proof fn page_counts(bits: [u64], page: Page, index: Int, count: Int) {
  require 0 <= index, 0 <= count <= 64, is_page_of(bits, page, index)
  claim full_blocks(bits, 64 * index + count)
    == page.full_before + bitmap.ones_below(page.full, count)
  claim mixed_blocks(bits, 64 * index + count)
    == page.mixed_before + bitmap.ones_below(page.mixed, count)

  if count > 0 {
    page_counts(bits, page, index, count - 1)
    bitmap.ones_step(page.full, count - 1)
  }
}

proof fn words_by_kind(bits: [u64], end: Int) {
  require 0 <= end
  claim set_before(bits, 64 * end) == 64 * full_blocks(bits, end) + mixed_words(bits, end)

  if end > 0 {
    words_by_kind(bits, end - 1)
    bitmap.counts_in_block(bits, end - 1, 64)
  }
}
