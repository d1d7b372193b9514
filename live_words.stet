// Says which of a region's words are live, and how many live words come before each.
//
// Objects tend to live and die beside their neighbors. So a block that's all live or all dead takes
// two bits, and only a mixed one is stored.

part proofs/live_words

import masks
import ./bitmap { block_words, bits_below, is_set, set_before }

const page_blocks = 64
const page_words = page_blocks * block_words

// `mixed` and `full` have a bit for each block, and the counts are of such blocks in earlier pages.
type Page { mixed: u64, full: u64, mixed_before: Size, full_before: Size }

// `live_before` only counts the words of mixed blocks.
type Block { live: u64, live_before: Size }

// `blocks` has an extra one at its end, so that every word has a mixed block at or after it.
pub type LiveWords {
  pages: List<Page>,
  blocks: List<Block>,
  // The number of words in the region, and how many of them are live.
  pub readonly size: Size,
  pub readonly count: Size,
  // The bitmap that this was made from. The claims below say what each answer is in its terms.
  pub readonly marks: ProofOnly<List<u64>>,
}
  claim @size == 64 * @marks.size and @count == set_before(@marks, @size)
  claim are_pages_of(@marks, @pages) and are_blocks_of(@marks, @blocks)

pub simd fn LiveWords.new(bits: [u64]) -> LiveWords {
  claim result.marks == bits

  var pages = List<Page>(), mixed_before = 0, full_before = 0
  page_count = bits.size.ceil_div(page_blocks)
  pages.reserve_exact(page_count)
  for index in 0..page_count {
    invariant pages.size == index and every i in 0..index { is_page_of(bits, pages[i], i) }
    invariant mixed_before == mixed_blocks(bits, 64 * index)
      and full_before == full_blocks(bits, 64 * index)

    page_bits = bits.chunk_up_to(index, page_blocks)
    full = blocks_where(page_bits, live => live == u64.max_value())
    mixed = blocks_where(page_bits, live => live != 0) & ~full
    pages.push(Page { mixed, full, mixed_before, full_before })
    proof page_counts(bits, pages[index], index, 64)
    mixed_before += mixed.count_ones()
    full_before += full.count_ones()
  }

  blocks = gather_blocks(bits, pages, mixed_before)
  proof words_by_kind(bits, 64 * page_count)
  proof bitmap.none_past_the_end(bits, 4096 * page_count)
  count = full_before * block_words + blocks[mixed_before].live_before
  LiveWords { pages, blocks, size: bits.size * block_words, count, marks: proof_only(bits) }
}

// Returns the `count` mixed blocks, and the extra one.
inline fn gather_blocks(bits: [u64], pages: [Page], count: Int) -> List<Block> {
  proved require are_pages_of(bits, pages)
  claim are_blocks_of(bits, result) and has_block(bits, result, 64 * pages.size)

  var blocks = List<Block>(), live_before = 0
  blocks.reserve_exact(count + 1)
  for index, page in pages {
    invariant has_blocks_up_to(bits, blocks, 64 * index)
      and live_before == mixed_words(bits, 64 * index)

    spec var done = 64 * index
    prove is_page_of(bits, page, index)
    bitmap.each_bit(page.mixed, block => {
      invariant has_blocks_up_to(bits, blocks, done) and live_before == mixed_words(bits, done)
      invariant 64 * index <= done <= 64 * index + block
      invariant every k in done - 64 * index..block { not has_bit(page.mixed, k) }

      proof passes_unmixed(bits, blocks, done, 64 * index + block)
      live = bits[index * page_blocks + block]
      spec done = 64 * index + block + 1
      blocks.push(Block { live, live_before })
      live_before += live.count_ones()
    })

    proof passes_unmixed(bits, blocks, done, 64 * index + 64)
  }

  blocks.push(Block { live: 0, live_before })
  blocks
}

inline fn blocks_where(bits: [u64], test: fn(u64) -> Bool) -> u64 {
  if bits.size == page_blocks { return masks.bitmask_x64(block => test(bits[block])) }
  masks.bitmask_x64(block => block < bits.size and test(bits[block]))
}

// Returns the bitmap that this was made from.
pub simd fn LiveWords.bits(self) -> List<u64> {
  claim result == @marks

  size = @size / block_words
  var bits = List.filled(size, u64(0))
  for index, page in @pages {
    invariant bits.size == size and every block in 0..size {
      bits[block] == if block < 64 * index { bitmap.block_at(@marks, block) } else { 0 }
    }

    @unpack_page(page, index, edit bits.chunk_up_to(index, page_blocks))
  }

  bits
}

inline fn LiveWords.unpack_page(self, page: Page, index: Size, edit bits: [u64]) {
  proved require index < @pages.size, is_page_of(@marks, page, index)
  proved require bits.size <= 64, every block in bits { block == 0 }
  claim bits.size == old bits.size
    and every k in 0..bits.size { bits[k] == bitmap.block_at(@marks, 64 * index + k) }

  bitmap.each_bit(page.full, block => {
    invariant bits.size == old bits.size and every k in 0..bits.size {
      bits[k] == if k < block and has_bit(page.full, k) { u64.max_value() } else { 0 }
    }

    bits[block] = u64.max_value()
  })

  bitmap.each_bit(page.mixed, block => {
    invariant bits.size == old bits.size and every k in 0..bits.size {
      bits[k]
        == if k >= block and has_bit(page.mixed, k) {
          0
        } else {
          bitmap.block_at(@marks, 64 * index + k)
        }
    }

    proof page_counts(@marks, page, index, block)
    prove has_block(@marks, @blocks, 64 * index + block)
    bits[block] = @mixed_from(page, block).live
  })
}

pub inline fn LiveWords.has(self, offset: Size) -> Bool {
  claim result == is_set(@marks, offset)

  (@block_bits(@pages[offset / page_words], offset / block_words) & bitmap.bit_for(offset)) != 0
}

pub inline fn LiveWords.count_before(self, offset: Size) -> Size {
  claim result == set_before(@marks, offset)

  page = @pages[offset / page_words]
  block = offset / block_words
  proof page_counts(@marks, page, block / 64, block % 64)
  proof words_by_kind(@marks, block)
  proof bitmap.counts_in_block(@marks, block, offset % 64)
  full_blocks = page.full_before + (page.full & bits_below(block)).count_ones()
  in_block = (@block_bits(page, block) & bits_below(offset)).count_ones()
  full_blocks * block_words + @mixed_from(page, block).live_before + in_block
}

// `count_before` reads a page, which says which block to read. These fetch one each.
pub inline fn LiveWords.prefetch_page(self, offset: Size) { @pages.prefetch(offset / page_words) }

pub inline fn LiveWords.prefetch_block(self, offset: Size) {
  @blocks.prefetch(@pages[offset / page_words].mixed_index(offset / block_words))
}

// Returns the first word in `start..end` for which `has` equals `is_live`, or `end` if there's
// none.
pub inline fn LiveWords.find(self, is_live: Bool, start: Size, end: Size) -> Size {
  claim min(start, end) <= result <= end
  claim every at in start..result { is_set(@marks, at) != is_live }
  claim result == end or is_set(@marks, result) == is_live

  flip = bitmap.all_if(not is_live)
  var at = start
  while at < end {
    invariant start <= at and every word in start..at { is_set(@marks, word) != is_live }

    page = @pages[at / page_words]
    block = at / block_words
    found = (@block_bits(page, block) ^ flip) & ~bits_below(at)
    prove every k in 0..64 {
      has_bit(found, k) == (k >= at % 64 and is_set(@marks, 64 * block + k) == is_live)
    }

    proof bitmap.lowest_bit(found)

    if found != 0 {
      return min(block * block_words + found.trailing_zeros(), end)
    }

    // With no such block left, this goes to the next page.
    later_blocks = (page.mixed | (page.full ^ flip)) & (~bits_below(block) <<% 1)
    prove every k in 0..64 {
      has_bit(later_blocks, k)
        == (k > block % 64 and (has_bit(page.mixed, k) or has_bit(page.full, k) == is_live))
    }

    proof bitmap.lowest_bit(later_blocks)
    prove every word in 64 * block + 64..at / 4096 * 4096 + later_blocks.trailing_zeros() * 64 {
      is_set(@marks, word) != is_live
    } by {
      prove not has_bit(later_blocks, word / 64 % 64)
      prove bitmap.block_at(@marks, word / 64) == flip
    }

    at = at / page_words * page_words + later_blocks.trailing_zeros() * block_words
  }

  end
}

// It has no branches, so that the cache misses of one link's lookup overlap with the next one's.
inline fn LiveWords.block_bits(self, page: Page, block: Size) -> u64 {
  proved require is_page_of(@marks, page, block / 64) and block / 64 < @pages.size
  claim result == bitmap.block_at(@marks, block)

  proof page_counts(@marks, page, block / 64, block % 64)
  prove has_block(@marks, @blocks, block)
  prove has_bit(page.full, block % 64) == is_full(@marks, block)
  prove has_bit(page.mixed, block % 64) == is_mixed(@marks, block)
  bit = bitmap.bit_for(block)
  if_mixed = @mixed_from(page, block).live & bitmap.all_if((page.mixed & bit) != 0)
  if_mixed | bitmap.all_if((page.full & bit) != 0)
}

// Returns the first mixed block at or after `block`, which is in `page`.
inline fn LiveWords.mixed_from(self, page: Page, block: Size) -> Block {
  @blocks[page.mixed_index(block)]
}

inline fn Page.mixed_index(self, block: Size) -> Int {
  @mixed_before + (@mixed & bits_below(block)).count_ones()
}
