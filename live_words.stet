// Says which of a region's words are live, and how many live words come before each.
//
// Objects tend to live and die beside their neighbors. So a block that's all live or all dead takes
// two bits, and only a mixed one is stored.

import masks
import ./bitmap { block_words, bits_below }

const page_blocks = 64
const page_words = page_blocks * block_words

// `mixed` and `full` have a bit for each block, and the counts are of such blocks in earlier pages.
type Page { mixed: u64, full: u64, mixed_before: Size, full_before: Size }

// `live_before` only counts the words of mixed blocks.
type Block { live: u64, live_before: Size }

// `blocks` has an extra one at its end, so that every word has a mixed block at or after it.
pub type LiveWords { pages: List<Page>, blocks: List<Block>, pub readonly count: Size }

pub simd fn LiveWords.new(bits: [u64]) -> LiveWords {
  var pages = List<Page>(), mixed_before = 0, full_before = 0
  pages.reserve_exact(bits.size.ceil_div(page_blocks))
  for page_bits in bits.chunks(page_blocks) {
    full = blocks_where(page_bits, live => live == u64.max_value())
    mixed = blocks_where(page_bits, live => live != 0) & ~full
    pages.push(Page { mixed, full, mixed_before, full_before })
    mixed_before += mixed.count_ones()
    full_before += full.count_ones()
  }

  var blocks = List<Block>(), live_before = 0
  blocks.reserve_exact(mixed_before + 1)
  for index, page in pages {
    bitmap.each_bit(page.mixed, block => {
      live = bits[index * page_blocks + block]
      blocks.push(Block { live, live_before })
      live_before += live.count_ones()
    })
  }

  blocks.push(Block { live: 0, live_before })
  LiveWords { pages, blocks, count: full_before * block_words + live_before }
}

inline fn blocks_where(bits: [u64], test: fn(u64) -> Bool) -> u64 {
  if bits.size == page_blocks { return masks.bitmask_x64(block => test(bits[block])) }
  masks.bitmask_x64(block => block < bits.size and test(bits[block]))
}

// Returns the bitmap that this was made from, which had `size` blocks.
pub simd fn LiveWords.bits(self, size: Size) -> List<u64> {
  var bits = List.filled(size, u64(0))
  for index, page in @pages {
    edit page_bits = bits.chunk_up_to(index, page_blocks)
    bitmap.each_bit(page.full, block => { page_bits[block] = u64.max_value() })
    bitmap.each_bit(page.mixed, block => { page_bits[block] = @mixed_from(page, block).live })
  }

  bits
}

pub inline fn LiveWords.has(self, offset: Size) -> Bool {
  (@block_bits(@pages[offset / page_words], offset / block_words) & bitmap.bit_for(offset)) != 0
}

pub inline fn LiveWords.count_before(self, offset: Size) -> Size {
  page = @pages[offset / page_words]
  block = offset / block_words
  full_blocks = page.full_before + (page.full & bits_below(block)).count_ones()
  in_block = (@block_bits(page, block) & bits_below(offset)).count_ones()
  full_blocks * block_words + @mixed_from(page, block).live_before + in_block
}

// `count_before` reads a page, which says which block to read. These fetch one each.
pub inline fn LiveWords.prefetch_page(self, offset: Size) { @pages.prefetch(offset / page_words) }

pub inline fn LiveWords.prefetch_block(self, offset: Size) {
  @blocks.prefetch(@pages[offset / page_words].mixed_index(offset / block_words))
}

// Returns the first word in `start..end` for which `has` equals `is_live`, or `end` if there's
// none.
pub inline fn LiveWords.find(self, is_live: Bool, start: Size, end: Size) -> Size {
  flip = bitmap.all_if(not is_live)
  var at = start
  while at < end {
    page = @pages[at / page_words]
    block = at / block_words
    found = (@block_bits(page, block) ^ flip) & ~bits_below(at)
    if found != 0 {
      return min(block * block_words + found.trailing_zeros(), end)
    }

    // With no such block left, this goes to the next page.
    later_blocks = (page.mixed | (page.full ^ flip)) & (~bits_below(block) <<% 1)
    at = at / page_words * page_words + later_blocks.trailing_zeros() * block_words
  }

  end
}

// Calls `visit(start, end)` for each run of live words in `start..end`, in order.
pub inline fn LiveWords.each_run(self, start: Size, end: Size, visit: fn(Size, Size)) {
  var at = @find(true, start, end)
  while at < end {
    run_end = @find(false, at, end)
    visit(at, run_end)
    at = @find(true, run_end, end)
  }
}

// It has no branches, so that the cache misses of one link's lookup overlap with the next one's.
inline fn LiveWords.block_bits(self, page: Page, block: Size) -> u64 {
  bit = bitmap.bit_for(block)
  if_mixed = @mixed_from(page, block).live & bitmap.all_if((page.mixed & bit) != 0)
  if_mixed | bitmap.all_if((page.full & bit) != 0)
}

// Returns the first mixed block at or after `block`, which is in `page`.
inline fn LiveWords.mixed_from(self, page: Page, block: Size) -> Block {
  @blocks[page.mixed_index(block)]
}

inline fn Page.mixed_index(self, block: Size) -> Int {
  @mixed_before + (@mixed & bits_below(block)).count_ones()
}
