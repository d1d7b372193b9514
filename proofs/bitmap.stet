part of bitmap

pub spec fn block_at(bits: [u64], block: Int) -> u64 { bits.get(block) else 0 }

// The number of set bits among a block's first `count`.
pub spec fn ones_below(block: u64, count: Int) -> Int {
  require 0 <= count <= 64

  if count == 64 { block.count_ones() } else { (block & ((u64(1) << count) - 1)).count_ones() }
}

pub proof fn ones_step(block: u64, k: Int) {
  require 0 <= k < 64
  claim ones_below(block, k + 1) == ones_below(block, k) + Int(has_bit(block, k))
}

// A block's bits can be counted all at once.
pub proof fn counts_in_block(bits: [u64], block: Int, count: Int) {
  require 0 <= block, 0 <= count <= 64
  claim set_before(bits, 64 * block + count)
    == set_before(bits, 64 * block) + ones_below(block_at(bits, block), count)

  if count > 0 {
    counts_in_block(bits, block, count - 1)
    ones_step(block_at(bits, block), count - 1)
  }
}

pub proof fn lowest_bit(mask: u64) {
  claim (mask == 0) == (mask.trailing_zeros() == 64)
  claim mask == 0 or has_bit(mask, mask.trailing_zeros())
  claim every k in 0..64 { k >= mask.trailing_zeros() or not has_bit(mask, k) }
  claim mask == 0 or every k in 0..64 {
    has_bit(mask & (mask - 1), k) == (has_bit(mask, k) and k != mask.trailing_zeros())
  }
}

// A later position has more set bits before it, but no more than one for each word.
pub proof fn set_before_grows(bits: [u64], low: Int, high: Int) {
  require 0 <= low <= high
  claim 0 <= set_before(bits, high) - set_before(bits, low) <= high - low
}

pub proof fn none_past_the_end(bits: [u64], at: Int) {
  require at >= 64 * bits.size
  claim set_before(bits, at) == set_before(bits, 64 * bits.size)
}

pub proof fn counts_a_run(bits: [u64], start: Int, end: Int) {
  require 0 <= start <= end, every at in start..end { is_set(bits, at) }
  claim set_before(bits, end) == set_before(bits, start) + end - start
}

pub proof fn counts_no_more(bits: [u64], at: Int) {
  require at >= 0
  claim set_before(bits, at) <= set_before(bits, 64 * bits.size)
}

// The set bits of `start..end` have each count from the one at `start` to the one at `end`.
pub proof fn finds_by_count(bits: [u64], start: Int, end: Int, low: Int, high: Int) {
  require 0 <= start <= end
  claim (max(low, set_before(bits, start)) < min(high, set_before(bits, end)))
    == any at in start..end { is_set(bits, at) and low <= set_before(bits, at) < high }
  decreases end - start

  if start < end { finds_by_count(bits, start, end - 1, low, high) }
}
