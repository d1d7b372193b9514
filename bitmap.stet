// Bitmaps that have one bit for each word of a region. A block is the 64 words that share one u64.

part proofs/bitmap

pub const block_words = 64

// Whether the bit of the word `at` is set. None is outside the bitmap.
pub spec fn is_set(bits: [u64], at: Int) -> Bool {
  0 <= at < 64 * bits.size and has_bit(bits[at / 64], at % 64)
}

// The number of set bits before `at`.
pub spec fn set_before(bits: [u64], at: Int) -> Int {
  claim 0 <= result <= max(at, 0)

  if at <= 0 { 0 } else { set_before(bits, at - 1) + Int(is_set(bits, at - 1)) }
}

pub inline fn bit_for(at: Size) -> u64 { u64(1) << (at % block_words) }

// Returns a mask of the words before `at` in its block.
pub inline fn bits_below(at: Size) -> u64 { bit_for(at) - 1 }

pub inline fn all_if(condition: Bool) -> u64 { 0 -% u64(condition) }

// Calls `visit` with the position of each set bit, from the lowest.
pub inline fn each_bit(mask: u64, visit: fn(Int)) {
  var left = mask
  proof lowest_bit(mask)
  while left != 0 {
    invariant every k in 0..64 {
      has_bit(left, k) == (has_bit(mask, k) and k >= left.trailing_zeros())
    }

    proof lowest_bit(left)
    proof lowest_bit(left & (left - 1))
    visit(left.trailing_zeros())
    left &= left - 1
  }
}

pub inline fn has(bits: [u64], at: Size) -> Bool {
  claim result == is_set(bits, at)

  (bits[at / block_words] & bit_for(at)) != 0
}

// Sets the bits of the words `start..end`.
pub inline fn set_range(edit bits: [u64], start: Size, end: Size) {
  require start < end
  claim bits.size == old bits.size and end <= 64 * bits.size
  claim every at in 0..64 * bits.size {
    is_set(bits, at) == (start <= at < end or is_set(old bits, at))
  }

  (first, last) = (start / block_words, (end - 1) / block_words)
  (in_first, in_last) = range_masks(start % block_words, (end - 1) % block_words, first != last)
  bits[first] |= in_first
  bits[last] |= in_last
  if last - first > 1 { bits[first + 1..last].fill(u64.max_value()) }
}

// Returns what to set in the first and the last block of a range, which goes from the bit `low` of
// one to the bit `high` of the other. `crosses` is false if they're the same block.
inline fn range_masks(low: Size, high: Size, crosses: Bool) -> (u64, u64) {
  require low < block_words, high < block_words
  claim every k in 0..64 {
    has_bit(result.0, k) == (low <= k and (crosses or k <= high))
  }

  claim every k in 0..64 { has_bit(result.1, k) == (crosses and k <= high) }

  // Whether a small object crosses into the next block is too hard to predict for a branch.
  up_to_high = u64.max_value() >> (63 - high)
  ((u64.max_value() <<% low) & (up_to_high | all_if(crosses)), up_to_high & all_if(crosses))
}
