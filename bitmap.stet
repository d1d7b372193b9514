// Bitmaps that have one bit for each word of a region. A block is the 64 words that share one u64.

pub const block_words = 64

pub inline fn bit_for(at: Size) -> u64 { u64(1) << (at % block_words) }

// Returns a mask of the words before `at` in its block.
pub inline fn bits_below(at: Size) -> u64 { bit_for(at) - 1 }

pub inline fn all_if(condition: Bool) -> u64 { 0 -% u64(condition) }

// Calls `visit` with the position of each set bit, from the lowest.
pub inline fn each_bit(mask: u64, visit: fn(Size)) {
  var left = mask
  while left != 0 {
    visit(left.trailing_zeros())
    left &= left - 1
  }
}

pub inline fn has(bits: [u64], at: Size) -> Bool { (bits[at / block_words] & bit_for(at)) != 0 }

// Sets the bits of the words `start..end`.
pub inline fn set_range(edit bits: [u64], start: Size, end: Size) {
  require start < end

  (first, last) = (start / block_words, (end - 1) / block_words)
  from_start = ~bits_below(start)
  to_end = u64.max_value() >> (63 - (end - 1) % block_words)

  // Whether a small object crosses into the next block is too hard to predict for a branch.
  crosses = all_if(first != last)
  bits[first] |= from_start & (to_end | crosses)
  bits[last] |= to_end & crosses
  if last - first > 1 { bits[first + 1..last].fill(u64.max_value()) }
}
