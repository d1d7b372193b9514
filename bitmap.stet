// Bitmaps that have one bit for each word of a heap. A block is the 64 words that share one u64.

pub const block_words = 64

// The block after the last word is always there, so that a bitmap can be read at the heap's end.
pub fn blocks_for(words: Size) -> Size { words / block_words + 1 }

pub inline fn bit_for(at: Size) -> u64 { u64(1) << (at % block_words) }

// Returns a mask of the words before `at` in its block.
pub inline fn bits_below(at: Size) -> u64 { bit_for(at) - 1 }

pub inline fn all_if(condition: Bool) -> u64 { 0 -% u64(condition) }

// Calls `visit` with the position of each set bit, from the lowest.
pub inline fn each_bit(mask: u64, visit: fn(Size)) {
  var left = mask
  while left != 0 {
    visit(left.trailing_zeros())
    left &= left - 1
  }
}

pub inline fn has(bits: [u64], at: Size) -> Bool { (bits[at / block_words] & bit_for(at)) != 0 }

pub inline fn set(edit bits: [u64], at: Size) { bits[at / block_words] |= bit_for(at) }

// Counts the set bits in a row from `at`, as far as the end of its block.
pub inline fn run_in_block(bits: [u64], at: Size) -> Int {
  (~(bits[at / block_words] >> (at % block_words))).trailing_zeros()
}

// Returns a mask of the lowest `count` bits.
pub inline fn low_bits(count: Int) -> u64 {
  require 0 <= count <= 64

  if count == 64 { u64.max_value() } else { (u64(1) << count) - 1 }
}

// Sets each bit that's set in `from[at..at + count]`, in the same order from `to`. The source bits
// are all in one block.
pub inline fn copy_run(from: [u64], at: Size, count: Int, edit into: [u64], to: Size) {
  bits = (from[at / block_words] >> (at % block_words)) & low_bits(count)
  room = block_words - to % block_words
  into[to / block_words] |= bits <<% (to % block_words)
  if count > room { into[to / block_words + 1] |= bits >> room }
}
