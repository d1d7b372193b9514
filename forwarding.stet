// Says where each live word goes. Its new position is the number of live words before it, so the
// survivors keep their order, and a link can be corrected without reading the object that it leads
// to, which another thread may be moving.

import masks
import ./bitmap { block_words, low_bits }

// The two halves are side by side so that correcting a link takes one cache miss.
type Block { live: u64, live_before: Size }

pub type Forwarding { blocks: List<Block>, pub readonly live_words: Size }

// `marks` has the headers of the objects that survive, in a heap of `size` words.
pub fn Forwarding.new(headers: [u64], marks: [u64], size: Size) -> Forwarding {
  require headers.size == bitmap.blocks_for(size), marks.size == headers.size

  var blocks = List<Block>(), live_words = 0, carry = false
  blocks.reserve_exact(marks.size)
  for index, marked in marks {
    in_heap = low_bits(min(size - index * block_words, block_words))
    live = spread_marks(headers[index], marked, carry) & in_heap
    blocks.push(Block { live, live_before: live_words })
    live_words += live.count_ones()
    carry = live >> 63 == 1
  }

  Forwarding { blocks, live_words }
}

// Returns a block's live words. `carry` says whether the word before the block is live.
inline fn spread_marks(headers: u64, marks: u64, carry: Bool) -> u64 {
  // A header is live if it's marked, and any other word is live if the word before it is.
  claim every k in 0..64 {
    has_bit(result, k)
      == if has_bit(headers, k) {
        has_bit(marks, k)
      } else if k == 0 {
        carry
      } else {
        has_bit(result, k - 1)
      }
  }

  // Adding 1 at the start of a live object's body clears all of it, and stops at the next header.
  bodies = ~headers
  live_headers = marks & headers
  live_bodies = bodies & ((live_headers <<% 1) | u64(carry))
  live_headers | (bodies & ~(bodies +% live_bodies))
}

// Returns the number of live words before `at`. That's also the new address of the object at `at`,
// and it leaves an empty link's 0 as it is.
pub inline fn Forwarding.new_position(self, at: Size) -> Size {
  block = @blocks[at / block_words]
  block.live_before + (block.live & (bitmap.bit_for(at) - 1)).count_ones()
}

// Counts the live words in each region of a heap of `size` words.
pub fn Forwarding.live_counts(self, size: Size, region_words: Size) -> List<Size> {
  List.filled_by(size.ceil_div(region_words), region => {
    start = region * region_words
    Size(@new_position(min(start + region_words, size)) - @new_position(start))
  })
}

// Cuts the packed heap into parts of `part_words`, and returns the start and the end of the range
// that holds one part's words now.
pub fn Forwarding.old_range(self, part: Size, part_words: Size) -> (Size, Size) {
  end = min((part + 1) * part_words, @live_words)
  (@old_position(part * part_words), @old_position(end - 1) + 1)
}

// Returns where the word that goes to `position` is now.
fn Forwarding.old_position(self, position: Size) -> Size {
  require position < @live_words

  index = @blocks.partition_point(block => block.live_before <= position) - 1
  var live = @blocks[index].live
  for _ in @blocks[index].live_before..position { live = masks.clear_first_set_bit(live) }
  index * block_words + masks.first_set_bit(live)
}

// Calls `visit(at, count)` for each run of live words in `start..end`, in order. A run that crosses
// the edge of a block is cut there.
pub inline fn Forwarding.each_run(self, start: Size, end: Size, visit: fn(Size, Int)) {
  require start <= end

  for index in start / block_words..end.ceil_div(block_words) {
    base = index * block_words
    in_range = low_bits(min(end - base, block_words)) & ~low_bits(max(start - base, 0))
    var live = @blocks[index].live & in_range
    while live != 0 {
      first = live.trailing_zeros()

      // This clears the run, and sets the bit after it.
      past_run = live +% (u64(1) << first)
      visit(base + first, past_run.trailing_zeros() - first)
      live &= past_run
    }
  }
}
