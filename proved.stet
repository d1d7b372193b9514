// What the claims on each part add up to, in the words of the rules.

import ./bitmap { is_set, set_before }
import ./filling { Share }
import ./forwarding { Forwarding }
import ./heap { ObjectHeap }
import ./region { Region }
import ./walk { Walk }

// No survivor passes another, or lands on it.
pub proof fn survivors_keep_their_order(forwarding: Forwarding, earlier: Size, later: Size) {
  require earlier < later, is_set(forwarding.marks, earlier)
  claim if forwarding.new_position(earlier) returns low
      and forwarding.new_position(later) returns high {
    low < high
  }

  bitmap.set_before_grows(forwarding.marks, earlier + 1, later)
}

pub proof fn there_are_no_gaps(forwarding: Forwarding, position: Size) {
  require position < forwarding.live_words
  claim any at in 0..64 * forwarding.marks.size {
    is_set(forwarding.marks, at) and set_before(forwarding.marks, at) == position
  }

  bitmap.finds_by_count(forwarding.marks, 0, 64 * forwarding.marks.size, position, position + 1)
}

// A corrected link or root is just past the place that its object's header has moved to.
pub proof fn links_follow_their_objects(forwarding: Forwarding, header: Size, address: Size) {
  require address == header + 1, is_set(forwarding.marks, header)
  claim if forwarding.new_position(header) returns moved
      and forwarding.new_position(address) returns link {
    link == moved + 1
  }
}

pub proof fn an_empty_link_stays_empty(forwarding: Forwarding) {
  claim if forwarding.new_position(0) returns link { link == 0 }
}

// What `fill` claims leaves no word open, so it doesn't matter which thread or buffer was used.
pub proof fn a_share_has_one_filling(share: Share, one: Region, other: Region) {
  require share.start >= 0, share.is_in(one), share.is_in(other), one.words.size == other.words.size
  claim one.words == other.words

  prove every offset, word in one.words { word == other.words[offset] } by {
    position = share.start + offset
    bitmap.finds_by_count(share.marks, 0, 64 * share.marks.size, position, position + 1)
  }
}

// A sound heap is what the claims on a visit suppose, if the letters are for its objects.
pub proof fn a_sound_heap_can_be_walked(heap: ObjectHeap, index: Size, walk: Walk) {
  spec size = heap.region_words

  require heap.is_sound(), index < heap.regions.size, 64 * walk.start.bits.size == size
  require walk.layout == heap.regions[index].layout(), walk.first_address == index * size + 1
  require every letter in walk.letters {
    walk.has(letter) and (heap.is_object(letter) or letter == walk.first_address)
  }

  claim walk.is_sound() and walk.size() == size

  region.is_part(heap.regions, size, index)
}
