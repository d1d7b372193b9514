// What the claims on each part add up to, in the words of the rules.

import ./bitmap { is_set, set_before }
import ./filling { Share, corrected_link }
import ./forwarding { Forwarding }
import ./handles { Handle, Handles }
import ./heap { Address, ObjectHeap }
import ./layout { weak_offset }
import ./region { Region }
import ./walk { Walk }

// No survivor passes another, or lands on it.
pub proof fn survivors_keep_their_order(forwarding: Forwarding, earlier: Size, later: Size) {
  require earlier < later, is_set(forwarding.marks, earlier)
  claim if forwarding.new_position(earlier) returns low
      and forwarding.new_position(later) returns high {
    low < high
  }

  bitmap.set_before_grows(forwarding.marks, earlier + 1, later)
}

pub proof fn there_are_no_gaps(forwarding: Forwarding, position: Size) {
  require position < forwarding.live_words
  claim any at in 0..64 * forwarding.marks.size {
    is_set(forwarding.marks, at) and set_before(forwarding.marks, at) == position
  }

  bitmap.finds_by_count(forwarding.marks, 0, 64 * forwarding.marks.size, position, position + 1)
}

// A corrected link or root is just past the place that its object's header has moved to.
pub proof fn links_follow_their_objects(forwarding: Forwarding, header: Size, address: Size) {
  require address == header + 1, is_set(forwarding.marks, header)
  claim if forwarding.new_position(header) returns moved
      and forwarding.new_position(address) returns link {
    link == moved + 1
  }
}

pub proof fn an_empty_link_stays_empty(forwarding: Forwarding) {
  claim if forwarding.new_position(0) returns link { link == 0 }
}

// Whether `address` is where the object at `object` has gone, and no other survivor has.
spec fn is_only_home_of(marks: [u64], object: Int, address: Int) -> Bool {
  every header: Size {
    (is_set(marks, header) and set_before(marks, header) + 1 == address) == (header + 1 == object)
  }
}

// A weak link never comes to lead to another object, or to be strong, and a survivor never loses
// it.
pub proof fn a_weak_link_has_its_object_or_nothing(marks: [u64], link: u64) {
  spec object = Int(link) - weak_offset()

  require object >= 1

  claim if is_set(marks, object - 1) {
    is_only_home_of(marks, object, corrected_link(marks, link) - weak_offset())
  } else {
    corrected_link(marks, link) == 0
  }
}

// Nor does a handle, and one that led nowhere doesn't come back.
pub proof fn a_handle_has_its_object_or_nothing(
  before: Handles,
  after: Handles,
  marks: [u64],
  handle: Handle,
) {
  require after.follow(before, marks)
  claim every object: Address {
    not (before.leads(handle, object) and is_set(marks, object - 1))
      or after.leads(handle, set_before(marks, object))
  }

  claim every address: Address {
    not after.leads(handle, address) or any object: Address {
      before.leads(handle, object) and is_only_home_of(marks, object, address)
    }
  }

  prove every object: Address {
    not is_set(marks, object - 1) or is_only_home_of(marks, object, set_before(marks, object))
  }
}

// What `fill` claims leaves no word open, so it doesn't matter which thread or buffer was used.
pub proof fn a_share_has_one_filling(share: Share, one: Region, other: Region) {
  require share.start >= 0, share.is_in(one), share.is_in(other), one.words.size == other.words.size
  claim one.words == other.words

  prove every offset, word in one.words { word == other.words[offset] } by {
    position = share.start + offset
    bitmap.finds_by_count(share.marks, 0, 64 * share.marks.size, position, position + 1)
  }
}

// A sound heap is what the claims on a visit suppose, if the letters are for its objects.
pub proof fn a_sound_heap_can_be_walked(heap: ObjectHeap, index: Size, walk: Walk) {
  spec size = heap.region_words

  require heap.is_sound(), index < heap.regions.size, 64 * walk.start.bits.size == size
  require walk.layout == heap.regions[index].layout(), walk.first_address == index * size + 1
  require every letter in walk.letters {
    walk.has(letter) and (heap.is_object(letter) or letter == walk.first_address)
  }

  claim walk.is_sound() and walk.size() == size

  region.is_part(heap.regions, size, index)
}
