// Says, for claims only, what a tracer's visit to one region has to do. An offset counts words from
// the region's start, and may be outside it.

import ./bitmap { is_set }
import ./heap { Address }
import ./layout { Layout, kept_by }

// The region's marks, and all the letters that the tracer has sent.
pub spec data Progress { bits: List<u64>, sent: List<Address> }

pub spec fn Progress.is_after(self, before: Progress) -> Bool {
  @bits.size == before.bits.size
    and (every at in 0..64 * @bits.size { is_set(@bits, at) or not is_set(before.bits, at) })
    and before.sent.is_prefix_of(@sent)
}

pub spec data Walk {
  layout: Layout,
  first_address: Int,
  letters: List<Address>,
  settled: Int,
  start: Progress,
}

pub spec fn Walk.size(self) -> Int { @layout.words.size }

// Where the header of the object at `address` is.
pub spec fn Walk.offset_of(self, address: Int) -> Int { address - @first_address }

pub spec fn Walk.has(self, address: Int) -> Bool { 0 <= @offset_of(address) < @size() }

// To a walk, a weak link is the same as an empty one.
pub spec fn Walk.link_at(self, offset: Int) -> Int { kept_by(@layout.word(offset)) }

// What the claims suppose: each letter is for one of the region's objects or its overhang, and each
// link that stays in the region leads to one of its objects.
pub spec fn Walk.is_sound(self) -> Bool {
  64 * @start.bits.size == @size()
    and (every letter in @letters {
      @has(letter) and (@offset_of(letter) == 0 or @layout.is_header(@offset_of(letter)))
    })
    and every at in 0..@size() {
      not (@layout.is_link(at) and @has(@link_at(at)))
        or @layout.is_header(@offset_of(@link_at(at)))
    }
}

pub spec fn Walk.has_marked(self, now: Progress, at: Int) -> Bool {
  is_set(now.bits, at) and not is_set(@start.bits, at)
}

// Whether a link is empty, or its object is known to be marked, or has been written to.
pub spec fn Walk.is_followed(self, now: Progress, link: Int) -> Bool {
  link <= @settled
    or is_set(now.bits, @offset_of(link))
    or any letter in now.sent { letter == link }
}

// If it has marked an object that begins here and runs over the region's end, each region that has
// some of the rest has been written to.
pub spec fn Walk.has_sent_overhangs(self, now: Progress) -> Bool {
  not (@has_marked(now, @size() - 1) and @layout.overhang.end < @size())
    or every edge in @size()..@size() + @layout.rest_at(@size()).end {
      edge % @size() != 0 or any letter in now.sent { letter == @first_address + edge }
    }
}

pub spec fn Walk.loses_nothing(self, now: Progress) -> Bool {
  (every letter in @letters { is_set(now.bits, @offset_of(letter)) })
    and (every at in 0..@size() {
      not (@has_marked(now, at) and @layout.is_link(at)) or @is_followed(now, @link_at(at))
    })
    and @has_sent_overhangs(now)
}

pub spec fn Walk.marks_whole_objects(self, now: Progress) -> Bool {
  @layout.is_marked_whole(now.bits) or not @layout.is_marked_whole(@start.bits)
}

pub spec fn Walk.keeps_no_garbage(self, now: Progress) -> Bool {
  (every at in 0..@size() { not @has_marked(now, at) or @leads_to(at) })
    and every index, letter in now.sent {
      index < @start.sent.size or @leads_to(@offset_of(letter))
    }
}

// Whether a word is in an object that the letters lead to, by this region's links. That is, it's in
// every set of words that has the letters' own and is closed.
pub spec fn Walk.leads_to(self, at: Int) -> Bool {
  opaque
  every words: List<Int> { not @is_closed(words) or words.has(at) }
}

spec fn Walk.is_closed(self, words: [Int]) -> Bool {
  (every letter in @letters { words.has(@offset_of(letter)) }) and every at in 0..@size() {
    not words.has(at)
      or ((every later in at + 1..at + 1 + @layout.rest_at(at + 1).end { words.has(later) })
        and (not @layout.is_link(at) or @link_at(at) == 0 or words.has(@offset_of(@link_at(at)))))
  }
}

pub proof fn leads_along_link(walk: Walk, at: Int) {
  require 0 <= at < walk.size(), walk.leads_to(at), walk.layout.is_link(at), walk.link_at(at) != 0
  claim walk.leads_to(walk.offset_of(walk.link_at(at)))
}
