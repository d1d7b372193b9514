// Says, for claims only, which words are headers, links and data. It reads one word at a time, and
// shares no code with what it judges.

import ./bitmap { is_set }
import ./region { Extent }

// Some words that lie end to end, and what's left of any object that began before them.
pub spec data Layout { words: List<u64>, overhang: Extent = Extent {} }

// The words past the end are 0.
pub spec fn Layout.word(self, at: Int) -> u64 { @words.get(at) else 0 }

// How many links, and how many words in all, are left at `at` of an object that began before it.
pub spec fn Layout.rest_at(self, at: Int) -> Extent {
  if at <= 0 { return @overhang }
  rest = @rest_at(at - 1)
  if rest.end > 0 {
    return Extent { links_end: max(rest.links_end - 1, 0), end: rest.end - 1 }
  }

  (links, data) = (Int(@word(at - 1)) % (1 << 32), Int(@word(at - 1)) / (1 << 32))
  Extent { links_end: links, end: links + data }
}

pub spec fn Layout.is_header(self, at: Int) -> Bool { @rest_at(at).end == 0 }

pub spec fn Layout.is_link(self, at: Int) -> Bool { @rest_at(at).links_end > 0 }

pub spec fn Layout.is_data(self, at: Int) -> Bool { not @is_header(at) and not @is_link(at) }

// A weak link is its target's address plus this. Any other is just the address, or 0 if it's empty.
pub spec fn weak_offset() -> Int { 1 << 63 }

pub spec fn Layout.is_weak(self, at: Int) -> Bool { Int(@word(at)) >= weak_offset() }

pub spec fn Layout.target(self, at: Int) -> Int {
  Int(@word(at)) - if @is_weak(at) { weak_offset() } else { 0 }
}

// What a link keeps alive, which is nothing if it's weak.
pub spec fn kept_by(link: u64) -> Int {
  if Int(link) >= weak_offset() { 0 } else { Int(link) }
}

// Whether `marks` has either all of each object's words or none.
pub spec fn Layout.is_marked_whole(self, marks: [u64]) -> Bool {
  every at in 1..64 * marks.size { @is_header(at) or is_set(marks, at) == is_set(marks, at - 1) }
}

// Whether the object that began before `at` ends where `extent` says.
pub spec fn Layout.is_inside(self, extent: Extent, at: Int) -> Bool {
  0 <= at
    and @rest_at(at).end == extent.end - at
    and @rest_at(at).links_end == max(extent.links_end - at, 0)
}

pub proof fn steps_over(layout: Layout, header_at: Size, extent: Extent) {
  require layout.is_header(header_at), extent.is_for_header(header_at, layout.word(header_at))
  claim every at in header_at + 1..extent.end + 1 { layout.is_inside(extent, at) }
}

pub proof fn goes_on(layout: Layout, extent: Extent, from: Int) {
  require layout.is_inside(extent, from)
  claim every at in from..extent.end + 1 { layout.is_inside(extent, at) }
}

pub proof fn counts_down(layout: Layout, from: Int) {
  require from >= 0

  spec rest = layout.rest_at(from)
  claim every at in from..from + rest.end + 1 {
    layout.rest_at(at).end == from + rest.end - at
      and layout.rest_at(at).links_end == max(from + rest.links_end - at, 0)
  }
}

// What's at a position only depends on the headers before it.
pub proof fn same_headers(one: Layout, other: Layout, end: Int) {
  require one.overhang == other.overhang
  require every at in 0..end { one.word(at) == other.word(at) or not one.is_header(at) }
  claim every at in 0..end + 1 { one.rest_at(at) == other.rest_at(at) }
}
