// Cuts a heap back to an earlier size, without marking or moving anything.
//
// The next objects will get the dropped addresses, so nothing that stays may be left with one.

part of heap

pub data Dropped { freed_words: Size, report: Report }

// These hold the address that was given, a root's index, and an object's address with the index of
// its link.
pub type BadDrop = no_object(Int) | held_by_root(Size) | held_by_link(Address, Size)

BadDrop is Shown {
  fn text(self) -> Text {
    match self {
      :no_object(address) => "no object has the address {address}"
      :held_by_root(index) => "root {index} leads to an object that would be dropped"
      :held_by_link(object, index) =>
        "link {index} of the object at {object} leads to an object that would be dropped"
    }
  }
}

// The link number `index` of the object at `object`.
pub data Link { object: Address, index: Size }

// Why the heap is being searched. A listing needs every strong link, and nothing else. A drop is
// refused by the first strong link, so its search ends there.
type Purpose = listing | dropping

// The links from before some object to it or a later one, from the lowest. Only a drop's search
// has the weak links' positions, and the reaches that the regions will have without those links.
type LinksInto { strong_links: List<Link>, weak_links: List<Size>, reaches: List<Address> }

// Drops the object at `first` and all that come after it. Their handles die, and the weak links to
// them are emptied. It fails, and changes nothing, if a root or an earlier object's strong link
// leads to one of them. That object may be garbage, since it would take marking to find out.
pub fn ObjectHeap.drop_from(edit self, first: Int) -> Dropped fails BadDrop {
  spec given = old self
  claim if fails { identical(self, given) }
  claim if given.is_sound() {
    succeeds
      == (given.is_object(first)
        and (every root in given.roots { root < first })
        and not given.has_strong_link_into(first, first - 1))
  }

  claim if succeeds {
    @size == first - 1 and result.freed_words == given.size - @size and @roots == given.roots
  }

  // Of the words that stay, only the links to dropped objects change.
  claim if succeeds and given.is_sound() {
    every at in 0..@size {
      @layout().word(at) == if given.leads_into(at, first) { 0 } else { given.layout().word(at) }
    }
  }

  // So whatever is allocated next, no old link comes to lead to it, and no strong link is lost.
  claim if succeeds and given.is_sound() {
    every at in 0..@size {
      not given.layout().is_link(at)
        or (@layout().target(at) <= @size
          and kept_by(@layout().word(at)) == kept_by(given.layout().word(at)))
    }
  }

  claim if succeeds {
    @handles.are_cut_from(given.handles, first, result.report.dead_handles)
  }

  if not @has_object(first) { fail BadDrop.no_object(first) }
  if @roots.find_where(root => root >= first) is some(index) { fail BadDrop.held_by_root(index) }
  LinksInto { strong_links, weak_links, reaches } = @links_into(first, :dropping)
  if strong_links.first() is some(link) { fail BadDrop.held_by_link(link.object, link.index) }

  freed_words = @size - (first - 1)
  @may_have_garbage = true
  @empty_links(weak_links)
  @cut_back(first - 1)
  @reaches = reaches
  dead_handles = @handles.drop_from(first)
  proof if given.is_sound() { stays_sound(given, self) }
  Dropped { freed_words, report: Report { dead_handles, emptied_links: weak_links.size } }
}

// Returns all the links that would make `drop_from(first)` fail, from the lowest. They're the
// strong ones that lead from an earlier object, even if it's garbage, to the one at `first` or a
// later one.
// allow(slow-guard): has_object searches one card at most.
pub fn ObjectHeap.strong_links_into(self, first: Address) -> List<Link> {
  require @has_object(first)
  spec is_ready = @is_sound()
  claim if is_ready { @are_strong_links_into(result, first, first - 1) }
  claim if is_ready {
    every link in result { @has_link(link) }
  }

  take @links_into(first, :listing).strong_links
}

// Whether the word at `at` is a link to the object at `first` or a later one.
spec fn ObjectHeap.leads_into(self, at: Int, first: Int) -> Bool {
  @layout().is_link(at) and @layout().target(at) >= first
}

spec fn ObjectHeap.has_strong_link_into(self, first: Int, end: Int) -> Bool {
  any at in 0..end { @leads_into(at, first) and not @layout().is_weak(at) }
}

spec fn ObjectHeap.are_links_into(self, links: [Size], first: Int, end: Int) -> Bool {
  every at: Size { links.has(at) == (at < end and @leads_into(at, first)) }
}

spec fn ObjectHeap.has_link(self, link: Link) -> Bool {
  @is_object(link.object) and link.index < @layout().rest_at(link.object).links_end
}

spec fn has_link_at(links: [Link], at: Int) -> Bool {
  any link in links { link.object + link.index == at }
}

spec fn ObjectHeap.are_strong_links_into(self, links: [Link], first: Int, end: Int) -> Bool {
  every at: Size {
    has_link_at(links, at) == (at < end and @leads_into(at, first) and not @layout().is_weak(at))
  }
}

// Whether `reaches` take in each link before `end`, but for those to `first` or a later object.
spec fn ObjectHeap.are_reaches_below(self, reaches: [Address], first: Int, end: Int) -> Bool {
  every at in 0..end {
    not @layout().is_link(at)
      or @layout().target(at) >= first
      or @layout().target(at) <= (reaches.get(at / @region_words) else 0)
  }
}

// Searches the regions before the object at `first`, but passes over those whose reach is too low.
// It's inline so that neither purpose pays for the other's work.
inline fn ObjectHeap.links_into(self, first: Address, purpose: Purpose) -> LinksInto {
  spec is_ready = @is_sound() and @is_object(first)
  claim if is_ready {
    result.strong_links.is_empty() != @has_strong_link_into(first, first - 1)
  }

  claim if is_ready {
    every link in result.strong_links { @has_link(link) }
  }

  claim if is_ready and purpose is :listing {
    @are_strong_links_into(result.strong_links, first, first - 1)
  }

  claim if is_ready and purpose is :dropping and result.strong_links.is_empty() {
    @are_links_into(result.weak_links, first, first - 1)
      and @are_reaches_below(result.reaches, first, first - 1)
  }

  var strong_links = List<Link>(), weak_links = List<Size>(), reaches = List<Address>()
  if purpose is :dropping {
    reaches.extend(@reaches[..(first - 1).ceil_div(@region_words)])
  }

  var object: Address = 0, links_end: Size = 0
  for index, one in @regions {
    invariant if is_ready {
      @are_strong_links_into(strong_links, first, min(index * @region_words, first - 1))
        and object <= index * @region_words
        and @has_links_up_to(object, links_end)
    }

    invariant if is_ready and purpose is :dropping {
      strong_links.is_empty()
        and @are_links_into(weak_links, first, min(index * @region_words, first - 1))
        and @are_reaches_below(reaches, first, first - 1)
    }

    start = index * @region_words
    if start >= first - 1 { break }
    proof if is_ready { reads_links(self, index, first) }
    if @reaches[index] < first { continue }
    FoundLinks { offsets, reach } = one.links_reaching(first, min(first - 1 - start, @region_words))
    if purpose is :dropping { reaches[index] = reach }
    spec (earlier_strong, earlier_weak) = (strong_links, weak_links)
    for done, offset in offsets {
      invariant every at: Size {
        has_link_at(strong_links, at)
          == (has_link_at(earlier_strong, at)
            or any o in offsets[..done] { start + o == at and not one.layout().is_weak(o) })
      }

      invariant if is_ready and purpose is :dropping {
        strong_links.is_empty() and every at: Size {
          weak_links.has(at)
            == (earlier_weak.has(at) or any o in offsets[..done] { start + o == at })
        }
      }

      invariant if is_ready {
        object <= start + @region_words and @has_links_up_to(object, links_end)
      }

      at = start + offset
      if region.is_weak(one.words[offset]) {
        if purpose is :dropping { weak_links.push(at) }
        continue
      }

      // Searching for a huge array's header again for each of its links would take too long.
      if at >= links_end {
        object = @object_with(at)
        links_end = object + links_in(@load(object - 1))
        proof if is_ready { holds_link(self, object, at) }
      }

      strong_links.push(Link { object, index: at - object })
      if purpose is :dropping { return LinksInto { strong_links, weak_links, reaches } }
    }
  }

  LinksInto { strong_links, weak_links, reaches }
}

// Returns the object that has a link at `at`.
fn ObjectHeap.object_with(self, at: Size) -> Address {
  spec is_ready = @is_laid_out() and at < @size and @layout().is_link(at)
  claim if is_ready {
    @is_object(result)
      and result <= at
      and every other in result..at + 1 { not @layout().is_header(other) }
  }

  var index = @region_of(at), end = @offset_of(at) + 1
  proof if is_ready { locates(self, at) }
  while @regions[index].overhang.end >= end {
    invariant if is_ready {
      0 <= index < @regions.size
        and end <= @region_words
        and index * @region_words + end <= at + 1
        and every other in index * @region_words + end..at + 1 { not @layout().is_header(other) }
    }

    proof if is_ready { has_headers_of(self, index) }
    (index, end) = (index - 1, @region_words)
  }

  proof if is_ready { has_headers_of(self, index) }
  index * @region_words + @regions[index].header_before(end) + 1
}

fn ObjectHeap.empty_links(edit self, links: [Size]) {
  spec given = old self
  spec is_ready = given.is_laid_out()
    and every at in links { at < given.size and given.layout().is_link(at) }
  claim identical(self, ObjectHeap { ..given, regions: @regions })
  claim if is_ready { @has_emptied(given, links) }

  for done, at in links {
    invariant if is_ready { @has_emptied(given, links[..done]) }

    spec before = self
    @store(at, 0)
    proof if is_ready { stores_inside(before, self, at, 0) }
  }
}

fn ObjectHeap.cut_back(edit self, size: Size) {
  spec given = old self
  spec is_ready = given.is_laid_out() and given.is_object(size + 1)
  claim identical(self, ObjectHeap { ..given, size, newest: 0, regions: @regions })
  claim if is_ready { @is_start_of(given) }

  (last, offset) = (@region_of(size), @offset_of(size))
  proof splits(size, @region_words)
  if offset == 0 {
    @regions.truncate(last)
  } else {
    proof if is_ready { ends_in(given, last) }
    @regions.truncate(last + 1)
    @regions[last].erase(offset, min(offset + @size - size, @region_words))
  }

  @size = size
  @newest = 0
  proof if is_ready { cuts_back(given, self) }
}
