// Cuts a heap back to an earlier size, without marking or moving anything.
//
// The next objects will get the dropped addresses, so nothing that stays may be left with one.

part of heap

pub data Dropped { freed_words: Size, report: Report }

// These hold the address that was given, a root's index, and an object's address with the index of
// its link.
pub type BadDrop = no_object(Int) | held_by_root(Size) | held_by_link(Address, Size)

BadDrop is Shown {
  fn text(self) -> Text {
    match self {
      :no_object(address) => "no object has the address {address}"
      :held_by_root(index) => "root {index} leads to an object that would be dropped"
      :held_by_link(object, index) =>
        "link {index} of the object at {object} leads to an object that would be dropped"
    }
  }
}

// Drops the object at `first` and all that come after it. Their handles die, and the weak links to
// them are emptied. It fails, and changes nothing, if a root or an earlier object's strong link
// leads to one of them. That object may be garbage, since it would take marking to find out.
pub fn ObjectHeap.drop_from(edit self, first: Int) -> Dropped fails BadDrop {
  if not @has_object(first) { fail BadDrop.no_object(first) }
  if @roots.find_where(root => root >= first) is some(index) { fail BadDrop.held_by_root(index) }
  weak_links = @weak_links_into(first)

  freed_words = @size - (first - 1)
  @may_have_garbage = true
  for at in weak_links { @store(at, 0) }
  @cut_back(first - 1)
  dead_handles = @handles.drop_from(first)
  Dropped { freed_words, report: Report { dead_handles, emptied_links: weak_links.size } }
}

// Returns the positions of the links that lead from before the object at `first` to it or a later
// one. It fails if one of them is strong.
fn ObjectHeap.weak_links_into(self, first: Address) -> List<Size> fails BadDrop {
  var found = List<Size>()
  for index, one in @regions {
    start = index * @region_words
    if start >= first - 1 { break }
    if @reaches[index] < first { continue }
    for offset in one.links_reaching(first, min(first - 1 - start, @region_words)) {
      at = start + offset
      if not region.is_weak(one.words[offset]) {
        object = @object_with(at)
        fail BadDrop.held_by_link(object, at - object)
      }

      found.push(at)
    }
  }

  found
}

// Returns the object that has a link at `at`.
fn ObjectHeap.object_with(self, at: Size) -> Address {
  var object = at
  while not @has_object(object) { object -= 1 }
  object
}

fn ObjectHeap.cut_back(edit self, size: Size) {
  (last, offset) = (@region_of(size), @offset_of(size))
  if offset == 0 {
    @regions.truncate(last)
  } else {
    @regions.truncate(last + 1)
    @regions[last].erase(offset, min(offset + @size - size, @region_words))
  }

  @reaches.truncate(@regions.size)
  for edit reach in @reaches { reach = min(reach, size) }
  @size = size
  @newest = 0
}
