// Letters that have been sorted into numbered bins. Taking them out again spends no time on a bin
// that got none, so the same bins can serve many jobs, however few letters each of those has.

import ./heap { Address }

// `busy` lists a bin each time that it stops being empty, and the first `taken` of those are done.
pub type Bins { pub readonly letters: List<List<Address>>, busy: List<Size> = [], taken: Size = 0 }
  claim @taken <= @busy.size
  claim every index, bin in @letters { bin.is_empty() or @busy[@taken..].has(index) }

pub spec fn has_letter(bundles: [List<Address>], letter: Address) -> Bool {
  any bundle in bundles { bundle.has(letter) }
}

pub spec fn Bins.has(self, letter: Address) -> Bool { has_letter(@letters, letter) }

pub spec fn Bins.is_empty(self) -> Bool {
  every bin in @letters { bin.is_empty() }
}

pub fn Bins.new(count: Size) -> Bins {
  claim result.is_empty()

  Bins { letters: List.filled(count, List<Address>()) }
}

pub inline fn Bins.add(edit self, index: Size, letter: Address) {
  claim index < @letters.size
    and @letters == (old @letters).with_item_at(index, (old @letters)[index] + [letter])

  if @letters[index].is_empty() { @busy.push(index) }
  @letters[index].push(letter)
}

// The bins that have letters now will be taken from the lowest up.
pub fn Bins.put_in_order(edit self) {
  claim @letters == old @letters

  @busy[@taken..].sort()
}

// Empties the bin that has waited longest, and returns its index and its letters.
pub fn Bins.take_next(edit self) -> (Size, List<Address>)? {
  claim if result is some((index, letters)) {
    (old @letters).get(index) == some(letters)
      and @letters == (old @letters).with_item_at(index, [])
  } else {
    @letters == old @letters and @is_empty()
  }

  index = @busy.get(@taken) else {
    (@busy, @taken) = ([], 0)
    return none
  }

  @taken += 1
  (index, @letters[index].take())
}
