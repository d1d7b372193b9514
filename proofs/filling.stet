part of filling

spec fn is_rising(offsets: [Size]) -> Bool {
  every j in 0..offsets.size {
    every i in 0..j { offsets[i] < offsets[j] }
  }
}

// Whether `words` is `moved`, with each link before `end` corrected unless it's in `waiting`.
spec fn is_corrected(words: [u64], moved: Layout, marks: [u64], end: Int, waiting: [Size]) -> Bool {
  is_rising(waiting)
    and (every at in waiting { at < end and moved.is_link(at) })
    and every at, word in words {
      Int(word)
        == if at < end and not waiting.has(at) {
          corrected_word(moved, marks, at)
        } else {
          Int(moved.word(at))
        }
    }
}

// Whether this is the same job as `before`, with the words that aren't filled yet left alone.
spec fn Filler.is_later_than(self, before: Filler) -> Bool {
  @destination == before.destination
    and @marks == before.marks
    and @moved.overhang == before.moved.overhang
    and @region.words.size == before.region.words.size
    and every at in @filled..@region.words.size { @region.words[at] == before.region.words[at] }
}

proof fn stays_below(marks: [u64], first_dead: Size) {
  require set_before(marks, first_dead) == first_dead
  claim every at in 0..first_dead + 1 { set_before(marks, at) == at } by {
    bitmap.set_before_grows(marks, at, first_dead)
  }
}

proof fn corrects_batch(
  before: [u64],
  after: [u64],
  moved: Layout,
  marks: [u64],
  end: Int,
  waiting: [Size],
  count: Size,
) {
  require count <= waiting.size,
    is_corrected(before, moved, marks, end, waiting),
    after.size == before.size
  require every at, word in before {
    Int(after[at])
      == if waiting[..count].has(at) { set_before(marks, Int(word)) } else { Int(word) }
  }

  claim is_corrected(after, moved, marks, end, waiting[count..])

  prove every at in 0..after.size {
    waiting.has(at) == (waiting[..count].has(at) or waiting[count..].has(at))
  }

  prove every at in 0..after.size { not (waiting[..count].has(at) and waiting[count..].has(at)) }
}
