part of filling

spec fn is_rising(offsets: [Size]) -> Bool {
  every j in 0..offsets.size {
    every i in 0..j { offsets[i] < offsets[j] }
  }
}

// Whether `words` is `moved`, with each link before `end` corrected unless it's in `waiting`.
spec fn is_corrected(words: [u64], moved: Layout, marks: [u64], end: Int, waiting: [Size]) -> Bool {
  is_rising(waiting)
    and (every at in waiting { at < end and moved.is_link(at) })
    and every at, word in words {
      Int(word)
        == if at < end and not waiting.has(at) {
          corrected_word(moved, marks, at)
        } else {
          Int(moved.word(at))
        }
    }
}

// Where a word will lead once it's corrected, or 0 if it isn't a link.
spec fn new_target(moved: Layout, marks: [u64], at: Int) -> Int {
  if moved.is_link(at) { corrected_link(marks, moved.word(at)) % weak_offset() } else { 0 }
}

// Whether some link before `end` leads to `reach`, and only one that's `waiting` leads past it.
spec fn is_highest(moved: Layout, marks: [u64], end: Int, waiting: [Size], reach: Int) -> Bool {
  reach >= 0
    and (every at in 0..end { waiting.has(at) or new_target(moved, marks, at) <= reach })
    and (reach == 0 or any at in 0..end { new_target(moved, marks, at) == reach })
}

proof fn has_its_reach(moved: Layout, marks: [u64], contents: Region, reach: Size) {
  require moved.words.size <= contents.words.size, contents.overhang == moved.overhang
  require is_highest(moved, marks, moved.words.size, [], reach)
  require every at, word in contents.words {
    Int(word) == if at < moved.words.size { corrected_word(moved, marks, at) } else { 0 }
  }

  claim is_reach(contents.layout(), contents.words.size, weak_offset(), reach)

  layout.same_headers(moved, contents.layout(), moved.words.size)
}

spec fn lost_before(moved: Layout, marks: [u64], end: Int) -> Int {
  if end <= 0 { return 0 }
  lost_before(moved, marks, end - 1)
    + Int(moved.is_link(end - 1) and is_lost(marks, moved.word(end - 1)))
}

spec fn lost_among(moved: Layout, marks: [u64], links: [Size]) -> Int {
  links.count(at => is_lost(marks, moved.word(at)))
}

proof fn passes_data(moved: Layout, marks: [u64], from: Int, to: Int) {
  require 0 <= from <= to, every at in from..to { not moved.is_link(at) }
  claim lost_before(moved, marks, to) == lost_before(moved, marks, from)
  decreases to - from

  if from < to { passes_data(moved, marks, from, to - 1) }
}

proof fn counts_batch(
  words: [u64],
  moved: Layout,
  marks: [u64],
  end: Int,
  waiting: [Size],
  count: Size,
) {
  require count <= waiting.size, end <= words.size, is_corrected(words, moved, marks, end, waiting)
  claim lost_among(moved, marks, waiting)
    == lost_among(Layout { words }, marks, waiting[..count])
      + lost_among(moved, marks, waiting[count..])

  count_join(waiting[..count], waiting[count..], at => is_lost(marks, moved.word(at)))
}

// Whether this is the same job as `before`, with the words that aren't filled yet left alone.
spec fn Filler.is_later_than(self, before: Filler) -> Bool {
  @destination == before.destination
    and @filled >= before.filled
    and @marks == before.marks
    and @moved.overhang == before.moved.overhang
    and @region.words.size == before.region.words.size
    and every at in @filled..@region.words.size { @region.words[at] == before.region.words[at] }
}

proof fn stays_below(marks: [u64], first_dead: Size) {
  require set_before(marks, first_dead) == first_dead
  claim every at in 0..first_dead + 1 { set_before(marks, at) == at }
}

proof fn corrects_batch(
  before: [u64],
  after: [u64],
  moved: Layout,
  marks: [u64],
  end: Int,
  waiting: [Size],
  count: Size,
) {
  require count <= waiting.size,
    is_corrected(before, moved, marks, end, waiting),
    after.size == before.size
  require every at, word in before {
    Int(after[at]) == if waiting[..count].has(at) { corrected_link(marks, word) } else { Int(word) }
  }

  claim is_corrected(after, moved, marks, end, waiting[count..])
}

spec fn Filler.is_for(self, job: Job, forwarding: Forwarding) -> Bool {
  @destination == job.destination
    and @marks == forwarding.marks
    and @region.words.size == job.buffer.words.size
}

// The position at which the first `count` of a job's regions end.
spec fn Job.end_of(self, count: Int, region_words: Int) -> Int {
  if @regions().get(count - 1) is some(last) { last * region_words + region_words } else { 0 }
}

spec fn Share.has_words(self, words: [u64], base: Int) -> Bool {
  words.size == @size and every offset, word in words { word == @heap.word(base + offset) }
}

// Whether `moved` has just the share's words from before the old position `end`.
spec fn Share.is_moved(self, moved: [u64], end: Int) -> Bool {
  moved.size == max(min(@offset_of(end), @size), 0) and every at in 0..end {
    not @gets(at) or moved.get(@offset_of(at)) == some(@heap.word(at))
  }
}

spec fn Share.starts_with(self, overhang: Extent) -> Bool {
  @offset_of(64 * @marks.size) > 0 and every at in 0..64 * @marks.size {
    not (@gets(at) and @offset_of(at) == 0) or @heap.rest_at(at) == overhang
  }
}

proof fn passes_over(share: Share, moved: [u64], from: Int, to: Int) {
  require 0 <= from <= to, share.is_moved(moved, from), every at in from..to { not share.gets(at) }
  claim share.is_moved(moved, to)
  decreases to - from

  if from < to { passes_over(share, moved, from, to - 1) }
}

proof fn moves_run(share: Share, moved: [u64], words: [u64], base: Int, start: Int, end: Int) {
  require 0 <= base, 0 <= start <= end <= share.size, share.has_words(words, base)
  require share.is_moved(moved, base + start),
    every at in base + start..base + end { share.gets(at) }
  claim share.is_moved(moved + words[start..end], base + end)
  decreases end - start

  if start < end { moves_run(share, moved, words, base, start, end - 1) }
}

// Each word of the share is in one of the job's regions.
proof fn is_in_a_source(job: Job, forwarding: Forwarding, at: Int) {
  spec size = forwarding.region_words

  require job.is_ready_for(forwarding.marks, size), job.share(forwarding).gets(at)

  claim any source in job.regions() { source * size <= at < source * size + size }

  prove plan.feeds(forwarding.marks, size, at / size, job.destination)
}

// Nothing is missed between one of a job's regions and the next.
proof fn none_between(job: Job, forwarding: Forwarding, count: Int, at: Int) {
  spec size = forwarding.region_words

  require job.is_ready_for(forwarding.marks, size), 0 <= count <= job.regions().size
  require at >= job.end_of(count, size),
    count == job.regions().size or at < job.regions()[count] * size

  claim not job.share(forwarding).gets(at)

  if job.share(forwarding).gets(at) { is_in_a_source(job, forwarding, at) }
}

proof fn takes_next(job: Job, forwarding: Forwarding, count: Int, moved: [u64]) {
  spec share = job.share(forwarding)
  spec size = forwarding.region_words

  require job.is_ready_for(forwarding.marks, size), 0 <= count < job.regions().size
  require share.is_moved(moved, job.end_of(count, size))

  spec source = job.regions()[count]
  claim source < job.original.size and share.has_words(job.original[source].words, source * size)
  claim share.is_moved(moved, source * size)

  region.has_words_of(job.original, size, source)
  prove every at in job.end_of(count, size)..source * size { not share.gets(at) } by {
    none_between(job, forwarding, count, at)
  }

  passes_over(share, moved, job.end_of(count, size), source * size)
}

proof fn takes_no_more(job: Job, forwarding: Forwarding, moved: [u64]) {
  spec share = job.share(forwarding)
  spec size = forwarding.region_words
  spec end = job.end_of(job.regions().size, size)

  require job.is_ready_for(forwarding.marks, size), share.is_moved(moved, end)

  claim share.is_moved(moved, 64 * share.marks.size)

  if end <= 64 * share.marks.size {
    prove every at in end..64 * share.marks.size { not share.gets(at) } by {
      none_between(job, forwarding, job.regions().size, at)
    }

    passes_over(share, moved, end, 64 * share.marks.size)
  }
}

// The share's first word is the first that its first source has for it.
proof fn starts_at(job: Job, forwarding: Forwarding, offset: Size) {
  spec share = job.share(forwarding)
  spec size = forwarding.region_words

  require job.is_ready_for(forwarding.marks, size), job.regions().size > 0, offset <= size

  spec source = job.regions()[0]

  require offset == size or is_set(share.marks, source * size + offset)
  require share.gets(source * size + offset)
    or every at in source * size..source * size + size { not share.gets(at) }
  require every at in source * size..source * size + offset { not share.gets(at) }

  claim source < job.original.size
    and share.starts_with(job.original[source].layout().rest_at(offset))

  first = source * size + offset
  takes_next(job, forwarding, 0, [])
  region.is_part(job.original, size, source)
  prove job.regions().has(source) and plan.feeds(share.marks, size, source, job.destination)
  prove share.gets(first)
  passes_over(share, [], source * size, first)
  bitmap.counts_no_more(share.marks, first + 1)
  prove every at in 0..64 * share.marks.size {
    not (share.gets(at) and share.offset_of(at) == 0) or at == first
  }
}

// Whole objects are moved, so each word is the same part of its object afterward.
proof fn keeps_objects(share: Share, moved: Layout, end: Int) {
  require share.heap.is_marked_whole(share.marks), share.starts_with(moved.overhang)
  require share.is_moved(moved.words, 64 * share.marks.size), 0 <= end < 64 * share.marks.size
  require share.start >= 0,
    0 <= share.offset_of(end) <= share.size,
    share.gets(end) or share.offset_of(end) > 0
  claim moved.rest_at(share.offset_of(end))
    == if is_set(share.marks, end) { share.heap.rest_at(end) } else { Extent {} }

  if share.offset_of(end) > 0 { keeps_objects(share, moved, end - 1) }
}

proof fn is_all_in(share: Share, moved: Layout, contents: Region) {
  require share.heap.is_marked_whole(share.marks),
    share.starts_with(moved.overhang),
    share.start >= 0,
    share.size > 0
  require share.is_moved(moved.words, 64 * share.marks.size),
    moved.words.size <= contents.words.size
  require contents.overhang == moved.overhang, are_cards_of(moved, contents.first_headers)
  require misses_no_header(moved, contents.first_headers, moved.words.size)
  require every at, word in contents.words {
    Int(word) == if at < moved.words.size { corrected_word(moved, share.marks, at) } else { 0 }
  }

  claim share.is_in(contents)

  layout.same_headers(moved, contents.layout(), moved.words.size)
  prove every at in 0..64 * share.marks.size {
    not share.gets(at) or moved.rest_at(share.offset_of(at)) == share.heap.rest_at(at)
  } by {
    if share.gets(at) { keeps_objects(share, moved, at) }
  }
}

// The lost links among the words that were moved in are the share's.
proof fn loses_the_same(share: Share, moved: Layout, end: Int) {
  require share.heap.is_marked_whole(share.marks), share.starts_with(moved.overhang)
  require share.is_moved(moved.words, 64 * share.marks.size), 0 <= end <= 64 * share.marks.size
  require share.start >= 0, share.size > 0
  claim share.lost_links(end)
    == lost_before(moved, share.marks, max(min(share.offset_of(end), share.size), 0))

  if end > 0 {
    loses_the_same(share, moved, end - 1)
    if share.gets(end - 1) { keeps_objects(share, moved, end - 1) }
  }
}
