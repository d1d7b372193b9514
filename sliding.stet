// Lends the regions to threads, in the order that the schedule allows.
//
// A region's old contents are shared and read-only. To overwrite them, a job has to take the buffer
// out of `old_regions`, and no job comes for them after that.
//
// A destination that keeps none of its own words doesn't need its own buffer. It gets the one that
// was emptied last, which is still in the cache, so that writing to it reads nothing from memory.

part proofs/sliding

import ./crew
import ./filling { Filled, Job, Source }
import ./forwarding { Forwarding }
import ./heap { ObjectHeap }
import ./plan { lists }
import ./region { Region, fit_together, is_marked_heap, layout_of }
import ./schedule { Schedule, Turn, is_safe }

// Its claims hold between any two calls of `next` and `finish`, so in any order of the threads.
type Slide {
  schedule: Schedule,
  buffers: Buffers,
  packed: List<Region?>,
  reaches: List<Size>,
  emptied_links: Size = 0,
}
  claim @buffers.old_regions.size == @schedule.is_full.size
  // No region is overwritten while it's needed: it's still there for each destination that gets any
  // of its words, until that one is full. Only its own job may have taken it, to fill it in place.
  claim every region, contents in @buffers.old_regions {
    every destination, stage in @schedule.stages {
      if lists(@schedule.plan.sources, destination, region) and not @schedule.is_full[destination] {
        contents is not none or (destination == region and stage is :in_place)
      }
    }
  }
  claim @buffers.spares_made <= @schedule.max_spares
  claim is_in_step(@schedule, @buffers)

spec fn Slide.has_the_results_of(self, other: Slide) -> Bool {
  @packed == other.packed and @reaches == other.reaches
}

// Whether these are the results of `before`, with one more destination and its reach.
spec fn Slide.has_stored(self, before: Slide, filled: Filled) -> Bool {
  @packed == before.packed.with_item_at(filled.destination, some(filled.contents))
    and @reaches == before.reaches.with_item_at(filled.destination, filled.reach)
}

type Buffers {
  old_regions: List<Frozen<Region>?>,
  // The number of words that were in use in those.
  old_size: Size,
  emptied: List<Region> = [],
  spares_made: Size = 0,
  // The regions as they were before anything moved.
  original: ProofOnly<List<Region>>,
}
  claim @old_regions.size == @original.size
  claim every region, contents in @old_regions {
    if contents is some(kept) { kept.value == @original[region] }
  }

spec fn Buffers.came_from(self, heap: ObjectHeap) -> Bool {
  @original == heap.regions and @old_size == heap.size
}

spec fn Buffers.came_from_the_same_heap_as(self, other: Buffers) -> Bool {
  @original == other.original and @old_size == other.old_size
}

// Whether the old heap was blank past its size, as a sound one is.
spec fn Buffers.had_a_blank_end(self, region_words: Int) -> Bool {
  fit_together(@original, region_words)
    and every at, word in layout_of(@original).words { at < @old_size or word == 0 }
}

// The packed heap's regions and their reaches, and what making them took.
pub data Slid { regions: List<Region>, reaches: List<Size>, spares_used: Size, emptied_links: Size }

pub fn slide(
  take old_heap: ObjectHeap,
  take schedule: Schedule,
  forwarding: Forwarding,
  threads: Int,
) -> Slid {
  require threads >= 1, old_heap.regions.size == schedule.plan.readers.size
  proved require schedule.is_new(), schedule.plan.is_for(forwarding.marks)
  proved require schedule.plan.region_words == forwarding.region_words
  claim before crew.work_through<Slide>(start) { start.buffers.came_from(old old_heap) }

  // Each destination comes back with the reach that was stored beside it.
  claim any crew.work_through<Slide>() returned finished {
    result.reaches == finished.reaches
      and result.regions.size == finished.packed.size
      and every destination, contents in result.regions {
        finished.packed[destination] == some(contents)
      }
  }

  finished = crew.work_through(
    Slide(old_heap, schedule),
    at_once: threads,
    next: (edit state) => {
      claim state.has_the_results_of(old state)

      state.next()
    },
    run: (take job) => {
      claim any filling.fill() returned filled { identical(result, filled) }

      filling.fill(job, forwarding)
    },
    finish: (edit state, take filled) => {
      claim state.has_stored(old state, old filled)

      state.finish(filled)
    },
  )

  var packed = List<Region>()
  for contents in take finished.packed {
    packed.push(contents else panic("a region wasn't filled"))
  }

  Slid {
    regions: packed,
    reaches: take finished.reaches,
    spares_used: finished.buffers.spares_made,
    emptied_links: finished.emptied_links,
  }
}

fn Slide.new(take old_heap: ObjectHeap, take schedule: Schedule) -> Slide {
  proved require old_heap.regions.size == schedule.plan.readers.size, schedule.is_new()
  claim result.buffers.came_from(old old_heap) and result.schedule == old schedule

  var buffers = Buffers(old_heap)
  for region in 0..buffers.old_regions.size {
    invariant buffers.came_from(old old_heap)
      and buffers.spares_made == 0
      and buffers.count() == buffers.original.size
    invariant every r, contents in buffers.old_regions {
      (contents is none) == (r < region and is_given_up(schedule, r))
    }

    if schedule.is_emptied(region) { buffers.reclaim(region) }
  }

  packed = List<Region?>.filled(schedule.plan.sources.size, none)
  prove schedule.stages.count(stage => stage.is_taken()) == 0
  Slide { schedule, buffers, reaches: List.filled(packed.size, Size(0)), packed }
}

fn Slide.next(edit self) -> Job? {
  // A job gets just the regions that the plan lists for it, as they were.
  claim if result is some(job) {
    job.regions() == @schedule.plan.sources[job.destination]
      and job.original == @buffers.original
      and job.has_the_originals()
  }

  // That's what `fill` needs.
  claim if result is some(job) {
    every marks: List<u64> {
      if @schedule.plan.is_for(marks)
          and is_marked_heap(job.original, marks, @schedule.plan.region_words) {
        job.is_ready_for(marks, @schedule.plan.region_words)
      }
    }
  }

  claim if result is some(job) and @buffers.had_a_blank_end(@schedule.plan.region_words) {
    job.is_blank_past_used_words()
  }

  claim @buffers.came_from_the_same_heap_as(old @buffers) and @schedule.plan == old @schedule.plan
  claim @schedule.max_spares == old @schedule.max_spares
  claim @has_the_results_of(old self)

  Turn { destination, uses_spare } = try @schedule.next()
  is_in_place = not uses_spare and @schedule.plan.feeds_itself(destination)
  prove @schedule.stages.count(stage => stage.is_taken())
    == (old @schedule.stages).count(stage => stage.is_taken()) + 1
  buffer = if is_in_place {
    @buffers.take_old(destination)
  } else {
    @buffers.take_emptied(@schedule.plan.region_words)
  }

  prove every region, contents in @buffers.old_regions {
    (contents is none) == is_given_up(@schedule, region)
  }

  proof spares_are_counted(@schedule, @buffers.old_regions, @buffers.old_regions.size)
  proof keeps_what_is_needed(@schedule, @buffers)
  sources = @buffers.share(@schedule.plan.sources[destination][Int(is_in_place)..])
  used_words = if is_in_place {
    @buffers.used_in(destination, buffer.words.size)
  } else {
    buffer.words.size
  }

  proof if is_in_place and @buffers.had_a_blank_end(@schedule.plan.region_words) {
    is_blank_past_the_end(@buffers, @schedule.plan.region_words, destination)
  }

  job = Job { destination, buffer, used_words, is_in_place, sources, original: @buffers.original }
  prove job.regions() == @schedule.plan.sources[destination] and job.has_the_originals()
  job
}

fn Slide.finish(edit self, take filled: Filled) {
  claim @buffers.came_from_the_same_heap_as(old @buffers) and @schedule.plan == old @schedule.plan
  claim @schedule.max_spares == old @schedule.max_spares
  claim @has_stored(old self, old filled)
  claim @emptied_links == old @emptied_links + old filled.emptied_links

  released = @schedule.finish(filled.destination)
  spec sources = @schedule.plan.sources[filled.destination]
  proof gives_up_more(old @schedule, @schedule, filled.destination, released)
  for index, region in released {
    invariant every r, contents in @buffers.old_regions {
      (contents is none) == (is_given_up(old @schedule, r) or released[..index].has(r))
    }

    @buffers.reclaim(region)
  }

  for index, region in @schedule.plan.sources[filled.destination] {
    invariant @buffers.has_as_many_as(old @buffers)
    invariant every r, contents in @buffers.old_regions {
      (contents is none)
        == (is_given_up(old @schedule, r)
          or released.has(r)
          or (sources[..index].has(r) and is_given_up(@schedule, r)))
    }

    if @schedule.is_emptied(region) { @buffers.reclaim(region) }
  }

  proof keeps_what_is_needed(@schedule, @buffers)
  @emptied_links += filled.emptied_links
  @reaches[filled.destination] = filled.reach
  @packed[filled.destination] = take filled.contents
}

fn Buffers.new(take old_heap: ObjectHeap) -> Buffers {
  claim result.came_from(old old_heap)
    and result.spares_made == 0
    and result.count() == (old old_heap).regions.size
  claim every contents in result.old_regions { contents is not none }

  old_size = old_heap.size
  regions = old_heap.into_regions()
  spec original = regions
  var old_regions = List<Frozen<Region>?>()
  for contents in take regions { old_regions.push(Frozen.of(contents)) }
  Buffers { old_regions, old_size, original: proof_only(original) }
}

// Returns how many of an old region's words were in use. The last region may be huge and nearly
// empty, and blanking the rest of it again would take far longer than filling it.
fn Buffers.used_in(self, region: Size, region_words: Size) -> Size {
  min(@old_size - region * region_words, region_words)
}

fn Buffers.share(self, regions: [Size]) -> List<Source> {
  // So the panic below can't happen.
  proved require every region in regions { @old_regions.get(region) is some(some(_)) }
  claim result.map(source => source.region) == regions
  claim every source in result { @original.get(source.region) == some(source.contents.value) }

  regions.map(region => {
    contents = @old_regions[region] else panic("a region was overwritten while it was needed")
    Source { region, contents }
  })
}

fn Buffers.reclaim(edit self, region: Size) {
  claim @has_as_many_as(old self) and @old_regions == (old @old_regions).with_item_at(region, none)

  if @old_regions[region] is not none { @emptied.push(@take_old(region)) }
}

fn Buffers.take_emptied(edit self, region_words: Size) -> Region {
  if @emptied.pop() is some(buffer) { return buffer }
  @spares_made += 1
  Region(region_words)
}

// The jobs that were reading the region have all ended, so this doesn't copy it.
fn Buffers.take_old(edit self, region: Size) -> Region {
  proved require @old_regions.get(region) is some(some(_))

  contents = @old_regions[region].take() else panic("a region was taken twice")
  contents.into_owned()
}
