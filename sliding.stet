// Lends the regions to threads, in the order that the schedule allows.
//
// A region's old contents are shared and read-only. To overwrite them, a job has to take the buffer
// out of `old_regions`. A job that came for them after that would panic, and not read wrong words.

import parallel
import ./filling { Filled, Job, Source }
import ./forwarding { Forwarding }
import ./schedule { Schedule, Turn }

type Slide {
  schedule: Schedule,
  old_regions: List<Frozen<List<u64>>?>,
  packed: List<List<u64>>,
  spares: List<List<u64>> = [],
  spares_made: Size = 0,
}

// Returns the packed heap's regions, and how many spare buffers were made. `links` has that heap's
// links.
pub fn slide(
  take regions: List<List<u64>>,
  take schedule: Schedule,
  forwarding: Forwarding,
  links: [u64],
  threads: Int,
) -> (List<List<u64>>, Size) {
  require threads >= 1

  finished = parallel.work_through(
    Slide(regions, schedule),
    at_once: threads,
    next: (edit state) => state.next(),
    run: (take job) => filling.fill(job, forwarding, links),
    finish: (edit state, take filled) => state.finish(filled),
  )

  (take finished.packed, finished.spares_made)
}

fn Slide.new(take regions: List<List<u64>>, take schedule: Schedule) -> Slide {
  var old_regions = List<Frozen<List<u64>>?>()
  for words in take regions { old_regions.push(Frozen.of(words)) }
  packed = List.filled(schedule.plan.sources.size, List<u64>())
  Slide { schedule, old_regions, packed }
}

fn Slide.next(edit self) -> Job? {
  Turn { destination, uses_spare } = try @schedule.next()
  buffer = if uses_spare { @take_spare() } else { @take_buffer(destination) }
  var sources = List<Source>()
  for region in @schedule.plan.sources[destination] {
    if region == destination and not uses_spare { continue }
    words = @old_regions[region] else panic("a region was overwritten while it was needed")
    sources.push(Source { region, words })
  }

  Job { destination, buffer, is_in_place: not uses_spare, sources }
}

fn Slide.finish(edit self, take filled: Filled) {
  for region in @schedule.finish(filled.destination) { @spares.push(@take_buffer(region)) }
  @packed[filled.destination] = take filled.words
}

fn Slide.take_spare(edit self) -> List<u64> {
  if @spares.pop() is some(buffer) { return buffer }
  @spares_made += 1
  List.filled(@schedule.plan.region_words, u64(0))
}

// The jobs that were reading the region have all ended, so this doesn't copy it.
fn Slide.take_buffer(edit self, region: Size) -> List<u64> {
  words = @old_regions[region].take() else panic("a region was taken twice")
  words.into_owned()
}
