// Lends the regions to threads, in the order that the schedule allows.
//
// A region's old contents are shared and read-only. To overwrite them, a job has to take the buffer
// out of `old_regions`. A job that came for them after that would panic, and not read wrong words.

import parallel
import ./filling { Filled, Job, Source }
import ./forwarding { Forwarding }
import ./region { Region }
import ./schedule { Schedule, Turn }

type Slide {
  schedule: Schedule,
  old_regions: List<Frozen<Region>?>,
  packed: List<Region?>,
  spares: List<Region> = [],
  spares_made: Size = 0,
}

// Returns the packed heap's regions, and how many spare buffers were made.
pub fn slide(
  take regions: List<Region>,
  take schedule: Schedule,
  forwarding: Forwarding,
  threads: Int,
) -> (List<Region>, Size) {
  require threads >= 1

  finished = parallel.work_through(
    Slide(regions, schedule),
    at_once: threads,
    next: (edit state) => state.next(),
    run: (take job) => filling.fill(job, forwarding),
    finish: (edit state, take filled) => state.finish(filled),
  )

  var packed = List<Region>()
  for contents in take finished.packed {
    packed.push(contents else panic("a region wasn't filled"))
  }

  (packed, finished.spares_made)
}

fn Slide.new(take regions: List<Region>, take schedule: Schedule) -> Slide {
  var old_regions = List<Frozen<Region>?>()
  for contents in take regions { old_regions.push(Frozen.of(contents)) }
  packed = List<Region?>.filled(schedule.plan.sources.size, none)
  Slide { schedule, old_regions, packed }
}

fn Slide.next(edit self) -> Job? {
  Turn { destination, uses_spare } = try @schedule.next()
  buffer = if uses_spare { @take_spare() } else { @take_buffer(destination) }
  var sources = List<Source>()
  for region in @schedule.plan.sources[destination] {
    if region == destination and not uses_spare { continue }
    contents = @old_regions[region] else panic("a region was overwritten while it was needed")
    sources.push(Source { region, contents })
  }

  Job { destination, buffer, is_in_place: not uses_spare, sources }
}

fn Slide.finish(edit self, take filled: Filled) {
  for region in @schedule.finish(filled.destination) { @spares.push(@take_buffer(region)) }
  @packed[filled.destination] = take filled.contents
}

fn Slide.take_spare(edit self) -> Region {
  if @spares.pop() is some(buffer) { return buffer }
  @spares_made += 1
  Region(@schedule.plan.region_words)
}

// The jobs that were reading the region have all ended, so this doesn't copy it.
fn Slide.take_buffer(edit self, region: Size) -> Region {
  contents = @old_regions[region].take() else panic("a region was taken twice")
  contents.into_owned()
}
