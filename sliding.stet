// Lends the regions to threads, in the order that the schedule allows.
//
// A region's old contents are shared and read-only. To overwrite them, a job has to take the buffer
// out of `old_regions`. A job that came for them after that would panic, and not read wrong words.
//
// A destination that keeps none of its own words doesn't need its own buffer. It gets the one that
// was emptied last, which is still in the cache, so that writing to it reads nothing from memory.

import parallel
import ./filling { Filled, Job, Source }
import ./forwarding { Forwarding }
import ./region { Region }
import ./schedule { Schedule, Turn }

type Slide {
  schedule: Schedule,
  old_regions: List<Frozen<Region>?>,
  packed: List<Region?>,
  emptied: List<Region> = [],
  spares_made: Size = 0,
}

// Returns the packed heap's regions, and how many spare buffers were made.
pub fn slide(
  take regions: List<Region>,
  take schedule: Schedule,
  forwarding: Forwarding,
  threads: Int,
) -> (List<Region>, Size) {
  require threads >= 1

  finished = parallel.work_through(
    Slide(regions, schedule),
    at_once: threads,
    next: (edit state) => state.next(),
    run: (take job) => filling.fill(job, forwarding),
    finish: (edit state, take filled) => state.finish(filled),
  )

  var packed = List<Region>()
  for contents in take finished.packed {
    packed.push(contents else panic("a region wasn't filled"))
  }

  (packed, finished.spares_made)
}

fn Slide.new(take regions: List<Region>, take schedule: Schedule) -> Slide {
  var old_regions = List<Frozen<Region>?>()
  for contents in take regions { old_regions.push(Frozen.of(contents)) }
  packed = List<Region?>.filled(schedule.plan.sources.size, none)
  var state = Slide { schedule, old_regions, packed }
  for region in 0..state.old_regions.size { state.reclaim_if_emptied(region) }
  state
}

fn Slide.next(edit self) -> Job? {
  Turn { destination, uses_spare } = try @schedule.next()
  is_in_place = not uses_spare and @schedule.plan.feeds_itself(destination)
  buffer = if is_in_place { @take_buffer(destination) } else { @take_emptied() }
  var sources = List<Source>()
  for region in @schedule.plan.sources[destination] {
    if region == destination and is_in_place { continue }
    contents = @old_regions[region] else panic("a region was overwritten while it was needed")
    sources.push(Source { region, contents })
  }

  Job { destination, buffer, is_in_place, sources }
}

fn Slide.finish(edit self, take filled: Filled) {
  for region in @schedule.finish(filled.destination) { @reclaim(region) }
  for region in copy @schedule.plan.sources[filled.destination] { @reclaim_if_emptied(region) }
  @packed[filled.destination] = take filled.contents
}

fn Slide.reclaim_if_emptied(edit self, region: Size) {
  if @schedule.is_emptied(region) { @reclaim(region) }
}

fn Slide.reclaim(edit self, region: Size) {
  if @old_regions[region] is not none { @emptied.push(@take_buffer(region)) }
}

// Each destination that the schedule doesn't count as in a spare has given up a buffer, so no more
// are made than it allows.
fn Slide.take_emptied(edit self) -> Region {
  if @emptied.pop() is some(buffer) { return buffer }
  @spares_made += 1
  Region(@schedule.plan.region_words)
}

// The jobs that were reading the region have all ended, so this doesn't copy it.
fn Slide.take_buffer(edit self, region: Size) -> Region {
  contents = @old_regions[region].take() else panic("a region was taken twice")
  contents.into_owned()
}
