// Lends the regions to threads, in the order that the schedule allows.
//
// A region's old contents are shared and read-only. To overwrite them, a job has to take the buffer
// out of `old_regions`. A job that came for them after that would panic, and not read wrong words.

import parallel
import ./filling { Filled, Job, Source }
import ./forwarding { Forwarding }
import ./plan { Plan }
import ./schedule { Schedule }

type Slide { schedule: Schedule, old_regions: List<Frozen<List<u64>>?>, packed: List<List<u64>> }

// Returns the packed heap's regions. `links` has that heap's links.
pub fn slide(
  take regions: List<List<u64>>,
  take plan: Plan,
  forwarding: Forwarding,
  links: [u64],
  threads: Int,
) -> List<List<u64>> {
  require threads >= 1

  finished = parallel.work_through(
    Slide(regions, plan),
    at_once: threads,
    next: (edit state) => state.next(),
    run: (take job) => filling.fill(job, forwarding, links),
    finish: (edit state, take filled) => state.finish(filled),
  )

  finished.packed
}

fn Slide.new(take regions: List<List<u64>>, take plan: Plan) -> Slide {
  var old_regions = List<Frozen<List<u64>>?>()
  for words in take regions { old_regions.push(Frozen.of(words)) }
  packed = List.filled(plan.sources.size, List<u64>())
  Slide { schedule: Schedule(plan), old_regions, packed }
}

fn Slide.next(edit self) -> Job? {
  destination = try @schedule.next()
  buffer = @take_buffer(destination)
  var sources = List<Source>()
  for region in @schedule.plan.sources[destination] {
    if region == destination { continue }
    words = @old_regions[region] else panic("a region was overwritten while it was needed")
    sources.push(Source { region, words })
  }

  Job { destination, buffer, is_in_place: true, sources }
}

fn Slide.finish(edit self, take filled: Filled) {
  @schedule.finish(filled.destination)
  @packed[filled.destination] = take filled.words
}

// The jobs that were reading the region have all ended, so this doesn't copy it.
fn Slide.take_buffer(edit self, region: Size) -> List<u64> {
  words = @old_regions[region].take() else panic("a region was taken twice")
  words.into_owned()
}
