// Decides which destination a free thread takes next. It knows nothing of threads or buffers, so
// tests can run it in any order that they could.
//
// A destination is filled in place once it's safe. If none is, a thread fills the lowest one that's
// waiting in a spare buffer, which frees its sources early and so cuts the chain. That buffer then
// is the region, with no copying back, and the region's old buffer becomes a spare in its turn.

import ./plan { Plan }

// Threads start this many destinations apart, where they can.
const lane_regions = 32

// Only this many of the ready destinations are kept in order, and searched, since with tiny regions
// there can be millions.
const sorted_regions = 4096
const searched_regions = 8 * lane_regions

// A destination is `in_spare` for as long as it has two buffers, and is `swapped` afterward.
type Stage = waiting | in_place | in_spare | swapped

pub data Turn { destination: Size, uses_spare: Bool }

pub type Schedule {
  pub readonly plan: Plan,
  // For each region, whether it has been filled as a destination.
  is_full: List<Bool>,
  stages: List<Stage>,
  // The destinations that are safe, and that nobody has taken. The lower ones come later.
  ready: List<Size>,
  // No destination below this one is waiting.
  first_waiting: Size = 0,
  // The destination after the one that was finished last.
  following: Size = 0,
  max_spares: Size,
  free_spares: Size,
}
  claim every region in @ready { is_safe(@plan, @is_full, region) }
  claim @free_spares + @stages.count(stage => stage is :in_spare) == @max_spares

// Whether no other destination still needs a region's old contents.
spec fn is_safe(plan: Plan, is_full: [Bool], region: Size) -> Bool {
  region < plan.readers.size
    and every reader in plan.readers[region] { reader < is_full.size and is_full[reader] }
}

pub fn Schedule.new(take plan: Plan, spares: Size) -> Schedule {
  claim every is_full in result.is_full { not is_full }
  claim result.max_spares == spares

  var stages = List.filled(plan.sources.size, Stage.waiting), ready = List<Size>()
  for region in reverse 0..plan.sources.size {
    if plan.readers[region].is_empty() {
      stages[region] = :in_place
      ready.push(region)
    }
  }

  is_full = List.filled(plan.readers.size, false)
  Schedule { plan, is_full, stages, ready, max_spares: spares, free_spares: spares }
}

// Whether a region's buffer can be given to any destination, since nothing will be read from it
// again.
pub fn Schedule.is_emptied(self, region: Size) -> Bool {
  claim if result { is_safe(@plan, @is_full, region) }

  not @plan.feeds_itself(region) and @plan.readers[region].all(reader => @is_full[reader])
}

// Returns a destination to fill, or none if all that are left have to wait.
pub fn Schedule.next(edit self) -> Turn? {
  claim if result is some(turn) {
    if turn.uses_spare {
      @free_spares == old @free_spares - 1
    } else {
      is_safe(@plan, @is_full, turn.destination)
    }
  }

  claim @is_full == old @is_full and @max_spares == old @max_spares

  if not @ready.is_empty() {
    return Turn { destination: @ready.remove(@choose()), uses_spare: false }
  }

  if @free_spares == 0 { return none }
  while (try @stages.get(@first_waiting)) is not :waiting { @first_waiting += 1 }
  @stages[@first_waiting] = :in_spare
  @free_spares -= 1
  Turn { destination: @first_waiting, uses_spare: true }
}

// Returns the index of the ready destination to take. The thread that asks has usually just
// finished one, and the next one's first source is in its cache. Failing that, it goes where no
// other thread is about to arrive.
fn Schedule.choose(self) -> Size {
  require not @ready.is_empty()

  index = place_for(@ready, @following)
  if @ready.get(index) == @following { return index }
  window = @ready.last_items(searched_regions)
  lane = window.find_last_where(region => region % lane_regions == 0 or @is_full[region - 1])
  @ready.size - window.size + (lane else (window.size / 2))
}

fn place_for(ready: [Size], region: Size) -> Size {
  window = ready.last_items(sorted_regions)
  ready.size - window.size + window.partition_point(other => other > region)
}

// Records that a destination is full, which may make its sources safe. Returns the regions whose
// old buffers are now spares.
pub fn Schedule.finish(edit self, destination: Size) -> List<Size> {
  require not @is_full[destination]
  claim every region in result { is_safe(@plan, @is_full, region) and @is_full[region] }
  claim @free_spares == old @free_spares + result.size and @max_spares == old @max_spares
  claim every region in 0..@is_full.size {
    @is_full[region] == (region == destination or (old @is_full)[region])
  }

  @is_full[destination] = true
  @following = destination + 1
  var released = List<Size>()
  for region in @plan.sources[destination] + [destination] {
    if region >= @stages.size { continue }
    if not @plan.readers[region].all(reader => @is_full[reader]) { continue }
    if @stages[region] is :waiting {
      @stages[region] = :in_place
      @ready.insert(place_for(@ready, region), region)
    } else if @stages[region] is :in_spare and @is_full[region] {
      @stages[region] = :swapped
      @free_spares += 1
      released.push(region)
    }
  }

  released
}
