// Decides which destination a free thread takes next. It knows nothing of threads or buffers, so
// tests can run it in any order that they could.
//
// A destination is filled in place once it's safe. If none is, a thread fills the lowest one that's
// waiting in a spare buffer, which frees its sources early and so cuts the chain. That buffer then
// is the region, with no copying back, and the region's old buffer becomes a spare in its turn.

import ./plan { Plan, lists }

// Threads start this many destinations apart, where they can.
const lane_regions = 32

// Only this many of the ready destinations are kept in order, and searched, since with tiny regions
// there can be millions.
const sorted_regions = 4096
const searched_regions = 8 * lane_regions

// A destination is `ready` once it's safe, and `in_place` once it has been taken as such. It's
// `in_spare` for as long as it has two buffers, and is `swapped` afterward.
pub type Stage = waiting | ready | in_place | in_spare | swapped

pub data Turn { destination: Size, uses_spare: Bool }

pub type Schedule {
  pub readonly plan: Plan,
  // For each region, whether it has been filled as a destination.
  pub readonly is_full: List<Bool>,
  pub readonly stages: List<Stage>,
  // The destinations that are safe, and that nobody has taken. The lower ones come later.
  ready: List<Size>,
  // No destination below this one is waiting.
  first_waiting: Size = 0,
  // The destination after the one that was finished last.
  following: Size = 0,
  pub readonly max_spares: Size,
  pub readonly free_spares: Size,
}
  claim @is_full.size == @plan.readers.size and @stages.size == @plan.sources.size
  claim every region, stage in @stages {
    stage.fits(is_safe(@plan, @is_full, region), @is_full[region])
  }
  claim every region in @stages.size..@is_full.size { not @is_full[region] }
  claim lists_the_ready(@ready, @stages)
  claim every region, stage in @stages { region >= @first_waiting or stage is not :waiting }
  claim @free_spares + @stages.count(stage => stage is :in_spare) == @max_spares

// Whether no other destination still needs a region's old contents.
pub spec fn is_safe(plan: Plan, is_full: [Bool], region: Int) -> Bool {
  0 <= region < plan.readers.size
    and every reader in plan.readers[region] { reader < is_full.size and is_full[reader] }
}

// Whether a destination can be at this stage. It waits, or holds a spare, no longer than it has to.
pub spec fn Stage.fits(self, is_safe: Bool, is_full: Bool) -> Bool {
  match self {
    :waiting => not is_safe and not is_full
    :ready => is_safe and not is_full
    :in_place => is_safe
    :in_spare => not (is_safe and is_full)
    :swapped => is_safe and is_full
  }
}

// Whether a destination can go on to the stage `after` when another is finished.
pub spec fn Stage.leads_to(self, after: Stage, is_released: Bool) -> Bool {
  if is_released {
    self is :in_spare and after is :swapped
  } else {
    after == self or (self is :waiting and after is :ready)
  }
}

pub fn Stage.is_taken(self) -> Bool { self is not (:waiting | :ready) }

spec fn lists_the_ready(ready: [Size], stages: [Stage]) -> Bool {
  every region: Size {
    ready.count_of(region) == Int(stages.get(region) is some(:ready))
  }
}

pub spec fn Schedule.is_new(self) -> Bool {
  (every is_full in @is_full { not is_full }) and every stage in @stages { not stage.is_taken() }
}

pub fn Schedule.new(take plan: Plan, spares: Size) -> Schedule {
  claim result.is_new()
  claim result.max_spares == spares and result.plan == old plan

  var stages = List.filled(plan.sources.size, Stage.waiting), ready = List<Size>()
  for region in reverse 0..plan.sources.size {
    if plan.readers[region].is_empty() {
      stages[region] = :ready
      ready.push(region)
    }
  }

  is_full = List.filled(plan.readers.size, false)
  Schedule { plan, is_full, stages, ready, max_spares: spares, free_spares: spares }
}

// Whether a region's buffer can be given to any destination, since nothing will be read from it
// again.
pub fn Schedule.is_emptied(self, region: Size) -> Bool {
  // Each destination that gets any of its words is full, and it keeps none of them itself.
  claim result == (is_safe(@plan, @is_full, region) and not lists(@plan.sources, region, region))

  not @plan.feeds_itself(region) and @plan.readers[region].all(reader => @is_full[reader])
}

// Returns a destination to fill, or none if all that are left have to wait.
pub fn Schedule.next(edit self) -> Turn? {
  claim if result is some(turn) {
    if turn.uses_spare {
      @free_spares == old @free_spares - 1
    } else {
      is_safe(@plan, @is_full, turn.destination)
    }
  }

  // No destination is handed out twice, and none is held back.
  claim if result is some(turn) {
    (old @stages).get(turn.destination)
        == some(if turn.uses_spare { Stage.waiting } else { :ready })
      and @stages == (old @stages).with_item_at(
        turn.destination,
        if turn.uses_spare { Stage.in_spare } else { :in_place },
      )
  } else {
    @stages == old @stages and every stage in @stages {
      stage.is_taken() or (stage is :waiting and @free_spares == 0)
    }
  }

  claim @is_full == old @is_full and @max_spares == old @max_spares and @plan == old @plan

  if not @ready.is_empty() {
    index = @choose()
    destination = @ready.remove(index)
    @stages[destination] = :in_place
    return Turn { destination, uses_spare: false }
  }

  if @free_spares == 0 { return none }
  while (try @stages.get(@first_waiting)) is not :waiting { @first_waiting += 1 }
  @stages[@first_waiting] = :in_spare
  @free_spares -= 1
  Turn { destination: @first_waiting, uses_spare: true }
}

// Returns the index of the ready destination to take. The thread that asks has usually just
// finished one, and the next one's first source is in its cache. Failing that, it goes where no
// other thread is about to arrive.
fn Schedule.choose(self) -> Size {
  require not @ready.is_empty()

  index = place_for(@ready, @following)
  if @ready.get(index) == @following { return index }
  window = @ready.last_items(searched_regions)
  lane = window.find_last_where(region => region % lane_regions == 0 or @is_full[region - 1])
  @ready.size - window.size + (lane else (window.size / 2))
}

fn place_for(ready: [Size], region: Size) -> Size {
  window = ready.last_items(sorted_regions)
  ready.size - window.size + window.partition_point(other => other > region)
}

// Records that a destination is full, which may make its sources safe. Returns the regions whose
// old buffers are now spares.
pub fn Schedule.finish(edit self, destination: Size) -> List<Size> {
  require @stages[destination].is_taken() and not @is_full[destination]
  claim every region in result { is_safe(@plan, @is_full, region) and @is_full[region] }
  claim @free_spares == old @free_spares + result.size and @max_spares == old @max_spares
  claim @plan == old @plan
    and every region, before in old @stages { before.leads_to(@stages[region], result.has(region)) }
  claim every region in 0..@is_full.size {
    @is_full[region] == (region == destination or (old @is_full)[region])
  }

  @is_full[destination] = true
  @following = destination + 1
  var released = List<Size>()
  affected = @plan.sources[destination] + [destination]
  prove every region in 0..@stages.size {
    affected.has(region) or is_safe(@plan, @is_full, region) == is_safe(@plan, old @is_full, region)
  }

  for index, region in affected {
    invariant every r, stage in @stages {
      stage.fits(is_safe(@plan, @is_full, r), @is_full[r])
        or (stage == (old @stages)[r] and affected[index..].has(r))
    }

    if region >= @stages.size { continue }
    if not @plan.readers[region].all(reader => @is_full[reader]) { continue }
    if @stages[region] is :waiting {
      @stages[region] = :ready
      @ready.insert(place_for(@ready, region), region)
    } else if @stages[region] is :in_spare and @is_full[region] {
      @stages[region] = :swapped
      @free_spares += 1
      released.push(region)
    }
  }

  released
}

// A compaction never gets stuck, even with no spares: if each destination that was taken is full,
// and none is ready, then they're all full.
pub proof fn never_stuck(schedule: Schedule) {
  require every region, stage in schedule.stages {
    stage is not :ready and (not stage.is_taken() or schedule.is_full[region])
  }

  claim every region in 0..schedule.stages.size { schedule.is_full[region] }

  // A destination only waits for lower ones, so the lowest that isn't full would be ready.
  prove every end in 0..schedule.stages.size + 1 {
    every region in 0..end { schedule.is_full[region] }
  }
}
