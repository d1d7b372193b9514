// Decides which destination a free thread takes next. It knows nothing of threads or buffers, so
// tests can run it in any order that they could.

import ./plan { Plan }

pub type Schedule {
  pub readonly plan: Plan,
  // For each region, whether it has been filled as a destination.
  is_full: List<Bool>,
  // The destinations that are safe, and that nobody has taken.
  ready: List<Size>,
}
  claim every region in @ready { is_safe(@plan, @is_full, region) }

// Whether no other destination still needs a region's old contents.
spec fn is_safe(plan: Plan, is_full: [Bool], region: Size) -> Bool {
  region < plan.readers.size
    and every reader in plan.readers[region] { reader < is_full.size and is_full[reader] }
}

pub fn Schedule.new(take plan: Plan) -> Schedule {
  claim every is_full in result.is_full { not is_full }

  var ready = List<Size>()
  for region in reverse 0..plan.sources.size {
    if plan.readers[region].is_empty() { ready.push(region) }
  }

  Schedule { is_full: List.filled(plan.readers.size, false), ready, plan }
}

// Returns a destination to fill, or none if all that are left have to wait.
pub fn Schedule.next(edit self) -> Size? {
  claim if result is some(region) { is_safe(@plan, @is_full, region) }
  claim @is_full == old @is_full

  @ready.pop()
}

// Records that a destination is full, which may make its sources safe.
pub fn Schedule.finish(edit self, destination: Size) {
  require not @is_full[destination]
  claim every region in 0..@is_full.size {
    @is_full[region] == (region == destination or (old @is_full)[region])
  }

  @is_full[destination] = true
  for source in @plan.sources[destination] {
    if source == destination or source >= @plan.sources.size { continue }
    if @plan.readers[source].all(reader => @is_full[reader]) { @ready.push(source) }
  }
}
