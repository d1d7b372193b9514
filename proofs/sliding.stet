part of sliding

// Whether a region's old buffer has left `old_regions`. One that keeps some of its own words only
// leaves with its own job, or once that has filled a spare.
spec fn is_given_up(schedule: Schedule, region: Size) -> Bool {
  is_safe(schedule.plan, schedule.is_full, region)
    and (not lists(schedule.plan.sources, region, region)
      or schedule.stages.get(region) is some(:in_place | :swapped))
}

// The number of buffers that no destination has taken.
spec fn Buffers.count(self) -> Int {
  @old_regions.count(contents => contents is not none) + @emptied.size
}

spec fn Buffers.has_as_many_as(self, other: Buffers) -> Bool {
  @count() == other.count()
    and @spares_made == other.spares_made
    and @came_from_the_same_heap_as(other)
}

spec fn is_in_step(schedule: Schedule, buffers: Buffers) -> Bool {
  (every region, contents in buffers.old_regions {
    (contents is none) == is_given_up(schedule, region)
  })
    and buffers.count() + schedule.stages.count(stage => stage.is_taken())
      == buffers.old_regions.size + buffers.spares_made
}

proof fn keeps_what_is_needed(schedule: Schedule, buffers: Buffers) {
  require every region, contents in buffers.old_regions {
    (contents is none) == is_given_up(schedule, region)
  }

  claim every region, contents in buffers.old_regions {
    every destination, stage in schedule.stages {
      if lists(schedule.plan.sources, destination, region) and not schedule.is_full[destination] {
        contents is not none or (destination == region and stage is :in_place)
      }
    }
  }
}

// Only a destination that's in a spare has two buffers.
proof fn spares_are_counted(schedule: Schedule, old_regions: [Frozen<Region>?], end: Int) {
  require 0 <= end <= old_regions.size
  require every region, contents in old_regions {
    (contents is none) == is_given_up(schedule, region)
  }

  spec stages = schedule.stages[..min(end, schedule.stages.size)]
  claim old_regions[..end].count(contents => contents is not none)
      + stages.count(stage => stage.is_taken())
    <= end + stages.count(stage => stage is :in_spare)

  if end > 0 { spares_are_counted(schedule, old_regions, end - 1) }
}

// Finishing a destination only frees its own sources, and the regions that the schedule releases.
proof fn gives_up_more(before: Schedule, after: Schedule, destination: Size, released: [Size]) {
  require after.plan == before.plan, destination < after.stages.size
  require every region, stage in before.stages {
    stage.leads_to(after.stages[region], released.has(region))
  }

  require every region in released {
    is_safe(after.plan, after.is_full, region) and after.is_full[region]
  }

  require every region, is_full in after.is_full {
    is_full == (region == destination or before.is_full[region])
  }

  claim every region in 0..after.is_full.size {
    is_given_up(after, region)
      == (is_given_up(before, region)
        or released.has(region)
        or (lists(after.plan.sources, destination, region)
          and is_safe(after.plan, after.is_full, region)
          and not lists(after.plan.sources, region, region)))
  }

  claim after.stages.count(stage => stage.is_taken())
    == before.stages.count(stage => stage.is_taken())
}

// A region has nothing past the old heap's end.
proof fn is_blank_past_the_end(buffers: Buffers, region_words: Int, index: Size) {
  require buffers.had_a_blank_end(region_words), index < buffers.original.size
  claim buffers.original[index].words.size == region_words
  claim every offset, word in buffers.original[index].words {
    index * region_words + offset < buffers.old_size or word == 0
  }

  region.has_words_of(buffers.original, region_words, index)
}
