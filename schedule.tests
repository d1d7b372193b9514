import random
import ./model

type Count = Size where it <= 4

test "in any order, each destination is taken once, as soon as it's safe or a spare is free" (
  counts: List<Count>,
  spares: Count,
  seed: u64,
) {
  live_counts = counts.map(count => Size(count))
  var schedule = Schedule(Plan(live_counts, 4), spares)
  var rng = random.new(seed)

  // The words that haven't reached their destinations.
  var left = model.moves(live_counts, 4)
  var running = List<Size>(), holding_spares = List<Size>()
  while not left.is_empty() {
    while running.is_empty() or rng.chance(0.7) {
      needed = left.filter(((from, to)) => from != to).map(((from, _)) => from)
      turn = schedule.next() else {
        untaken = left.map(((_, to)) => to).filter(to => not running.has(to))
        expect untaken.all(to => needed.has(to) and holding_spares.size == spares)
        break
      }

      region = turn.destination
      expect turn.uses_spare == needed.has(region)
      if turn.uses_spare { holding_spares.push(region) }
      expect holding_spares.size <= spares
      expect not running.has(region) and left.any(((_, to)) => to == region)
      running.push(region)
    }

    expect not running.is_empty()
    done = running.swap_remove(rng.below(running.size))
    left.retain(((_, to)) => to != done)

    // A spare comes back once no word is left to move into or out of its region.
    released =
      holding_spares.filter(region => left.all(((from, to)) => from != region and to != region))
    expect schedule.finish(done).sorted() == released.sorted()
    holding_spares.retain(region => not released.has(region))
  }

  expect schedule.next() is none
}

// Counts the rounds that threads in step take to fill 100 regions, when each waits for the last.
fn rounds_for_one_chain(threads: Int, spares: Size) -> Int {
  var live_counts = List.filled(100, Size(4))
  live_counts[0] = 3
  var schedule = Schedule(Plan(live_counts, 4), spares)
  var rounds = 0
  loop {
    var running = List<Size>()
    while running.size < threads and schedule.next() is some(turn) {
      running.push(turn.destination)
    }

    if running.is_empty() { return rounds }
    for destination in running { _ = schedule.finish(destination) }
    rounds += 1
  }
}

test rounds_for_one_chain {
  4, 0 => 100
  4, 1 => 50
  4, 3 => 25
  4, 9 => 25
  1, 9 => 100
}

test "threads start apart, and each goes on from the destination that it finished" {
  var schedule = Schedule(Plan(List.filled(100, Size(0)) + List.filled(100, Size(4)), 4), 0)
  expect List.filled_by(3, _ => schedule.next()?.destination) == [0, lane_regions, 2 * lane_regions]
  _ = schedule.finish(lane_regions)
  expect schedule.next()?.destination == lane_regions + 1
}

test "with more destinations ready than are kept in order, each is still taken once" {
  set_time_limit(120s)
  count = sorted_regions + 500

  // The first half of the destinations are ready at once, and each then frees one of the rest.
  var schedule = Schedule(Plan(List.filled(count, Size(0)) + List.filled(2 * count, Size(4)), 4), 0)
  var taken = List<Size>()
  while schedule.next() is some(turn) {
    taken.push(turn.destination)
    _ = schedule.finish(turn.destination)
  }

  expect taken.sorted() == List.filled_by(2 * count, destination => Size(destination))

  // One thread goes straight up through those that were kept in order.
  expect taken.first_items(sorted_regions)
    == List.filled_by(sorted_regions, destination => Size(destination))
}
