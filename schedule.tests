import random
import ./model

type Count = Size where it <= 4

test "in any order, each destination is taken once, as soon as it's safe" (
  counts: List<Count>,
  seed: u64,
) {
  live_counts = counts.map(count => Size(count))
  var schedule = Schedule(Plan(live_counts, 4))
  var rng = random.new(seed)

  // The words that haven't reached their destinations.
  var left = model.moves(live_counts, 4)
  var running = List<Size>()
  while not left.is_empty() {
    while running.is_empty() or rng.chance(0.7) {
      needed = left.filter(((from, to)) => from != to).map(((from, _)) => from)
      region = schedule.next() else {
        expect left.all(((_, to)) => running.has(to) or needed.has(to))
        break
      }

      expect not needed.has(region)
      expect not running.has(region) and left.any(((_, to)) => to == region)
      running.push(region)
    }

    expect not running.is_empty()
    done = running.swap_remove(rng.below(running.size))
    schedule.finish(done)
    left.retain(((_, to)) => to != done)
  }

  expect schedule.next() is none
}
