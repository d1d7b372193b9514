import random

// Runs of live and dead words, from one word long to more than a page.
fn random_words(size: Size, edit rng: random.Rng) -> List<Bool> {
  var live = List<Bool>()
  while live.size < size {
    live.grow_by(1 + rng.below(1 << rng.below(14)), rng.chance(0.5))
  }

  live.truncate(size)
  live
}

test "it answers as a plain list of the words does" (seed: u64) {
  var rng = random.new(seed)
  for size in [64, 1024, 4 * page_words] {
    plain = random_words(size, edit rng)
    var bits = List.filled(size / 64, u64(0))
    for at, is_live in plain { bits[at / 64] |= u64(is_live) << (at % 64) }
    live = LiveWords(bits)
    expect live.bits() == bits

    var count = 0
    for at, is_live in plain {
      expect live.has(at) == is_live and live.count_before(at) == count
      count += Int(is_live)
    }

    expect live.count == count

    start = rng.below(size)
    end = start + rng.below(size - start + 1)
    expect found_runs(live, start, end) == plain_runs(plain, start, end)
  }
}

fn found_runs(live: LiveWords, start: Size, end: Size) -> List<(Int, Int)> {
  var runs = List<(Int, Int)>(), from = live.find(true, start, end)
  while from < end {
    to = live.find(false, from, end)
    runs.push((from, to))
    from = live.find(true, to, end)
  }

  runs
}

fn plain_runs(live: [Bool], start: Int, end: Int) -> List<(Int, Int)> {
  var runs = List<(Int, Int)>(), from = start
  for at in start..=end {
    if at < end and live[at] { continue }
    if from < at { runs.push((from, at)) }
    from = at + 1
  }

  runs
}
