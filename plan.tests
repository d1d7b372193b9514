import ./model

type Count = Size where it <= 4

test "each destination is fed by the regions whose words land in it" (counts: List<Count>) {
  live_counts = counts.map(count => Size(count))
  plan = Plan(live_counts, 4)
  var moves = model.moves(live_counts, 4)
  moves.dedup()

  expect plan.sources.size == (moves.last().map(((_, to)) => to + 1) else 0)
  for destination, sources in plan.sources {
    expect sources == moves.filter(((_, to)) => to == destination).map(((from, _)) => from)
  }

  for region, readers in plan.readers {
    expect readers
      == moves.filter(((from, to)) => from == region and to != region).map(((_, to)) => to)
  }
}

test "the chain is made of real waits, and none is longer" (counts: List<Count>) {
  live_counts = counts.map(count => Size(count))
  chain = Plan(live_counts, 4).longest_chain()
  moves = model.moves(live_counts, 4)

  expect chain.size == max(model.rounds_to_fill(moves) - 1, 0)
  for index, wait in chain {
    expect wait.region != wait.waits_for and moves.has((wait.region, wait.waits_for))
    if index > 0 { expect wait.waits_for == chain[index - 1].region }
  }
}

fn chain_of(live_counts: List<Size>) -> List<(Size, Size)> {
  Plan(live_counts, 4).longest_chain().map(wait => (wait.region, wait.waits_for))
}

test chain_of {
  []              => []
  [4, 4, 1]       => []
  [3, 4, 4, 4]    => [(1, 0), (2, 1), (3, 2)]
  [0, 0, 4, 4, 4] => [(2, 0)]
  [2, 2, 2, 4, 4] => [(1, 0), (2, 1), (3, 2)]
}

test "of several longest chains, the one that ends at the lowest region is returned" {
  // Region 2 waits for 0, and region 3 for 1.
  expect chain_of([0, 0, 4, 4, 4, 4]) == [(2, 0)]
}
