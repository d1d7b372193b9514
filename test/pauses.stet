// A pause has to stay in proportion to the heap, whatever its shape, its regions and its threads.
// So this times awkward heaps against the plain compactor, and checks that the two agree.

import compactor { Address, ObjectHeap, RegionWords, Threads }
import cores
import random
import /support/plain
import /support/timing { Limit, Times }

const heap_words = 1 << 22

// Each of these is two or three times what the slowest heap needs.
const tiny_regions_limit = Limit { percent: 2000, tries: 5 }
const default_regions_limit = Limit { percent: 500, tries: 5 }

// A heap has `lists` linked lists of records, in no order. Each record also has `fan` links into
// one long list that's in order.
data Graph { lists: Size, fan: Size }

fn main() {
  // The jobs are the same as on many cores, but none has to wait for one.
  cores.at_most(1)

  // Two are only just wide enough for marking to go on threads. The rest are near the width at
  // which it looks for lists to scout.
  var graphs: List<Graph> = [Graph { lists: 520, fan: 0 }, Graph { lists: 1, fan: 600 }]
  for lists in [1, 4, 16] {
    for fan in [1, 3, 14] { graphs.push(Graph { lists, fan }) }
  }

  for graph in graphs {
    for threads in [1, 256] {
      check(graph, 64, threads, tiny_regions_limit)
      check(graph, 1 << 16, threads, default_regions_limit)
    }
  }

  Console.print("all pauses are in proportion")
}

fn check(graph: Graph, region_words: RegionWords, threads: Threads, limit: Limit) {
  run = "{graph}, with regions of {region_words} words and {threads} threads"
  timing.check(run, limit, () => {
    var heap = build(graph, region_words)
    var expected = heap.words(), roots = copy heap.roots

    // Tiny regions take some time even if there's only one object to move.
    var one_object = ObjectHeap.new(region_words)
    _ = one_object.allocate(0, 0)
    one_object.set_roots([one_object.allocate(0, u32(heap.size))])

    (_, usual) = timing.timed(() => {
      plain.compact(edit expected, edit roots)
      _ = compactor.compact(replace(edit one_object, ObjectHeap.new()), 1)
    })

    pause = timing.pack(edit heap, threads)
    if heap.words() != expected or heap.roots != roots { panic("wrong heap: {run}") }
    Times { usual, time: pause.time }
  })
}

fn build(graph: Graph, region_words: RegionWords) -> ObjectHeap {
  var heap = ObjectHeap.new(region_words), rng = random.new(1)
  _ = heap.allocate(0, 0)
  var nodes = List<Address>(), records = List<Address>()
  while heap.size < heap_words {
    if graph.fan > 0 and rng.chance(0.93) {
      node = heap.allocate(1, 40)
      heap.set_link(node, 0, nodes.last())
      nodes.push(node)
    } else {
      records.push(heap.allocate(u32(graph.fan + 1), 0))
    }
  }

  rng.shuffle(edit records)
  for index, record in records {
    for link in 0..graph.fan { heap.set_link(record, link, rng.choice(nodes)) }
    heap.set_link(record, graph.fan, records.get(index + graph.lists))
  }

  heap.set_roots(records.first_items(graph.lists).list())
  heap
}
