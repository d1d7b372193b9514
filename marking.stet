// Finds the objects that the roots lead to.
//
// The regions are dealt out to the workers like cards, and only a region's owner marks in it, so
// the marks need no locks. In each round, a worker follows links for a while, and sets aside those
// that lead to other workers' regions. Their owners get them in the next round.
//
// Links are followed a batch at a time, and not one by one, so that many cache misses overlap.

import parallel
import ./bitmap { block_words }
import ./heap { Address, ObjectHeap }

const batch_runs = 4096
const prefetch_distance = 32
const recent_slots = 2048

// Tests make these small, so that a small heap takes many rounds.
pub data Pacing {
  // With fewer runs and links than this in hand, one thread follows them. A graph that's long and
  // thin would otherwise take a round for each link.
  min_for_threads: Size = 1024,
  // A worker's round ends once it has followed this many links, which limits what's set aside.
  round_links: Size = 1 << 18,
}

// Links in a row that are yet to be followed, as their position and count in one word. A run stays
// inside one block. So it's never split between regions, and a huge array is many small runs.
type Run { packed: Int }

inline fn Run.new(at: Size, count: Int) -> Run { Run { packed: at * block_words + count - 1 } }

inline fn Run.at(self) -> Size { @packed >> 6 }

inline fn Run.count(self) -> Int { (@packed & 63) + 1 }

// While marking, each worker's marks are together, in a zone of `zone_blocks`. `offsets` has what
// to add to a position in each region to get its bit among all the marks.
type Deal {
  workers: Int,
  zone_blocks: Size,
  region_shift: Int,
  owners: List<u8>,
  offsets: List<Int>,
}

fn Deal.new(heap: ObjectHeap, threads: Int) -> Deal {
  regions = heap.size / heap.region_words + 1
  workers = min(threads, regions)
  zone_regions = regions.ceil_div(workers)
  Deal {
    workers,
    zone_blocks: zone_regions * heap.region_words / block_words,
    region_shift: heap.region_words.trailing_zeros(),
    owners: List.filled_by(regions, region => u8(region % workers)),
    offsets: List.filled_by(regions, region => {
      (region % workers * zone_regions + region / workers - region) * heap.region_words
    }),
  }
}

inline fn Deal.owner(self, at: Size) -> u8 { @owners[at >> @region_shift] }

inline fn Deal.bit(self, at: Size) -> Size { at + @offsets[at >> @region_shift] }

// Returns a bitmap of the reachable objects' headers.
pub fn mark(heap: ObjectHeap, threads: Int, pacing: Pacing = Pacing {}) -> List<u64> {
  require 1 <= threads <= 256, pacing.min_for_threads >= 1, pacing.round_links >= 1

  deal = Deal(heap, threads)
  var marks = List.filled(deal.workers * deal.zone_blocks, u64(0))
  var pending = List<Run>(), readers = List.filled(deal.workers, Reader {})
  mark_new(heap, deal, heap.roots, edit marks, 0, edit pending)
  while not pending.is_empty() {
    if pending.size >= pacing.min_for_threads and deal.workers > 1 {
      pending = mark_in_rounds(heap, deal, pacing, pending, edit marks, edit readers)
    }

    count = readers[0].read_batch(heap, edit pending)
    mark_new(heap, deal, readers[0].targets[..count], edit marks, 0, edit pending)
  }

  var in_order = List<u64>()
  in_order.reserve_exact(heap.tags.headers.size)
  for start in 0..=heap.size by heap.region_words {
    blocks = min(heap.region_words / block_words, heap.tags.headers.size - in_order.size)
    in_order.extend(marks[deal.bit(start) / block_words..][..blocks])
  }

  in_order
}

// Marks on all the workers' threads until there's too little in hand. Returns the runs that are
// left.
fn mark_in_rounds(
  heap: ObjectHeap,
  deal: Deal,
  pacing: Pacing,
  runs: [Run],
  edit marks: [u64],
  edit readers: [Reader],
) -> List<Run> {
  var stacks = List.filled(deal.workers, List<Run>())
  for run in runs { stacks[deal.owner(run.at())].push(run) }

  // The objects that were set aside in the last round, by sender and then by owner.
  var mail = List<List<List<Address>>>()
  loop {
    var sent = List.filled(deal.workers, List<List<Address>>())
    parallel.each_index(deal.workers, worker => {
      edit zone = marks.chunk(worker, deal.zone_blocks)

      // Working in `stacks` itself would have the threads fight over one cache line.
      var pending = stacks[worker].take()
      sent[worker] =
        work_round(heap, deal, pacing, worker, mail, edit zone, edit readers[worker], edit pending)
      stacks[worker] = pending
    })

    mail = sent
    letters = mail.sum(by_owner => by_owner.sum(objects => objects.size))
    if letters + stacks.sum(stack => stack.size) < pacing.min_for_threads { break }
  }

  var left = stacks.flatten()
  mark_new(heap, deal, mail.flatten().flatten(), edit marks, 0, edit left)
  left
}

// Returns the objects that it set aside, by owner.
fn work_round(
  heap: ObjectHeap,
  deal: Deal,
  pacing: Pacing,
  worker: Int,
  mail: [List<List<Address>>],
  edit zone: [u64],
  edit reader: Reader,
  edit pending: List<Run>,
) -> List<List<Address>> {
  zone_start = worker * deal.zone_blocks * block_words
  for by_owner in mail {
    mark_new(heap, deal, by_owner[worker], edit zone, zone_start, edit pending)
  }

  var found = List.filled(deal.workers, List<Address>())
  reader.links_read = 0
  while reader.links_read < pacing.round_links and not pending.is_empty() {
    count = reader.read_batch(heap, edit pending)
    for target in reader.targets[..count] { found[deal.owner(target - 1)].push(target) }
    mark_new(heap, deal, found[worker], edit zone, zone_start, edit pending)
    found[worker].clear()
  }

  found
}

// Reads links, and drops the empty ones and most repeats. Otherwise all the links to a popular
// object, such as a shared material, would be sent to its one owner.
type Reader {
  recent: [u64; recent_slots] = [0; recent_slots],
  targets: List<Address> = [],
  links_read: Int = 0,
}

// Takes the latest runs. Returns how many objects they lead to, which are the first of `targets`.
inline fn Reader.read_batch(edit self, heap: ObjectHeap, edit pending: List<Run>) -> Size {
  left = max(pending.size - batch_runs, 0)
  @targets.grow_to((pending.size - left) * block_words, 0)
  edit recent = @recent[..]
  edit targets = @targets[..]
  var count: Size = 0, links_read = 0
  for index in left..pending.size {
    if pending.get(index + prefetch_distance) is some(later) {
      heap.words_from(later.at()).prefetch(0)
    }

    run = pending[index]
    links_read += run.count()
    for link in heap.words_from(run.at())[..run.count()] {
      // Whether a link is kept is too hard to predict for a branch.
      targets[count] = Address(link)
      count += Int((link != 0) & (recent[Int(link % recent_slots)] != link))
      recent[Int(link % recent_slots)] = link
    }
  }

  pending.truncate(left)
  @links_read += links_read
  count
}

// Marks each object that isn't marked yet, and adds its links to `pending`. `marks` may be just one
// zone, which begins at the bit `start`.
inline fn mark_new(
  heap: ObjectHeap,
  deal: Deal,
  objects: [Address],
  edit marks: [u64],
  start: Size,
  edit pending: List<Run>,
) {
  links = heap.tags.links[..]
  for index, object in objects {
    if objects.get(index + prefetch_distance) is some(later) {
      marks.prefetch((deal.bit(later - 1) - start) >> 6)
      links.prefetch(later / block_words)
    }

    bit = deal.bit(object - 1) - start
    if bitmap.has(marks, bit) { continue }
    bitmap.set(edit marks, bit)

    // The links end at the first word that isn't one, which at the latest is the next header.
    var at = object
    while bitmap.has(links, at) {
      count = bitmap.run_in_block(links, at)
      pending.push(Run(at, count))
      at += count
    }
  }
}
