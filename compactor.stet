// A parallel compactor that slides a heap's reachable objects together, and keeps their order.

pub module

import parallel
import ./bitmap { set_before }
import ./crew
import ./forwarding { Forwarding }
import ./handles
import ./heap
import ./marking
import ./plan { Plan }
import ./schedule { Schedule }
import ./sliding { Slid }

pub type ObjectHeap = heap.ObjectHeap
pub type Address = heap.Address
pub type RegionWords = heap.RegionWords
pub type BadImage = heap.BadImage
pub type Report = heap.Report
pub type Dropped = heap.Dropped
pub type BadDrop = heap.BadDrop
pub type Link = heap.Link
pub type Handle = handles.Handle
pub type LivingHandle = handles.LivingHandle
pub type SavedHandles = handles.SavedHandles
pub type BadHandles = handles.BadHandles
pub type Wait = plan.Wait

// Stet runs a program on at most 256 cores.
pub type Threads = Int where 1 <= it <= 256

// Spares are allocated one at a time, and each takes longer than filling a region does. So beyond a
// few, there's only one for each `regions_per_spare` regions of the packed heap.
const few_spares = 8
const regions_per_spare = 32

// The report isn't one of these fields, since a caller that takes this apart has to name them all.
pub data Compacted {
  heap: ObjectHeap,
  // The most waits that follow one from another, before spares cut it. It depends only on the heap.
  longest_chain: List<Wait>,
  // The number of spare buffers that were needed, which depends on the threads' timing.
  spares_used: Size,
}

// Removes the objects that strong links don't lead to from the roots, and slides the rest to the
// start of the heap, on at most `threads` threads. The links, roots and handles are corrected. A
// weak link to a removed object is emptied, and a handle on one dies. Any other address that the
// caller has kept is out of date.
//
// A thread that would have to wait may use one of `spares` extra buffers, each the size of a
// region. By default there are two for each thread, since a filled one is held until the chain
// catches up with it. They're only allocated as they're needed, and a small heap gets eight at
// most.
pub fn compact(take old_heap: ObjectHeap, threads: Threads, spares: Size? = none) -> Compacted
    uses parallel.AgendaSlots {
  claim before compact_and_report(given, allowed_threads, allowed_spares) {
    identical(given, old old_heap) and allowed_threads == threads and allowed_spares == spares
  }

  claim any compact_and_report() returned both { identical(result, both.0) }
  claim never uses parallel.AgendaSlots except [compact_and_report]

  (packed, _) = compact_and_report(old_heap, threads, spares)
  packed
}

// Does what `compact` does, and also says what was lost.
pub fn compact_and_report(
  take old_heap: ObjectHeap,
  threads: Threads,
  spares: Size? = none,
) -> (Compacted, Report) uses parallel.AgendaSlots {
  spec given = old old_heap

  // A heap is only passed over if it can't have garbage, as ObjectHeap's claims say.
  claim if given.may_have_garbage {
    marking.mark returned _ and sliding.slide returned _
  } else {
    identical(result.0.heap, given) and result.1 == Report {}
  }

  // Marking's and sliding's jobs are offered all the threads that the caller allows. Neither they
  // nor the scouts get more.
  claim before crew.work_through(_, at_once) { at_once == threads }
  claim before crew.filled_by(count, _) { count <= threads }
  claim never uses parallel.AgendaSlots except [crew.work_through]

  claim before marking.mark(_, markers, _) { markers == threads }
  claim before sliding.slide(_, _, _, sliders) { sliders == threads }

  // However many threads and spares are allowed, the spares stay a small part of a large heap.
  claim before sliding.slide(_, schedule, _, _) {
    schedule.max_spares == min(spares else (2 * threads), max(8, schedule.plan.sources.size / 32))
  }

  // Sliding gets the heap as it was given, so it knows which words are blank already.
  claim before sliding.slide(unpacked, _, _, _) { identical(unpacked, given) }

  // The packed heap gets the filled destinations and their reaches, which a later drop relies on.
  claim every sliding.slide() returned slid {
    result.0.heap.regions == slid.regions and result.0.heap.reaches == slid.reaches
  }

  // Each root is corrected once, and keeps its place among the roots.
  claim every Forwarding.new(_, _) returned made {
    result.0.heap.size == made.live_words
      and result.0.heap.roots.size == given.roots.size
      and every index, root in given.roots {
        result.0.heap.roots[index] == set_before(made.marks, root)
      }
  }

  // So is each survivor's handle. The others die, and just those are reported.
  claim every Forwarding.new(_, _) returned made {
    result.0.heap.handles.follow(given.handles, made.marks)
      and given.handles.loses(result.1.dead_handles, made.marks)
  }

  if not old_heap.may_have_garbage {
    return (Compacted { heap: old_heap, longest_chain: [], spares_used: 0 }, Report {})
  }

  region_words = old_heap.region_words
  forwarding = Forwarding(marking.mark(old_heap, threads), region_words)
  roots = old_heap.roots.map(root => forwarding.new_position(root))
  (kept_handles, dead_handles) = old_heap.handles.after(forwarding)

  moves = Plan.of(forwarding, old_heap.regions.size)
  longest_chain = moves.longest_chain()
  useful_spares = max(few_spares, moves.sources.size / regions_per_spare)
  Slid { regions, reaches, spares_used, emptied_links } = sliding.slide(
    old_heap,
    Schedule(moves, min(spares else (2 * threads), useful_spares)),
    forwarding,
    threads,
  )
  size = forwarding.live_words
  packed = ObjectHeap.from_parts(region_words, size, roots, regions, reaches, kept_handles)
  (Compacted { heap: packed, longest_chain, spares_used }, Report { dead_handles, emptied_links })
}
