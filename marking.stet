// Finds the words of the objects that the roots lead to.
//
// Neighboring regions make up a zone. A thread takes a zone that has letters waiting, along with
// its marks, so those need no locks. It gives them back with the letters that it has for other
// zones.

import ./bins { Bins, has_letter }
import ./crew
import ./effort { Forecast }
import ./heap { Address, ObjectHeap }
import ./live_words { LiveWords }
import ./scouting
import ./tracing { Marks, Tracer }

// There are many more zones than threads, so that no thread is left with much to do at the end.
const zones_per_thread = 24

// But a job gets one zone's share of the letters, and may write to every other zone. So the cost of
// the mail grows with the square of the zones, whether or not there are cores for them.
const most_zones = 96

// The more jobs are out, the fewer letters build up for the next. So for each this many, the mail
// has to hold another `min_effort` of work.
const jobs_per_min_effort = 4

// One thread fetches this many letters' objects at a time. Many more wouldn't stay in its cache.
const prefetch_letters = 64

// With more letters than this in hand, their cache misses overlap without any scouting.
const max_lists = 16

// Scouting keeps each call's work in proportion to the list that it finds. But it can't tell that
// it has been along that list before, and any number of letters may lead into one. So no more
// scouts are sent out once the work of all the calls comes to one node for each this many words of
// the heap.
const words_per_scouted_node = 32

// Tests make these small, so that a small heap takes many jobs.
pub data Pacing {
  // With fewer letters than this in hand, one thread delivers them. A graph that's long and thin
  // would otherwise take a job for each link.
  min_for_threads: Size = 512,
  // It also delivers any that are expected to take less effort than this in all.
  min_effort: Size = effort.worth_threads,
  // A job stops once it has sent this many letters beyond twice those that it got, which limits how
  // fast they can pile up. When one thread delivers them, it stops at this many.
  job_letters: Size = 1 << 16,
  lists: scouting.Pacing = scouting.Pacing {},
}

// Some letters for one zone.
type Bundle { zone: Size, letters: List<Address> }

// The letters for one zone, in the bundles that they were sent in.
type Mail = List<List<Address>>

// A zone has `1 << zone_shift` regions. Its marks are none while a job has them.
type Marking {
  zone_shift: Int,
  marks: List<List<Marks>?>,
  mail: List<Mail>,
  letter_count: Int = 0,
  next_zone: Size = 0,
  // The jobs that have been handed out, and not yet finished.
  jobs: Size = 0,
  // This many words at the start of the heap are all marked.
  settled: Size = 0,
  // The scouts' work so far, in nodes.
  scouted: Size = 0,
  forecast: Forecast = Forecast.new(),
  // Those that jobs have finished with. Making one can take far longer than the job itself.
  sorters: List<Sorter> = [],
}
  // A tracer passes over a link to a settled object, so it had better be marked.
  claim if @marks.first() is some(some(zone)) { are_settled(zone, @settled) }
  // `mark` only comes for the letters if it has counted some.
  claim @letter_count == @mail.sum(mail => letters_in(mail))
  claim every sorter in @sorters { sorter.is_empty() }

spec fn are_settled(first_zone: [Marks], settled: Size) -> Bool {
  every at in 0..settled { first_zone.first() is some(marks) and marks.has(at) }
}

spec fn letters_in(bundles: [List<Address>]) -> Int {
  claim result >= 0

  bundles.sum(bundle => bundle.size)
}

spec fn is_bundled(bundles: [Bundle], letter: Address) -> Bool {
  any bundle in bundles { bundle.letters.has(letter) }
}

spec fn Marking.has_letter(self, letter: Address) -> Bool {
  any mail in @mail { has_letter(mail, letter) }
}

type Job { zone: Size, marks: List<Marks>, mail: Mail, settled: Size, sorter: Sorter? }
  claim if @zone == 0 { are_settled(@marks, @settled) }
  claim if @sorter is some(sorter) { sorter.is_empty() }

// `bundles` has the letters that are yet to be delivered.
type Done {
  zone: Size,
  marks: List<Marks>,
  settled: Size,
  bundles: List<Bundle>,
  sorter: Sorter,
  // The number of letters that were delivered, and the effort that they took.
  delivered: Size,
  effort: Size,
  // All that the job's tracer sent.
  sent: ProofOnly<List<Address>>,
}
  claim if @zone == 0 { are_settled(@marks, @settled) }
  claim @sorter.is_empty()

// Whether a letter's object is marked in `zone`, whose first region is `first`.
spec fn is_marked(zone: [Marks], first: Int, region_words: Int, letter: Address) -> Bool {
  any index, marks in zone { marks.has(letter - 1 - (first + index) * region_words) }
}

// Returns each region's live words, up to the one that the position `heap.size` is in.
pub fn mark(heap: ObjectHeap, threads: Int, pacing: Pacing = Pacing {}) -> List<LiveWords> {
  require 1 <= threads <= 256, pacing.min_for_threads >= 1

  max_zones = min(threads * zones_per_thread, most_zones)
  var marking = Marking(heap.size / heap.region_words + 1, max_zones)
  var tracer = Tracer(0, pacing.job_letters), letters = copy heap.roots, steps = 0
  while not letters.is_empty() {
    invariant marking.letter_count == 0

    // Looking for lists less and less often limits what's wasted on a heap that has none.
    steps += 1
    if steps.is_power_of_two() and letters.size <= max_lists {
      marking.post_lists(heap, letters, threads, pacing.lists)
    }

    if not marking.is_worth_threads(letters.size, pacing) {
      marking.deliver(heap, letters, edit tracer, pacing)
      tracer.hand_over(edit letters)
    }

    if marking.letter_count > 0 or marking.is_worth_threads(letters.size, pacing) {
      marking.post(by_zone(heap, letters.take(), marking.zone_shift))
      marking = deliver_on_threads(marking, heap, threads, pacing)
      letters = marking.take_letters()
    }
  }

  marking.into_live_words(heap.region_words)
}

fn Marking.new(regions: Size, max_zones: Size) -> Marking {
  zone_shift = (regions.ceil_div(max_zones) - 1).bit_width()
  var marks = List<List<Marks>?>()
  for first in 0..regions by 1 << zone_shift {
    marks.push(List.filled(min(1 << zone_shift, regions - first), Marks.blank))
  }

  Marking { zone_shift, mail: List.filled(marks.size, Mail()), marks }
}

// Posts letters to the nodes of any long lists that start at `heads`.
fn Marking.post_lists(
  edit self,
  heap: ObjectHeap,
  heads: [Address],
  threads: Int,
  pacing: scouting.Pacing,
) {
  if heap.size <= pacing.stripe_words { return }
  for head in heads {
    if @scouted > heap.size / words_per_scouted_node { return }

    // A letter to an overhang isn't an object's address.
    if not heap.has_object(head) { continue }

    // The last letters in hand are often for nodes of a list that's all marked by now.
    if @marks_of(heap.region_of(head - 1)).is_marked(heap.offset_of(head - 1)) { continue }
    scouted =
      scouting.scout(heap, head, threads, pacing, nodes => @post(by_zone(heap, nodes, @zone_shift)))
    @scouted += scouted
  }
}

fn Marking.is_worth_threads(self, letters: Size, pacing: Pacing) -> Bool {
  min_effort = pacing.min_effort * (1 + @jobs / jobs_per_min_effort)
  letters >= pacing.min_for_threads and @forecast.effort_for(letters) >= min_effort
}

// Delivers letters one by one, on this thread. A few can lead to millions, as those for a huge
// array of links do, or be far more work than was expected. Then it posts the rest for the threads.
fn Marking.deliver(
  edit self,
  heap: ObjectHeap,
  letters: [Address],
  edit tracer: Tracer,
  pacing: Pacing,
) {
  effort_before = tracer.effort
  for index, letter in letters {
    spent = tracer.effort - effort_before
    if tracer.sent.size > tracer.max_sent
        or (spent > pacing.min_effort and letters.size - index >= pacing.min_for_threads) {
      @forecast.learn(index, spent)
      return @post(by_zone(heap, letters[index..], @zone_shift))
    }

    if index % prefetch_letters == 0 {
      for later in letters[index..].first_items(prefetch_letters) {
        heap.prefetch(later - 1)
        @marks_of(heap.region_of(later - 1)).prefetch(heap.offset_of(later - 1))
      }
    }

    region = heap.region_of(letter - 1)
    tracer.visit(heap, region, letters[index..=index], edit @marks_of(region))
  }

  @forecast.learn(letters.size, tracer.effort - effort_before)
}

inline fn Marking.marks_of(self, region: Size) -> edit Marks {
  edit zone = @marks[region >> @zone_shift] else panic("a job still has a zone")
  zone[region & ((1 << @zone_shift) - 1)]
}

// Goes on until the letters in hand aren't worth it.
fn deliver_on_threads(
  take marking: Marking,
  heap: ObjectHeap,
  threads: Int,
  pacing: Pacing,
) -> Marking {
  zone_shift = marking.zone_shift
  first_zone = marking.marks[0] else panic("a job still has a zone")
  marking.settled = first_zone[0].end_of_run(marking.settled)
  crew.work_through(
    marking,
    at_once: threads,
    next: (edit state) => state.next(pacing),
    run: (take job) => work(job, heap, zone_shift, pacing),
    finish: (edit state, take done) => state.finish(done),
  )
}

// The zones take turns, so that each one's letters build up into batches.
fn Marking.next(edit self, pacing: Pacing) -> Job? {
  claim if result is some(job) {
    job.settled == old @settled
      and some(job.marks) == (old @marks)[job.zone]
      and job.mail == (old @mail)[job.zone]
      and @mail == (old @mail).with_item_at(job.zone, [])
  } else {
    @mail == old @mail
  }

  if not @is_worth_threads(@letter_count, pacing) { return none }
  for _ in 0..@mail.size {
    invariant @marks == old @marks and @mail == old @mail

    zone = @next_zone
    @next_zone = (zone + 1) % @mail.size
    if @mail[zone].is_empty() { continue }
    marks = @marks[zone].take() else continue
    @letter_count -= count_letters(@mail[zone])
    @jobs += 1
    return Job { zone, marks, mail: @mail[zone].take(), settled: @settled, sorter: @sorters.pop() }
  }

  none
}

fn Marking.finish(edit self, take done: Done) {
  claim @marks == (old @marks).with_item_at(old done.zone, some(old done.marks))
  claim every letter: Address {
    @has_letter(letter) == ((old self).has_letter(letter) or is_bundled(old done.bundles, letter))
  }

  if done.zone == 0 { @settled = done.marks[0].end_of_run(done.settled) }
  @marks[done.zone] = take done.marks
  @forecast.learn(done.delivered, done.effort)
  @jobs -= 1
  @sorters.push(take done.sorter)
  @post(take done.bundles)
}

fn Marking.post(edit self, take bundles: List<Bundle>) {
  claim every letter: Address {
    @has_letter(letter) == ((old self).has_letter(letter) or is_bundled(old bundles, letter))
  }

  claim @marks == old @marks

  for index, bundle in take bundles {
    invariant every letter: Address {
      @has_letter(letter)
        == ((old self).has_letter(letter) or is_bundled((old bundles)[..index], letter))
    }

    @letter_count += bundle.letters.size
    @mail[bundle.zone].push(take bundle.letters)
  }
}

fn Marking.take_letters(edit self) -> List<Address> {
  claim every letter: Address { result.has(letter) == (old self).has_letter(letter) }
  claim @letter_count == 0

  var letters = List<Address>()
  for edit mail in @mail { letters.append(mail.take().flatten()) }
  @letter_count = 0
  letters
}

fn Marking.into_live_words(take self, region_words: Size) -> List<LiveWords> {
  // Marking doesn't end while there's a letter in the mail.
  proved require @letter_count == 0

  var regions = List<Marks>()
  for zone in take @marks { regions.append(zone else panic("a job still has a zone")) }
  var live = List<LiveWords>()
  for marks in take regions { live.push(marks.into_live_words(region_words)) }
  live
}

// Delivers a zone's letters, and those that its regions then send to each other.
fn work(take job: Job, heap: ObjectHeap, zone_shift: Int, pacing: Pacing) -> Done {
  // No mark is ever taken back, so what was settled stays so.
  claim result.zone == old job.zone and result.marks.size == old job.marks.size
  claim every index, marks in result.marks { marks.has_all_of((old job.marks)[index]) }

  // Each letter that it got or sent has been delivered, or else is passed on.
  claim every letter: Address {
    if has_letter(old job.mail, letter) or result.sent.has(letter) {
      is_marked(result.marks, result.zone << zone_shift, heap.region_words, letter)
        or is_bundled(result.bundles, letter)
    }
  }

  // It starts no visit once it has sent its limit, so its letters can't pile up.
  claim before Tracer.visit(visitor) {
    visitor.handed_over.size + visitor.sent.size <= pacing.job_letters + 2 * letters_in(job.mail)
  }

  spec given = job
  var marks = take job.marks, tracer = Tracer(job.settled, pacing.job_letters)
  var sorter = (take job.sorter) else Sorter(heap, 1 << zone_shift, zone_shift)
  sorter.first_region = job.zone << zone_shift
  most_sent = pacing.job_letters + 2 * count_letters(job.mail)
  for index, bundle in take job.mail {
    invariant sorter.is_sorted(heap.region_words)
      and sorter.first_region == given.zone << zone_shift
    invariant every letter: Address {
      sorter.has_letter(letter) == has_letter(given.mail[..index], letter)
    }

    sorter.add(heap, bundle)
  }

  sorter.inboxes.put_in_order()

  var sent = 0, delivered = 0, letters = List<Address>()
  while sent <= most_sent {
    invariant sorter.is_sorted(heap.region_words)
      and sorter.first_region == given.zone << zone_shift
    invariant every letter: Address {
      not (has_letter(given.mail, letter) or tracer.handed_over.has(letter))
        or is_marked(marks, sorter.first_region, heap.region_words, letter)
        or sorter.has_letter(letter)
    }

    spec unvisited = marks
    (index, inbox) = sorter.inboxes.take_next() else break
    tracer.visit(heap, sorter.first_region + index, inbox, edit marks[index])
    prove every letter: Address {
      not (is_marked(unvisited, sorter.first_region, heap.region_words, letter)
          or inbox.has(letter))
        or is_marked(marks, sorter.first_region, heap.region_words, letter)
    }

    tracer.hand_over(edit letters)
    delivered += inbox.size
    sent += letters.size
    sorter.add(heap, letters)
  }

  bundles = sorter.take_bundles()
  Done {
    zone: job.zone,
    marks,
    settled: job.settled,
    bundles,
    sorter,
    delivered,
    effort: tracer.effort,
    sent: tracer.handed_over,
  }
}

// Sorts the letters for one zone by region, and all others by zone.
type Sorter { zone_shift: Int, first_region: Size = 0, inboxes: Bins, outboxes: Bins }

spec fn Sorter.has_letter(self, letter: Address) -> Bool {
  @inboxes.has(letter) or @outboxes.has(letter)
}

spec fn Sorter.is_empty(self) -> Bool { @inboxes.is_empty() and @outboxes.is_empty() }

spec fn Sorter.is_sorted(self, region_words: Int) -> Bool {
  every index, inbox in @inboxes.letters {
    every letter in inbox {
      0 <= letter - 1 - (@first_region + index) * region_words < region_words
    }
  }
}

fn Sorter.new(heap: ObjectHeap, regions: Size, zone_shift: Int) -> Sorter {
  zones = (heap.region_of(heap.size) >> zone_shift) + 1
  Sorter { zone_shift, inboxes: Bins(regions), outboxes: Bins(zones) }
}

fn Sorter.add(edit self, heap: ObjectHeap, letters: [Address]) {
  claim every letter: Address {
    @has_letter(letter) == ((old self).has_letter(letter) or letters.has(letter))
  }

  claim @first_region == old @first_region
  claim if (old self).is_sorted(heap.region_words) { @is_sorted(heap.region_words) }

  for letter in letters {
    region = heap.region_of(letter - 1)
    index = region - @first_region
    if 0 <= index < @inboxes.letters.size {
      if @inboxes.letters[index].is_empty() { heap.prefetch(letter - 1) }
      @inboxes.add(index, letter)
    } else {
      @outboxes.add(region >> @zone_shift, letter)
    }
  }
}

// The letters that are still in the inboxes go back to their zone.
fn Sorter.take_bundles(edit self) -> List<Bundle> {
  claim every letter: Address { is_bundled(result, letter) == (old self).has_letter(letter) }
  claim @is_empty()

  var bundles = List<Bundle>()
  while @outboxes.take_next() is some((zone, letters)) { bundles.push(Bundle { zone, letters }) }

  while @inboxes.take_next() is some((_, letters)) {
    invariant every letter: Address {
      (is_bundled(bundles, letter) or @has_letter(letter)) == (old self).has_letter(letter)
    }

    bundles.push(Bundle { zone: @first_region >> @zone_shift, letters })
  }

  bundles
}

fn by_zone(heap: ObjectHeap, letters: [Address], zone_shift: Int) -> List<Bundle> {
  claim every letter: Address { is_bundled(result, letter) == letters.has(letter) }

  var sorter = Sorter(heap, regions: 0, zone_shift)
  sorter.add(heap, letters)
  sorter.take_bundles()
}

fn count_letters(bundles: [List<Address>]) -> Int { bundles.sum(bundle => bundle.size) }
