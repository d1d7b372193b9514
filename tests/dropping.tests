// Dropping the end of a heap, as a caller sees it.

import compactor { BadDrop, Dropped, ObjectHeap, Report, compact, compact_and_report }

const weak: u64 = 1 << 63

// The header of an object that has one data word.
const one_word: u64 = 1 << 32

const three_objects: List<u64> = [one_word, 7, one_word, 8, one_word, 9]

test "a new object starts out blank, where the first dropped one began" {
  var heap = ObjectHeap.from_words(three_objects, [1])
  expect heap.drop_from(3) == Dropped { freed_words: 4, report: Report {} }
  expect heap.words() == [one_word, 7] and not heap.has_object(3) and not heap.has_object(5)

  expect heap.allocate(1, 2) == 3
  expect heap.link(3, 0) is none and heap.data(3, 0) == 0 and heap.data(3, 1) == 0
  expect not heap.has_object(5)
}

test "the dropped objects may link to each other and to those that stay" {
  var heap = ObjectHeap.from_words([one_word, 7, 2, 1, 6, 1, 3], [1])
  expect heap.drop_from(3).freed_words == 5 and heap.words() == [one_word, 7]
  expect compact(heap, 4).heap.words() == [one_word, 7]
}

test "a drop from where there's no object fails" {
  var heap = ObjectHeap.from_words(three_objects, [1])
  for address in [0, 2, 7, -1, Int.min_value(), Int.max_value()] {
    expect heap.drop_from(address) fails BadDrop.no_object(address)
    expect heap.words() == three_objects
  }

  expect heap.drop_from(5).freed_words == 2
  expect heap.drop_from(5) fails BadDrop.no_object(5)
}

test "garbage before a drop waits for the next compaction" {
  var heap = ObjectHeap.from_words(three_objects, [3])
  expect heap.drop_from(5).freed_words == 2 and heap.words() == [one_word, 7, one_word, 8]

  packed = compact(heap, 4).heap
  expect packed.words() == [one_word, 8] and packed.roots == [1]
}

test "a heap with no roots can be dropped whole" {
  var heap = ObjectHeap.from_words(three_objects, [])
  expect heap.drop_from(1).freed_words == 6 and heap.size == 0
  expect heap.allocate(0, 0) == 1
}

test "a dropped object that spanned regions leaves nothing behind" {
  var heap = ObjectHeap.new(64)
  heap.set_roots([heap.allocate(0, 99)])
  for index in 0..99 { heap.set_data(1, index, 5) }
  expect heap.allocate(300, 0) == 101 and heap.allocate(0, 0) == 402
  for index in 0..300 { heap.set_link(101, index, 1) }

  expect heap.drop_from(402).freed_words == 1 and heap.drop_from(101).freed_words == 301
  for index in 0..50 { expect heap.allocate(0, 1) == 101 + 2 * index }
  heap.set_roots([1, 199])

  packed = compact(heap, each(1, 4)).heap
  expect packed.words() == [99 * one_word] + List.filled(99, u64(5)) + [one_word, 0]
  expect packed.roots == [1, 101]
}

test "an object that a root leads to isn't dropped" {
  var heap = ObjectHeap.from_words(three_objects, [1, each(3, 5)])
  expect heap.drop_from(3) fails BadDrop.held_by_root(1)
  expect heap.words() == three_objects
}

// The weak link is met first, and has to outlast the refusal.
test "nor is one that a strong link leads to, even from garbage, until that link is emptied" {
  words: List<u64> = [0, 2, weak + 5, each(5, 6), 0, 0]
  var heap = ObjectHeap.from_words(words, [each(1, 2)])
  handle = heap.new_handle(5)
  expect heap.drop_from(5) fails BadDrop.held_by_link(2, 1)
  expect heap.words() == words and heap.address_of(handle) == 5

  heap.set_link(2, 1, none)
  expect heap.drop_from(5).freed_words == 2 and heap.words() == [0, 2, 0, 0]
}

test "weak links and handles don't come to lead to the objects that take the dropped addresses" {
  // The root's data looks like a link to a dropped object.
  var heap = ObjectHeap.from_words([one_word + 3, weak + 1, weak + 6, weak + 7, 6, 0, 0], [1])
  for object in [7, 1, 6, 6] { _ = heap.new_handle(object) }
  heap.release_handle(3)

  expect heap.drop_from(6).report == Report { dead_handles: [1, 4], emptied_links: 2 }
  expect heap.allocate(0, 0) == 6 and heap.allocate(0, 0) == 7
  expect heap.words() == [one_word + 3, weak + 1, 0, 0, 6, 0, 0]
  expect heap.address_of(each(1, 3, 4)) is none and heap.address_of(2) == 1
  expect heap.new_handle(1) == 5
  expect compact_and_report(heap, 4).1 == Report {}
}

test "a refusal says what's in the way" {
  expect "{BadDrop.no_object(2)}" == "no object has the address 2"
  expect "{BadDrop.held_by_root(1)}" == "root 1 leads to an object that would be dropped"
  expect "{BadDrop.held_by_link(3, 0)}"
    == "link 0 of the object at 3 leads to an object that would be dropped"
}
