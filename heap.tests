import ./fixtures { one_word, panics, weak }

test "objects lie end to end, as a header, links and data" {
  var heap = ObjectHeap.new()
  first = heap.allocate(2, 1)
  second = heap.allocate(0, 0)
  heap.set_link(first, 1, second)
  heap.set_data(first, 0, 77)

  expect (first, second) == (1, 5)
  expect heap.words() == [0x1_0000_0002, 0, 5, 77, 0]
  expect heap.link(first, 0) is none and heap.link(first, 1) == second
  expect [-1, 0, 1, 2, 3, 4, 5, 6, 64].filter(address => heap.has_object(address)) == [1, 5]
}

test "an object can span several regions" {
  var heap = ObjectHeap.new(64)
  small = heap.allocate(0, 61)
  large = heap.allocate(100, 100)
  heap.set_link(large, 99, small)
  heap.set_data(large, 99, 5)

  expect heap.regions.size == 5
  expect (heap.link_count(large), heap.data_count(large)) == (100, 100)
  expect heap.link(large, 99) == small and heap.data(large, 99) == 5
}

test "a link can be emptied again" {
  var heap = ObjectHeap.new()
  object = heap.allocate(1, 0)
  heap.set_link(object, 0, object)
  heap.set_link(object, 0, none)
  expect heap.link(object, 0) is none
}

test "a weak link is read like any other, until it's set the usual way or emptied" {
  var heap = ObjectHeap.new()
  object = heap.allocate(1, 0)
  expect not heap.is_weak_link(object, 0)

  heap.set_weak_link(object, 0, object)
  expect heap.link(object, 0) == object and heap.is_weak_link(object, 0)
  expect heap.words() == [1, weak + 1]

  heap.set_link(object, 0, object)
  expect heap.words() == [1, 1] and not heap.is_weak_link(object, 0)

  heap.set_weak_link(object, 0, none)
  expect heap.words() == [1, 0] and not heap.is_weak_link(object, 0)
}

type Call = set_roots | set_link | set_weak_link | link | data

// The heap's one object is at 1, and has one link and one data word.
test "an address or an index that's one too high panics" {
  (call, excess) = (each(Call.all), each(0, 1))
  is_refused = panics(() => {
    var heap = ObjectHeap.from_words([one_word + 1, 0, 7], [1])
    match call {
      :set_roots => heap.set_roots([1 + excess])
      :set_link => heap.set_link(1, 0, 1 + excess)
      :set_weak_link => heap.set_weak_link(1, 0, 1 + excess)
      :link => _ = heap.link(1, excess)
      :data => _ = heap.data(1, excess)
    }
  })

  expect is_refused == (excess == 1)
}

test "a weak link is loaded only if it leads to an object" {
  expect ObjectHeap.from_words([1, weak + 1], [1]).is_weak_link(1, 0)
  expect ObjectHeap.from_words([1, weak + each(0, 2)], [1]) fails :bad_link(1)
}

test "a heap is loaded from its words" {
  heap = ObjectHeap.from_words([0x1_0000_0002, 0, 5, 77, 0], [5, 1])
  expect heap.link(1, 1) == 5 and heap.data(1, 0) == 77
  expect heap.roots == [5, 1]
}

test "a damaged image is refused" {
  expect ObjectHeap.from_words([0, 2, 0], []) fails :cut_off(2)
  expect ObjectHeap.from_words([u64.max_value()], []) fails :cut_off(1)
  expect ObjectHeap.from_words([2, 0, each(2, 4, u64.max_value())], []) fails :bad_link(2)
  expect ObjectHeap.from_words([1, 0], [1, each(0, 2, 3)]) fails :bad_root(1)
}

test "any words are either refused or loaded unchanged" (words: List<u64>, roots: List<Address>) {
  heap = ObjectHeap.from_words(words, roots, 64) catch _ { return }
  expect heap.words() == words
}

test "a refusal says where the damage is" {
  expect "{BadImage.cut_off(2)}" == "the object at 2 runs past the end of the heap"
  expect "{BadImage.bad_link(7)}" == "the link in word 7 doesn't lead to an object"
  expect "{BadImage.bad_root(1)}" == "root 1 doesn't lead to an object"
}
