import random
import ./live_words { LiveWords }

test "released handles are swept away, in whatever order they go" (seed: u64) {
  var handles = Handles.new(), rng = random.new(seed)
  var left = List.filled_by(100, index => handles.add(index + 1))
  rng.shuffle(edit left)
  while left.pop() is some(handle) {
    handles.release(handle)
    expect handles.object_of(handle) is none and handles.entries.size <= 2 * left.size
    expect left.all(other => handles.object_of(other) == other)
  }

  expect handles.add(1) == 101
}

test "a compaction leaves no entry for a dead or released handle" {
  var handles = Handles.new()
  for object in 1..=4 { _ = handles.add(object) }
  handles.release(3)

  // These are four empty objects, of which the second is dead.
  (kept, dead) = handles.after(Forwarding([LiveWords([0b1101])], 64))
  expect dead == [2] and kept.next == 5
  expect kept.entries
    == [LivingHandle { handle: 1, object: 1 }, LivingHandle { handle: 4, object: 3 }]
}

test "a refusal says what's wrong with the handles" {
  expect "{BadHandles.bad_next(0)}" == "the next handle's number is 0, which is below 1"
  expect "{BadHandles.bad_number(1)}"
    == "the handles' numbers don't ascend from 1 to below the next one, at entry 1"
  expect "{BadHandles.bad_address(2)}" == "the handle in entry 2 doesn't lead to an object"
}
