import ./heap { ObjectHeap }
import ./marking
import ./model

fn forwarding_for(scene: model.Scene) -> Forwarding {
  heap = ObjectHeap.from_words(scene.words(), scene.root_addresses(), 64)
  Forwarding(heap.tags.headers, marking.mark(heap, 1), heap.size)
}

test "a word goes just after the live words before it" (seed: u64) {
  scene = model.random_scene(seed)
  forwarding = forwarding_for(scene)
  live = scene.live_words()
  var position = 0
  for at, is_live in live {
    expect forwarding.new_position(at) == position
    if is_live {
      expect forwarding.old_position(position) == at
      position += 1
    }
  }

  expect forwarding.new_position(live.size) == position and forwarding.live_words == position
}

test "the runs cover just the live words of a range" (seed: u64, from: u16, length: u8) {
  scene = model.random_scene(seed)
  live = scene.live_words()
  start = Int(from) % (live.size + 1)
  end = min(start + length, live.size)
  var visited = List<Int>()
  forwarding_for(scene).each_run(start, end, (at, count) => {
    for k in 0..count { visited.push(at + k) }
  })

  expect visited == List.filled_by(end - start, k => start + k).filter(at => live[at])
}
