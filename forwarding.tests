import ./fixtures { load }
import ./marking
import ./model

fn forwarding_for(scene: model.Scene) -> Forwarding { Forwarding(marking.mark(load(scene), 1), 64) }

test "a word goes just after the live words before it" (seed: u64) {
  scene = model.random_scene(seed)
  forwarding = forwarding_for(scene)
  live = scene.live_words()
  var position = 0
  for at, is_live in live {
    expect forwarding.new_position(at) == position
    if is_live {
      expect forwarding.first_offset(at / 64, position) == at % 64
      position += 1
    }
  }

  expect forwarding.new_position(live.size) == position and forwarding.live_words == position
  expect forwarding.first_dead == (live.find(false) else live.size)
}

test "a stretch grows past a cut, but never over a dead word" (gaps: List<u8>, middle: u16) {
  blocks = 112  // A stretch can reach across all of these.
  var bits = List.filled(blocks, u64.max_value())
  for block in gaps.first_items(4) { bits[Int(block) % blocks] = ~(u64(1) << (block % 64)) }
  forwarding = Forwarding(bits.chunks(16).map(region => LiveWords(region)), 1024)
  at = Int(middle) % (blocks * 64)
  stretch = forwarding.stretch_around(at, at)
  end = stretch.start + stretch.size

  expect stretch.start <= at <= end
  for address in stretch.start..=end {
    expect forwarding.new_position(address) == address - stretch.distance
  }

  for beyond in [stretch.start - 128, end + 128] {
    if 0 <= beyond < blocks * 64 { expect forwarding.dead_before(beyond) != stretch.distance }
  }
}
