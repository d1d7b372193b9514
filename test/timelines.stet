// Overlapping lists mustn't take much longer to pack in large regions than in default ones.

import cores
import random
import /support/timelines { Timeline }

const drawn_words = 1 << 22

fn main() {
  // No job has to wait for a core, however busy the machine is.
  cores.at_most(1)

  timelines.check_pauses(Timeline { versions: 2001, width: 2000, frame_links: 2000 }, 1 << 24)

  // There's a width from each power of two. The frames and the versions each fill up to half a
  // heap.
  var rng = random.new(1)
  for bits in 1..=16 {
    width = (1 << bits) + rng.below(1 << bits)
    step = 1 + rng.below(1 << rng.below(bits))
    versions = drawn_words / 4 / (width + 2)
    frame_links = u32(rng.below(drawn_words / 2 / (versions * step + width)))
    timelines.check_pauses(
      Timeline { versions, width, frame_links, step },
      drawn_words >> rng.below(3),
    )
  }

  Console.print("all pauses are in proportion")
}
