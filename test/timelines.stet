// Overlapping lists mustn't take much longer to pack in large regions than in default ones.

import cores
import /bench/timelines { Timeline }

fn main() {
  // No job has to wait for a core, however busy the machine is.
  cores.at_most(1)

  timelines.check_pauses(Timeline { versions: 2001, width: 2000, frame_links: 2000 }, 1 << 24)
  Console.print("all pauses are in proportion")
}
