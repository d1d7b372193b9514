// A few more scattered lists mustn't make for a much longer pause. This has a quarter of the nodes
// of slow/lists.stet, in as many regions.

import cores
import /support/lists

fn main() {
  // No job has to wait for a core, however busy the machine is.
  cores.at_most(1)

  lists.check_pauses(2_000_000, 1 << 14)
  Console.print("all pauses are in proportion")
}
