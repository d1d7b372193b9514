// More threads mustn't lengthen the pause after a long undo history is thrown away. This has a
// fifth of the dead records of slow/histories.stet.

import cores
import /support/histories { Histories }

fn main() {
  // With one core, all that more threads can add is their cost, and no job has to wait for a core.
  cores.at_most(1)

  for heap in [
    Histories { dead_records: 3_000_000, living: 16 },
    Histories { dead_records: 3_000_000, living: 8, is_mesh_kept: true },
    Histories { dead_records: 3_000_000, living: 1 },
  ] {
    histories.check_pauses(heap, [2, 256])
  }

  Console.print("more threads cost little")
}
