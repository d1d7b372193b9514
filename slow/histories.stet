// Times heaps of up to 3.8 GiB that are mostly a dead undo history, on all of the machine's cores,
// which should be idle.

import /support/histories { Histories }

fn main() {
  for heap in [
    Histories { dead_records: 15_000_000, living: 16 },
    Histories { dead_records: 15_000_000, living: 8, is_mesh_kept: true },
    Histories { dead_records: 3_000_000, living: 1 },
  ] {
    histories.check_pauses(heap, [2, 4, 256])
  }

  Console.print("more threads cost little")
}
