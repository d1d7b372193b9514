// Times 8 million nodes in scattered lists, on all of the machine's cores, which should be idle.

import /support/lists

fn main() {
  lists.check_pauses(8_000_000, 1 << 16)
  Console.print("all pauses are in proportion")
}
