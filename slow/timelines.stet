// Times 464 MiB of overlapping lists in one huge region, on all of the machine's cores.

import /support/timelines { Timeline }

fn main() {
  timelines.check_pauses(Timeline { versions: 4501, width: 4500, frame_links: 4500 }, 1 << 26)
  Console.print("all pauses are in proportion")
}
