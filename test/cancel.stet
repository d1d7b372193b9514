// Dropping an import has to be far quicker than a compaction. This is a tenth of slow/cancel.stet.

import /bench/cancel

fn main() {
  cancel.check_drops(11_500)
  cancel.check_refusal(11_500, 300)
  Console.print("all drops are quick")
}
