// Cancelling an import has to be quick, whatever led to it and whatever came before. This is a
// tenth of slow/cancel.stet.

import /support/cancel

fn main() {
  cancel.check_drops(11_500)
  for count in [300, 5000] { cancel.check_refusal(11_500, count) }
  cancel.check_packed_import(11_500, 20)
  for count in [300, 2000] { cancel.check_preview(11_500, count) }
  Console.print("all drops are quick")
}
