// Times dropping 115 MiB from the working day's 4 GiB scene. Comparing the words takes 14 GiB.

import /support/cancel

fn main() {
  cancel.check_drops(115_000)
  for count in [3000, 50_000] { cancel.check_refusal(115_000, count) }
  cancel.check_packed_import(115_000, 200)
  for count in [3000, 20_000] { cancel.check_preview(115_000, count) }
  Console.print("all drops are quick")
}
