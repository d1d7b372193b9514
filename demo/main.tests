import system { FakeStdout }

test "the props slide down by the 24 words that were freed" {
  var stdout = FakeStdout.new()
  with Console = edit stdout { main() }
  expect stdout.out.utf8_lossy().lines() == [
    "The scene takes 256 words:",
    "  prop 1 is at 5, and its mesh is at 8",
    "  prop 2 is at 29, and its mesh is at 32",
    "  prop 3 is at 133, and its mesh is at 136",
    "Without prop 1, it packs into 232 words:",
    "  prop 2 is at 5, and its mesh is at 8",
    "  prop 3 is at 109, and its mesh is at 112",
    "The longest chain of waits:",
    "  region 1 waits for region 0",
    "  region 2 waits for region 1",
    "  region 3 waits for region 2",
  ]
}
