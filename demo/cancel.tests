import system { FakeStdout }

test "the cancelled import is taken back" {
  var stdout = FakeStdout.new()
  with Console = edit stdout { expect main() == 0 }
  expect stdout.out.utf8_lossy().lines() == ["1003 words were freed, and 2 are left"]
}
