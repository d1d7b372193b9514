import system { FakeStdout }

test "the garbage goes, and the mesh keeps its data" {
  var stdout = FakeStdout.new()
  with Console = edit stdout { main() }
  expect stdout.out.utf8_lossy().lines() == ["6 words, and the mesh has 42"]
}
