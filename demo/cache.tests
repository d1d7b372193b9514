import system { FakeStdout }

test "the teapot's thumbnail is dropped, and the lamp's follows its mesh" {
  var stdout = FakeStdout.new()
  with Console = edit stdout { main() }
  expect stdout.out.utf8_lossy().lines() == ["a picture of the lamp, whose mesh is now at 4"]
}
