import system { FakeStdout }
import /fixtures { panics }

const limit = Limit { percent: 200, slack: 5ms, tries: 3 }

// Returns how many of `times` were tried, against a usual time of 10 ms.
fn count_tries(times: [Duration]) -> Size {
  var stdout = FakeStdout.new(), tried: Size = 0
  with Console = edit stdout {
    check("a test", limit, () => {
      tried += 1
      Times { time: times[tried - 1], usual: 10ms }
    })
  }

  tried
}

test "a check ends at the first time that's within its limit" {
  expect count_tries([1ms, 1ms]) == 1
  expect count_tries([1s, 25ms + 1us, 25ms]) == 3
}

test "a check panics once it has used up its tries" {
  expect panics(() => _ = count_tries([1s, 1s, 1s, 1ms]))
}
