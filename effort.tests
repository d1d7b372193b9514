test "the forecast comes to follow the latest letters, whatever came before" (
  letters: u16,
  effort: u32,
) {
  var forecast = Forecast.new()
  forecast.learn(letters, effort)

  (batch, per_letter) = (each(10, 512, 5000), each(0, 1, 300))
  for _ in 0..max(20, 20_000 / batch) { forecast.learn(batch, batch * per_letter) }

  // Rounding down loses less than a unit for each letter.
  expected = 1000 * (for_letter + per_letter)
  expect expected - 1000 < forecast.effort_for(1000) <= expected + 1
}

// One visit to a huge region can find a billion objects, and send as many letters.
test "the largest heaps don't overflow the forecast" {
  var forecast = Forecast.new()
  forecast.learn(1, for_finding << 32)
  expect forecast.effort_for(1 << 32) > worth_threads
}
