fn ticks_at(readings_ms: [F64]) -> List<Int> {
  var ticker = Ticker(), ticks = List<Int>()
  for reading in readings_ms { ticks.push(ticker.advance_to(reading)) }

  ticks
}

test "a second has 60 ticks at any frame rate" {
  frames = each(5, 12, 60, 144)
  readings = List.filled_by(frames + 1, frame => 7_000.0 + 1000.0 * F64(frame) / F64(frames))
  expect ticks_at(readings).sum() == 60
}

test "a long gap brings a quarter of a second, and the rest is never made up" {
  expect ticks_at([0.0, 60_000.0, 60_100.0]) == [0, 15, 6]
}

test "a reading that's older than the last counts no time twice" {
  expect ticks_at([0.0, 200.0, 100.0, 300.0]) == [0, 12, 0, 6]
}
