const dusk = Moment.from_seconds(1_800_000_000)

// The milliliters in the red, yellow, green and white buckets.
fn holding(amounts: [Int]) -> Water {
  var water = Water()
  for i, bucket in Bucket.all { pour(edit water, bucket, amounts[i]) }

  water
}

fn pour(edit water: Water, bucket: Bucket, amount: Int) {
  water.rain_on(0, amount)
  water.drip_from(0, 0)
  water.land_drip(bucket)
}

// Returns the buckets that tipped themselves.
fn Evening.run(edit self, time: Duration, edit water: Water) -> List<Bucket> {
  var tipped = List<Bucket>()
  for _ in 0..time / 100ms {
    for bucket in @advance_to(@now + 100ms, water) {
      water.tip_out(bucket)
      tipped.push(bucket)
    }
  }

  tipped
}

fn tipping() -> Evening {
  var evening = Evening(0, dusk, 1)
  evening.tipper.switch(true)
  evening
}

test "left alone for ten minutes, the rain is steady and a full bucket stays full" {
  var evening = Evening(40, dusk, 1), water = holding([0, 0, 10_000, 0])
  for _ in 0..600 {
    expect evening.run(1s, edit water).is_empty() and evening.rain() == 40
  }
}

test "full buckets tip three seconds after the switch is on, and one that's a milliliter short never does" {
  var evening = Evening(0, dusk, 1), water = holding([15_999, 12_000, 10_000, 500])
  _ = evening.run(1m, edit water)
  evening.tipper.switch(true)
  expect evening.run(2.9s, edit water).is_empty()
  expect evening.run(0.2s, edit water) == [:yellow, :green]
  expect evening.run(10m, edit water).is_empty()
  expect Bucket.all.map(it => water.held_by(it)) == [15_999, 0, 0, 500]
  expect (water.on_ground, water.fallen) == (22_000, 38_499)
}

test "a bucket that's held waits until it's let go" {
  var evening = tipping(), water = holding([0, 12_000, 10_000, 0])
  evening.tipper.hold(:yellow, true)
  expect evening.run(6s, edit water) == [:green]
  evening.tipper.hold(:yellow, false)
  expect evening.run(0.1s, edit water) == [:yellow]
}

test "emptying a bucket, or turning the switch off, cancels the wait" {
  var evening = tipping(), water = holding([0, 0, 10_000, 0])
  _ = evening.run(2s, edit water)
  if each(true, false) {
    water.tip_out(:green)
    _ = evening.run(0.1s, edit water)
    pour(edit water, :green, 10_000)
  } else {
    for is_on in [false, true] { evening.tipper.switch(is_on) }
  }

  expect evening.run(2.9s, edit water).is_empty() and evening.run(0.1s, edit water) == [:green]
}

test "a bucket that's refilled at once waits its three seconds again" {
  var evening = tipping(), water = Water()
  for _ in 0..3 {
    pour(edit water, :white, 8_000)
    expect evening.run(2.9s, edit water).is_empty() and evening.run(0.1s, edit water) == [:white]
  }
}
