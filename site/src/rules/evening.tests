import ./pouring { pour }

const dusk = Moment.from_seconds(1_800_000_000)

// The milliliters in the red, yellow, green and white buckets.
fn holding(amounts: [Int]) -> Water {
  var water = Water()
  for i, bucket in Bucket.all { pour(edit water, amounts[i], bucket) }

  water
}

// Returns the buckets that tipped themselves.
fn Evening.run(edit self, time: Duration, edit water: Water) -> List<Bucket> {
  var tipped = List<Bucket>()
  for _ in 0..time / 100ms {
    for bucket in @advance_to(@now + 100ms, water) {
      water.tip_out(bucket)
      tipped.push(bucket)
    }
  }

  tipped
}

fn tipping() -> Evening {
  var evening = Evening(0, dusk, 1)
  evening.tipper.switch(true)
  evening
}

test "left alone for ten minutes, the rain is steady and a full bucket stays full" {
  var evening = Evening(40, dusk, 1), water = holding([0, 0, 10_000, 0])
  for _ in 0..600 {
    expect evening.run(1s, edit water).is_empty() and evening.rain() == 40
  }
}

test "35 seconds into passing showers, a setting of 100 has eased to between 55 and 84" (
  seed: Int,
) {
  var evening = Evening(100, dusk, seed), water = Water()
  evening.showers.switch(true)
  _ = evening.run(35s, edit water)
  expect 55 <= evening.rain() <= 84
}

test "full buckets tip three seconds after the switch is on, and one that's a milliliter short never does" {
  var evening = Evening(0, dusk, 1), water = holding([15_999, 12_000, 10_000, 500])
  _ = evening.run(1m, edit water)
  evening.tipper.switch(true)
  expect evening.run(2.9s, edit water).is_empty()
  expect evening.run(0.2s, edit water) == [:yellow, :green]
  expect evening.run(10m, edit water).is_empty()
  expect Bucket.all.map(it => water.held_by(it)) == [15_999, 0, 0, 500]
  expect (water.on_ground, water.fallen) == (22_000, 38_499)
}

test "a bucket that's held waits until it's let go" {
  var evening = tipping(), water = holding([0, 12_000, 10_000, 0])
  evening.tipper.hold(:yellow, true)
  expect evening.run(6s, edit water) == [:green]
  evening.tipper.hold(:yellow, false)
  expect evening.run(0.1s, edit water) == [:yellow]
}

test "emptying a bucket, or turning the switch off, cancels the wait" {
  var evening = tipping(), water = holding([0, 0, 10_000, 0])
  _ = evening.run(2s, edit water)
  if each(true, false) {
    water.tip_out(:green)
    _ = evening.run(0.1s, edit water)
    pour(edit water, 10_000, :green)
  } else {
    for is_on in [false, true] { evening.tipper.switch(is_on) }
  }

  expect evening.run(2.9s, edit water).is_empty() and evening.run(0.1s, edit water) == [:green]
}

test "a bucket that's refilled at once waits its three seconds again" {
  var evening = tipping(), water = Water()
  for _ in 0..3 {
    pour(edit water, 8_000, :white)
    expect evening.run(2.9s, edit water).is_empty() and evening.run(0.1s, edit water) == [:white]
  }
}

// Returns the rain that's falling then.
fn Evening.run_until_left(edit self, left: Duration, edit water: Water) -> Int {
  expect @run((@countdown.left else panic("there's no countdown")) - left, edit water).is_empty()
  @rain()
}

test "the rain dies away over the last five minutes, and then the setting goes to 0" {
  var evening = Evening(80, dusk, 1), water = Water()
  evening.countdown = Countdown(:quarter_hour)
  for (left, rain) in [
    (10m, 80),
    (5m, 80),
    (150.1s, 41),
    (150s, 40),
    (30s, 8),
    (1s, 1),
    (0.1s, 1),
  ] {
    expect evening.run_until_left(left, edit water) == rain and evening.showers.setting == 80
  }

  expect evening.run_until_left(0s, edit water) == 0 and evening.showers.setting == 0
  expect evening.countdown.length == :endless
}

// Rain is 80, both switches are on, and the strength was 60 with 5:00 left. The green bucket filled
// with 4:00 left, and now there's 2:30.
fn half_faded() -> (Evening, Water) {
  for seed in 0..1_000 {
    var evening = Evening(80, dusk, seed), water = Water()
    evening.showers.switch(true)
    evening.tipper.switch(true)
    evening.countdown = Countdown(:quarter_hour)
    if evening.run_until_left(5m, edit water) != 60 { continue }
    _ = evening.run_until_left(4m, edit water)
    pour(edit water, 10_000, :green)
    expect evening.run_until_left(150s, edit water) == 30
    return (evening, water)
  }

  panic("no shower was at 60")
}

test "in the last five minutes the showers stand still, and no bucket tips then or afterward" {
  var (evening, water) = half_faded()
  expect evening.run_until_left(1m, edit water) == 12
  expect evening.run(2m, edit water).is_empty()
  expect evening.rain() == 0 and not evening.showers.is_on and not evening.tipper.is_on
}

test "moving the slider in the fade changes what falls, and not when it ends" {
  var (evening, water) = half_faded()
  evening.showers.set(100)
  expect evening.rain() == 50
  for (time, rain) in [(149.9s, 1), (0.1s, 0)] {
    expect evening.run(time, edit water).is_empty() and evening.rain() == rain
  }
}

test "calling off the fade brings back the showers, and tips the bucket that was waiting" {
  var (evening, water) = half_faded()
  evening.countdown = each(Countdown(:endless), Countdown(:half_hour))
  expect evening.rain() == 60
  expect evening.run(3s, edit water) == [:green] and evening.rain() != 60
}

test "a clock that's set back neither strengthens the fading rain nor puts off its end" {
  var (evening, water) = half_faded()
  expect evening.advance_to(dusk - 1h, water).is_empty() and evening.rain() == 30
  expect evening.run(150s, edit water).is_empty() and evening.rain() == 0
}

test "sleeping through the end tips no bucket" {
  var evening = tipping()
  evening.countdown = Countdown(:hour)
  expect evening.advance_to(dusk + each(55m, 1h, 9_000h), holding([16_000, 0, 0, 0])).is_empty()
}
