fn passing(setting: Percent, seed: Int = 1) -> Showers {
  var showers = Showers(setting, seed)
  showers.switch(true)
  showers
}

// The strength after each frame.
fn Showers.run(edit self, time: Duration, frame: Duration = 1s) -> List<Int> {
  var strengths = List<Int>()
  for _ in 0..time / frame {
    @wander(frame)
    strengths.push(@strength)
  }

  strengths
}

// The length of each unbroken run of trues.
fn spells(marks: [Bool]) -> List<Int> {
  var lengths: List<Int> = [0]
  for is_marked in marks {
    if is_marked { lengths[lengths.size - 1] += 1 } else { lengths.push(0) }
  }

  lengths.filter(length => length > 0)
}

test "the rain is steady until the switch is on, and again once it's off" {
  var showers = Showers(40, 1)
  expect showers.run(10m).all(strength => strength == 40)
  showers.switch(true)
  expect showers.run(1s) == [39]
  showers.switch(false)
  expect showers.strength == 40 and showers.run(10m).all(strength => strength == 40)
}

test "moving the slider puts the strength there, and it wanders down to a quarter, rounded up" {
  (setting, lull) = each((100, 25), (80, 20), (10, 3), (5, 2), (2, 1), (1, 1), (0, 0))
  var showers = passing(80)
  _ = showers.run(3m)
  showers.set(setting)
  expect showers.strength == setting
  strengths = showers.run(30m)
  expect strengths.min() == lull and strengths.max() == setting and showers.setting == setting
}

// A silent background tab gets a turn each second.
test "any ten minutes reach both ends, even on a slow page" (setting: Percent, seed: Int) {
  frame = each(200ms, 1s)
  var showers = passing(setting, seed: seed)
  strengths = showers.run(30m, frame: frame)
  for end in [(setting + 3) / 4, setting] {
    expect spells(strengths.map(it => it != end)).all(frames => frame * (frames + 1) < 10m)
  }
}

test "the strength moves two points at most in any second" {
  var showers = passing(each(80, 100), seed: each(0..5))
  strengths = showers.run(30m, frame: 20ms)
  for i in 50..strengths.size { expect (strengths[i] - strengths[i - 50]).abs() <= 2 }
}

test "heavy spells and lulls are uneven, and differ between visits" {
  end = each(20, 80)
  var first = passing(80, seed: 1), second = passing(80, seed: 2)
  lengths = spells(first.run(1h).map(it => it == end))
  expect Set.of(lengths).size > 6 and lengths != spells(second.run(1h).map(it => it == end))
}
