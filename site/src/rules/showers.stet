// The Rain slider's setting, and the strength that wanders below it while showers are passing.
import random { Rng }
import ./numbers { Percent }

// The time from a heavy spell to a lull, or back. That's 75 points at most, so 0.8 s or more each.
type CrossingSeconds = Int where 60 <= it <= 120

pub type Showers {
  pub readonly is_on: Bool = false,
  pub readonly setting: Percent,
  pub readonly strength: Percent,
  is_easing: Bool = true,
  crossing_seconds: CrossingSeconds = 60,
  // The time until the strength next moves.
  rest: Duration = 0s,
  rng: Rng,
}
  // The strength is from a quarter of the setting up to the setting, and only showers lower it.
  claim @setting <= 4 * @strength and @strength <= @setting
  claim @is_on or @strength == @setting

pub fn Showers.new(setting: Percent, seed: Int) -> Showers {
  Showers { setting, strength: setting, rng: random.new(seed) }
}

pub fn Showers.set(edit self, setting: Percent) {
  claim @setting == setting and @strength == setting and @is_on == old @is_on

  @setting = setting
  @strength = setting
  @start_crossing()
  @rest = 1s
}

pub fn Showers.switch(edit self, is_on: Bool) {
  claim @is_on == is_on and @setting == old @setting and @strength == @setting

  @set(@setting)
  @is_on = is_on
}

pub fn Showers.wander(edit self, elapsed: Duration) {
  require elapsed >= 0s
  claim @is_on == old @is_on and @setting == old @setting

  // It moves a point at a time, however long it's been, and rests for 0.8 s or more in between.
  claim if @strength == old @strength {
    @rest >= old @rest - elapsed
  } else {
    (@strength - old @strength).abs() == 1 and elapsed >= old @rest and @rest >= 800ms
  }

  lull = @setting.ceil_div(4)
  if not @is_on or lull == @setting { return }
  @rest -= elapsed
  if @rest > 0s { return }

  if @strength == lull or @strength == @setting { @start_crossing() }
  @strength += if @is_easing { -1 } else { 1 }
  @rest = if @strength == lull or @strength == @setting {
    1s * @rng.between(15, 120)
  } else {
    1s * @crossing_seconds / (@setting - lull)
  }
}

fn Showers.start_crossing(edit self) {
  @is_easing = @strength == @setting
  @crossing_seconds = @rng.between(60, 120)
}
