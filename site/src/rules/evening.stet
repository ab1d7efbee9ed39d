// What the page does by itself. It goes by the wall clock and not by ticks, which a slow page skips.
import ./ropes { Percent }
import ./showers { Showers }

pub type Evening { pub showers: Showers, now: Moment }

pub fn Evening.new(rain: Percent, now: Moment, seed: Int) -> Evening {
  Evening { showers: Showers(rain, seed), now }
}

pub fn Evening.has_anything_on(self) -> Bool { @showers.is_on }

// The rain that's really falling.
pub fn Evening.rain(self) -> Percent {
  claim result <= @showers.setting

  @showers.strength
}

pub fn Evening.advance_to(edit self, now: Moment) {
  // A clock that's set back gives no time back.
  elapsed = max(now - @now, 0s)
  @now = now
  @showers.wander(elapsed)
}
