// What the page does by itself. It goes by the wall clock and not by ticks, which a slow page
// skips.
import ./buckets { Bucket }
import ./ropes { Percent }
import ./showers { Showers }
import ./tipper { Tipper }
import ./water { Water }

pub type Evening { pub showers: Showers, pub tipper: Tipper = Tipper(), now: Moment }

pub fn Evening.new(rain: Percent, now: Moment, seed: Int) -> Evening {
  Evening { showers: Showers(rain, seed), now }
}

pub fn Evening.has_anything_on(self) -> Bool { @showers.is_on or @tipper.is_on }

// The rain that's really falling.
pub fn Evening.rain(self) -> Percent {
  claim result <= @showers.setting

  @showers.strength
}

// Returns the buckets that tip themselves. `water` has to have been so since the last call.
pub fn Evening.advance_to(edit self, now: Moment, water: Water) -> List<Bucket> {
  // No bucket tips unasked, before it's full, or in someone's hand.
  claim every bucket in result {
    @tipper.is_on and water.held_by(bucket) == bucket.capacity and not @tipper.is_held(bucket)
  }

  // A clock that's set back gives no time back.
  elapsed = max(now - @now, 0s)
  @now = now
  @showers.wander(elapsed)
  @tipper.wait(water, elapsed)
  @tipper.take_due()
}
