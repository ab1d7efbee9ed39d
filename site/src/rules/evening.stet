// What the page does by itself. It goes by the wall clock and not by ticks, which a slow page
// skips.
import ./buckets { Bucket }
import ./countdown { Countdown }
import ./numbers { Percent }
import ./showers { Showers }
import ./tipper { Tipper }
import ./water { Water }

pub type Evening {
  pub showers: Showers,
  pub tipper: Tipper = Tipper(),
  pub countdown: Countdown = Countdown(:endless),
  now: Moment,
}

pub fn Evening.new(rain: Percent, now: Moment, seed: Int) -> Evening {
  Evening { showers: Showers(rain, seed), now }
}

pub fn Evening.has_anything_on(self) -> Bool {
  @showers.is_on or @tipper.is_on or @countdown.left is not none
}

// The rain that's really falling.
pub fn Evening.rain(self) -> Percent {
  claim result <= @showers.setting

  @countdown.fade(@showers.strength)
}

// Returns the buckets that tip themselves. `water` has to have been so since the last call.
pub fn Evening.advance_to(edit self, now: Moment, water: Water) -> List<Bucket> {
  // The countdown loses no time, however long it's been, and at 0:00 everything goes off.
  spec passed = max(now - old @now, 0s)
  claim if old @countdown.left is some(left) and passed >= left {
    @showers.setting == 0 and @rain() == 0 and not @has_anything_on()
  } else {
    @countdown.left == (old @countdown.left).map(left => left - passed)
      and @showers.setting == old @showers.setting
      and (@showers.is_on, @tipper.is_on) == (old @showers.is_on, old @tipper.is_on)
  }

  // Until the last five minutes, a bucket tips as soon as it has been full for three seconds, and
  // never unasked, before it's full, or in someone's hand. The 3s and 5m are written out, so that a
  // slip in the tipper's `patience` or the countdown's `fading_time` fails the proof.
  claim every bucket: Bucket {
    result.has(bucket)
      == (@tipper.is_on
        and water.held_by(bucket) == bucket.capacity
        and old @tipper.waited(bucket) + passed >= 3s
        and not @tipper.is_held(bucket)
        and not (@countdown.left is some(left) and left <= 5m))
  }

  // Nothing in the last five minutes could wake a sleeper, whatever the clock does.
  claim if old @countdown.left is some(left) and left <= 5m { @rain() <= (old self).rain() }
  claim if @countdown.left is some(left) and left <= 5m {
    result.is_empty() and @showers.strength == old @showers.strength
  }

  // A clock that's set back gives no time back.
  elapsed = max(now - @now, 0s)
  @now = now
  if @countdown.count(elapsed) {
    @showers.set(0)
    @showers.switch(false)
    @tipper.switch(false)
  }

  // A bucket's wait goes on through the fade, so it tips at once if that's called off.
  @tipper.wait(water, elapsed)
  if @countdown.is_fading() { return [] }

  @showers.wander(elapsed)
  @tipper.take_due()
}
