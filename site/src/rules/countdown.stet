// The time until the rain ends, and how it dies away.
import ./numbers { Percent }

pub table Length | label: Str   | time: Duration? {
  endless        | "Never"      | none
  quarter_hour   | "15 minutes" | 15m
  half_hour      | "30 minutes" | 30m
  hour           | "60 minutes" | 60m
}

const fading_time = 5m

pub type Countdown { pub readonly length: Length, pub readonly left: Duration? }
  claim (@left is none) == (@length == :endless)
  claim if @left is some(left) { left > 0s }

pub fn Countdown.new(length: Length) -> Countdown { Countdown { length, left: length.time } }

// Returns true if the time runs out.
pub fn Countdown.count(edit self, elapsed: Duration) -> Bool {
  left = @left else return false
  if elapsed >= left {
    self = Countdown(:endless)
    return true
  }

  @left = left - elapsed
  false
}

pub fn Countdown.is_fading(self) -> Bool { @left is some(left) and left <= fading_time }

// How much of this strength falls.
pub fn Countdown.fade(self, strength: Percent) -> Percent {
  // In the last five minutes, it's the strength times the time left over five minutes, rounded up.
  // Five minutes are written out, also in microseconds, so that a slip in `fading_time` fails the
  // proof.
  claim if @left is some(left) and left <= 5m {
    (result - 1) * 300_000_000 < strength * left.micros() <= result * 300_000_000
  } else {
    result == strength
  }

  claim result <= strength
  claim never panics

  left = @left else return strength
  (strength * min(left, fading_time).micros()).ceil_div(fading_time.micros())
}
