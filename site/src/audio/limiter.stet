// Keeps the output under a safe level, however much is played at once.
import ./noise { decay }

// No sample goes beyond half of full scale, which is -6 dBFS.
pub const ceiling = 0.5

// Loud passages are turned down to this, so that they never reach the ceiling and crackle.
const knee = 0.45

// Only a bug could make a louder sample. Counting it as this lets the limiter recover afterward.
const highest_peak = 1e6

pub type Limiter { recent_peak: F64 = knee, release: F64 }

pub fn Limiter.new(rate: F64) -> Limiter { Limiter { release: decay(0.6, rate) } }

// What to multiply a pair of samples by. It drops at once for a loud one, and recovers slowly.
pub fn Limiter.gain(edit self, left: F64, right: F64) -> F64 {
  claim 0.0 < result <= 1.0

  // Neither ear is left loud enough to be clipped. The figures are written out, so that a slip in
  // `knee` or `highest_peak` fails the proof.
  claim if left.abs() <= 1e6 { (left * result).abs() <= 0.4501 }
  claim if right.abs() <= 1e6 { (right * result).abs() <= 0.4501 }

  faded = (@recent_peak * @release).max_ignoring_nan(knee)
  peak = faded.max_ignoring_nan(left.abs()).max_ignoring_nan(right.abs())
  @recent_peak = min(peak, highest_peak)
  proof stays_at_knee(left, @recent_peak)
  proof stays_at_knee(right, @recent_peak)  // Both ears share one peak, and so one gain.
  knee / @recent_peak
}

proof fn stays_at_knee(sample: F64, peak: F64) {
  require knee <= peak <= highest_peak
  claim if sample.abs() <= peak { (sample * (knee / peak)).abs() <= 0.4501 }
}

// The last thing that's done to each sample. It holds even if the rest of the synthesizer goes
// wrong.
pub fn made_safe(sample: F64) -> F32 {
  // The 0.5 is written out, so that a slip in `ceiling` fails the proof.
  claim -0.5 <= result <= 0.5
  claim if sample.abs() <= 0.45 { result == F32(sample) }

  narrowed = F32(sample)
  if narrowed.is_nan() { 0.0 } else { narrowed.clamp(F32(-ceiling), F32(ceiling)) }
}

expect [F64.nan(), F64.infinity(), -7.0, 0.25].map(it => made_safe(it)) == [0.0, 0.5, -0.5, 0.25]

test "the limiter recovers from a sample that's infinite, or isn't a number" {
  var limiter = Limiter(100.0)
  _ = limiter.gain(each(F64.infinity(), F64.nan()), 0.0)
  for _ in 0..1_000 { _ = limiter.gain(0.0, 0.0) }
  expect limiter.gain(0.4, -0.4) == 1.0
}
