// Keeps the output under a safe level, however much is played at once.
import ./noise { decay }

// No sample goes beyond half of full scale, which is -6 dBFS.
pub const ceiling = 0.5

// Loud passages are turned down to this, so that they never reach the ceiling and crackle.
const knee = 0.45

pub type Limiter { recent_peak: F64 = knee, release: F64 }

pub fn Limiter.new(rate: F64) -> Limiter { Limiter { release: decay(0.6, rate) } }

// What to multiply a pair of samples by. It drops at once for a loud one, and recovers slowly.
pub fn Limiter.gain(edit self, left: F64, right: F64) -> F64 {
  @recent_peak = max(@recent_peak * @release, knee)
  peak = max(left.abs(), right.abs())
  if peak > @recent_peak { @recent_peak = peak }
  knee / @recent_peak
}

// The last thing that's done to each sample. It holds even if the rest of the synthesizer goes
// wrong.
pub fn made_safe(sample: F64) -> F32 {
  claim -0.5 <= result <= 0.5
  claim if sample.abs() <= 0.45 { result == F32(sample) }

  narrowed = F32(sample)
  if narrowed.is_nan() { 0.0 } else { narrowed.clamp(F32(-ceiling), F32(ceiling)) }
}

expect [F64.nan(), F64.infinity(), -7.0, 0.25].map(it => made_safe(it)) == [0.0, 0.5, -0.5, 0.25]
