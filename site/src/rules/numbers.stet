// Small things about numbers, which any part of the page may use.

pub type Percent = Int where 0 <= it <= 100

// The number that's `share` of the way from one to the other.
pub fn mix(from: F64, to: F64, share: F64) -> F64 { from + (to - from) * share }

// Rises from 0 at `low` to 1 at `high`, gently at both ends.
pub fn smooth_step(x: F64, low: F64, high: F64) -> F64 {
  share = ((x - low) / (high - low)).clamp(0.0, 1.0)
  share * share * (3.0 - 2.0 * share)
}

// A number from 0 to 1 that looks random, and is always the same for one seed.
pub fn scatter(seed: F64) -> F64 {
  ((seed.floor_mod(997.0) * 12.9898).sin() * 43758.5453).floor_mod(1.0)
}

expect mix(10.0, 20.0, 0.25) == 12.5
expect [0.0, 3.0, 9.0].map(x => smooth_step(x, 2.0, 4.0)) == [0.0, 0.5, 1.0]
