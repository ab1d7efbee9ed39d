import math { tau }

// White noise from -1 to 1. This is a xorshift, which is cheap enough to run for every sample.
pub type Noise { bits: u32 = 0x2545f491 }

pub fn Noise.new() -> Noise { Noise {} }

pub fn Noise.next(edit self) -> F64 {
  @bits ^= @bits <<% 13
  @bits ^= @bits >> 17
  @bits ^= @bits <<% 5
  F64(@bits) / 2_147_483_648.0 - 1.0
}

// The share of the way that a simple low-pass filter moves toward its input at each sample.
pub fn smoothing(hertz: F64, rate: F64) -> F64 { 1.0 - (-tau * hertz / rate).exp() }

// What to multiply by at each sample, for a level to fall to about a third in this many seconds.
pub fn decay(seconds: F64, rate: F64) -> F64 { (-1.0 / (seconds * rate)).exp() }
