// Every short sound is made the same way, from a ringing sine wave and a burst of filtered noise.
import math { pi }
import ./noise { Noise, decay }

pub data Sound {
  delay_seconds: F64 = 0.0,
  // From 0 at the left to 1 at the right.
  pan: F64 = 0.5,
  ring: Partial = Partial {},
  // The ring's pitch slides to this multiple of where it began.
  glide: F64 = 1.0,
  splash: Partial = Partial {},
}

pub data Partial { hertz: F64 = 440.0, level: F64 = 0.0, seconds: F64 = 0.01 }

// A sine wave, as two values that chase each other round by `turn` a sample.
data Oscillator {
  level: F64,
  fade: F64,
  turn: F64,
  final_turn: F64,
  value: F64 = 0.0,
  partner: F64,
}

fn Oscillator.new(partial: Partial, glide: F64, rate: F64) -> Oscillator {
  Oscillator {
    level: partial.level,
    fade: decay(partial.seconds, rate),
    turn: 2.0 * half_angle(partial.hertz, rate).sin(),
    final_turn: 2.0 * half_angle(partial.hertz * glide, rate).sin(),
    // From this start, `value` swings between -1 and 1 whatever the pitch.
    partner: half_angle(partial.hertz, rate).cos(),
  }
}

// A state-variable filter. This is its trapezoidal form, which is stable at any pitch.
data Filter { level: F64, fade: F64, tuning: F64, band: F64 = 0.0, low: F64 = 0.0 }

fn Filter.new(partial: Partial, rate: F64) -> Filter {
  Filter {
    level: partial.level,
    fade: decay(partial.seconds, rate),
    tuning: half_angle(partial.hertz, rate).tan(),
  }
}

// Half of what a pitch turns through in a sample. One that's too high for the rate is lowered.
fn half_angle(hertz: F64, rate: F64) -> F64 { pi * min(hertz / rate, 0.4) }

// A sound that's being played.
pub type Voice { samples_to_wait: Size, left: F64, right: F64, ring: Oscillator, splash: Filter }

pub fn Voice.new(sound: Sound, rate: F64) -> Voice {
  Voice {
    samples_to_wait: (sound.delay_seconds * rate).to_int_clamped(0, 1_000_000),
    left: (sound.pan * pi / 2.0).cos(),
    right: (sound.pan * pi / 2.0).sin(),
    ring: Oscillator(sound.ring, sound.glide, rate),
    splash: Filter(sound.splash, rate),
  }
}

pub fn Voice.level(self) -> F64 { @ring.level + @splash.level }

// Whether it sounds within this many samples.
pub fn Voice.is_due(self, frames: Size) -> Bool { @samples_to_wait < frames }

// Adds the voice's next samples to `samples`, where left and right alternate.
pub fn Voice.add_to(edit self, edit samples: [F64], edit noise: Noise) {
  frames = samples.size / 2
  start = min(@samples_to_wait, frames)
  @samples_to_wait -= start
  edit ring = @ring
  edit splash = @splash
  for frame in start..frames {
    sample = ring.next() + splash.next(noise.next())
    samples[2 * frame] += sample * @left
    samples[2 * frame + 1] += sample * @right
  }
}

fn Oscillator.next(edit self) -> F64 {
  @turn = @final_turn + (@turn - @final_turn) * @fade
  @value += @turn * @partner
  @partner -= @turn * @value
  @level *= @fade
  @value * @level
}

// Lets through a broad band of the input. It stops once it has faded, since arithmetic on
// vanishingly small numbers is slow.
fn Filter.next(edit self, input: F64) -> F64 {
  if @level < 1e-6 { return 0.0 }
  passed = (@band + @tuning * (input - @low)) / (1.0 + @tuning * (@tuning + 0.7))
  @band = 2.0 * passed - @band
  @low += 2.0 * @tuning * passed
  @level *= @fade
  passed * @level
}
