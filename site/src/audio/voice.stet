// Every short sound is made the same way, from a ringing sine wave and a burst of filtered noise.
import math { pi }
import ./noise { Noise, decay }

pub data Sound {
  delay_seconds: F64 = 0.0,
  // From 0 at the left to 1 at the right.
  pan: F64 = 0.5,
  ring: Partial = Partial {},
  // The ring's pitch slides to this multiple of where it began.
  glide: F64 = 1.0,
  splash: Partial = Partial {},
}

pub data Partial { hertz: F64 = 440.0, level: F64 = 0.0, seconds: F64 = 0.01 }

// An oscillator or a filter, as two values that chase each other round a circle by `turn` a sample.
data Resonator { level: F64, fade: F64, turn: F64, value: F64 = 0.0, partner: F64 }

fn Resonator.new(partial: Partial, rate: F64, partner: F64) -> Resonator {
  Resonator {
    level: partial.level,
    fade: decay(partial.seconds, rate),
    turn: turn_for(partial.hertz, rate),
    partner,
  }
}

// The filter would be unstable above a sixth of the sample rate.
fn turn_for(hertz: F64, rate: F64) -> F64 { 2.0 * (pi * min(hertz / rate, 1.0 / 6.0)).sin() }

// A sound that's being played.
pub type Voice {
  samples_to_wait: Size,
  left: F64,
  right: F64,
  ring: Resonator,
  final_turn: F64,
  splash: Resonator,
}

pub fn Voice.new(sound: Sound, rate: F64) -> Voice {
  Voice {
    samples_to_wait: (sound.delay_seconds * rate).to_int_clamped(0, 1_000_000),
    left: (sound.pan * pi / 2.0).cos(),
    right: (sound.pan * pi / 2.0).sin(),
    ring: Resonator(sound.ring, rate, partner: 1.0),
    final_turn: turn_for(sound.ring.hertz * sound.glide, rate),
    splash: Resonator(sound.splash, rate, partner: 0.0),
  }
}

pub fn Voice.level(self) -> F64 { @ring.level + @splash.level }

// Whether it sounds within this many samples.
pub fn Voice.is_due(self, frames: Size) -> Bool { @samples_to_wait < frames }

// Adds the voice's next samples to `samples`, where left and right alternate.
pub fn Voice.add_to(edit self, edit samples: [F64], edit noise: Noise) {
  frames = samples.size / 2
  start = min(@samples_to_wait, frames)
  @samples_to_wait -= start
  edit ring = @ring
  edit splash = @splash
  for frame in start..frames {
    sample = ring.oscillate(@final_turn) + splash.filter(noise.next())
    samples[2 * frame] += sample * @left
    samples[2 * frame + 1] += sample * @right
  }
}

fn Resonator.oscillate(edit self, final_turn: F64) -> F64 {
  @turn = final_turn + (@turn - final_turn) * @fade
  @value += @turn * @partner
  @partner -= @turn * @value
  @level *= @fade
  @value * @level
}

// Lets through a broad band of the input. It stops once it has faded, since arithmetic on
// vanishingly small numbers is slow.
fn Resonator.filter(edit self, input: F64) -> F64 {
  if @level < 1e-6 { return 0.0 }
  @partner += @turn * @value
  @value += @turn * (input - @partner - 0.7 * @value)
  @level *= @fade
  @value * @level
}
