// Ways for a test to listen.
import math { tau }
import ./synth { Cue, Synth }
import ./voice { Sound }

pub const rate = 48_000.0

// The next samples for one ear, where 0 is the left.
pub fn record(edit synth: Synth, frames: Size, ear: Int = 0) -> List<F64> {
  var block = List.filled(2 * frames, F32(0.0))
  synth.fill(edit block)
  List.filled_by(frames, frame => F64(block[2 * frame + ear]))
}

// A fifth of a second of these sounds alone.
pub fn alone(sounds: [Sound], ear: Int = 0, volume: F64 = 1.0) -> List<F64> {
  var synth = Synth(rate)
  _ = synth.play(Cue { sounds: [], hiss: 0.0, volume })
  _ = record(edit synth, 2_400)
  _ = synth.play(Cue { sounds, hiss: 0.0, volume })
  record(edit synth, 9_600, ear)
}

pub fn peak_of(samples: [F64]) -> F64 { samples.map(it => it.abs()).max() else 0.0 }

pub fn loudness_of(samples: [F64]) -> F64 {
  (samples.sum(it => it * it) / F64(samples.size)).sqrt()
}

// A sound's typical frequency in hertz, judged by how fast it changes. For a sine, that's its
// pitch.
pub fn brightness_of(samples: [F64]) -> F64 {
  changes = List.filled_by(samples.size - 1, i => samples[i + 1] - samples[i])
  loudness_of(changes) / loudness_of(samples) * rate / tau
}
