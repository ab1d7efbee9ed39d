// How a page test hears what the page plays. Its file needs `with Output = SilentOutput {}`.
import ../audio/synth { Cue }
import ../audio/voice { Sound }
import ../output { Output }

// It plays nothing, and a test reads the calls that it was given.
pub data SilentOutput {}

pub SilentOutput is Output {
  fn start(self) {}
  fn stop(self) {}
  fn play(self, _cue: Cue) {}
}

// A sound doesn't say what made it, but score.stet gives each kind a length of its own.
pub fn is_raindrop(sound: Sound) -> Bool { sound.splash.seconds == 0.007 }

// This is a bucket's note itself, and not one of its overtones.
pub fn is_note(sound: Sound) -> Bool { sound.ring.seconds == 0.38 }

// A slosh is a run of glugs.
pub fn is_glug(sound: Sound) -> Bool { sound.splash.seconds == 0.14 }

pub fn cues_during(steps: fn()) -> List<Cue> {
  before = Output.play.calls.size
  steps()
  Output.play.calls[before..].map(call => call.args.cue)
}

pub fn sounds_during(steps: fn()) -> List<Sound> { cues_during(steps).flat_map(cue => cue.sounds) }

// The pitches that the buckets ring, to the nearest hertz.
pub fn notes_during(steps: fn()) -> List<Int> {
  notes = sounds_during(steps).filter(is_note)
  notes.map(note => note.ring.hertz.round().to_int_clamped(0, 20_000))
}

// How many there have been so far. Only the first glug of a slosh has this pitch.
pub fn sloshes() -> Int {
  sounds = Output.play.calls.flat_map(call => call.args.cue.sounds)
  sounds.count(sound => is_glug(sound) and sound.splash.hertz == 1100.0)
}

// The strength of the rain that's heard, worked back from its hiss in still air.
pub fn heard_rain() -> Int {
  hiss = Output.play.calls[Output.play.calls.size - 1].args.cue.hiss
  (((hiss / 0.0022).powi(2) - 4.0) / 0.04).sqrt().round().to_int_clamped(0, 100)
}
