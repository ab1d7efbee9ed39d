// Whether the listener wants sound, and how loud.
import ./audio/synth { Cue }
import ./audio/voice { Sound }
import ./output { Output }
import ./rules/numbers { Percent }

type Wish = undecided | listening | muted

var wish = Wish.undecided
pub var volume: Percent = 85
pub live is_on = @wish == :listening and output.status != :unavailable

pub fn turn_on() {
  @wish = :listening
  Output.start()
}

pub fn mute() {
  @wish = :muted
  Output.stop()
}

// This also brings back sound that the browser has suspended, as it may for a phone call.
pub fn turn_on_unless_muted() {
  if @wish != :muted { turn_on() }
}

pub fn set_volume(percent: Percent) { @volume = percent }

// The volume is squared, so that the slider's steps sound even.
pub fn play(take sounds: List<Sound>, hiss: F64) {
  if @is_on {
    Output.play(Cue { sounds, hiss, volume: (F64(@volume) / 100.0).powi(2) })
  }
}
