// Connects the synthesizer to the browser's output. Nothing else on the page makes any sound. It's
// behind a port so that a test can see what's played.
import browser
import sound
import ./audio/backlog { Backlog }
import ./audio/synth { Cue, Synth }

pub port Output {
  // A browser allows sound only after a click or a key press, so call this from a handler.
  start()
  stop()
  play(cue: Cue)
}

pub type Status = stopped | running | unavailable

pub var status = Status.stopped

// The loudest recent sample, where 1 is full scale.
pub var level = 0.0

var context: AudioContext? = none
var backlog = Backlog()

// The audio thread takes no more cues until its answer to the last ones has been seen to.
var is_answer_due = false

pub data BrowserOutput {}

pub BrowserOutput is Output {
  fn start(self) {
    if output.context is none and window.supports("AudioContext") {
      output.context = AudioContext()
    }

    output.status = :running
    resume()
  }

  fn stop(self) {
    output.status = :stopped
    output.level = 0.0
    output.backlog = Backlog()
    output.is_answer_due = false
  }

  fn play(self, cue: Cue) { output.backlog.add(cue) }
}

// Call this after each frame. While keys are being pressed, a browser that's short of time sees to
// them and to frames, and never to the audio thread's answer. A timer takes its turn behind that
// answer, so waiting for one lets the sound catch up before the next frame.
pub fn let_catch_up() {
  if @is_answer_due { await sleep(1ms) }
}

action resume() {
  restart if running

  audio = @context else return
  await audio.resume() catch _ {}
}

task run_synth {
  run while @status == :running

  if @context is some(audio) { await feed_synth(audio) }
  @status = :unavailable
}

// This returns only if the synthesizer can't be started. It falls silent when the task stops.
fn feed_synth(audio: AudioContext) {
  rate = audio.sample_rate
  var (node, kept) = await sound.keep(audio, () => Synth(rate), Synth.fill, channels: 2) else return
  node.connect(audio.destination)
  @backlog.drop_those_from_startup()
  loop {
    await until not @backlog.is_empty()

    // On a slow page, an answer from the audio thread takes a whole frame, and each frame brings a
    // cue. So all that's waiting goes at once, or a poke's extra cue would never be caught up.
    cues = @backlog.take_playable(is_suspended: audio.state != :running)
    @is_answer_due = true
    peak = if cues.is_empty() { 0.0 } else { await kept.run((edit it) => play_all(edit it, cues)) }
    @is_answer_due = false
    @level = max(peak, 0.93 * @level)
  }
}

// Returns the loudest sample since the last cues.
fn play_all(edit synth: Synth, cues: [Cue]) -> F64 {
  var peak = 0.0
  for cue in cues { peak = max(peak, synth.play(cue)) }

  peak
}
