// Connects the synthesizer to the browser's output. Nothing else on the page makes any sound. It's
// behind a port so that a test can see what's played.
import browser
import sound
import ./audio/synth { Cue, Synth }

pub port Output {
  // A browser allows sound only after a click or a key press, so call this from a handler.
  start()
  stop()
  play(cue: Cue)
}

pub type Status = stopped | running | unavailable

pub var status = Status.stopped

// The loudest recent sample, where 1 is full scale.
pub var level = 0.0

var context: AudioContext? = none
var waiting: List<Cue> = []

// The audio thread takes no more cues until its answer to the last ones has been seen to.
var is_answer_due = false

// If the browser holds the sound up, a longer backlog than this is dropped, and not played at once.
const longest_backlog = 30

pub data BrowserOutput {}

pub BrowserOutput is Output {
  fn start(self) {
    if output.context is none and window.supports("AudioContext") {
      output.context = AudioContext()
    }

    output.status = :running
    resume()
  }

  fn stop(self) {
    output.status = :stopped
    output.level = 0.0
    output.waiting.clear()
    output.is_answer_due = false
  }

  fn play(self, cue: Cue) {
    if output.waiting.size > longest_backlog { output.waiting.clear() }
    output.waiting.push(cue)
  }
}

// Call this after each frame. While keys are being pressed, a browser that's short of time sees to
// them and to frames, and never to the audio thread's answer. A timer takes its turn behind that
// answer, so waiting for one lets the sound catch up before the next frame.
pub fn let_catch_up() {
  if @is_answer_due { await sleep(1ms) }
}

action resume() {
  restart if running

  audio = @context else return
  await audio.resume() catch _ {}
}

task run_synth {
  run while @status == :running

  if @context is some(audio) { await feed_synth(audio) }
  @status = :unavailable
}

// This returns only if the synthesizer can't be started. It falls silent when the task stops.
fn feed_synth(audio: AudioContext) {
  rate = audio.sample_rate
  var (node, kept) = await sound.keep(audio, () => Synth(rate), Synth.fill, channels: 2) else return
  node.connect(audio.destination)

  // What came while it was starting would all sound at once. The first cue may be a poke's thump.
  @waiting.truncate(1)
  loop {
    await until not @waiting.is_empty()

    // On a slow page, an answer from the audio thread takes a whole frame, and each frame brings a
    // cue. So all that's waiting goes at once, or a poke's extra cue would never be caught up.
    cues = replace(edit @waiting, [])

    // A suspended synthesizer still takes cues, and would save them all for when it's resumed.
    @is_answer_due = true
    peak = if audio.state == :running {
      await kept.run((edit it) => play_all(edit it, cues))
    } else {
      0.0
    }

    @is_answer_due = false
    @level = max(peak, 0.93 * @level)
  }
}

// Returns the loudest sample since the last cues.
fn play_all(edit synth: Synth, cues: [Cue]) -> F64 {
  var peak = 0.0
  for cue in cues { peak = max(peak, synth.play(cue)) }

  peak
}
