// The cues that are waiting for the audio thread. Sound that the browser holds up isn't saved for
// later, since it would all be heard at once. It can be held up in three ways, and each has its
// function here.
import ./synth { Cue }

// Each frame brings a cue, so this is half a second of a page that's running at full speed.
const longest_backlog = 30

pub type Backlog { cues: List<Cue> = [] }

pub fn Backlog.new() -> Backlog { Backlog {} }

pub fn Backlog.is_empty(self) -> Bool { @cues.is_empty() }

// If the audio thread is slow to start or to answer, nothing takes the cues. So a backlog that has
// grown too long is dropped whole. A slow page alone never has that many.
pub fn Backlog.add(edit self, cue: Cue) {
  if @cues.size > longest_backlog { @cues.clear() }
  @cues.push(cue)
}

// Even a quick start takes a few frames. The first cue is kept, since it may be the thump of the
// poke that started the sound.
pub fn Backlog.drop_those_from_startup(edit self) { @cues.truncate(1) }

// Empties the backlog, and returns what's to be played. While the browser has suspended the sound,
// that's nothing, since the synthesizer would still take the cues, and save them until it resumed.
pub fn Backlog.take_playable(edit self, is_suspended: Bool) -> List<Cue> {
  cues = replace(edit @cues, [])
  if is_suspended { [] } else { cues }
}
