// Makes every sample that the page plays. It runs on the browser's audio thread, where a panic
// would end the sound.
import ./ambience { Echo, Hiss }
import ./limiter { Limiter, made_safe }
import ./noise { Noise }
import ./voice { Sound, Voice }

// This bounds the work for each block. If more would sound at once, the faintest are left out.
const most_voices = 128
const faintest_level = 0.0004

// The volume can only turn the limiter's output down.
pub type Volume = F64 where 0.0 <= it <= 1.0

// What to play next.
pub data Cue { sounds: List<Sound>, hiss: F64, volume: Volume }

pub type Synth {
  rate: F64,
  voices: List<Voice> = [],
  noise: Noise = Noise(),
  hisses: [Hiss; 2],
  echoes: [Echo; 2],
  limiter: Limiter,
  hiss_level: F64 = 0.0,
  wanted_volume: Volume = 0.0,
  volume: Volume = 0.0,
  peak: F64 = 0.0,
  // This is kept from block to block, so that the audio thread needn't allocate it.
  mixed: List<F64> = [],
}

pub fn Synth.new(rate: F64) -> Synth {
  claim never panics

  Synth {
    rate,
    hisses: [Hiss(rate), Hiss(rate)],
    echoes: [Echo([0.0437, 0.0713, 0.1091], rate), Echo([0.0511, 0.0797, 0.1013], rate)],
    limiter: Limiter(rate),
  }
}

// Whether none of the wanted voices was left out in favor of a fainter one.
spec fn are_loudest(kept: [Voice], wanted: [Voice]) -> Bool {
  if every voice in wanted { not voice.level().is_nan() } {
    every voice in wanted {
      any other in kept { identical(other, voice) }
        or every other in kept { other.level() >= voice.level() }
    }
  }
}

// Returns the loudest sample since the last cue.
pub fn Synth.play(edit self, cue: Cue) -> F64 {
  spec wanted = old @voices + cue.sounds.map(sound => Voice(sound, old @rate))

  // No sound is left out for having been sent early, or along with many others.
  claim identical(@voices, wanted)
  claim never panics

  @hiss_level = cue.hiss
  @wanted_volume = cue.volume
  for sound in cue.sounds { @voices.push(Voice(sound, @rate)) }

  replace(edit @peak, 0.0)
}

// A voice that begins after this block takes no room, since a slow page sends its sounds early.
fn Synth.make_room(edit self, frames: Size) {
  spec due = (old @voices).filter(voice => voice.is_due(frames))
  spec later = (old @voices).filter(voice => not voice.is_due(frames))

  // Every sound is played if there's room, and otherwise it's the faintest that are left out. The
  // 128 is written out, so that a slip in `most_voices` fails the proof.
  claim if due.size <= 128 {
    identical(@voices, old @voices)
  } else {
    @voices.size == later.size + 128
      and identical(@voices[..later.size], later[..])
      and are_loudest(@voices[later.size..], due)
  }

  if @voices.count(voice => voice.is_due(frames)) <= most_voices { return }
  var sounding = @voices.filter(voice => voice.is_due(frames))
  keep_loudest(edit sounding)
  @voices.retain(voice => not voice.is_due(frames))
  @voices.append(sounding)
}

fn keep_loudest(edit voices: List<Voice>) {
  claim voices.size == min(old voices.size, most_voices) and are_loudest(voices, old voices)

  voices.sort_with((a, b) => a.level() > b.level())
  voices.truncate(most_voices)
}

// Writes the next block of samples, where left and right alternate.
pub fn Synth.fill(edit self, edit block: [F32]) {
  // Whatever has been played, every sample is a number, and is within half of full scale. The 0.5
  // is written out, so that a slip in the limiter's `ceiling` fails the proof.
  claim every sample in block { -0.5 <= sample <= 0.5 }
  claim never panics

  if @mixed.size != block.size { @mixed = List.filled(block.size, 0.0) }
  @make_room(block.size / 2)
  @mix_voices()
  @add_street()
  @set_level()
  for i in 0..block.size { block[i] = made_safe(@mixed[i]) }
}

fn Synth.mix_voices(edit self) {
  @mixed.fill(0.0)
  for edit voice in @voices { voice.add_to(edit @mixed, edit @noise) }
  @voices.retain(voice => voice.level() > faintest_level)
}

fn Synth.add_street(edit self) {
  for ear in 0..2 {
    edit hiss = @hisses[ear]
    edit echo = @echoes[ear]
    for i in ear..@mixed.size by 2 {
      @mixed[i] += echo.next(@mixed[i]) + hiss.next(@hiss_level, edit @noise)
    }
  }
}

// The volume comes after the limiter, so turning it down lowers the loudest moments too.
fn Synth.set_level(edit self) {
  claim @mixed.size == old @mixed.size

  // Nothing is left for `made_safe` to clip.
  claim every i in 0..@mixed.size / 2 * 2 {
    if (old @mixed[i]).abs() <= 1e6 { @mixed[i].abs() <= 0.451 }
  }

  for frame in 0..@mixed.size / 2 {
    invariant every i in 0..2 * frame {
      if (old @mixed[i]).abs() <= 1e6 { @mixed[i].abs() <= 0.451 }
    }

    invariant every i in 2 * frame..@mixed.size { identical(@mixed[i], old @mixed[i]) }

    (left, right) = (2 * frame, 2 * frame + 1)
    @volume = @wanted_volume.clamp(@volume - 0.0005, @volume + 0.0005)
    gain = @limiter.gain(@mixed[left], @mixed[right])
    @mixed[left] = @mixed[left] * gain * @volume
    @mixed[right] = @mixed[right] * gain * @volume
    @peak = max(@peak, max(@mixed[left].abs(), @mixed[right].abs()))
  }
}
