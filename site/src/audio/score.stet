// Turns what happens under the awning into sounds for the synthesizer.
import random { Rng }
import ../rules/buckets { Bucket, bucket_count, cell_above }
import ../rules/grid { Cell, place_of }
import ../rules/numbers { Percent, mix }
import ../rules/shelter { Happenings, Impact, Shelter }
import ../rules/ticks { ticks_per_second }
import ../rules/tone { Tone, tone_for, tones_compare }
import ../rules/water { Milliliters }
import ../rules/weather { Drop, Weather }
import ./voice { Partial, Sound }

// A stream is hundreds of drips a second, so a bucket rests for a moment after each note.
pub type Score { rests: List<Int> = List.filled(bucket_count, 0), rng: Rng = random.new(1) }

pub fn Score.new() -> Score { Score {} }

// Call this once for each tick.
pub fn Score.sounds_of(edit self, happenings: Happenings, shelter: Shelter) -> List<Sound> {
  // Every drop on the awning gets a sound of its own, and every sound begins within the tick.
  claim result.size >= happenings.impacts.size
  claim every i, impact in happenings.impacts {
    identical(Sound { ..result[i], delay_seconds: 0.0 }, raindrop(impact))
  }

  claim every sound in result { 0.0 <= sound.delay_seconds <= 0.017 }

  var sounds = happenings.impacts.map(impact => raindrop(impact))
  for bucket in Bucket.all { sounds.extend(@ring(bucket, happenings, shelter)) }
  if happenings.landings.first_where(it => it.bucket is none) is some(landing) {
    sounds.push(splat(landing.cell, happenings.poured_into(none), @rng.float()))
  }

  // Sounds that all began on a tick would buzz at the ticks' own pitch.
  for edit sound in sounds { sound.delay_seconds = @rng.float() / F64(ticks_per_second) }

  sounds
}

pub fn delayed(take sounds: List<Sound>, ticks: Int) -> List<Sound> {
  for edit sound in sounds { sound.delay_seconds += F64(ticks) / F64(ticks_per_second) }

  sounds
}

fn pan_of(cell: Cell) -> F64 { mix(0.1, 0.9, place_of(cell).across) }

fn pan_at(shelter: Shelter, bucket: Bucket) -> F64 {
  pan_of(cell_above(shelter.lineup.spot_of(bucket)))
}

// The tone decides what kind of sound a drop makes. A fat drop is just louder, and a little lower.
fn raindrop(impact: Impact) -> Sound {
  claim result.splash.hertz == F64(impact.tone.splash_hertz)
  claim result.ring.seconds == F64(impact.tone.ring_ms) / 1000.0

  (tone, size) = (impact.tone, F64(impact.drop.amount))
  level = 0.019 * size.pow(0.7) * F64(tone.loudness) / 100.0
  Sound {
    pan: pan_of(impact.drop.cell),
    ring: Partial {
      hertz: F64(tone.body_hertz) * (1.16 - 0.018 * size),
      level,
      seconds: F64(tone.ring_ms) / 1000.0,
    },
    // A bubble's pitch rises as it nears the surface, and a drum's falls as it relaxes.
    glide: if tone.timbre == :soft { 1.6 } else { 0.86 },
    splash: Partial { hertz: F64(tone.splash_hertz), level: 2.1 * level, seconds: 0.007 },
  }
}

// What the tones promise is still true of the sounds that are played for them.
pub proof fn raindrops_keep_their_tones(drop: Drop, tone: Tone, other_tone: Tone) {
  // `tone_for` claims this of every tone.
  require 60 <= tone.body_hertz <= 1000 and 60 <= other_tone.body_hertz <= 1000

  spec sound = raindrop(Impact { drop, tone })
  spec other = raindrop(Impact { drop, tone: other_tone })
  claim 0.75 * F64(tone.body_hertz) <= sound.ring.hertz <= 1.1 * F64(tone.body_hertz)
  claim if tone.body_hertz > other_tone.body_hertz { sound.ring.hertz > other.ring.hertz }
}

pub proof fn tension_raises_the_pitch(
  drop: Drop,
  depth: Milliliters,
  less: Percent,
  more: Percent,
) {
  require less < more

  spec slacker = raindrop(Impact { drop, tone: tone_for(less, depth) })
  spec tauter = raindrop(Impact { drop, tone: tone_for(more, depth) })
  claim tauter.ring.hertz > slacker.ring.hertz and tauter.splash.hertz > slacker.splash.hertz

  raindrops_keep_their_tones(drop, tone_for(more, depth), tone_for(less, depth))
}

fn Score.ring(edit self, bucket: Bucket, happenings: Happenings, shelter: Shelter) -> List<Sound> {
  edit rest = @rests[Int(bucket)]
  rest = max(rest - 1, 0)
  poured = happenings.poured_into(bucket)
  if poured == 0 { return [] }

  (hertz, pan) = (shelter.note_of(bucket).hertz(), pan_at(shelter, bucket))
  gurgle = bubble(hertz * mix(2.0, 5.0, @rng.float()), pan, min(0.004 * F64(poured).sqrt(), 0.04))
  if rest > 0 { return [gurgle] }

  rest = @rng.between(7, 18)
  chime(shelter, bucket, level: mix(0.05, 0.09, @rng.float())) + [gurgle]
}

// A bucket rings its note once, whether it's struck by a drip or tuned by hand.
pub fn chime(shelter: Shelter, bucket: Bucket, level: F64 = 0.09) -> List<Sound> {
  claim result.size > 0 and identical(result[0].ring.hertz, shelter.note_of(bucket).hertz())

  (hertz, pan) = (shelter.note_of(bucket).hertz(), pan_at(shelter, bucket))
  tap = Partial { hertz: 6.0 * hertz, level, seconds: 0.006 }
  [
    Sound { pan, ring: Partial { hertz, level, seconds: 0.38 }, splash: tap },
    Sound { pan, ring: Partial { hertz: 2.0 * hertz, level: 0.6 * level, seconds: 0.22 } },
    Sound { pan, ring: Partial { hertz: 4.02 * hertz, level: 0.25 * level, seconds: 0.08 } },
  ]
}

fn bubble(hertz: F64, pan: F64, level: F64) -> Sound {
  Sound { pan, ring: Partial { hertz, level, seconds: 0.018 }, glide: 1.5 }
}

fn splat(cell: Cell, poured: Int, variety: F64) -> Sound {
  level = min(0.008 * F64(poured).sqrt(), 0.09) * mix(0.4, 1.0, variety)
  Sound {
    pan: pan_of(cell),
    splash: Partial { hertz: mix(3400.0, 1300.0, variety), level, seconds: 0.025 },
  }
}

// The broom drums on the cloth like a very large drop.
pub fn thump(shelter: Shelter) -> Sound {
  cell = shelter.broom.aim.nearest_cell()
  Sound {
    delay_seconds: 0.08,
    pan: pan_of(cell),
    ring: Partial { hertz: 62.0 + F64(shelter.cloth.tension_at(cell)), level: 0.2, seconds: 0.07 },
    glide: 1.2,
    splash: Partial { hertz: 700.0, level: 0.16, seconds: 0.07 },
  }
}

// A bucket that's about to be tipped out glugs down from its note, for longer the more it holds.
pub fn slosh(shelter: Shelter, bucket: Bucket) -> List<Sound> {
  pan = pan_at(shelter, bucket)
  List.filled_by(2 + shelter.water.held_by(bucket) / 1_500, glug => Sound {
    ..bubble(2.0 * shelter.note_of(bucket).hertz() * 0.92.powi(glug), pan, 0.1),
    delay_seconds: 0.065 * F64(glug),
    splash: Partial { hertz: 1100.0 + 90.0 * F64(glug), level: 0.11, seconds: 0.14 },
  })
}

pub fn hiss_of(weather: Weather, tick: Int) -> F64 {
  0.0022 * weather.drops_per_second().sqrt() * (1.0 + weather.gust(tick))
}
