import ../rules/shelter { Shelter }
import ../rules/weather { Weather }
import ./score { Score, thump }
import ./listening { alone, brightness_of, loudness_of, peak_of, rate, record }
import ./voice { Partial }

const chime = Sound { ring: Partial { hertz: 440.0, level: 0.2, seconds: 0.3 } }

expect brightness_of(alone([chime])).is_near(440.0, 4.0)
expect peak_of(alone([])) < 1e-6
expect peak_of(alone([chime], volume: 0.0)) == 0.0

test "a sound comes from its own side, after its own delay" {
  late = Sound { ..chime, pan: 1.0, delay_seconds: 0.1 }
  right = alone([late], ear: 1)
  expect peak_of(alone([late], ear: 0)) < 1e-6
  expect peak_of(right[..4_800]) < 1e-6 and peak_of(right[4_800..4_900]) > 0.19
}

test "a sound is the same in a browser's small blocks as in one long one" {
  var whole = Synth(rate)
  _ = whole.play_aloud([Sound { ..chime, delay_seconds: 0.01, glide: 1.5 }])
  var pieces = copy whole, joined = List<F64>()
  for _ in 0..75 { joined.extend(record(edit pieces, 128)) }
  expect peak_of(joined) > 0.1
  for i, sample in record(edit whole, 75 * 128) { expect sample.is_near(joined[i], 1e-6) }
}

test "a sound rings on until it's too faint to hear" {
  var synth = Synth(rate)
  _ = synth.play_aloud([chime])

  // After 1.5 s it has fallen to 0.2 / e^5, which is about 0.001 in each ear.
  _ = record(edit synth, 72_000)
  expect synth.voices.size == 1 and peak_of(record(edit synth, 480)).is_near(0.001, 0.0005)
}

test "the street's hiss is played, and is limited along with the rest" {
  (hiss, least, most) = each((0.02, 0.01, 0.2), (50.0, 0.4, 0.451))
  var synth = Synth(rate)
  _ = synth.play(Cue { sounds: [], hiss, volume: 1.0 })
  expect least < peak_of(record(edit synth, 48_000, each(0, 1))) < most
}

test "a thousand sounds at once are turned down, and not clipped" {
  samples = alone(List.filled(1_000, chime))
  expect 0.4 < peak_of(samples) < 0.451
  expect brightness_of(samples).is_near(440.0, 15.0)
}

test "a loud sound on one side is turned down, and not clipped" {
  ear = each(0, 1)
  samples = alone(List.filled(50, Sound { ..chime, pan: F64(ear) }), ear)
  expect 0.4 < peak_of(samples) < 0.451
  expect brightness_of(samples).is_near(440.0, 15.0)
}

test "the volume turns down even the loudest moments" {
  expect peak_of(alone(List.filled(50, chime), ear: each(0, 1), volume: 0.2)).is_near(0.09, 0.001)
}

fn Synth.play_aloud(edit self, sounds: [Sound]) -> F64 {
  @play(Cue { sounds, hiss: 0.0, volume: 1.0 })
}

test "after a din, a quiet sound is soon played at its own level again" {
  var synth = Synth(rate)
  _ = synth.play_aloud(List.filled(50, chime))
  _ = record(edit synth, 4 * 48_000)
  _ = synth.play_aloud([Sound { ..chime, pan: 0.0 }])
  expect peak_of(record(edit synth, 480)).is_near(0.2, 0.002)
}

test "the meter is told the loudest sample in either ear since the last cue" {
  ear = each(0, 1)
  var synth = Synth(rate)
  _ = synth.play_aloud([Sound { ..chime, pan: F64(ear) }])
  samples = record(edit synth, 4_800, ear)
  expect peak_of(samples) > 0.1 and synth.play_aloud([]).is_near(peak_of(samples), 1e-6)
  expect synth.play_aloud([]) == 0.0
}

test "a bright splash dies away at any sample rate" {
  var synth = Synth(each(8_000.0, 16_000.0, 44_100.0, 96_000.0))
  splash = Sound { splash: Partial { hertz: 6_000.0, level: 0.2, seconds: 0.01 } }
  _ = synth.play(Cue { sounds: [splash], hiss: 0.0, volume: 1.0 })
  expect 0.001 < peak_of(record(edit synth, 96_000)) < 0.3
  expect synth.voices.is_empty() and loudness_of(record(edit synth, 128)) < 1e-5
}

test "a loud ring or splash is heard over any number of faint sounds, wherever it comes" {
  loud = each(chime, Sound { splash: Partial { hertz: 3_000.0, level: 0.4, seconds: 0.3 } })
  faint = Sound { pan: 0.0, ring: Partial { level: 0.001, seconds: 0.3 } }
  var sounds = List.filled(300, faint)
  sounds.insert(each(0, 150, 300), Sound { ..loud, pan: 1.0 })
  expect peak_of(alone(sounds, ear: 1)) > 0.19
}

test "in a downpour, even a full synthesizer crowds out no drop before it sounds" {
  set_time_limit(120s)

  // A hidden tab sends three ticks at a time, and the slowest page fifteen.
  ticks_per_cue = each(1, 3, 15)
  var shelter = Shelter.after_rain(1), score = Score(), synth = Synth(rate)
  var drops = List<Voice>(), most_at_once = 0
  shelter.weather = Weather { rain: 100, wind: 100 }
  for _ in 0..900 / ticks_per_cue {
    var sounds = List<Sound>()
    for tick in 0..ticks_per_cue {
      happenings = shelter.tick()
      var latest = score.sounds_of(happenings, shelter)
      if shelter.ticks % 2 == 0 { latest.push(thump(shelter)) }

      // These ring for long enough to fill it, however few buckets the water finds.
      latest.push(chime)
      for edit sound in latest { sound.delay_seconds += F64(tick) / 60.0 }
      drops.extend(latest[..happenings.impacts.size].map(drop => Voice(drop, rate)))
      sounds.extend(latest)
    }

    _ = synth.play_aloud(sounds)
    for _ in 0..5 * ticks_per_cue {
      most_at_once = max(most_at_once, synth.voices.count(voice => voice.is_due(160)))
      expect count_missed(edit synth, edit drops, 160) == 0
    }
  }

  expect most_at_once > 128
}

test "no more than 128 sounds are played at once" {
  var synth = Synth(rate)
  _ = synth.play_aloud(List.filled(300, chime))
  _ = record(edit synth, 128)
  expect synth.voices.size == 128
}

// Plays a block, and counts the awaited voices that should have begun in it but aren't sounding.
fn count_missed(edit synth: Synth, edit awaited: List<Voice>, frames: Size) -> Int {
  _ = record(edit synth, frames)
  var missed = 0, unheard = List.filled(2 * frames, 0.0), hiss = Noise()
  for before in replace(edit awaited, []) {
    var after = copy before
    after.add_to(edit unheard, edit hiss)
    if after.level() == before.level() {
      awaited.push(after)
    } else if not synth.voices.any(voice => voice.level() == after.level()) {
      missed += 1
    }
  }

  missed
}
