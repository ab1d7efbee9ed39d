import ./listening { alone, brightness_of, loudness_of, peak_of, rate, record }
import ./voice { Partial }

const chime = Sound { ring: Partial { hertz: 440.0, level: 0.2, seconds: 0.3 } }

expect brightness_of(alone([chime])).is_near(440.0, 4.0)
expect peak_of(alone([])) < 1e-6
expect peak_of(alone([chime], volume: 0.0)) == 0.0

test "a sound comes from its own side, after its own delay" {
  late = Sound { ..chime, pan: 1.0, delay_seconds: 0.1 }
  right = alone([late], ear: 1)
  expect peak_of(alone([late], ear: 0)) < 1e-6
  expect peak_of(right[..4_800]) < 1e-6 and peak_of(right[4_800..4_900]) > 0.19
}

test "a thousand sounds at once are turned down, and not clipped" {
  samples = alone(List.filled(1_000, chime))
  expect 0.4 < peak_of(samples) < 0.451
  expect brightness_of(samples).is_near(440.0, 15.0)
}

test "a loud sound on one side is turned down, and not clipped" {
  ear = each(0, 1)
  samples = alone(List.filled(50, Sound { ..chime, pan: F64(ear) }), ear)
  expect 0.4 < peak_of(samples) < 0.451
  expect brightness_of(samples).is_near(440.0, 15.0)
}

test "the volume turns down even the loudest moments" {
  expect peak_of(alone(List.filled(50, chime), ear: each(0, 1), volume: 0.2)).is_near(0.09, 0.001)
}

fn Synth.play_aloud(edit self, sounds: [Sound]) -> F64 {
  @play(Cue { sounds, hiss: 0.0, volume: 1.0 })
}

test "after a din, a quiet sound is soon played at its own level again" {
  var synth = Synth(rate)
  _ = synth.play_aloud(List.filled(50, chime))
  _ = record(edit synth, 4 * 48_000)
  _ = synth.play_aloud([Sound { ..chime, pan: 0.0 }])
  expect peak_of(record(edit synth, 480)).is_near(0.2, 0.002)
}

test "the meter is told the loudest sample in either ear since the last cue" {
  ear = each(0, 1)
  var synth = Synth(rate)
  _ = synth.play_aloud([Sound { ..chime, pan: F64(ear) }])
  samples = record(edit synth, 4_800, ear)
  expect peak_of(samples) > 0.1 and synth.play_aloud([]).is_near(peak_of(samples), 1e-6)
  expect synth.play_aloud([]) == 0.0
}

test "a bright splash dies away at any sample rate" {
  var synth = Synth(each(8_000.0, 16_000.0, 44_100.0, 96_000.0))
  splash = Sound { splash: Partial { hertz: 6_000.0, level: 0.2, seconds: 0.01 } }
  _ = synth.play(Cue { sounds: [splash], hiss: 0.0, volume: 1.0 })
  expect 0.001 < peak_of(record(edit synth, 96_000)) < 0.3
  expect synth.voices.is_empty() and loudness_of(record(edit synth, 128)) < 1e-5
}
