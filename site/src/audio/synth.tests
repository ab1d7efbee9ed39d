import ./listening { alone, brightness_of, loudness_of, peak_of, record }
import ./voice { Partial }

const chime = Sound { ring: Partial { hertz: 440.0, level: 0.2, seconds: 0.3 } }

expect brightness_of(alone([chime])).is_near(440.0, 4.0)
expect peak_of(alone([])) < 1e-6
expect peak_of(alone([chime], volume: 0.0)) == 0.0

test "a sound comes from its own side, after its own delay" {
  late = Sound { ..chime, pan: 1.0, delay_seconds: 0.1 }
  right = alone([late], ear: 1)
  expect peak_of(alone([late], ear: 0)) < 1e-6
  expect peak_of(right[..4_800]) < 1e-6 and peak_of(right[4_800..4_900]) > 0.19
}

test "a thousand sounds at once are turned down, and not clipped" {
  samples = alone(List.filled(1_000, chime))
  expect 0.4 < peak_of(samples) < 0.451
  expect brightness_of(samples).is_near(440.0, 15.0)
}

test "a bright splash dies away at any sample rate" {
  var synth = Synth(each(8_000.0, 16_000.0, 44_100.0, 96_000.0))
  splash = Sound { splash: Partial { hertz: 6_000.0, level: 0.2, seconds: 0.01 } }
  _ = synth.play(Cue { sounds: [splash], hiss: 0.0, volume: 1.0 })
  expect 0.001 < peak_of(record(edit synth, 96_000)) < 0.3
  expect synth.voices.is_empty() and loudness_of(record(edit synth, 128)) < 1e-5
}
