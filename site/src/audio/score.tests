import ../rules/grid { cell_at }
import ../rules/numbers { Percent }
import ../rules/ropes { Ropes }
import ../rules/shelter { Landing, with_water_in }
import ../rules/tone { tone_for }
import ../rules/weather { Drop }
import ./listening { alone, brightness_of, loudness_of, peak_of, rate, record }
import ./synth { Cue, Synth }
import ./voice { Partial }

fn drop_on(tension: Percent, depth: Size, cell: Cell = 24) -> Sound {
  raindrop(Impact { drop: Drop { cell, amount: 8 }, tone: tone_for(tension, depth) })
}

test "the samples are bright on taut cloth, dull on slack cloth and soft on water" {
  (taut, slack, wet) = (alone([drop_on(80, 0)]), alone([drop_on(25, 0)]), alone([drop_on(80, 150)]))
  expect brightness_of(taut) > 3.0 * brightness_of(slack)
  expect brightness_of(taut) > 3.0 * brightness_of(wet)
  expect loudness_of(wet) < 0.6 * loudness_of(slack) and peak_of(wet) < 0.3 * peak_of(taut)
}

// The samples of a drop's body, without the splash that would hide its pitch.
fn body_of(sound: Sound) -> List<F64> { alone([Sound { ..sound, splash: Partial {} }]) }

test "the body of a drop is heard higher as the tension rises, wet or dry" {
  depth = each(0, 23, 150)
  pitches = [0, 25, 49, 50, 75, 100].map(tension => brightness_of(body_of(drop_on(tension, depth))))
  for i in 1..pitches.size { expect pitches[i] > pitches[i - 1] }
}

// The prover can't follow the power in a drop's level, so this tries every case.
test "more water is never played louder, and a puddle is quieter than any cloth" {
  drop = Drop { cell: 0, amount: each(4..23) }
  var quietest_on_cloth = 1.0, loudest_on_water = 0.0
  for tension in 0..=100 {
    levels = List.filled_by(402, depth => {
      sound = raindrop(Impact { drop, tone: tone_for(tension, depth) })
      sound.ring.level + sound.splash.level
    })

    expect levels[401] > 0.02
    for depth in 1..levels.size { expect levels[depth] <= levels[depth - 1] }
    quietest_on_cloth = min(quietest_on_cloth, levels[23])
    loudest_on_water = max(loudest_on_water, levels[24])
  }

  expect loudest_on_water < quietest_on_cloth
}

test "a fatter drop is louder, and less than a semitone lower for each milliliter" {
  (amount, tone) = (each(4..22), tone_for(60, 0))
  thin = raindrop(Impact { drop: Drop { cell: 0, amount }, tone })
  fat = raindrop(Impact { drop: Drop { cell: 0, amount: amount + 1 }, tone })
  expect fat.ring.level > thin.ring.level and fat.splash.level > thin.splash.level
  expect 0.95 * thin.ring.hertz < fat.ring.hertz < thin.ring.hertz
}

test "a drop's pitch falls on cloth, and rises in a puddle" {
  (depth, does_rise) = each((0, false), (150, true))
  samples = body_of(drop_on(100, depth))
  (early, late) = (brightness_of(samples[..960]), brightness_of(samples[960..1_920]))
  expect if does_rise { late > 1.1 * early } else { late < 0.97 * early }
}

test "the broom's thump is higher on tighter cloth" {
  var shelter = Shelter(1)
  slack = thump(shelter)
  shelter.ropes = Ropes(100)
  _ = shelter.tick()
  expect thump(shelter).ring.hertz > slack.ring.hertz + 20.0
}

test "a drop on the left of the awning is heard on the left" {
  sounds = [drop_on(80, 0, cell: cell_at(2, 9))]
  expect loudness_of(alone(sounds, ear: 0)) > 3.0 * loudness_of(alone(sounds, ear: 1))
}

fn drip_into(bucket: Bucket?, cell: Cell = 0) -> Happenings {
  Happenings { impacts: [], landings: [Landing { cell, amount: 10, bucket }] }
}

fn sounds_for(happenings: Happenings, shelter: Shelter) -> List<Sound> {
  var score = Score()
  score.sounds_of(happenings, shelter)
}

fn ringing_of(shelter: Shelter, bucket: Bucket) -> F64 {
  sounds_for(drip_into(bucket), shelter)[0].ring.hertz
}

expect sounds_for(Happenings { impacts: [], landings: [] }, with_water_in(:red, 900)).is_empty()

test "each bucket rings the note for its own water, whatever the others hold" {
  full = Bucket.all[each(0..4)]
  shelter = with_water_in(full, full.capacity)
  when_empty = [130.81, 164.81, 220.0, 293.66]
  when_full = [329.63, 440.0, 587.33, 783.99]
  for i, bucket in Bucket.all {
    hertz = if bucket == full { when_full[i] } else { when_empty[i] }
    expect ringing_of(shelter, bucket).is_near(hertz, 0.01)
  }
}

test "a bucket is heard from where it stands" {
  (spot, pan) = each((0, 0.1), (104, 0.9))
  var shelter = Shelter(1)
  shelter.lineup.move(:green, spot)
  sounds = sounds_for(drip_into(:green), shelter) + slosh(shelter, :green)
  expect sounds.size > 2 and sounds.all(sound => sound.pan.is_near(pan, 0.001))
}

test "a stream rings a bucket a few times a second" {
  var score = Score(), notes = 0
  shelter = Shelter(1)
  for _ in 0..600 {
    sounds = score.sounds_of(drip_into(:green), shelter)
    notes += sounds.count(sound => sound.ring.hertz.is_near(220.0, 0.01))
  }

  expect 30 < notes < 90
}

test "a drip that misses the buckets splashes where it lands, with no note" {
  [splash] = sounds_for(drip_into(none, cell_at(48, 9)), Shelter(1)) else panic("it's one sound")
  expect splash.ring.level == 0.0 and splash.splash.level > 0.01 and splash.pan > 0.8
}

test "a bucket that's tipped out glugs downward, for longer the more it holds" {
  (short, long) = (slosh(with_water_in(:red, 100), :red), slosh(with_water_in(:red, 9_000), :red))
  expect 0 < short.size < long.size
  for i in 1..long.size {
    expect long[i].ring.hertz < long[i - 1].ring.hertz
    expect long[i].delay_seconds > long[i - 1].delay_seconds
  }
}

test "a bucket rings a higher note once it's full" {
  var shelter = Shelter.after_rain(1)
  shelter.weather.rain = 100
  expect ringing_of(shelter, :green).is_near(220.0, 0.01)
  for _ in 0..1_500 { _ = shelter.tick() }
  expect shelter.water.held_by(:green) == 10_000
  expect ringing_of(shelter, :green).is_near(587.33, 0.01)
}

// Eight seconds at full volume.
fn recording_of(weather: Weather) -> List<F64> {
  var shelter = Shelter.after_rain(1), score = Score(), synth = Synth(rate), samples = List<F64>()
  shelter.weather = weather
  for tick in 0..480 {
    happenings = shelter.tick()
    sounds = score.sounds_of(happenings, shelter)
    _ = synth.play(Cue { sounds, hiss: hiss_of(weather, tick), volume: 1.0 })
    samples.extend(record(edit synth, 800))
  }

  samples
}

test "the heaviest downpour is louder than a drizzle, but never comes near clipping" {
  set_time_limit(120s)
  drizzle = recording_of(Weather { rain: 10 })
  downpour = recording_of(Weather { rain: 100, wind: 100 })
  expect 0.005 < loudness_of(drizzle) < loudness_of(downpour) / 2.0
  expect loudness_of(downpour) < 0.125 and peak_of(downpour) < 0.451
}

// A fifth of a second, from speakers that run at this rate.
fn sampled_at(sample_rate: Int, sound: Sound) -> List<F64> {
  var synth = Synth(F64(sample_rate))
  _ = synth.play(Cue { sounds: [], hiss: 0.0, volume: 1.0 })
  _ = record(edit synth, 2_400)
  _ = synth.play(Cue { sounds: [sound], hiss: 0.0, volume: 1.0 })
  record(edit synth, sample_rate / 5)
}

test "taut cloth is brighter than slack in a telephone headset" {
  (slack, taut) = (sampled_at(8_000, drop_on(45, 0)), sampled_at(8_000, drop_on(80, 0)))
  expect brightness_of(taut) > 1.2 * brightness_of(slack)
}

const sample_rates = [8_000, 16_000, 22_050, 44_100, 96_000]

test "at any sample rate, every bright drop measures brighter than every dull one" {
  sample_rate = sample_rates[each(0..sample_rates.size)]
  measured =
    List.filled_by(101, tension => brightness_of(sampled_at(sample_rate, drop_on(tension, 0))))
  expect measured[50..].all(bright => measured[..50].all(dull => bright > 1.1 * dull))
}

// That's from the broom's lowest thump to a bucket's highest overtone.
type RingHertz = Int where 60 <= it <= 3_160

test "at any sample rate, a ring has the pitch and the level that it's given" (hertz: RingHertz) {
  sample_rate = sample_rates[each(0..sample_rates.size)]
  sound = Sound { pan: 0.0, ring: Partial { hertz: F64(hertz), level: 0.2, seconds: 9.0 } }
  samples = sampled_at(sample_rate, sound)
  var cycles = 0
  for i in 1..samples.size {
    if samples[i - 1] > 0.0 >= samples[i] { cycles += 1 }
  }

  // The echo comes after a twenty-fifth of a second.
  expect (5 * cycles - hertz).abs() <= 5 and 0.17 < peak_of(samples[..sample_rate / 25]) < 0.21
}
