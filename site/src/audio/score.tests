import ../rules/grid { cell_at }
import ../rules/ropes { Percent }
import ../rules/shelter { Landing }
import ../rules/tone { tone_for }
import ../rules/weather { Drop }
import ./listening { alone, brightness_of, loudness_of, peak_of, rate, record }
import ./synth { Cue, Synth }
import ./voice { Partial }

fn drop_on(tension: Percent, depth: Size, cell: Cell = 24) -> Sound {
  raindrop(Impact { drop: Drop { cell, amount: 8 }, tone: tone_for(tension, depth) })
}

test "the samples are bright on taut cloth, dull on slack cloth and soft on water" {
  (taut, slack, wet) = (alone([drop_on(80, 0)]), alone([drop_on(25, 0)]), alone([drop_on(80, 150)]))
  expect brightness_of(taut) > 3.0 * brightness_of(slack)
  expect brightness_of(taut) > 3.0 * brightness_of(wet)
  expect loudness_of(wet) < 0.6 * loudness_of(slack) and peak_of(wet) < 0.3 * peak_of(taut)
}

// The samples of a drop's body, without the splash that would hide its pitch.
fn body_of(sound: Sound) -> List<F64> { alone([Sound { ..sound, splash: Partial {} }]) }

test "the body of a drop is heard higher as the tension rises, wet or dry" {
  depth = each(0, 23, 150)
  pitches = [0, 25, 49, 50, 75, 100].map(tension => brightness_of(body_of(drop_on(tension, depth))))
  for i in 1..pitches.size { expect pitches[i] > pitches[i - 1] }
}

// The prover can't follow the power in a drop's level, so this tries every case.
test "more water is never played louder, and a puddle is quieter than any cloth" {
  drop = Drop { cell: 0, amount: each(4..23) }
  var quietest_on_cloth = 1.0, loudest_on_water = 0.0
  for tension in 0..=100 {
    levels = List.filled_by(402, depth => {
      sound = raindrop(Impact { drop, tone: tone_for(tension, depth) })
      sound.ring.level + sound.splash.level
    })

    expect levels[401] > 0.02
    for depth in 1..levels.size { expect levels[depth] <= levels[depth - 1] }
    quietest_on_cloth = min(quietest_on_cloth, levels[23])
    loudest_on_water = max(loudest_on_water, levels[24])
  }

  expect loudest_on_water < quietest_on_cloth
}

test "a fatter drop is louder, and less than a semitone lower for each milliliter" {
  (amount, tone) = (each(4..22), tone_for(60, 0))
  thin = raindrop(Impact { drop: Drop { cell: 0, amount }, tone })
  fat = raindrop(Impact { drop: Drop { cell: 0, amount: amount + 1 }, tone })
  expect fat.ring.level > thin.ring.level and fat.splash.level > thin.splash.level
  expect 0.95 * thin.ring.hertz < fat.ring.hertz < thin.ring.hertz
}

test "a drop's pitch falls on cloth, and rises in a puddle" {
  (depth, does_rise) = each((0, false), (150, true))
  samples = body_of(drop_on(100, depth))
  (early, late) = (brightness_of(samples[..960]), brightness_of(samples[960..1_920]))
  expect if does_rise { late > 1.1 * early } else { late < 0.97 * early }
}

test "a drop on the left of the awning is heard on the left" {
  sounds = [drop_on(80, 0, cell: cell_at(2, 9))]
  expect loudness_of(alone(sounds, ear: 0)) > 3.0 * loudness_of(alone(sounds, ear: 1))
}

fn ringing_of(shelter: Shelter, bucket: Bucket) -> F64 {
  drip = Happenings { impacts: [], landings: [Landing { cell: 0, amount: 10, bucket }] }
  var score = Score()
  score.sounds_of(drip, shelter)[0].ring.hertz
}

test "a bucket rings a higher note once it's full" {
  var shelter = Shelter.after_rain(1)
  shelter.weather.rain = 100
  expect ringing_of(shelter, :green).is_near(220.0, 0.01)
  for _ in 0..1_500 { _ = shelter.tick() }
  expect shelter.water.held_by(:green) == 10_000
  expect ringing_of(shelter, :green).is_near(587.33, 0.01)
}

// Eight seconds at full volume.
fn recording_of(weather: Weather) -> List<F64> {
  var shelter = Shelter.after_rain(1), score = Score(), synth = Synth(rate), samples = List<F64>()
  shelter.weather = weather
  for tick in 0..480 {
    happenings = shelter.tick()
    sounds = score.sounds_of(happenings, shelter)
    _ = synth.play(Cue { sounds, hiss: hiss_of(weather, tick), volume: 1.0 })
    samples.extend(record(edit synth, 800))
  }

  samples
}

test "the heaviest downpour is louder than a drizzle, but never comes near clipping" {
  set_time_limit(120s)
  drizzle = recording_of(Weather { rain: 10 })
  downpour = recording_of(Weather { rain: 100, wind: 100 })
  expect 0.005 < loudness_of(drizzle) < loudness_of(downpour) / 2.0
  expect loudness_of(downpour) < 0.125 and peak_of(downpour) < 0.451
}
