import ../rules/grid { cell_at }
import ../rules/ropes { Percent }
import ../rules/shelter { Landing }
import ../rules/tone { tone_for }
import ../rules/weather { Drop }
import ./listening { alone, brightness_of, loudness_of, peak_of, rate, record }
import ./synth { Cue, Synth }

fn drop_on(tension: Percent, depth: Size, cell: Cell = 24) -> Sound {
  raindrop(Impact { drop: Drop { cell, amount: 8 }, tone: tone_for(tension, depth) })
}

test "the samples are bright on taut cloth, dull on slack cloth and soft on water" {
  (taut, slack, wet) = (alone([drop_on(80, 0)]), alone([drop_on(25, 0)]), alone([drop_on(80, 150)]))
  expect brightness_of(taut) > 3.0 * brightness_of(slack)
  expect brightness_of(taut) > 3.0 * brightness_of(wet)
  expect loudness_of(wet) < 0.6 * loudness_of(slack) and peak_of(wet) < 0.3 * peak_of(taut)
}

test "a drop on the left of the awning is heard on the left" {
  sounds = [drop_on(80, 0, cell: cell_at(2, 9))]
  expect loudness_of(alone(sounds, ear: 0)) > 3.0 * loudness_of(alone(sounds, ear: 1))
}

fn ringing_of(shelter: Shelter, bucket: Bucket) -> F64 {
  drip = Happenings { impacts: [], landings: [Landing { cell: 0, amount: 10, bucket }] }
  var score = Score()
  score.sounds_of(drip, shelter)[0].ring.hertz
}

test "a bucket rings a higher note once it's full" {
  var shelter = Shelter.after_rain(1)
  shelter.weather.rain = 100
  expect ringing_of(shelter, :green).is_near(220.0, 0.01)
  for _ in 0..1_500 { _ = shelter.tick() }
  expect shelter.water.held_by(:green) == 10_000
  expect ringing_of(shelter, :green).is_near(587.33, 0.01)
}

// Eight seconds at full volume.
fn recording_of(weather: Weather) -> List<F64> {
  var shelter = Shelter.after_rain(1), score = Score(), synth = Synth(rate), samples = List<F64>()
  shelter.weather = weather
  for tick in 0..480 {
    happenings = shelter.tick()
    sounds = score.sounds_of(happenings, shelter)
    _ = synth.play(Cue { sounds, hiss: hiss_of(weather, tick), volume: 1.0 })
    samples.extend(record(edit synth, 800))
  }

  samples
}

test "the heaviest downpour is louder than a drizzle, but never comes near clipping" {
  set_time_limit(120s)
  drizzle = recording_of(Weather { rain: 10 })
  downpour = recording_of(Weather { rain: 100, wind: 100 })
  expect 0.005 < loudness_of(drizzle) < loudness_of(downpour) / 2.0
  expect loudness_of(downpour) < 0.125 and peak_of(downpour) < 0.451
}
