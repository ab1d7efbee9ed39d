import ./tone { tone_for }
import ./weather { Drop }

test "a drop is counted under its own timbre for three seconds" {
  var drumming = Drumming()
  tones = [tone_for(90, 0), tone_for(90, 99), tone_for(10, 99)]
  drumming.tick(tones.map(tone => Impact { drop: Drop { cell: 0, amount: 5 }, tone }))
  for _ in 0..179 { drumming.tick([]) }
  expect Timbre.all.map(it => drumming.count(it)) == [1, 0, 2]
  drumming.tick([])
  expect Timbre.all.map(it => drumming.count(it)) == [0, 0, 0]
}
