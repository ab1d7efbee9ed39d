test "the spots run from the back left corner to the back right one" {
  corners = [0, 28, 76, 104].map(spot => cell_above(spot))
  expect corners == [cell_at(0, 0), cell_at(0, 28), cell_at(48, 28), cell_at(48, 0)]
}

test "a bucket catches what falls within three cells of it" {
  lineup = Lineup()
  expect cell_above(lineup.spot_of(:red)) == cell_at(10, 28)
  expect lineup.bucket_below(cell_at(each(7, 10, 13), 28)) == :red
  expect lineup.bucket_below(each(cell_at(6, 28), cell_at(14, 28), cell_at(10, 0))) is none
}

test "a bucket can't be put in another" {
  var lineup = Lineup()
  lineup.move(:red, 41)
  expect lineup.spot_of(:red) == 38
  lineup.move(:red, 40)
  expect lineup.spot_of(:red) == 40
}

test "a nudge steps over the other buckets, and stops at the end" {
  var lineup = Lineup()
  for _ in 0..3 { lineup.nudge(:red, true) }
  expect lineup.spot_of(:red) == 74
  for _ in 0..50 { lineup.nudge(:red, true) }
  expect lineup.spot_of(:red) == 104
}

expect Bucket.red.note(0).label() == "C3"
expect Bucket.red.note(8_000).label() == "G3"
expect Bucket.red.note(16_000).label() == "E4"
expect Bucket.white.note(4_000).label() == "A4"
expect Bucket.white.note(4_000).hertz().is_near(440.0, 0.01)

test "every step that a bucket can reach has its own name and pitch" {
  lowest = [("C", 130.81), ("D", 146.83), ("E", 164.81), ("G", 196.0), ("A", 220.0)]
  note = Note { step: each(0..=13) }
  (letter, hertz) = lowest[note.step % 5]
  (octave, times) = [(3, 1.0), (4, 2.0), (5, 4.0)][note.step / 5]
  expect note.label() == "{letter}{octave}" and note.hertz().is_near(times * hertz, 0.02)
}
