import ./pouring { pour }

test "a cell can't give more than it has" {
  var water = Water()
  water.rain_on(5, 30)
  water.shift(5, 6, 100)
  expect (water.cells[5], water.cells[6]) == (0, 30)
}

test "a drip is the awning's until it lands" {
  var water = Water()
  water.rain_on(0, 30)
  water.drip_from(0, 0)
  expect water.tally() == Tally { fallen: 30, on_awning: 30, in_buckets: 0, on_ground: 0 }
  water.land_drip(none)
  expect water.tally() == Tally { fallen: 30, on_awning: 0, in_buckets: 0, on_ground: 30 }
}

test "a full bucket runs over onto the ground" {
  var water = Water()
  pour(edit water, 8_250, :white)
  expect water.tally() == Tally { fallen: 8_250, on_awning: 0, in_buckets: 8_000, on_ground: 250 }
}

test "tipping a bucket out twice spills its water once" {
  var water = Water()
  pour(edit water, 700, :red)
  water.tip_out(:green)
  expect water.held_by(:red) == 700
  water.tip_out(:red)
  water.tip_out(:red)
  expect water.tally() == Tally { fallen: 700, on_awning: 0, in_buckets: 0, on_ground: 700 }
}
