import ./broom { Broom }
import ./cloth { Cloth }
import ./grid { cell_at, columns, place_of }
import ./ropes { Ropes }

fn water_near(water: Water, middle: Cell, meters: F64) -> Int {
  var total = 0
  for cell in 0..cell_count {
    if place_of(cell).meters_to(place_of(middle)) <= meters { total += water.cells[cell] }
  }

  total
}

fn pour_around(edit water: Water, middle: Cell, depth: Milliliters) {
  for cell in 0..cell_count {
    if place_of(cell).meters_to(place_of(middle)) <= 0.2 { water.rain_on(cell, depth) }
  }
}

test "water runs to the bottom of a bowl, and lies level there" {
  bottom = cell_at(24, 14)
  bowl = List.filled_by(cell_count, cell => 0.3 * place_of(cell).meters_to(place_of(bottom)))
  var water = Water(), flow = Flow()
  water.rain_on(each(cell_at(16, 9), cell_at(33, 20)), 3_000)
  for _ in 0..500 { flow.tick(edit water, bowl) }

  expect water_near(water, bottom, 0.25) > 2_800
  levels =
    [bottom, bottom + 2].map(cell => bowl[cell] + F64(water.cells[cell]) * meters_per_milliliter)
  expect levels[0].is_near(levels[1], 0.001)
}

// What's left of a small puddle after six seconds, with a neighbor of this depth.
fn left_beside(neighbor: Milliliters) -> Int {
  (small, large) = (cell_at(24, 9), cell_at(31, 18))
  var water = Water(), flow = Flow(), cloth = Cloth(Ropes())
  pour_around(edit water, small, 40)
  pour_around(edit water, large, neighbor)
  for _ in 0..360 {
    cloth.tick(Ropes(), water.cells, [0.0; columns], Broom())
    flow.tick(edit water, cloth.heights)
  }

  water_near(water, small, 0.25)
}

test "a puddle steals from a small one beside it, and a larger puddle steals more" {
  (alone, nibbled, robbed) = (left_beside(0), left_beside(300), left_beside(1_000))
  expect alone > 1_000 and robbed < alone / 2
  expect robbed < nibbled < alone * 3 / 4
}
