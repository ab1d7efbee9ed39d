const middle = cell_at(24, 14)
const dry: List<Milliliters> = List.filled(cell_count, 0)

fn settled(take ropes: Ropes, water: [Milliliters], take broom: Broom) -> Cloth {
  var cloth = Cloth(ropes)
  for _ in 0..200 {
    ropes.tick()
    broom.tick()
    cloth.tick(ropes, water, [0.0; columns], broom)
  }

  cloth
}

test "letting out a rope lowers and slackens its own corner, and no other" {
  loosened = each(Corner.back_left, Corner.front_left, Corner.front_right, Corner.back_right)
  var ropes = Ropes(100)
  ropes.set(loosened, 0)
  (before, after) = (Cloth(Ropes(100)), settled(ropes, dry, Broom()))
  for corner in Corner.all {
    cell = corner.place.nearest_cell()
    (fall, tension) = if corner == loosened { (0.3, 0) } else { (0.0, 100) }
    expect (before.heights[cell] - after.heights[cell]).is_near(fall, 0.001)
    expect after.tension_at(cell) == tension
  }
}

test "water deepens its own hollow, and draws down the dry cloth beside it" {
  water: List<Milliliters> = List.filled_by(cell_count, cell => {
    if place_of(cell).meters_to(place_of(middle)) < 0.25 { 200 } else { 0 }
  })

  offsets = settled(Ropes(), water, Broom()).offsets
  expect offsets[middle] < -0.03
  expect offsets[middle] < offsets[middle + 6] < -0.01
  expect offsets[middle + 22] > -0.002
}

test "the broom lifts the cloth and tightens it, but only while it's pushed" {
  var broom = Broom()
  broom.aim_at(place_of(middle))
  resting = settled(Ropes(), dry, broom)
  broom.push()
  lifted = settled(Ropes(), dry, broom)
  expect resting.offsets[middle] == 0.0 and lifted.offsets[middle].is_near(0.2, 0.001)
  expect resting.tension_at(middle + 3) < 50 and lifted.tension_at(middle + 3) > 80
}

test "hauling on a rope slackens no cell, and hauling on all four tightens every one" {
  var ropes = Ropes(40)
  ropes.set(Corner.all[each(0..4)], 80)
  (before, one, all) = (Cloth(Ropes(40)), settled(ropes, dry, Broom()), Cloth(Ropes(80)))
  for cell in 0..cell_count {
    expect before.tension_at(cell) <= one.tension_at(cell)
    expect before.tension_at(cell) < all.tension_at(cell)
  }
}

test "on even ropes, baggier cloth is never tauter" {
  cloth = Cloth(Ropes())
  cells = List.filled_by(cell_count, cell => cell).sorted_by(cell => bagginess[cell])
  tensions = cells.map(cell => cloth.tension_at(cell))
  for i in 1..cell_count { expect tensions[i] <= tensions[i - 1] }

  // So the page opens with both bright cloth and dull.
  expect tensions[0] > 55 and tensions[cell_count - 1] < 40
}

test "a bank is taut whichever way it faces, but the bottom of its hollow isn't" {
  flat = Cloth(Ropes())
  var dented = copy flat

  // Beside this cell the cloth falls by 1 in 2, which adds 30% of tension.
  dented.offsets[middle] = -0.0625
  bank = each(cell_at(23, 14), cell_at(25, 14), cell_at(24, 13), cell_at(24, 15))
  expect dented.tension_at(bank) == flat.tension_at(bank) + 30
  expect dented.tension_at(middle) == flat.tension_at(middle)
}
