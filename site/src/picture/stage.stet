// The view from under the awning. The perspective is a theater's: the cloth is tipped toward the
// viewer, so that all of it can be seen and reached, whatever the shape of the window.
import ../rules/cloth { Cloth }
import ../rules/grid { Cell, Place, cell_count, place_of }
import ../rules/numbers { mix }

// In CSS pixels, from the top left corner.
pub data Point { x: F64, y: F64 }
pub Point is vector

pub fn Point.distance_to(self, other: Point) -> F64 { (@x - other.x).hypot(@y - other.y) }

pub data Stage { width: F64, height: F64 }

const front_scale = 0.74

// How large things look, compared with those at the back edge.
pub fn scale_at(place: Place) -> F64 { 1.0 / mix(1.0, 1.0 / front_scale, place.out) }

// How far into the picture a place looks, from 0 at the back edge to 1 at the front.
fn recession(place: Place) -> F64 { (1.0 - scale_at(place)) / (1.0 - front_scale) }

pub fn Stage.at(self, x: F64, y: F64) -> Point { Point { x: x * @width, y: y * @height } }

// A length for line widths and other details. It's about a pixel in a laptop's window.
pub fn Stage.unit(self) -> F64 { (@width * @height).sqrt() / 900.0 }

fn Stage.x_of(self, place: Place) -> F64 {
  @width * (0.5 + (place.across - 0.5) * 0.88 * scale_at(place))
}

// `height` is in meters, as the cloth measures it. The edges are drawn bowed between the corners.
pub fn Stage.overhead(self, place: Place, height: F64) -> Point {
  drape = mix(0.03, 0.11, place.out) * arch(place.across)
  y = mix(0.075, 0.425, place.out) + 0.5 * (drape - height) * scale_at(place)
  Point { x: mix(@x_of(place), @width / 2.0, 0.025 * arch(place.out)), y: @height * y }
}

// Rises from 0 at either end to 1 in the middle.
fn arch(share: F64) -> F64 { 4.0 * share * (1.0 - share) }

// The back corners are drawn a little way in, so that a bucket there is inside the picture.
pub fn Stage.on_ground(self, place: Place) -> Point {
  x = mix(@x_of(place), @width / 2.0, 0.025 * (1.0 - recession(place)))
  Point { x, y: @height * mix(0.97, 0.895, recession(place)) }
}

pub fn Stage.on_cloth(self, cloth: Cloth, cell: Cell) -> Point {
  @overhead(place_of(cell), cloth.heights[cell])
}

// The cell that's under a pointer. Any lift from the broom is left out, or the cloth would slide
// away from the pointer as soon as it was pushed.
pub fn Stage.cell_near(self, cloth: Cloth, point: Point) -> Cell {
  var nearest: Cell = 0, least = F64.infinity()
  for cell in 0..cell_count {
    height = cloth.heights[cell] - max(cloth.offsets[cell], 0.0)
    distance = @overhead(place_of(cell), height).distance_to(point)
    if distance < least { (nearest, least) = (cell, distance) }
  }

  nearest
}

test "the awning is overhead, and narrows toward the street" {
  stage = Stage { width: 1000.0, height: 1000.0 }
  back = stage.overhead(Place { across: 0.0, out: 0.0 }, 0.0)
  front = stage.overhead(Place { across: 0.0, out: 1.0 }, 0.0)
  expect back.distance_to(Point { x: 60.0, y: 75.0 }) < 0.01
  expect front.distance_to(Point { x: 174.4, y: 425.0 }) < 0.01
}
