// Paints the things that hold the cloth up.
import browser
import ../rules/numbers { mix }
import ../rules/ropes { Corner }
import ../rules/shelter { Shelter }
import ./pen { Pen, fill_oval, fill_shape, glow, stroke_line }
import ./stage { Point, Stage, scale_at }

// Where each rope's pulley is, and the foot of its post, as shares of the stage.
pub data Post { x: F64, top: F64, foot: F64 }

pub table post_of(corner: Corner) -> Post {
  :back_left   => Post { x: 0.035, top: 0.03, foot: 1.02 }
  :front_left  => Post { x: 0.125, top: 0.41, foot: 0.9 }
  :front_right => Post { x: 0.875, top: 0.41, foot: 0.9 }
  :back_right  => Post { x: 0.965, top: 0.03, foot: 1.02 }
}

pub fn paint_post(pen: Pen, stage: Stage, corner: Corner) {
  (post, unit) = (post_of(corner), stage.unit())
  pulley = stage.at(post.x, post.top)
  outward = at(22.0 * unit * (post.x - 0.5).sign(), 0.0)
  bracket = pulley + outward - at(0.0, 12.0 * unit)
  foot = stage.at(post.x, post.foot) + outward
  stroke_line(pen, [foot, bracket - at(0.0, 10.0 * unit)], "#0d141e", 9.0 * unit)
  stroke_line(pen, [bracket, pulley], "#0d141e", 4.0 * unit)
  fill_oval(pen, foot, 13.0 * unit, 0.4, "#0d141e")
}

// The rope's loose end isn't painted here, since it's a slider.
pub fn paint_rope(pen: Pen, stage: Stage, shelter: Shelter, corner: Corner) {
  (post, unit) = (post_of(corner), stage.unit())
  pulley = stage.at(post.x, post.top)
  eyelet = stage.on_cloth(shelter.cloth, corner.place.nearest_cell())
  stroke_line(pen, [pulley, eyelet], "#d9bd8b", 3.0 * unit)
  for ring in [pulley, eyelet] {
    fill_oval(pen, ring, 6.5 * unit, 1.0, "#d2a656")
    fill_oval(pen, ring, 2.8 * unit, 1.0, "#3a2a16")
  }
}

// A lowered broom is drawn this many meters under the cloth, to show where it's aimed.
const hover_gap = 0.05

pub fn paint_broom(pen: Pen, stage: Stage, shelter: Shelter) {
  (broom, cloth) = (shelter.broom, shelter.cloth)
  cell = broom.place.nearest_cell()
  gap = (cloth.offsets[cell] - broom.lift).clamp(0.0, hover_gap)
  tip = stage.overhead(broom.place, cloth.heights[cell] - gap)
  hand = stage.at(mix(0.92, tip.x / stage.width, 0.55), 1.1)
  size = stage.unit() * scale_at(broom.place)
  glow(pen, stage.overhead(broom.place, cloth.heights[cell]), 60.0 * size, 0.5, "60 24 10", 0.5)

  pen.save()
  pen.translate(tip.x, tip.y)
  pen.rotate((tip.x - hand.x).atan2(hand.y - tip.y))
  pen.scale(size, size)
  paint_handle(pen, tip.distance_to(hand) / size)
  paint_straws(pen)
  pen.restore()
}

fn at(x: F64, y: F64) -> Point { Point { x, y } }

fn paint_handle(pen: Pen, length: F64) {
  fill_shape(pen, [at(-4.0, 70.0), at(4.0, 70.0), at(9.0, length), at(-9.0, length)], "#7d5230")
  fill_shape(pen, [at(-3.0, 70.0), at(0.0, 70.0), at(-1.0, length), at(-7.0, length)], "#b07f4c")
}

fn paint_straws(pen: Pen) {
  fill_shape(
    pen,
    [at(-32.0, 8.0), at(32.0, 8.0), at(15.0, 62.0), at(5.0, 84.0), at(-5.0, 84.0), at(-15.0, 62.0)],
    "#8a6426",
  )
  for straw in -9..=9 {
    side = F64(straw)
    tip = at(3.7 * side, 0.08 * side * side + 1.5 * (side * 2.3).sin())
    color = if straw % 2 == 0 { "#edcb74" } else { "#c79c45" }
    stroke_line(pen, [tip, at(1.6 * side, 60.0), at(0.5 * side, 82.0)], color, 2.2)
  }

  stroke_line(pen, [at(-19.0, 47.0), at(19.0, 47.0)], "#9c2f28", 3.0)
  stroke_line(pen, [at(-16.0, 56.0), at(16.0, 56.0)], "#9c2f28", 3.0)
  stroke_line(pen, [at(-3.0, 83.0), at(3.0, 83.0)], "#59636e", 8.0)
}
