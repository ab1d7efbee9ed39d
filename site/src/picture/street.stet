// Paints the evening street behind the awning. It's only scenery, and never moves.
import browser
import random { Rng }
import ../rules/numbers { mix }
import ./pen { Pen, fill_oval, fill_shape, glow, stroke_line }
import ./stage { Point, Stage }

// These are shares of the stage's height.
pub const far_curb = 0.735
const near_curb = 0.845

const lamplight = "255 196 120"
const wall_colors: List<Text> = ["#1b2b40", "#22344a", "#182638", "#283449"]

pub fn paint(pen: Pen, stage: Stage) {
  // The seed is fixed, so that it's the same street after the window is resized.
  var rng = random.new(11)
  fill_band(pen, stage, 0.0, far_curb, "#131f33", "#587a97")
  fill_band(pen, stage, far_curb, near_curb, "#2a4058", "#16232f")
  var left = -30.0
  while left < stage.width { left += paint_house(pen, stage, left, edit rng) }

  fill_band(pen, stage, 0.4, far_curb, "rgb(96 130 160 / 0)", "rgb(96 130 160 / 0.26)")
  for x in [0.225, 0.745] {
    paint_lamp(pen, stage, stage.at(x, far_curb + 0.01), edit rng)
  }

  paint_pavement(pen, stage)
}

fn fill_band(pen: Pen, stage: Stage, top: F64, bottom: F64, top_color: Str, bottom_color: Str) {
  fade = pen.create_linear_gradient(0, top * stage.height, 0, bottom * stage.height)
  fade.add_color_stop(0, top_color)
  fade.add_color_stop(1, bottom_color)
  pen.fill_style = fade
  pen.fill_rect(0, top * stage.height, stage.width, (bottom - top) * stage.height + 1.0)
}

// Returns the house's width.
fn paint_house(pen: Pen, stage: Stage, left: F64, edit rng: Rng) -> F64 {
  (bay, storey) = (30.0 * stage.unit(), 44.0 * stage.unit())
  (bays, storeys) = (rng.between(3, 4), rng.between(3, 5))
  (width, ground) = (bay * F64(bays), far_curb * stage.height)
  eaves = ground - storey * (F64(storeys) + 0.2)
  outline = [
    Point { x: left, y: ground },
    Point { x: left, y: eaves },
    Point { x: left + width / 2.0, y: eaves - storey * mix(0.3, 1.2, rng.float()) },
    Point { x: left + width + 1.0, y: eaves },
    Point { x: left + width + 1.0, y: ground },
  ]
  fill_shape(pen, outline, wall_colors[rng.below(wall_colors.size)])
  for floor in 0..storeys {
    for column in 0..bays {
      middle = Point {
        x: left + bay * (F64(column) + 0.5),
        y: ground - storey * (F64(floor) + 0.55),
      }

      is_lit = rng.chance(if floor == 0 { 0.42 } else { 0.24 })
      paint_window(pen, stage, middle, is_lit)
      if is_lit and floor == 0 { paint_reflection(pen, stage, middle.x, 0.2, edit rng) }
    }
  }

  width
}

fn paint_window(pen: Pen, stage: Stage, middle: Point, is_lit: Bool) {
  unit = stage.unit()
  if is_lit { glow(pen, middle, 38.0 * unit, 1.0, lamplight, 0.26) }
  pen.fill_style = if is_lit { "rgb({lamplight} / 0.72)" } else { "rgb(8 14 26 / 0.4)" }
  for (x, y) in [(-6.0, -11.0), (0.5, -11.0), (-6.0, 0.0), (0.5, 0.0)] {
    pen.fill_rect(middle.x + x * unit, middle.y + y * unit, 5.5 * unit, 10.0 * unit)
  }
}

// A light's broken streak on the wet road.
fn paint_reflection(pen: Pen, stage: Stage, x: F64, opacity: F64, edit rng: Rng) {
  for step in 1..16 {
    share = F64(step) / 16.0
    middle = Point {
      x: x + 9.0 * stage.unit() * (rng.float() - 0.5),
      y: stage.height * mix(far_curb, near_curb, share),
    }

    radius = stage.unit() * mix(12.0, 30.0, rng.float())
    glow(pen, middle, radius, 0.16, lamplight, 2.0 * opacity * (1.0 - 0.8 * share))
  }
}

fn paint_lamp(pen: Pen, stage: Stage, foot: Point, edit rng: Rng) {
  unit = stage.unit()
  lantern = foot - Point { x: 0.0, y: 92.0 * unit }
  stroke_line(pen, [foot, lantern], "#0f1824", 3.0 * unit)
  glow(pen, lantern, 95.0 * unit, 1.0, lamplight, 0.5)
  fill_oval(pen, lantern, 6.0 * unit, 1.15, "#fff3d6")
  paint_reflection(pen, stage, foot.x, 0.45, edit rng)
}

fn paint_pavement(pen: Pen, stage: Stage) {
  fill_band(pen, stage, near_curb, 1.0, "#303b48", "#1d232c")
  glow(
    pen,
    stage.at(0.5, 0.96),
    0.55 * stage.width,
    0.2 * stage.height / stage.width,
    lamplight,
    0.3,
  )
  (joint, width) = ("rgb(8 12 20 / 0.35)", 1.4 * stage.unit())
  for y in [0.862, 0.9, 0.948] {
    stroke_line(pen, [stage.at(0.0, y), stage.at(1.0, y)], joint, width)
  }

  for slab in -8..=8 {
    offset = F64(slab) * 0.07
    stroke_line(
      pen,
      [stage.at(0.5 + offset, 0.862), stage.at(0.5 + 1.5 * offset, 1.0)],
      joint,
      width,
    )
  }

  stroke_line(pen, [stage.at(0.0, near_curb), stage.at(1.0, near_curb)], "#566779", width)
}
