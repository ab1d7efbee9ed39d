// Paints the water that stands on the ground.
import browser
import math { tau }
import ../rules/numbers { scatter }
import ./pen { Pen, fill_shape, glow, stroke_line }
import ./stage { Point, Stage }

// With this many milliliters, the pool has half of the area that it can ever cover.
const half_spread = 130_000.0

const shore_points = 96

// The pool's width, as a share of its greatest.
fn spread_of(milliliters: F64) -> F64 { (milliliters / (milliliters + half_spread)).sqrt() }

fn shore_at(stage: Stage, spread: F64, angle: F64) -> Point {
  bays = 0.08 * (3.0 * angle + 1.0).sin() + 0.07 * (7.0 * angle).sin() + 0.04 * (12.0 * angle).cos()
  reach = spread * (1.0 + bays)
  stage.at(0.5 + 0.4 * reach * angle.cos(), 0.932 + 0.057 * reach * angle.sin())
}

fn shore_of(stage: Stage, spread: F64) -> List<Point> {
  List.filled_by(shore_points + 1, i => shore_at(stage, spread, tau * F64(i) / F64(shore_points)))
}

pub fn paint(pen: Pen, stage: Stage, milliliters: F64) {
  if milliliters < 1.0 { return }
  spread = spread_of(milliliters)
  shore = shore_of(stage, spread)
  fill_shape(pen, shore, "rgb(84 146 190 / 0.5)")
  stroke_line(pen, shore, "rgb(186 226 250 / 0.4)", 1.3 * stage.unit())
  fill_shape(pen, shore_of(stage, 0.8 * spread), "rgb(30 90 146 / 0.3)")

  // Glints of lamplight.
  for glint in 1..=14 {
    (distance, angle) = (0.7 * scatter(F64(glint)).sqrt(), tau * scatter(F64(glint) + 0.5))
    (middle, flatness) =
      (shore_at(stage, distance * spread, angle), 0.1 * stage.height / stage.width)
    glow(pen, middle, 0.06 * spread * stage.width, flatness, "255 224 170", 0.5)
  }
}

test "the pool spreads all evening, and stays on the pavement" {
  spreads = [0.0, 1e3, 58e3, 1e6, 1e8].map(amount => spread_of(amount))
  for i in 1..spreads.size { expect spreads[i] > spreads[i - 1] }
  for point in shore_of(Stage { width: 1.0, height: 1.0 }, spread_of(1e15)) {
    expect 0.0 < point.x < 1.0 and 0.86 < point.y < 1.0
  }
}
