// Paints the water that pours off the hem, and its splashes.
import browser
import ../rules/buckets { Bucket }
import ../rules/grid { Cell, place_of }
import ../rules/numbers { mix, scatter }
import ../rules/shelter { Shelter, falling_ticks }
import ../rules/water { Drip }
import ./pails { pail_of }
import ./pen { Pen, fill_oval, stroke_line, trace_oval }
import ./stage { Point, Stage }
import ./traces { Traces }

// Drips from the back edge fall in front of everything else, so they're painted separately.
pub fn paint_drips(pen: Pen, stage: Stage, shelter: Shelter, from_back_edge: Bool) {
  for drip in shelter.water.drips {
    if (grid.row_of(drip.cell) == 0) != from_back_edge { continue }
    age = F64(shelter.ticks - drip.left_at_tick) / F64(falling_ticks)
    streak = [drip_point(stage, shelter, drip, age), drip_point(stage, shelter, drip, age + 0.04)]
    width = stage.unit() * min(0.65 * F64(drip.amount).sqrt(), 9.0)
    stroke_line(pen, streak, "rgb(186 226 250 / 0.7)", width)
  }
}

// Where a drip is when it has fallen for this share of its time.
fn drip_point(stage: Stage, shelter: Shelter, drip: Drip, age: F64) -> Point {
  top = stage.on_cloth(shelter.cloth, drip.cell)
  bottom = stage.on_ground(place_of(drip.cell))
  waver = (F64(drip.left_at_tick) * 0.3 + F64(drip.cell) * 2.1).sin() * 0.004 * stage.width
  end_y = landing_point(stage, shelter, drip.cell, shelter.lineup.bucket_below(drip.cell)).y
  Point { x: mix(top.x, bottom.x + waver, age), y: min(mix(top.y, bottom.y, age * age), end_y) }
}

pub fn paint_splashes(pen: Pen, stage: Stage, shelter: Shelter, traces: Traces) {
  for i, happenings in traces.recent {
    tick = shelter.ticks - traces.recent.size + i
    for landing in happenings.landings {
      seed = F64(tick + 7 * landing.cell)
      paint_splash(
        pen,
        landing_point(stage, shelter, landing.cell, landing.bucket),
        stage.unit(),
        traces.age_of(i),
        seed,
      )
    }
  }

  pen.global_alpha = 1.0
}

fn landing_point(stage: Stage, shelter: Shelter, cell: Cell, catcher: Bucket?) -> Point {
  below = stage.on_ground(place_of(cell))
  bucket = catcher else return below
  pail = pail_of(stage, shelter.lineup, bucket)
  Point { x: mix(pail.foot.x, below.x, 0.75), y: pail.foot.y - pail.height }
}

// A ring that spreads, and a droplet that leaps out of it.
fn paint_splash(pen: Pen, middle: Point, unit: F64, age: F64, seed: F64) {
  pen.global_alpha = 0.7 * (1.0 - age)
  leap = Point { x: 70.0 * (scatter(seed) - 0.5), y: -130.0 * scatter(seed + 0.5) * (1.0 - age) }
  fill_oval(pen, middle + leap * (age * unit), 1.7 * unit, 1.0, "#d5eeff")
  pen.global_alpha = 0.4 * (1.0 - age).powi(2)
  trace_oval(pen, middle, 24.0 * unit * age.sqrt(), 0.22)
  pen.stroke_style = "#b2daf5"
  pen.line_width = unit
  pen.stroke()
}
