// Paints the rain in the street, and the marks of the drops on the cloth.
import browser
import ../rules/cloth { Cloth }
import ../rules/grid { place_of }
import ../rules/numbers { mix, scatter }
import ../rules/shelter { Impact, Shelter }
import ./pen { Pen, fill_oval, trace_oval, trace_points }
import ./stage { Point, Stage, scale_at }
import ./street
import ./traces { Traces }

// This rain misses the awning. It's scenery, and isn't in the ledger.
pub fn paint_street_rain(pen: Pen, stage: Stage, shelter: Shelter) {
  lean = 0.02 + 0.3 * shelter.weather.gust(shelter.ticks)
  pen.stroke_style = "rgb(196 220 242 / 0.26)"
  pen.line_width = 1.0
  for streak in 0..5 * shelter.weather.rain {
    nearness = scatter(F64(streak) + 0.3)
    falls = F64(shelter.ticks) * mix(0.018, 0.032, nearness) + scatter(F64(streak))
    foot = stage.at(scatter(F64(streak) + 0.37 * falls.floor()), street.far_curb + 0.13 * nearness)
    progress = (falls - falls.floor()) / 0.75
    if progress < 1.0 {
      upward = Point { x: -lean, y: -1.0 }
      tip = foot + upward * (foot.y * (1.0 - progress))
      trace_points(pen, [tip, tip + upward * (mix(14.0, 38.0, nearness) * stage.unit())])
    } else {
      trace_oval(pen, foot, (progress - 1.0) * mix(16.0, 40.0, nearness) * stage.unit(), 0.22)
    }

    pen.stroke()
  }
}

pub fn paint_marks(pen: Pen, stage: Stage, cloth: Cloth, traces: Traces) {
  for i, happenings in traces.recent {
    for impact in happenings.impacts { paint_mark(pen, stage, cloth, impact, traces.age_of(i)) }
  }

  pen.global_alpha = 1.0
}

// A drop looks the way it sounds: a spark on taut cloth, a blot on slack, and rings on water.
fn paint_mark(pen: Pen, stage: Stage, cloth: Cloth, impact: Impact, age: F64) {
  middle = stage.on_cloth(cloth, impact.drop.cell)
  size = stage.unit() * scale_at(place_of(impact.drop.cell)) * F64(impact.drop.amount).sqrt()
  match impact.tone.timbre {
    :bright => {
      pen.global_alpha = (1.0 - age).powi(2)
      paint_spark(pen, middle, size, age)
    }
    :dull => {
      pen.global_alpha = 0.5 * (1.0 - age).powi(2)
      fill_oval(pen, middle, size * mix(2.0, 4.2, age.sqrt()), 0.65, "#5a2c14")
    }
    :soft => {
      pen.global_alpha = 0.85 * (1.0 - age)
      pen.stroke_style = "#dff6ff"
      pen.line_width = 1.3 * stage.unit()
      for reach in [9.0, 5.0] {
        trace_oval(pen, middle, size * reach * age.sqrt(), 0.55)
        pen.stroke()
      }
    }
  }
}

fn paint_spark(pen: Pen, middle: Point, size: F64, age: F64) {
  fill_oval(pen, middle, 1.3 * size, 0.8, "#ffffff")
  pen.begin_path()
  for degrees in 0..360 by 60 {
    angle = F64(degrees).to_radians()
    direction = Point { x: angle.cos(), y: 0.7 * angle.sin() } * size
    start = middle + direction * mix(2.0, 5.0, age.sqrt())
    pen.move_to(start.x, start.y)
    pen.line_to(start.x + 1.4 * direction.x, start.y + 1.4 * direction.y)
  }

  pen.stroke_style = "#ffffff"
  pen.line_width = 0.5 * size
  pen.stroke()
}
