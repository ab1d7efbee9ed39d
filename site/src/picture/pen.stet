// A few strokes that all the painters use.
import browser
import math { tau }
import ./stage { Point }

pub type Pen = CanvasRenderingContext2D

pub fn trace_points(pen: Pen, points: [Point]) {
  pen.begin_path()
  for point in points { pen.line_to(point.x, point.y) }
}

pub fn fill_shape(pen: Pen, points: [Point], color: Str) {
  trace_points(pen, points)
  pen.fill_style = color
  pen.fill()
}

pub fn stroke_line(pen: Pen, points: [Point], color: Str, width: F64) {
  trace_points(pen, points)
  pen.stroke_style = color
  pen.line_width = width
  pen.stroke()
}

pub fn trace_oval(pen: Pen, middle: Point, radius: F64, flatness: F64) {
  pen.begin_path()
  pen.ellipse(middle.x, middle.y, radius, radius * flatness, 0, 0, tau)
}

pub fn fill_oval(pen: Pen, middle: Point, radius: F64, flatness: F64, color: Str) {
  trace_oval(pen, middle, radius, flatness)
  pen.fill_style = color
  pen.fill()
}

// A pool of light that fades to nothing at its edge. `rgb` is three numbers, as in "255 200 120".
pub fn glow(pen: Pen, middle: Point, radius: F64, flatness: F64, rgb: Str, opacity: F64) {
  light = pen.create_radial_gradient(0, 0, 0, 0, 0, radius)
  light.add_color_stop(0, "rgb({rgb} / {opacity})")
  light.add_color_stop(0.35, "rgb({rgb} / {0.4 * opacity})")
  light.add_color_stop(1, "rgb({rgb} / 0)")
  pen.save()
  pen.translate(middle.x, middle.y)
  pen.scale(1, flatness)
  pen.fill_style = light
  pen.fill_rect(-radius, -radius, 2.0 * radius, 2.0 * radius)
  pen.restore()
}
