// A few strokes that all the painters use.
import browser
import math { tau }
import ./stage { Point }

pub type Pen = CanvasRenderingContext2D

pub fn trace_points(pen: Pen, points: [Point]) {
  pen.begin_path()
  for point in points { pen.line_to(point.x, point.y) }
}

pub fn fill_shape(pen: Pen, points: [Point], color: Str) {
  trace_points(pen, points)
  pen.fill_style = color
  pen.fill()
}

pub fn stroke_line(pen: Pen, points: [Point], color: Str, width: F64) {
  trace_points(pen, points)
  pen.stroke_style = color
  pen.line_width = width
  pen.stroke()
}

pub fn trace_oval(pen: Pen, middle: Point, radius: F64, flatness: F64) {
  pen.begin_path()
  pen.ellipse(middle.x, middle.y, radius, radius * flatness, 0, 0, tau)
}

pub fn fill_oval(pen: Pen, middle: Point, radius: F64, flatness: F64, color: Str) {
  trace_oval(pen, middle, radius, flatness)
  pen.fill_style = color
  pen.fill()
}
