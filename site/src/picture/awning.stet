// Paints the striped cloth, as it's seen from below.
import browser
import ../rules/cloth { Cloth }
import ../rules/grid { Column, cell_at, columns, rows }
import ./pen { Pen, fill_shape, stroke_line, trace_points }
import ./stage { Point, Stage }
import ./wash

const stripe_columns = 2
const seam_rows = 4
const cream = "#fff1d0"
const orange = "#f2934f"

// The wash's pixels, and a canvas to stretch them from. They're kept from frame to frame.
pub type WashSheet { pen: OffscreenCanvasRenderingContext2D, image: ImageData }

pub fn WashSheet.new() -> WashSheet {
  pen = OffscreenCanvas(wash.width, wash.height).get_context("2d")
    else panic("a new canvas has a 2D context")
  WashSheet { pen, image: pen.create_image_data(wash.width, wash.height) }
}

pub fn paint(pen: Pen, stage: Stage, cloth: Cloth, depths: [F64], sheet: WashSheet) {
  for left in 0..columns - stripe_columns by stripe_columns {
    is_orange = left / stripe_columns % 2 == 0
    paint_scallop(pen, stage, cloth, left, if is_orange { "#c9763c" } else { "#d9c39d" })
  }

  outline = band(stage, cloth, 0, columns - 1)
  fill_shape(pen, outline, cream)
  for left in 0..columns - stripe_columns by 2 * stripe_columns {
    fill_shape(pen, band(stage, cloth, left, left + stripe_columns), orange)
  }

  for row in seam_rows..rows - 1 by seam_rows {
    seam = List.filled_by(columns, column => stage.on_cloth(cloth, cell_at(column, row)))
    stroke_line(pen, seam, "rgb(110 60 30 / 0.22)", 1.2 * stage.unit())
  }

  sheet.image.data.update((edit pixels) => wash.render(cloth, depths, edit pixels))
  sheet.pen.put_image_data(sheet.image, 0, 0)
  pen.save()
  trace_points(pen, outline)
  pen.clip()
  pen.draw_image(sheet.pen.canvas, 0, 0, stage.width, stage.height * wash.coverage)
  pen.restore()
  stroke_line(pen, outline, "#7a4526", 2.5 * stage.unit())
}

// The outline of the cloth between two columns.
fn band(stage: Stage, cloth: Cloth, left: Column, right: Column) -> List<Point> {
  var points = thread(stage, cloth, left)
  for column in left..right { points.push(thread(stage, cloth, column)[rows - 1]) }
  points.extend(thread(stage, cloth, right).reversed())
  for column in reverse left..right { points.push(stage.on_cloth(cloth, cell_at(column, 0))) }

  points
}

// A column from back to front. Where it's hidden by a bulge, it follows the bulge's lower edge.
fn thread(stage: Stage, cloth: Cloth, column: Column) -> List<Point> {
  var points = List.filled_by(rows, row => stage.on_cloth(cloth, cell_at(column, row)))
  for row in 1..rows { points[row].y = max(points[row].y, points[row - 1].y) }

  points
}

// One flap of the fringe that hangs from the front edge.
fn paint_scallop(pen: Pen, stage: Stage, cloth: Cloth, left: Column, color: Str) {
  from = stage.on_cloth(cloth, cell_at(left, rows - 1))
  to = stage.on_cloth(cloth, cell_at(left + stripe_columns, rows - 1))
  hang = 0.85 * (to.x - from.x)
  pen.begin_path()
  pen.move_to(from.x, from.y - 1.0)
  pen.bezier_curve_to(from.x, from.y + hang, to.x, to.y + hang, to.x, to.y - 1.0)
  pen.fill_style = color
  pen.fill()
}
