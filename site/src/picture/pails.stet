// Paints the buckets, which are thin enough for their water to show through.
import browser
import math { pi }
import page { Rect }
import ../rules/buckets { Bucket, Lineup, Spot, cell_above, reach }
import ../rules/grid { Place, columns, place_of }
import ../rules/numbers { mix }
import ../rules/shelter { Shelter }
import ./pen { Pen, fill_oval, glow, stroke_line }
import ./stage { Point, Stage, scale_at }
import ./traces { Traces }

// A Bucket is one of the four things that hold water, and knows nothing of the picture. A Pail is
// the shape that one has on a Stage, where it stands now.
//
// `radius` is the mouth's, which is as wide as the stretch of hem that the bucket catches from.
// `flatness` is how deep its mouth and its foot look, as a share of their width.
pub data Pail { foot: Point, radius: F64, height: F64, flatness: F64 }

pub table color_of(bucket: Bucket) -> Literal {
  :red    => "214 78 66"
  :yellow => "232 184 62"
  :green  => "78 172 120"
  :white  => "222 228 232"
}

// Water deepens a bucket's own color.
table wet_color_of(bucket: Bucket) -> Str {
  :red    => "164 34 44"
  :yellow => "200 146 8"
  :green  => "18 126 70"
  :white  => "204 212 220"
}

// The foot's radius and the rim's width, as shares of the mouth's radius.
pub const taper = 0.74
pub const rim_width = 0.07

// The shape that a bucket would have at this spot.
pub fn pail_at(stage: Stage, bucket: Bucket, spot: Spot) -> Pail {
  place = place_of(cell_above(spot))
  foot = stage.on_ground(place)
  edge = Place { ..place, across: place.across + (F64(reach) + 0.4) / F64(columns - 1) }
  height = stage.height * scale_at(place) * (0.07 + F64(bucket.capacity) / 130_000.0)
  radius = stage.on_ground(edge).x - foot.x

  // In a very wide and low window, a rounder foot would reach below the picture.
  flatness = min(0.18, 0.8 * (stage.height - foot.y) / (taper * radius))
  Pail { foot, radius, height, flatness }
}

pub fn pail_of(stage: Stage, lineup: Lineup, bucket: Bucket) -> Pail {
  pail_at(stage, bucket, lineup.spot_of(bucket))
}

// A bucket hides any that's less near than it.
pub fn nearness_of(lineup: Lineup, bucket: Bucket) -> Int {
  grid.rows - grid.row_of(cell_above(lineup.spot_of(bucket)))
}

// Its left and right edges, where it's this share of its mouth's width.
pub fn Pail.sides(self, share: F64) -> (F64, F64) {
  (@foot.x - share * @radius, @foot.x + share * @radius)
}

// The far edge of its rim.
pub fn Pail.top(self) -> F64 { @foot.y - @height - @radius * (@flatness + rim_width / 2.0) }

// A bucket that's being tipped out is lifted this many pixels, and turned clockwise about its foot.
pub data Pose { lift: F64, radians: F64 }

pub fn Pail.pose(self, tipping: F64) -> Pose {
  Pose { lift: 0.6 * @radius * (pi * tipping).sin(), radians: 1.5 * (pi * tipping).sin() }
}

fn move_to_foot(pen: Pen, pail: Pail, tipping: F64) {
  pose = pail.pose(tipping)
  pen.translate(pail.foot.x, pail.foot.y - pose.lift)
  pen.rotate(pose.radians)
}

// Falling water goes between a bucket's inside and its outside, so they're painted separately.
pub type Part = inside | outside

// `words_on` says where on the stage the lines of a bucket's label are.
pub fn paint(
  pen: Pen,
  stage: Stage,
  shelter: Shelter,
  traces: Traces,
  part: Part,
  words_on: fn(Bucket) -> List<Rect>,
) {
  far_to_near = Bucket.all.sorted_by(it => nearness_of(shelter.lineup, it))
  for i, bucket in far_to_near {
    pail = pail_of(stage, shelter.lineup, bucket)
    tipping = traces.tipping(bucket)
    if part == :inside { paint_ground(pen, pail, tipping) }
    pen.save()
    for other in far_to_near[i + 1..] {
      // Clipping is slow, and two that stand side by side overlap only in a tip.
      is_beside = nearness_of(shelter.lineup, other) == nearness_of(shelter.lineup, bucket)
      if is_beside and tipping == 0.0 and traces.tipping(other) == 0.0 { continue }
      keep_out_of_mouth(pen, stage, pail_of(stage, shelter.lineup, other), traces.tipping(other))
    }

    move_to_foot(pen, pail, tipping)
    match part {
      :inside => paint_inside(pen, pail, color_of(bucket))
      :outside => {
        fullness = F64(shelter.water.held_by(bucket)) / F64(bucket.capacity)
        paint_outside(pen, pail, bucket, fullness, words_on(bucket))
        if fullness == 1.0 {
          paint_overflow(pen, pail, traces.lately_poured_into(bucket), shelter.ticks)
        }
      }
    }

    pen.restore()
  }
}

// The insides are all painted first, so a bucket's outside would cover a nearer one's mouth.
fn keep_out_of_mouth(pen: Pen, stage: Stage, pail: Pail, tipping: F64) {
  lip = 0.5 * rim_width
  (across, up) = (pail.radius * (1.0 + lip), pail.radius * (pail.flatness + lip))
  pen.begin_path()
  pen.save()
  move_to_foot(pen, pail, tipping)
  pen.ellipse(0, -pail.height, across, up, 0, 0, 2.0 * pi)
  pen.restore()
  pen.rect(0, 0, stage.width, stage.height)
  pen.clip(:evenodd)
}

// A bucket's shadow, and the water that spreads from it as it's tipped out.
fn paint_ground(pen: Pen, pail: Pail, tipping: F64) {
  glow(pen, pail.foot, 1.5 * pail.radius, 0.25, "0 0 0", 0.9)
  if tipping > 0.0 {
    fill_oval(
      pen,
      pail.foot,
      pail.radius * mix(3.0, 0.5, tipping),
      0.15,
      "rgb(140 196 232 / {0.7 * tipping})",
    )
  }
}

fn paint_inside(pen: Pen, pail: Pail, color: Str) {
  mouth = Point { x: 0.0, y: -pail.height }
  fill_oval(pen, mouth, pail.radius, pail.flatness, "#111a25")
  fill_oval(pen, mouth, pail.radius, pail.flatness, "rgb({color} / 0.25)")
  stroke_rim(pen, pail, color)
}

fn paint_outside(pen: Pen, pail: Pail, bucket: Bucket, fullness: F64, words: [Rect]) {
  color = color_of(bucket)
  if fullness > 0.95 {
    fill_oval(pen, Point { x: 0.0, y: -pail.height }, 0.96 * pail.radius, pail.flatness, "#6fb4dc")
  }

  trace_side(pen, pail, 1.0)
  pen.fill_style = "rgb({color})"
  pen.fill()
  if fullness > 0.0 {
    paint_water(pen, pail, wet_color_of(bucket), fullness, words)
  }

  sheen = pen.create_linear_gradient(-pail.radius, 0, pail.radius, 0)
  for (share, darkness) in [(0.0, 0.6), (0.3, 0.08), (0.65, 0.35), (1.0, 0.75)] {
    sheen.add_color_stop(share, "rgb(10 16 28 / {darkness})")
  }

  trace_side(pen, pail, 1.0)
  pen.fill_style = sheen
  pen.fill()
  pen.begin_path()
  pen.ellipse(0, -pail.height, pail.radius, pail.radius * pail.flatness, 0, 0, pi)
  stroke_rim(pen, pail, color)
}

fn paint_water(pen: Pen, pail: Pail, color: Str, fullness: F64, words: [Rect]) {
  trace_side(pen, pail, fullness)
  pen.fill_style = "rgb({color})"
  pen.fill()

  // A line marks its level, and breaks off on either side of the label.
  pen.save()
  for box in words { keep_clear_of(pen, pail, box) }
  radius = mix(taper, 1.0, fullness) * pail.radius
  pen.begin_path()
  pen.ellipse(0, -fullness * pail.height, radius, radius * pail.flatness, 0, 0.2, pi - 0.2)
  pen.stroke_style = "#bae2fa"
  pen.line_width = 0.04 * pail.radius
  pen.stroke()
  pen.restore()
}

fn keep_clear_of(pen: Pen, pail: Pail, box: Rect) {
  gap = 0.08 * pail.radius
  pen.begin_path()
  pen.rect(box.x - gap - pail.foot.x, box.y - pail.foot.y, box.width + 2.0 * gap, box.height)
  pen.rect(-pail.radius, -pail.height, 2.0 * pail.radius, pail.height + pail.radius)
  pen.clip(:evenodd)
}

// Water runs down the side of a full bucket for as long as more is coming in.
fn paint_overflow(pen: Pen, pail: Pail, poured: Int, tick: Int) {
  pen.global_alpha = min(F64(poured) / 60.0, 0.7)
  pen.set_line_dash([0.3 * pail.height, 0.14 * pail.height])
  for side in [-0.92, -0.62, 0.55, 0.75, 0.96] {
    bulge = pail.flatness * (1.0 - side * side).sqrt()
    top = Point { x: side, y: bulge } * pail.radius - Point { x: 0.0, y: pail.height }
    bottom = Point { x: side, y: bulge } * (taper * pail.radius)
    pen.line_dash_offset = -pail.height * (0.03 * F64(tick) + side)
    stroke_line(pen, [top, bottom], "#bae2fa", 0.04 * pail.radius)
  }
}

fn stroke_rim(pen: Pen, pail: Pail, color: Str) {
  pen.stroke_style = "rgb({color})"
  pen.line_width = rim_width * pail.radius
  pen.stroke()
}

// The near side of a bucket, from its foot up to this share of its height.
fn trace_side(pen: Pen, pail: Pail, share: F64) {
  (bottom, top) = (taper * pail.radius, mix(taper, 1.0, share) * pail.radius)
  pen.begin_path()
  pen.ellipse(0, -share * pail.height, top, top * pail.flatness, 0, pi, 0, true)
  pen.ellipse(0, 0, bottom, bottom * pail.flatness, 0, 0, pi)
}

test "every bucket is inside the picture at every spot, in a window of any shape" {
  (width, height) = each((1280.0, 604.0), (280.0, 900.0), (844.0, 320.0), (3840.0, 144.0))
  for bucket in Bucket.all {
    for spot in 0..=buckets.last_spot {
      pail = pail_at(Stage { width, height }, bucket, spot)
      across = (1.0 + rim_width) * pail.radius
      expect across < pail.foot.x < width - across
      expect pail.foot.y + taper * pail.radius * pail.flatness < height
    }
  }
}
