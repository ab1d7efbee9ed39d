// The light that comes through the cloth, and the water that shows through it, worked out a pixel
// at a time. The result is a small translucent picture that's stretched over the stripes.
import ../rules/cloth { Cloth }
import ../rules/grid { Cell, Row, cell_at, cell_count, columns, place_of, rows }
import ../rules/numbers { mix, smooth_step }
import ./stage { Stage }

pub const width = 560
pub const height = 250

// The wash covers this much of the stage, from the top.
pub const coverage = 0.75

const miniature = Stage { width: F64(width), height: F64(height) / coverage }

// What's known at one point of the cloth. `depth` is in milliliters to a cell.
data Sample { y: F64, shade: F64, depth: F64 }

fn Sample.toward(self, other: Sample, share: F64) -> Sample {
  Sample {
    y: mix(@y, other.y, share),
    shade: mix(@shade, other.shade, share),
    depth: mix(@depth, other.depth, share),
  }
}

// Fills `pixels`, which has four bytes for each. Each column of them is filled from the back edge
// down, and never twice, so a bulge hides the cloth that's behind it.
pub fn render(cloth: Cloth, depths: [F64], edit pixels: [u8]) {
  pixels.fill(0)
  samples = List.filled_by(cell_count, cell => Sample {
    y: miniature.on_cloth(cloth, cell).y,
    shade: shade_at(cloth, cell),
    depth: depths[cell],
  })

  var above = spread_row(samples, 0)
  var next_y = above.map(sample => (sample.y - 2.0).to_int_clamped(0, height))
  for row in 1..rows {
    below = spread_row(samples, row)
    overrun = if row == rows - 1 { 3.0 } else { 0.5 }
    for x in 0..width {
      end_y = (below[x].y + overrun).to_int_clamped(0, height)
      for y in next_y[x]..end_y {
        share = ((F64(y) + 0.5 - above[x].y) / max(below[x].y - above[x].y, 0.01)).clamp(0.0, 1.0)
        put_pixel(edit pixels, 4 * (y * width + x), above[x].toward(below[x], share))
      }

      next_y[x] = max(next_y[x], end_y)
    }

    above = below
  }
}

// A row's sample for each column of pixels. They lie on a curve, so that shores have no corners.
fn spread_row(samples: [Sample], row: Row) -> List<Sample> {
  first = cell_at(0, row)
  left = miniature.overhead(place_of(first), 0.0).x
  cells_per_pixel = F64(columns - 1) / (F64(width) - 2.0 * left)
  List.filled_by(width, x => {
    position = ((F64(x) + 0.5 - left) * cells_per_pixel).clamp(0.0, F64(columns - 1))
    column = (position + 0.5).to_int_clamped(0, columns - 1)
    share = position + 0.5 - F64(column)
    here = samples[first + column]
    before = samples[first + max(column - 1, 0)].toward(here, 0.5 + share / 2.0)
    before.toward(here.toward(samples[first + min(column + 1, columns - 1)], share / 2.0), share)
  })
}

// From 0 in full light to 1 in deep shadow. A street lamp shines from above the front left corner.
fn shade_at(cloth: Cloth, cell: Cell) -> F64 {
  place = place_of(cell)
  (across, out) = grid.slope_at(cloth.heights, cell)
  gloom = 0.3 * (1.0 - place.out).powi(2) + 0.45 * (place.across - 0.4).powi(2)
  (0.13 + gloom - 0.7 * across + 0.7 * out - 0.5 * cloth.offsets[cell]).clamp(0.0, 0.78)
}

// A color whose parts have been multiplied by its opacity.
data Tint { red: F64, green: F64, blue: F64, opacity: F64 }

const tints_per_milliliter = 4.0
const tint_count = 1600
const tints: List<Tint> = List.filled_by(tint_count, i => tint_for(F64(i) / tints_per_milliliter))

// Damp cloth is a little darker. A puddle has a bright rim, and deepens from green to blue.
fn tint_for(depth: F64) -> Tint {
  deep = 1.0 - (-depth / 130.0).exp()
  rim = 0.7 * smooth_step(depth, 14.0, 26.0) * (1.0 - smooth_step(depth, 24.0, 60.0))
  opacity =
    0.42 * smooth_step(depth, 3.5, 9.0) + 0.25 * smooth_step(depth, 14.0, 26.0) + 0.27 * deep
  Tint {
    red: opacity * mix(mix(52.0, 6.0, deep), 214.0, rim),
    green: opacity * mix(mix(140.0, 58.0, deep), 244.0, rim),
    blue: opacity * mix(mix(180.0, 112.0, deep), 244.0, rim),
    opacity,
  }
}

// Lays the water over a warm brown shadow.
fn put_pixel(edit pixels: [u8], at: Int, sample: Sample) {
  tint = tints[(sample.depth * tints_per_milliliter).to_int_clamped(0, tint_count - 1)]
  shadow = sample.shade * (1.0 - tint.opacity)
  opacity = max(tint.opacity + shadow, 0.001)
  light = 1.15 - 0.8 * sample.shade
  pixels[at] = to_byte((tint.red * light + 70.0 * shadow) / opacity)
  pixels[at + 1] = to_byte((tint.green * light + 26.0 * shadow) / opacity)
  pixels[at + 2] = to_byte((tint.blue * light + 14.0 * shadow) / opacity)
  pixels[at + 3] = to_byte(255.0 * opacity)
}

fn to_byte(level: F64) -> u8 { u8(level.to_int_clamped(0, 255)) }
