// The canvas is a springy sheet. The ropes set the shape that it has when dry, and water, wind and
// the broom push it away from that. Lengths are in meters, and speeds in meters a tick.
import ./broom { Broom }
import ./grid { Cell, cell_at, cell_count, cell_size, column_of, columns, place_of, row_of, rows }
import ./numbers { Percent, mix }
import ./ropes { Corner, Ropes }
import ./water { Milliliters }
import ./wear { bagginess }

// The depth of one milliliter that's spread over a cell.
pub const meters_per_milliliter = 1e-6 / (cell_size * cell_size)

// The back is hung this much higher than the front.
const pitch = 0.1

// A corner sinks this far when its rope is let right out.
const rope_travel = 0.3

const water_weight = 0.035
const fold_weight = 0.009
const momentum_kept = 0.955

// How strongly each cell springs back. The hem is stiffer than the middle, and the corners are
// tied.
const stiffness: List<F64> = List.filled_by(cell_count, cell => stiffness_of(cell))

fn stiffness_of(cell: Cell) -> F64 {
  ties = Corner.all.sum(corner => (-corner.place.meters_to(place_of(cell)) / 0.1).exp())
  0.012 + 0.4 * ties + (if grid.is_on_hem(cell) { 0.012 } else { 0.0 })
}

pub type Cloth {
  // A height of 0 is that of a front corner whose rope is fully tight.
  pub readonly heights: List<F64>,
  // How far each cell is above the place where it would hang when dry.
  pub readonly offsets: List<F64>,
  speeds: List<F64>,
  pulls: List<F64>,
  // How far each cell of the hem has folded over, from 0 to 1.
  folds: List<F64>,
}
  claim @heights.size == cell_count and @offsets.size == cell_count and @pulls.size == cell_count

pub fn Cloth.new(ropes: Ropes) -> Cloth {
  zeros = List.filled(cell_count, 0.0)
  var cloth = Cloth { heights: zeros, offsets: zeros, speeds: zeros, pulls: zeros, folds: zeros }
  cloth.hang_from(ropes)
  cloth
}

// `billows` has the wind's upward push on each column.
pub fn Cloth.tick(edit self, ropes: Ropes, water: [Milliliters], billows: [F64], broom: Broom) {
  @fold_hem(water)
  for cell in 0..cell_count {
    weight = water_weight * F64(water[cell]) * meters_per_milliliter + fold_weight * @folds[cell]
    force = @spring_force(cell) + billows[column_of(cell)] - weight
    @speeds[cell] = (@speeds[cell] + force) * momentum_kept
  }

  for cell in 0..cell_count { @move(cell, lowest: broom.lift_at(place_of(cell))) }
  @hang_from(ropes)
}

// When a puddle creeps up to the hem, the hem folds into a spout, and only slowly recovers. So the
// puddle pours off in one gush, and then has to gather again.
fn Cloth.fold_hem(edit self, water: [Milliliters]) {
  for cell in 0..cell_count {
    if not grid.is_on_hem(cell) { continue }
    inside = cell_at(column_of(cell).clamp(2, columns - 3), row_of(cell).clamp(2, rows - 3))
    is_pressed = F64(water[inside]) > mix(44.0, 16.0, @folds[cell])
    @folds[cell] = (@folds[cell] + (if is_pressed { 0.015 } else { -0.004 })).clamp(0.0, 1.0)
  }
}

// A cell is pulled toward its neighbors, which is how a puddle drags down the cloth around it.
// Canvas also resists more the further it's stretched, which limits how deep a puddle can sink.
fn Cloth.spring_force(self, cell: Cell) -> F64 {
  offset = @offsets[cell]
  near = grid.neighbors_of(cell)
  around = @offsets[near.left] + @offsets[near.right] + @offsets[near.back] + @offsets[near.front]
  hardening = 1.0 + min(40.0 * offset * offset, 2.5)
  pull = @pulls[cell]
  (around - 4.0 * offset) * mix(0.1, 0.26, pull)
    - offset * stiffness[cell] * hardening * mix(0.8, 1.2, pull)
}

fn Cloth.move(edit self, cell: Cell, lowest: F64) {
  @offsets[cell] += @speeds[cell]
  if @offsets[cell] < lowest {
    @offsets[cell] = lowest
    @speeds[cell] = max(@speeds[cell], 0.0)
  }
}

fn Cloth.hang_from(edit self, ropes: Ropes) {
  for cell in 0..cell_count {
    place = place_of(cell)
    pull = ropes.pull_at(place)
    sag = rope_travel * (1.0 - pull) + bagginess[cell] * mix(0.17, 0.025, pull)
    @pulls[cell] = pull
    @heights[cell] = pitch * (1.0 - place.out) - sag + @offsets[cell]
  }
}

// The ropes tighten the cloth, least where it's baggy. It's also tight wherever it's stretched over
// a slope, as it is around the broom and along the bank of a heavy puddle.
pub fn Cloth.tension_at(self, cell: Cell) -> Percent {
  (across, out) = grid.slope_at(@offsets, cell)
  stretch = 0.6 * across.hypot(out) + 2.5 * max(@offsets[cell], 0.0)
  from_ropes = @pulls[cell] * (1.14 - 0.56 * bagginess[cell])
  (100.0 * (from_ropes + stretch)).to_int_clamped(0, 100)
}
