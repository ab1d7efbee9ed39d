// Water runs downhill over the cloth, and has enough momentum to slosh. This file only proposes how
// much should cross each border between cells, so no mistake here can make or lose any.
import ./cloth { meters_per_milliliter }
import ./grid { Cell, cell_count, cell_size }
import ./ticks { ticks_per_second }
import ./water { Milliliters, Water }

// What a drop of one meter between two cells adds to a speed in one tick, in cells a tick.
const gravity = 9.8 / (F64(ticks_per_second) * cell_size).powi(2)

// Any faster than this, and water could leap over a cell.
const top_speed = 0.3

// Some water follows the slope at once, with no momentum. Without that, ripples the size of a cell
// would never die down.
const leveling = 1.0

// The current across one border. `owed` is the fraction of a milliliter that's still to cross,
// which lets even the slowest trickle move in the end.
data Current { speed: F64 = 0.0, owed: F64 = 0.0 }

pub type Flow { rightward: List<Current>, frontward: List<Current> }

pub fn Flow.new() -> Flow {
  still = List.filled(cell_count, Current {})
  Flow { rightward: still, frontward: still }
}

pub fn Flow.tick(edit self, edit water: Water, heights: [F64]) {
  claim water.fallen == old water.fallen

  // Every border sees the same depths, so that no direction is favored.
  depths = copy water.cells
  for cell in 0..cell_count {
    near = grid.neighbors_of(cell)
    carry(edit water, cell, near.right, @rightward[cell].tick(depths, heights, cell, near.right))
    carry(edit water, cell, near.front, @frontward[cell].tick(depths, heights, cell, near.front))
  }
}

// Returns how much crosses in this tick, which is negative if it goes from `to` to `from`.
fn Current.tick(edit self, depths: [Milliliters], heights: [F64], from: Cell, to: Cell) -> Int {
  fall = heights[from] - heights[to] + pressure(depths[from]) - pressure(depths[to])
  upstream = F64(if @speed + gravity * fall > 0.0 { depths[from] } else { depths[to] })
  kept = slipperiness(upstream)
  @speed = ((@speed + gravity * fall) * kept).clamp(-top_speed, top_speed)
  @owed += (@speed + leveling * fall * kept).clamp(-top_speed, top_speed) * upstream
  whole = @owed.trunc()
  @owed -= whole
  whole.to_int() else panic("a current is limited by its top speed")
}

// In meters of water. A film clings to itself, so it's drawn toward wetter cloth and not away from
// it. That's why it runs in rivulets, where it would otherwise spread as a sheet.
fn pressure(depth: Milliliters) -> F64 {
  (F64(depth) - 1.7 * F64(min(depth, 20))) * meters_per_milliliter
}

// The weave holds back a thin film, so water has to gather before it runs.
fn slipperiness(depth: F64) -> F64 { 0.985 * depth * depth / (depth * depth + 6.0) }

fn carry(edit water: Water, from: Cell, to: Cell, amount: Int) {
  if amount > 0 { water.shift(from, to, amount) }
  if amount < 0 { water.shift(to, from, -amount) }
}
