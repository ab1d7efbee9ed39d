// What the rain leaves for the eye alone. Nothing here affects the water or the sound.
import ../rules/grid { cell_count }
import ../rules/numbers { mix }
import ../rules/shelter { Shelter }

// Cloth dries slowly once it has less water than this, so a trickle leaves a trail.
const damp_depth = 13.0

// `depths` follows the water in each cell, without its flicker.
pub type Traces { pub readonly depths: List<F64> = List.filled(cell_count, 0.0) }

pub fn Traces.new() -> Traces { Traces {} }

pub fn Traces.tick(edit self, shelter: Shelter) {
  for cell, amount in shelter.water.cells {
    (shown, depth) = (@depths[cell], F64(amount))
    is_drying = depth < shown < damp_depth
    @depths[cell] = mix(shown, depth, if is_drying { 0.025 } else { 0.3 })
  }
}
