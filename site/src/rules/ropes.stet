// The four ropes. Hauling on one lifts its corner and tightens the cloth near it.
import ./grid { Place }
import ./numbers { Percent, mix }

pub table Corner | label: Str    | place: Place {
  back_left      | "Back left"   | Place { across: 0.0, out: 0.0 }
  front_left     | "Front left"  | Place { across: 0.0, out: 1.0 }
  front_right    | "Front right" | Place { across: 1.0, out: 1.0 }
  back_right     | "Back right"  | Place { across: 1.0, out: 0.0 }
}

pub const first_tightness = 55

// `pull` goes from 0 to 1, and follows `tightness` gradually so that the cloth never jumps.
data Rope { tightness: Percent, pull: F64 }

pub type Ropes { ropes: [Rope; 4] }

pub fn Ropes.new(tightness: Percent = first_tightness) -> Ropes {
  Ropes { ropes: [Rope { tightness, pull: F64(tightness) / 100.0 }; 4] }
}

pub fn Ropes.tightness(self, corner: Corner) -> Percent { @ropes[Int(corner)].tightness }

pub fn Ropes.set(edit self, corner: Corner, tightness: Percent) {
  @ropes[Int(corner)].tightness = tightness
}

pub fn Ropes.tick(edit self) {
  for edit rope in @ropes {
    rope.pull = mix(rope.pull, F64(rope.tightness) / 100.0, 0.08)
  }
}

fn Ropes.pull(self, corner: Corner) -> F64 { @ropes[Int(corner)].pull }

// How hard the ropes pull at a place, from 0 to 1. The nearest rope counts for most.
pub fn Ropes.pull_at(self, place: Place) -> F64 {
  back = mix(@pull(:back_left), @pull(:back_right), place.across)
  front = mix(@pull(:front_left), @pull(:front_right), place.across)
  mix(back, front, place.out)
}
