import ./grid { Place }
import ./numbers { mix }

// These are in meters, from where the dry cloth would hang. A lowered broom clears any puddle.
const lowered = -0.45
const raised = 0.2

// The head's curve. It's this many meters lower, for each square meter from its middle.
const roundness = 2.2

// The broom follows the hand that holds it, a little behind.
pub type Broom {
  pub readonly aim: Place = Place { across: 0.5, out: 0.55 },
  pub is_pushed: Bool = false,
  pub readonly place: Place = Place { across: 0.5, out: 0.55 },
  pub readonly lift: F64 = lowered,
}

pub fn Broom.new() -> Broom { Broom {} }

pub fn Broom.aim_at(edit self, place: Place) {
  @aim = Place { across: place.across.clamp(0.04, 0.96), out: place.out.clamp(0.06, 0.96) }
}

pub fn Broom.tick(edit self) {
  @place = Place {
    across: mix(@place.across, @aim.across, 0.25),
    out: mix(@place.out, @aim.out, 0.25),
  }

  @lift = if @is_pushed { mix(@lift, raised, 0.16) } else { mix(@lift, lowered, 0.06) }
}

// The lowest that the broom lets the cloth hang at a place, measured as `lift` is.
pub fn Broom.lift_at(self, place: Place) -> F64 {
  distance = @place.meters_to(place)
  @lift - roundness * distance * distance
}
