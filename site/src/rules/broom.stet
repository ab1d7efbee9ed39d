import ./grid { Place }
import ./numbers { mix }

// These are in meters, from where the dry cloth would hang. A lowered broom clears any puddle.
const lowered = -0.45
const raised = 0.2

// The head's curve. It's this many meters lower, for each square meter from its middle.
const roundness = 2.2

// Even the quickest tap pushes for this long, which is enough to reach the cloth.
const thrust_ticks = 20

// The broom follows the hand that holds it, a little behind.
pub type Broom {
  pub readonly aim: Place = Place { across: 0.72, out: 0.2 },
  is_held_up: Bool = false,
  thrust_ticks_left: Int = 0,
  pub readonly place: Place = Place { across: 0.72, out: 0.2 },
  pub readonly lift: F64 = lowered,
}

pub fn Broom.new() -> Broom { Broom {} }

pub fn Broom.aim_at(edit self, place: Place) {
  @aim = Place { across: place.across.clamp(0.04, 0.96), out: place.out.clamp(0.06, 0.96) }
}

pub fn Broom.push(edit self) {
  @is_held_up = true
  @thrust_ticks_left = thrust_ticks
}

pub fn Broom.let_down(edit self) { @is_held_up = false }

pub fn Broom.tick(edit self) {
  @place = Place {
    across: mix(@place.across, @aim.across, 0.25),
    out: mix(@place.out, @aim.out, 0.25),
  }

  @thrust_ticks_left = max(@thrust_ticks_left - 1, 0)
  is_rising = @is_held_up or @thrust_ticks_left > 0
  @lift = if is_rising { mix(@lift, raised, 0.16) } else { mix(@lift, lowered, 0.06) }
}

// The lowest that the broom lets the cloth hang at a place, measured as `lift` is.
pub fn Broom.lift_at(self, place: Place) -> F64 {
  distance = @place.meters_to(place)
  @lift - roundness * distance * distance
}

test "a tap between two ticks still reaches the cloth" {
  var broom = Broom()
  broom.push()
  broom.let_down()
  for _ in 0..18 { broom.tick() }
  expect broom.lift > 0.15
  for _ in 0..60 { broom.tick() }
  expect broom.lift < -0.4
}
