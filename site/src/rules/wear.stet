// Years of rain have stretched the canvas. Its baggy patches are where puddles begin, and its
// creases are what makes a trickle wind.
import math { pi }
import ./grid { Place, cell_count, place_of }

data Pocket { middle: Place, radius: F64, depth: F64 }

const pockets = [
  Pocket { middle: Place { across: 0.17, out: 0.33 }, radius: 0.27, depth: 0.62 },
  Pocket { middle: Place { across: 0.50, out: 0.27 }, radius: 0.30, depth: 0.52 },
  Pocket { middle: Place { across: 0.84, out: 0.38 }, radius: 0.26, depth: 0.62 },
  Pocket { middle: Place { across: 0.31, out: 0.70 }, radius: 0.27, depth: 0.42 },
  Pocket { middle: Place { across: 0.66, out: 0.68 }, radius: 0.28, depth: 0.44 },
]

// How loosely each cell hangs, from 0 at the corners to about 1 in the deepest pocket.
pub const bagginess: List<F64> = List.filled_by(cell_count, cell => bagginess_at(place_of(cell)))

fn bagginess_at(place: Place) -> F64 {
  (across, out) = ((place.across * pi).sin(), (place.out * pi).sin())
  belly = 0.24 * across + 0.25 * out
  belly + pockets.sum(pocket => pocket.depth_at(place)) + creases_at(place) * across
}

fn Pocket.depth_at(self, place: Place) -> F64 {
  @depth * (-(place.meters_to(@middle) / @radius).powi(2)).exp()
}

fn creases_at(place: Place) -> F64 {
  wiggle = 1.5 * (place.out * 11.0 + place.across * 7.0).sin()
  0.04 * (place.across * 46.0 + wiggle).sin()
}
