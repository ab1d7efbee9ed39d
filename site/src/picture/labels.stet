// Where each bucket's label goes. It's on the bucket if enough of that shows, and otherwise it's a
// flag, on a pole that stands on the bucket's rim.
import ../rules/buckets { Bucket, Lineup, last_spot }
import ../rules/numbers { mix }
import ./pails { nearness_of, pail_of, rim_width, taper }
import ./stage { Stage }

// `shift` is how many pixels the label is to the right of the bucket's middle.
pub type Placing = on_bucket(shift: F64) | flag(Flag)

// A pole is on the side of its bucket that's toward the middle, which no other hides, and its flag
// flies that way too. It rises `rise` pixels to clear every bucket, and then past `flags_below`.
pub data Flag { flies_right: Bool, rise: F64, flags_below: Int }

pub fn placing_of(stage: Stage, lineup: Lineup, bucket: Bucket) -> Placing {
  pail = pail_of(stage, lineup, bucket)
  if middle_of_room(stage, lineup, bucket) is some(x) { return :on_bucket(x - pail.foot.x) }

  // A flag flies over those that are further in, so none crosses another's pole.
  spot = lineup.spot_of(bucket)
  flags_below = Bucket.all.count(other => {
    its_spot = lineup.spot_of(other)
    is_further_in = spot < its_spot < last_spot / 2 or last_spot / 2 < its_spot < spot
    is_further_in and middle_of_room(stage, lineup, other) is none
  })

  var top = pail.top()
  for other in Bucket.all { top = min(top, pail_of(stage, lineup, other).top()) }

  :flag(Flag {
    flies_right: spot < last_spot / 2,
    rise: pail.foot.y - pail.height - top,
    flags_below,
  })
}

// The middle of what shows of a bucket, or none if nearer ones leave too little for its label.
fn middle_of_room(stage: Stage, lineup: Lineup, bucket: Bucket) -> F64? {
  pail = pail_of(stage, lineup, bucket)
  halfway_up = pail.sides(mix(taper, 1.0, 0.5))
  var (left, right) = halfway_up
  for other in Bucket.all.filter(it => nearness_of(lineup, it) > nearness_of(lineup, bucket)) {
    (its_left, its_right) = pail_of(stage, lineup, other).sides(1.0 + rim_width / 2.0)
    if lineup.spot_of(other) < lineup.spot_of(bucket) {
      left = max(left, its_right)
    } else {
      right = min(right, its_left)
    }
  }

  // The letters grow with the window, and this leaves a margin round the widest label.
  least_room = max(36.0, 0.04 * stage.width)
  if (left, right) == halfway_up or right - left >= least_room {
    mix(left, right, 0.5)
  } else {
    none
  }
}
