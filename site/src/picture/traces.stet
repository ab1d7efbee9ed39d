// What the rain leaves for the eye alone. Nothing here affects the water or the sound.
import ../rules/buckets { Bucket, bucket_count }
import ../rules/grid { cell_count }
import ../rules/numbers { mix }
import ../rules/shelter { Happenings, Shelter }

// Cloth dries slowly once it has less water than this, so a trickle leaves a trail.
const damp_depth = 13.0

// A drop's mark lasts this long.
const mark_ticks = 36

pub type Traces {
  // This follows the water in each cell, without its flicker.
  pub readonly depths: List<F64> = List.filled(cell_count, 0.0),
  // This follows the water on the ground, so that a bucketful takes a moment to spread.
  pub readonly pooled: F64 = 0.0,
  // What happened in each of the last few ticks, oldest first.
  pub readonly recent: List<Happenings> = [],
  tips: List<F64> = List.filled(bucket_count, 0.0),
}

pub fn Traces.new() -> Traces { Traces {} }

pub fn Traces.tick(edit self, shelter: Shelter, happenings: Happenings) {
  @recent.push(happenings)
  if @recent.size > mark_ticks { _ = @recent.remove(0) }
  for edit tip in @tips { tip = max(tip - 0.018, 0.0) }
  @pooled = mix(@pooled, F64(shelter.water.on_ground), 0.05)
  for cell, amount in shelter.water.cells {
    (shown, depth) = (@depths[cell], F64(amount))
    is_drying = depth < shown < damp_depth
    @depths[cell] = mix(shown, depth, if is_drying { 0.025 } else { 0.3 })
  }
}

// How old an entry of `recent` is, from 0 when it's new to 1 when it's forgotten.
pub fn Traces.age_of(self, index: Int) -> F64 { F64(@recent.size - index) / F64(mark_ticks) }

pub fn Traces.start_tipping(edit self, bucket: Bucket) { @tips[Int(bucket)] = 1.0 }

// Falls from 1 to 0 while a bucket is tipped over and stood up again.
pub fn Traces.tipping(self, bucket: Bucket) -> F64 { @tips[Int(bucket)] }

pub fn Traces.lately_poured_into(self, bucket: Bucket) -> Int {
  @recent.sum(happenings => happenings.poured_into(bucket))
}
