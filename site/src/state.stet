// The page's state, and all that can be done to it.
import ./picture/traces { Traces }
import ./rules/buckets { Bucket, Spot }
import ./rules/flow { ticks_per_second }
import ./rules/grid { Place }
import ./rules/ropes { Corner, Percent }
import ./rules/shelter { Shelter }

pub var shelter = Shelter.after_rain(Random.below(1_000_000))
pub var traces = Traces()
pub var has_poked = false

// The part of a tick that was left over from the last advance.
var spare_ticks = 0.0

// A longer gap than this is skipped, so that the page never has to race to catch up.
const longest_gap_ms = 250.0

pub fn advance(elapsed_ms: F64) {
  @spare_ticks += elapsed_ms.clamp(0.0, longest_gap_ms) * F64(ticks_per_second) / 1000.0
  ticks = @spare_ticks.round().to_int_clamped(0, ticks_per_second)
  @spare_ticks -= F64(ticks)
  for _ in 0..ticks {
    happenings = @shelter.tick()
    @traces.tick(@shelter, happenings)
  }
}

pub fn aim_broom(place: Place) { @shelter.broom.aim_at(place) }

pub fn push_broom() {
  @shelter.broom.push()
  @has_poked = true
}

pub fn let_broom_down() { @shelter.broom.let_down() }

pub fn haul(corner: Corner, tightness: Percent) { @shelter.ropes.set(corner, tightness) }

pub fn move_bucket(bucket: Bucket, spot: Spot) { @shelter.lineup.move(bucket, spot) }

pub fn nudge_bucket(bucket: Bucket, is_rightward: Bool) {
  @shelter.lineup.nudge(bucket, is_rightward)
}

pub fn tip_out(bucket: Bucket) {
  if @shelter.water.held_by(bucket) == 0 { return }
  @shelter.tip_out(bucket)
  @traces.start_tipping(bucket)
}
