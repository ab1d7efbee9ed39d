// The water, the cloth and the rain all move on together, a tick at a time.

pub const ticks_per_second = 60

// A longer gap than this is skipped, so that the page never has to race to catch up.
const longest_gap_ms = 250.0

// Turns readings of the frames' clock into whole ticks. `spare_ticks` is the part of a tick that
// the last reading left over, and is negative if that was rounded up.
pub type Ticker { latest_ms: F64? = none, spare_ticks: F64 = 0.0 }

pub fn Ticker.new() -> Ticker { Ticker {} }

// Returns how many ticks have come due. A reading may be older than the last, since frames and a
// hidden tab's timer both bring them, and no time is counted twice.
pub fn Ticker.advance_to(edit self, now_ms: F64) -> Int {
  from_ms = @latest_ms else now_ms
  @latest_ms = max(from_ms, now_ms)
  @spare_ticks += (now_ms - from_ms).clamp(0.0, longest_gap_ms) * F64(ticks_per_second) / 1000.0
  ticks = @spare_ticks.round().to_int_clamped(0, ticks_per_second)
  @spare_ticks -= F64(ticks)
  ticks
}
