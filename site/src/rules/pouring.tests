// How a test puts water where it wants it.
import ./buckets { Bucket }
import ./water { Milliliters, Water }

// The water goes by way of the hem, since the ledger has no other way in. With no bucket, it lands
// on the ground.
pub fn pour(edit water: Water, amount: Milliliters, into: Bucket?) {
  water.rain_on(0, amount)
  water.drip_from(0, 0)
  water.land_drip(into)
}
