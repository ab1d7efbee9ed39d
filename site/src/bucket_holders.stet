// Tracks what's holding each bucket, since one that's held doesn't tip itself.
import ./rules/buckets { Bucket }
import ./state

pub type Holder = space_key | pointer(Int)

data Hold { bucket: Bucket, holder: Holder }

var holds: List<Hold> = []

pub fn hold(bucket: Bucket, holder: Holder) {
  // A key that's held down is reported again and again.
  if not @holds.has(Hold { bucket, holder }) { @holds.push(Hold { bucket, holder }) }
  report(bucket)
}

pub fn release(bucket: Bucket, holder: Holder) {
  @holds.retain(it => it != Hold { bucket, holder })
  report(bucket)
}

pub fn release_all(bucket: Bucket) {
  @holds.retain(it => it.bucket != bucket)
  report(bucket)
}

fn report(bucket: Bucket) {
  state.hold_bucket(bucket, @holds.any(it => it.bucket == bucket))
}
