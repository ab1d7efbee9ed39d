// Tracks what's holding each bucket, since one that's held doesn't tip itself.
import ./rules/buckets { Bucket }
import ./state

pub type Holder = space_key | pointer(Int)

var holds = Set<(Bucket, Holder)>()

pub fn hold(bucket: Bucket, holder: Holder) {
  _ = @holds.add((bucket, holder))
  report(bucket)
}

pub fn release(bucket: Bucket, holder: Holder) {
  _ = @holds.swap_remove((bucket, holder))
  report(bucket)
}

pub fn release_all(bucket: Bucket) {
  @holds.retain(((held, _)) => held != bucket)
  report(bucket)
}

fn report(bucket: Bucket) {
  state.hold_bucket(bucket, @holds.any(((held, _)) => held == bucket))
}
