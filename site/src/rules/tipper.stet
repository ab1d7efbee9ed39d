// Decides when a full bucket tips itself out.
import ./buckets { Bucket, bucket_count }
import ./water { Water }

const patience = 3s

pub type Tipper {
  pub readonly is_on: Bool = false,
  // How long each bucket has been full with the switch on.
  waits: [Duration; bucket_count] = [0s; bucket_count],
  holds: [Bool; bucket_count] = [false; bucket_count],
}

pub fn Tipper.new() -> Tipper { Tipper {} }

pub fn Tipper.waited(self, bucket: Bucket) -> Duration { @waits[Int(bucket)] }

pub fn Tipper.is_held(self, bucket: Bucket) -> Bool { @holds[Int(bucket)] }

pub fn Tipper.hold(edit self, bucket: Bucket, is_held: Bool) { @holds[Int(bucket)] = is_held }

pub fn Tipper.switch(edit self, is_on: Bool) {
  claim @is_on == is_on and every bucket: Bucket { @waited(bucket) == 0s }

  @is_on = is_on
  @waits = [0s; bucket_count]
}

// Call this each time before the water moves, with how long it has been as it is.
pub fn Tipper.wait(edit self, water: Water, elapsed: Duration) {
  claim every bucket: Bucket {
    is_waiting = @is_on and water.held_by(bucket) == bucket.capacity
    @waited(bucket) == if is_waiting { old @waited(bucket) + elapsed } else { 0s }
  }

  for bucket in Bucket.all {
    is_full = water.held_by(bucket) == bucket.capacity
    @waits[Int(bucket)] = if @is_on and is_full { @waited(bucket) + elapsed } else { 0s }
  }
}

// Returns the buckets that are to be tipped out now, and ends their waits.
pub fn Tipper.take_due(edit self) -> List<Bucket> {
  // The 3s is written out, so that a slip in `patience` fails the proof.
  claim every bucket: Bucket {
    result.has(bucket) == (old @waited(bucket) >= 3s and not @is_held(bucket))
  }

  claim every bucket: Bucket {
    @waited(bucket) == if result.has(bucket) { 0s } else { old @waited(bucket) }
  }

  due = Bucket.all.filter(bucket => @waited(bucket) >= patience and not @is_held(bucket))
  for bucket in due { @waits[Int(bucket)] = 0s }

  due
}
