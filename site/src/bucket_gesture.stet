// Tells a click on a bucket from a drag and a swipe. Points are in the window's pixels.
import ./picture/stage { Point }
import ./rules/buckets { Direction }

// A press that moves further than this many pixels is a drag or a swipe, and not a click.
const least_drag = 6.0

data Grip { pointer: Int, grabbed_at: Point, stood_at: F64, swipe: Direction? = none }

// `has_moved` outlasts the grip, since the browser's click comes after the pointer has lifted.
pub type Gesture { grip: Grip? = none, pub readonly has_moved: Bool = false }

pub fn Gesture.new() -> Gesture { Gesture {} }

// A sideways drag so far: where the bucket stood, and how many pixels to the right it has gone.
pub data Drag { stood_at: F64, pixels: F64 }

pub fn Gesture.begin(edit self, pointer: Int, point: Point, stood_at: F64) {
  if @is_another_swiping(pointer) { return }
  @grip = Grip { pointer, grabbed_at: point, stood_at }
  @has_moved = false
}

pub fn Gesture.follow(edit self, pointer: Int, point: Point) -> Drag? {
  if edit @grip is some(grip) and grip.pointer == pointer {
    moved = point - grip.grabbed_at
    if not @has_moved and point.distance_to(grip.grabbed_at) > least_drag {
      @has_moved = true
      grip.swipe = swipe_of(moved)
    }

    if @has_moved and grip.swipe is none {
      return Drag { stood_at: grip.stood_at, pixels: moved.x }
    }
  }

  none
}

pub fn Gesture.swipe_by(self, pointer: Int) -> Direction? {
  grip = try @grip
  if grip.pointer == pointer { grip.swipe } else { none }
}

pub fn Gesture.end(edit self, pointer: Int) {
  if not @is_another_swiping(pointer) { @grip = none }
}

pub fn Gesture.abandon(edit self) { @grip = none }

// A second finger that lands or lifts doesn't spoil a swipe.
fn Gesture.is_another_swiping(self, pointer: Int) -> Bool {
  @grip is some(grip) and grip.pointer != pointer and grip.swipe is not none
}

// A drag is a swipe if it sets off more up or down than sideways.
fn swipe_of(moved: Point) -> Direction? {
  if moved.y.abs() <= moved.x.abs() { return none }
  if moved.y < 0.0 { :up } else { :down }
}
