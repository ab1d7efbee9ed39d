fn at(x: F64, y: F64) -> Point { Point { x, y } }

// Pointer 1 has landed at the origin.
fn pressed() -> Gesture {
  var gesture = Gesture()
  gesture.begin(1, at(0.0, 0.0), 25.0)
  gesture
}

expect swipe_of(Point { x: 5.0, y: -6.0 }) == :up and swipe_of(Point { x: -5.0, y: 6.0 }) == :down
expect swipe_of(Point { x: each(-5.0, 5.0), y: each(-5.0, 0.0, 5.0) }) is none

test "a press is a click up to six pixels, and then a drag wherever it goes" {
  var gesture = pressed()
  expect gesture.follow(1, at(6.0, 0.0)) is none and not gesture.has_moved
  expect gesture.follow(1, at(6.5, 0.0)) == Drag { stood_at: 25.0, pixels: 6.5 }
  expect gesture.follow(1, at(-2.0, -90.0)) == Drag { stood_at: 25.0, pixels: -2.0 }
  expect gesture.swipe_by(1) is none
  gesture.end(1)
  expect gesture.has_moved and gesture.follow(1, at(50.0, 0.0)) is none
}

test "a swipe never drags, and belongs to its own pointer until that lifts" {
  var gesture = pressed()
  for point in [at(0.0, -7.0), at(90.0, 40.0)] { expect gesture.follow(1, point) is none }
  gesture.begin(2, at(0.0, 0.0), 25.0)
  expect gesture.follow(2, at(50.0, 0.0)) is none and gesture.swipe_by(2) is none
  gesture.end(2)
  expect gesture.swipe_by(1) == :up
  if each(true, false) { gesture.end(1) } else { gesture.abandon() }
  expect gesture.swipe_by(1) is none
}
