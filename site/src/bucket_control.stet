import page
import ./bucket_gesture { Gesture }
import ./bucket_holders { hold, release, release_all }
import ./bucket_label { BucketLabel }
import ./bucket_silhouette { BucketSilhouette }
import ./picture/labels { placing_of }
import ./picture/pails { nearness_of, pail_at, pail_of }
import ./picture/stage { Point, Stage }
import ./rules/buckets { Bucket, Spot, last_spot }
import ./state

// On a stage of this size, every length is a percentage.
const percentages = Stage { width: 100.0, height: 100.0 }

// A bucket's mouth and foot are ovals, so its near side hangs below their middles. The button is
// lower than the bucket by this share of its height, so that it and the label cover that side.
const sink = 0.06

fn point_of(event: PointerEvent) -> Point { Point { x: event.client_x, y: event.client_y } }

// A clear button over the painted bucket. A click tips it out. The left and right arrows or a drag
// move it, and the up and down arrows or a swipe tune it.
pub view BucketControl(bucket: Bucket, stage: Stage) {
  var gesture = Gesture()

  // The button is placed by percentages, so it stretches with the picture.
  live pail_in_percent = pail_of(percentages, state.shelter.lineup, bucket)
  live pail_in_pixels = pail_of(stage, state.shelter.lineup, bucket)

  fn grab(event: PointerEvent) {
    if event.button != 0 { return }
    @gesture.begin(event.id, point_of(event), @pail_in_percent.foot.x)
    hold(bucket, :pointer(event.id))
  }

  fn follow(event: PointerEvent) {
    drag = @gesture.follow(event.id, point_of(event)) else return
    picture = page.rect("#picture") else return
    move_near(bucket, drag.stood_at + 100.0 * drag.pixels / picture.width)
  }

  // The bucket is tuned while it's still held, or a full one might tip itself first.
  fn lift(event: PointerEvent) {
    if @gesture.swipe_by(event.id) is some(direction) { state.tune(bucket, direction) }
    let_go(event)
  }

  fn let_go(event: PointerEvent) {
    @gesture.end(event.id)
    release(bucket, :pointer(event.id))
  }

  // A key or a button that's let go in another window is never reported.
  task let_go_when_away {
    loop {
      await Window.wait_for(["blur"])
      @gesture.abandon()
      release_all(bucket)
    }
  }

  <button
    class="plain"
    aria-label="Tip out the {bucket.name} bucket"
    aria-describedby="bucket-{bucket.name}"
    aria-keyshortcuts="ArrowLeft ArrowRight ArrowUp ArrowDown"
    data-tip="Swipe up or down, or press ↑ or ↓, to tune it with water from the ground. Drag sideways to move it, or click to tip it out."
    style.left="{@pail_in_percent.foot.x - @pail_in_percent.radius}%"
    style.top="{@pail_in_percent.foot.y - (1.0 - sink) * @pail_in_percent.height}%"
    style.width="{2.0 * @pail_in_percent.radius}%"
    style.height="{@pail_in_percent.height}%"
    style.--height="{@pail_in_pixels.height}px"
    style.--sink="{100.0 * sink}%"
    on.pointerdown={grab(event)}
    on.pointermove={follow(event)}
    on.pointerup={lift(event)}
    on.pointercancel={let_go(event)}
    on.keydown.space={hold(bucket, :space_key)}
    on.keyup={if event.key == " " { release(bucket, :space_key) }}
    on.blur={release(bucket, :space_key)}
    on.keydown.left.prevent={state.nudge_bucket(bucket, is_rightward: false)}
    on.keydown.right.prevent={state.nudge_bucket(bucket, is_rightward: true)}
    on.keydown.up.prevent={if not event.repeat { state.tune(bucket, :up) }}
    on.keydown.down.prevent={if not event.repeat { state.tune(bucket, :down) }}
    on.click={
      is_from_key = event.click_count == 0
      if is_from_key or not @gesture.has_moved { state.tip_out(bucket) }
    }
  >
    <BucketSilhouette
      pail={@pail_in_pixels}
      tipping={state.traces.tipping(bucket)}
      nearness={nearness_of(state.shelter.lineup, bucket)}
    />
    <BucketLabel bucket={bucket} placing={placing_of(stage, state.shelter.lineup, bucket)}/>
  </button>
}

// Puts a bucket in the free spot that's nearest to `x`, which is a percentage of the stage's width.
fn move_near(bucket: Bucket, x: F64) {
  var nearest: Spot = 0, least = F64.infinity()
  for spot in 0..=last_spot {
    distance = (pail_at(percentages, bucket, spot).foot.x - x).abs()
    if distance < least and state.shelter.lineup.has_room(bucket, spot) {
      (nearest, least) = (spot, distance)
    }
  }

  state.move_bucket(bucket, nearest)
}
