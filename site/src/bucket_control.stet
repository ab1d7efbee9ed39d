import page
import ./bucket_label { BucketLabel }
import ./bucket_silhouette { BucketSilhouette }
import ./picture/labels { placing_of }
import ./picture/pails { nearness_of, pail_at, pail_of }
import ./picture/stage { Point, Stage }
import ./rules/buckets { Bucket, Direction, Spot, last_spot }
import ./state

// On a stage of this size, every length is a percentage.
const percentages = Stage { width: 100.0, height: 100.0 }

// A bucket's mouth and foot are ovals, so its near side hangs below their middles. The button is
// lower than the bucket by this share of its height, which puts the label in the middle of that
// side.
const sink = 0.06

// A press that moves further than this many pixels is a drag, and not a click.
const least_drag = 6.0

// `grabbed_at` is in the window, and `stood_at` is a percentage of the stage's width.
data Grip { pointer: Int, grabbed_at: Point, stood_at: F64, swipe: Direction? = none }

// A drag is a swipe if it sets off more up or down than sideways.
fn swipe_of(moved: Point) -> Direction? {
  if moved.y.abs() <= moved.x.abs() { return none }
  if moved.y < 0.0 { :up } else { :down }
}

expect swipe_of(Point { x: 5.0, y: -6.0 }) == :up and swipe_of(Point { x: -5.0, y: 6.0 }) == :down
expect swipe_of(Point { x: each(-5.0, 5.0), y: each(-5.0, 0.0, 5.0) }) is none

fn point_of(event: PointerEvent) -> Point { Point { x: event.client_x, y: event.client_y } }

// A clear button over the painted bucket. A click tips it out. The left and right arrows or a drag
// move it, and the up and down arrows or a swipe tune it.
pub view BucketControl(bucket: Bucket, stage: Stage) {
  var grip: Grip? = none
  var was_dragged = false
  var pressing_pointers: List<Int> = []
  var is_space_held = false

  // The button is placed by percentages, so that it keeps up with the picture as the window
  // changes.
  live pail_in_percent = pail_of(percentages, state.shelter.lineup, bucket)
  live pail_in_pixels = pail_of(stage, state.shelter.lineup, bucket)

  fn report_hold() {
    state.hold_bucket(bucket, @is_space_held or not @pressing_pointers.is_empty())
  }

  fn set_space_held(is_held: Bool) {
    @is_space_held = is_held
    report_hold()
  }

  // A second finger that lands or lifts doesn't spoil a swipe.
  fn is_another_swiping(event: PointerEvent) -> Bool {
    @grip is some(grip) and grip.pointer != event.id and grip.swipe is not none
  }

  fn grab(event: PointerEvent) {
    if event.button != 0 { return }
    if not is_another_swiping(event) {
      @grip = Grip {
        pointer: event.id,
        grabbed_at: point_of(event),
        stood_at: @pail_in_percent.foot.x,
      }

      @was_dragged = false
    }

    @pressing_pointers.push(event.id)
    report_hold()
  }

  // The bucket is tuned while it's still held, or a full one might tip itself first.
  fn lift(event: PointerEvent) {
    if @grip is some(grip) and grip.pointer == event.id and grip.swipe is some(direction) {
      state.tune(bucket, direction)
    }

    let_go(event)
  }

  fn let_go(event: PointerEvent) {
    if not is_another_swiping(event) { @grip = none }
    @pressing_pointers.retain(pointer => pointer != event.id)
    report_hold()
  }

  // A key or a button that's let go in another window is never reported.
  task let_go_when_away {
    loop {
      await Window.wait_for(["blur"])
      @grip = none
      @pressing_pointers.clear()
      set_space_held(false)
    }
  }

  fn drag(event: PointerEvent) {
    if edit @grip is some(grip) and grip.pointer == event.id {
      moved = point_of(event) - grip.grabbed_at
      if not @was_dragged and point_of(event).distance_to(grip.grabbed_at) > least_drag {
        @was_dragged = true
        grip.swipe = swipe_of(moved)
      }

      picture = page.rect("#picture") else return
      if @was_dragged and grip.swipe is none {
        move_near(bucket, grip.stood_at + 100.0 * moved.x / picture.width)
      }
    }
  }

  <button
    class="plain"
    aria-label="Tip out the {bucket.name} bucket"
    aria-describedby="bucket-{bucket.name}"
    aria-keyshortcuts="ArrowLeft ArrowRight ArrowUp ArrowDown"
    data-tip="Swipe up or down, or press ↑ or ↓, to tune it with water from the ground. Drag sideways to move it, or click to tip it out."
    style.left="{@pail_in_percent.foot.x - @pail_in_percent.radius}%"
    style.top="{@pail_in_percent.foot.y - (1.0 - sink) * @pail_in_percent.height}%"
    style.width="{2.0 * @pail_in_percent.radius}%"
    style.height="{@pail_in_percent.height}%"
    style.--height="{@pail_in_pixels.height}px"
    style.--sink="{100.0 * sink}%"
    on.pointerdown={grab(event)}
    on.pointermove={drag(event)}
    on.pointerup={lift(event)}
    on.pointercancel={let_go(event)}
    on.keydown.space={set_space_held(true)}
    on.keyup={if event.key == " " { set_space_held(false) }}
    on.blur={set_space_held(false)}
    on.keydown.left.prevent={state.nudge_bucket(bucket, is_rightward: false)}
    on.keydown.right.prevent={state.nudge_bucket(bucket, is_rightward: true)}
    on.keydown.up.prevent={if not event.repeat { state.tune(bucket, :up) }}
    on.keydown.down.prevent={if not event.repeat { state.tune(bucket, :down) }}
    on.click={
      is_from_key = event.click_count == 0
      if is_from_key or not @was_dragged { state.tip_out(bucket) }
    }
  >
    <BucketSilhouette
      pail={@pail_in_pixels}
      tipping={state.traces.tipping(bucket)}
      nearness={nearness_of(state.shelter.lineup, bucket)}
    />
    <BucketLabel bucket={bucket} placing={placing_of(stage, state.shelter.lineup, bucket)}/>
  </button>
}

// Puts a bucket in the free spot that's nearest to `x`.
fn move_near(bucket: Bucket, x: F64) {
  var nearest: Spot = 0, least = F64.infinity()
  for spot in 0..=last_spot {
    distance = (pail_at(percentages, bucket, spot).foot.x - x).abs()
    if distance < least and state.shelter.lineup.has_room(bucket, spot) {
      (nearest, least) = (spot, distance)
    }
  }

  state.move_bucket(bucket, nearest)
}
