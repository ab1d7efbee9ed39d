import page { Rect }
import ./picture/labels { Flag, Placing, placing_of }
import ./picture/pails { Pail, color_of, nearness_of, pail_at, rim_width, taper }
import ./picture/stage { Point, Stage }
import ./rules/buckets { Bucket, Direction, Spot, last_spot }
import ./state

// On a stage of this size, every length is a percentage.
const percentages = Stage { width: 100.0, height: 100.0 }

// A press that moves further than this many pixels is a drag, and not a click.
const least_drag = 6.0

// `grabbed_at` is in the window, and `stood_at` is a percentage of the stage's width.
data Grip { pointer: Int, grabbed_at: Point, stood_at: F64, swipe: Direction? = none }

// A drag is a swipe if it sets off more up or down than sideways.
fn swipe_of(moved: Point) -> Direction? {
  if moved.y.abs() <= moved.x.abs() { return none }
  if moved.y < 0.0 { :up } else { :down }
}

expect swipe_of(Point { x: 5.0, y: -6.0 }) == :up and swipe_of(Point { x: -5.0, y: 6.0 }) == :down
expect swipe_of(Point { x: each(-5.0, 5.0), y: each(-5.0, 0.0, 5.0) }) is none

fn point_of(event: PointerEvent) -> Point { Point { x: event.client_x, y: event.client_y } }

// A clear button over the painted bucket. A click tips it out. The left and right arrows or a drag
// move it, and the up and down arrows or a swipe tune it.
pub view BucketControl(bucket: Bucket, stage: Stage) {
  var grip: Grip? = none
  var was_dragged = false
  var pressing_pointers: List<Int> = []
  var is_space_held = false
  live pail = pail_at(percentages, bucket, state.shelter.lineup.spot_of(bucket))
  live painted = pail_at(stage, bucket, state.shelter.lineup.spot_of(bucket))

  fn report_hold() {
    state.hold_bucket(bucket, @is_space_held or not @pressing_pointers.is_empty())
  }

  fn set_space_held(is_held: Bool) {
    @is_space_held = is_held
    report_hold()
  }

  // A second finger that lands or lifts doesn't spoil a swipe.
  fn is_another_swiping(event: PointerEvent) -> Bool {
    @grip is some(grip) and grip.pointer != event.id and grip.swipe is not none
  }

  fn grab(event: PointerEvent) {
    if event.button != 0 { return }
    if not is_another_swiping(event) {
      @grip = Grip { pointer: event.id, grabbed_at: point_of(event), stood_at: @pail.foot.x }
      @was_dragged = false
    }

    @pressing_pointers.push(event.id)
    report_hold()
  }

  // The bucket is tuned while it's still held, or a full one might tip itself first.
  fn lift(event: PointerEvent) {
    if @grip is some(grip) and grip.pointer == event.id and grip.swipe is some(direction) {
      state.tune(bucket, direction)
    }

    let_go(event)
  }

  fn let_go(event: PointerEvent) {
    if not is_another_swiping(event) { @grip = none }
    @pressing_pointers.retain(pointer => pointer != event.id)
    report_hold()
  }

  // A key or a button that's let go in another window is never reported.
  task let_go_when_away {
    loop {
      await Window.wait_for(["blur"])
      @grip = none
      @pressing_pointers.clear()
      set_space_held(false)
    }
  }

  fn drag(event: PointerEvent) {
    if edit @grip is some(grip) and grip.pointer == event.id {
      moved = point_of(event) - grip.grabbed_at
      if not @was_dragged and point_of(event).distance_to(grip.grabbed_at) > least_drag {
        @was_dragged = true
        grip.swipe = swipe_of(moved)
      }

      picture = page.rect("#picture") else return
      if @was_dragged and grip.swipe is none {
        move_near(bucket, grip.stood_at + 100.0 * moved.x / picture.width)
      }
    }
  }

  <button
    class="plain"
    aria-label="Tip out the {bucket.name} bucket"
    aria-describedby="bucket-{bucket.name}"
    aria-keyshortcuts="ArrowLeft ArrowRight ArrowUp ArrowDown"
    data-tip="Swipe up or down, or press ↑ or ↓, to tune it with water from the ground. Drag sideways to move it, or click to tip it out."
    style.left="{@pail.foot.x - @pail.radius}%"
    style.top="{@pail.foot.y - 0.94 * @pail.height}%"
    style.width="{2.0 * @pail.radius}%"
    style.height="{@pail.height}%"
    style.--height="{@painted.height}px"
    on.pointerdown={grab(event)}
    on.pointermove={drag(event)}
    on.pointerup={lift(event)}
    on.pointercancel={let_go(event)}
    on.keydown.space={set_space_held(true)}
    on.keyup={if event.key == " " { set_space_held(false) }}
    on.blur={set_space_held(false)}
    on.keydown.left.prevent={state.nudge_bucket(bucket, is_rightward: false)}
    on.keydown.right.prevent={state.nudge_bucket(bucket, is_rightward: true)}
    on.keydown.up.prevent={if not event.repeat { state.tune(bucket, :up) }}
    on.keydown.down.prevent={if not event.repeat { state.tune(bucket, :down) }}
    on.click={
      is_from_key = event.click_count == 0
      if is_from_key or not @was_dragged { state.tip_out(bucket) }
    }
  >
    <Silhouette
      pail={@painted}
      tipping={state.traces.tipping(bucket)}
      nearness={nearness_of(state.shelter.lineup, bucket)}
    />
    <Label bucket={bucket} placing={placing_of(stage, state.shelter.lineup, bucket)}/>
  </button>
}

// It's the same element wherever it's placed, so that a finger can drag its bucket by it.
view Label(bucket: Bucket, placing: Placing) {
  live held = state.shelter.water.held_by(bucket)
  live shift = if placing is :on_bucket(pixels) { pixels } else { 0.0 }
  live flag: Flag? = if placing is :flag(it) { it } else { none }

  <span
    id="bucket-{bucket.name}"
    class.flag={@flag is not none}
    class.flies-right={@flag?.flies_right == true}
    style.translate="{@shift}px"
    style.--color="rgb({color_of(bucket)})"
    style.--rise="{@flag?.rise else 0.0}px"
    style.--flags-below="{@flag?.flags_below else 0}"
  >
    <b>{state.shelter.note_of(bucket).label()}</b>
    " "
    <small>
      if @held == bucket.capacity { "Full" } else { "{@held / 1000}.{@held / 100 % 10} L" }
    </small>
  </span>
}

// Takes the pointer just where a bucket is painted: its mouth and rim, its side and its foot.
view Silhouette(pail: Pail, tipping: F64, nearness: Int) {
  live pose = pail.pose(tipping)

  (top, bottom) = (pail.radius, taper * pail.radius)

  <svg aria-hidden="true" style.z-index="{nearness}">
    <g transform="translate(0 {-@pose.lift}) rotate({@pose.radians.to_degrees()})" stroke-width="0">
      <ellipse cy={-pail.height} rx={top} ry={top * pail.flatness} stroke-width={rim_width * top}/>
      <polygon points="{-top},{-pail.height} {top},{-pail.height} {bottom},0 {-bottom},0"/>
      <ellipse rx={bottom} ry={bottom * pail.flatness}/>
    </g>
  </svg>
}

// Where a bucket's note and its amount are, from the picture's top left corner. They're measured,
// since their size is up to the browser's fonts.
pub fn words_on(bucket: Bucket) -> List<Rect> {
  picture = page.rect("#picture") else return []
  boxes = ["b", "small"].filter_map(tag => page.rect("#bucket-{bucket.name} {tag}"))
  boxes.map(box => Rect { ..box, x: box.x - picture.x, y: box.y - picture.y })
}

// Puts a bucket in the free spot that's nearest to `x`.
fn move_near(bucket: Bucket, x: F64) {
  var nearest: Spot = 0, least = F64.infinity()
  for spot in 0..=last_spot {
    distance = (pail_at(percentages, bucket, spot).foot.x - x).abs()
    if distance < least and state.shelter.lineup.has_room(bucket, spot) {
      (nearest, least) = (spot, distance)
    }
  }

  state.move_bucket(bucket, nearest)
}
