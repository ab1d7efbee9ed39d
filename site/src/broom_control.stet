// Works the broom, by a pointer or by the keys.
import ./picture/stage { Point, Stage }
import ./rules/cloth { meters_per_milliliter }
import ./rules/grid { Place, place_of }
import ./speaker
import ./state

// The pointer that's holding the broom up. Any other is ignored until it lets go.
var holder: Int? = none
var is_space_held = false

// A pointer further than this many pixels from the cloth is on its way to something else.
const reach = 48.0

fn aimed_place(event: PointerEvent) -> Place? {
  stage = Stage { width: event.width, height: event.height }
  point = Point { x: event.x, y: event.y }
  cell = stage.cell_near(state.shelter.cloth, point)
  is_near = stage.on_cloth(state.shelter.cloth, cell).distance_to(point) < reach
  if is_near or not grid.is_on_hem(cell) or @holder is not none { place_of(cell) } else { none }
}

fn press(event: PointerEvent) {
  if event.button != 0 or @holder is not none { return }
  state.aim_broom(aimed_place(event) else return)
  state.push_broom()
  @holder = event.id
}

fn follow(event: PointerEvent) {
  if @holder is none or @holder == event.id { state.aim_broom(aimed_place(event) else return) }
}

fn lift(event: PointerEvent) {
  if @holder != event.id { return }
  release_pointer()

  // A browser allows sound when a finger lifts, and not when it lands.
  speaker.turn_on_unless_muted()
}

fn release_pointer() {
  @holder = none
  if not @is_space_held { state.let_broom_down() }
}

fn press_space() {
  @is_space_held = true
  state.push_broom()
}

fn release_space() {
  @is_space_held = false
  if @holder is none { state.let_broom_down() }
}

fn step(rightward: Int, frontward: Int) {
  cell = state.shelter.broom.aim.nearest_cell()
  column = (grid.column_of(cell) + rightward).clamp(0, grid.columns - 1)
  row = (grid.row_of(cell) + frontward).clamp(0, grid.rows - 1)
  state.aim_broom(place_of(grid.cell_at(column, row)))
}

fn press_key(event: KeyEvent) {
  if event.alt or event.ctrl or event.meta { return }
  match event.key {
    "ArrowLeft" => step(-1, 0)
    "ArrowRight" => step(1, 0)
    "ArrowUp" => step(0, -1)
    "ArrowDown" => step(0, 1)
    " " => if not event.repeat { press_space() }
    else => return
  }

  event.prevent_default()
}

// A key or a button that's let go in another window is never reported.
task let_go_when_away {
  loop {
    await Window.wait_for(["blur"])
    release_pointer()
    release_space()
  }
}

pub view BroomControl() {
  <div
    class="reach"
    role="application"
    tabindex="0"
    aria-label="Broom"
    aria-describedby="broom-keys"
    on.pointerdown={press(event)}
    on.pointermove={follow(event)}
    on.pointerup={lift(event)}
    on.pointercancel={if @holder == event.id { release_pointer() }}
    on.keydown={press_key(event)}
    on.keyup={if event.key == " " { release_space() }}
    on.blur={release_space()}
  ></div>
  <p id="broom-keys" class="keys">"The arrow keys move the broom. Hold Space to push."</p>
}

pub view BroomCaption() {
  live cell = state.shelter.broom.aim.nearest_cell()
  live tension = state.shelter.cloth.tension_at(@cell)
  live millimeters = F64(state.shelter.water.cells[@cell]) * meters_per_milliliter * 1000.0
  live timbre = state.shelter.tone_at(@cell).timbre

  <p class="caption">
    if state.has_poked {
      "At the broom: {@tension}% taut, {@millimeters.to_fixed(0)} mm deep, "
      <b class="tone-{@timbre.name}">{@timbre.name}</b>
    } else {
      "Press and drag on the cloth to push it up"
    }
  </p>
}
