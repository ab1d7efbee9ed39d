// The page's state, and all that can be done to it.
import browser
import ./audio/score { Score, chime, delayed, hiss_of, slosh, thump }
import ./audio/voice { Sound }
import ./picture/traces { Traces }
import ./rules/buckets { Bucket, Direction, Spot }
import ./rules/countdown { Countdown, Length }
import ./rules/drumming { Drumming }
import ./rules/evening { Evening }
import ./rules/grid { Place }
import ./rules/numbers { Percent }
import ./rules/ropes { Corner }
import ./rules/shelter { Shelter }
import ./rules/ticks { Ticker }
import ./rules/tone { Timbre }
import ./rules/water { Tally }
import ./speaker
import ./wall_clock { WallClock }

pub var shelter = Shelter.after_rain(Random.below(1_000_000))
pub var evening = Evening(@shelter.weather.rain, WallClock.now(), Random.below(1_000_000))
pub var traces = Traces()
pub var has_poked = false

var ticker = Ticker()
var composer = Score()
var recent_drops = Drumming()

// `drops` has a count for each timbre.
pub data Figures { tally: Tally, drops: List<Int> }

// These are copied a few times a second, since nobody could read them if they changed every frame.
pub var figures = current_figures()
const ticks_between_figures = 12

fn current_figures() -> Figures {
  Figures { tally: @shelter.water.tally(), drops: Timbre.all.map(it => @recent_drops.count(it)) }
}

// Each frame calls this, and so does a hidden tab's timer.
pub fn advance_to(now_ms: F64) {
  advance_evening()
  ticks = @ticker.advance_to(now_ms)

  // A slow frame has several ticks, whose sounds are spaced out as they would have been.
  var sounds = List<Sound>()
  for tick in 0..ticks { sounds.append(delayed(run_tick(), tick)) }

  if ticks > 0 { play(sounds) }
}

// Returns what there was to hear.
fn run_tick() -> List<Sound> {
  happenings = @shelter.tick()
  @recent_drops.tick(happenings.impacts)
  @traces.tick(@shelter, happenings)
  if @shelter.ticks % ticks_between_figures == 0 { @figures = current_figures() }
  @composer.sounds_of(happenings, @shelter)
}

// This comes before any ticks, and before a control changes, so that neither is taken to have
// happened earlier than it did.
fn advance_evening() {
  due = @evening.advance_to(WallClock.now(), @shelter.water)
  follow_evening()
  for bucket in due { tip_out(bucket) }
}

fn change_evening(change: fn(edit Evening)) {
  advance_evening()
  change(edit @evening)
  follow_evening()
}

// The evening decides how hard it rains, so this has to come after each change to it.
fn follow_evening() { @shelter.weather.rain = @evening.rain() }

fn play(take sounds: List<Sound>) {
  speaker.play(sounds, hiss_of(@shelter.weather, @shelter.ticks))
}

// A hidden tab gets no frames, but someone may be listening, or have left it to play by itself.
task rain_while_hidden {
  run while speaker.is_on or @evening.has_anything_on()

  loop {
    await sleep(50ms)
    if not Window.is_visible() { advance_to(window.performance.now()) }
  }
}

pub fn set_rain(rain: Percent) { change_evening((edit it) => it.showers.set(rain)) }

pub fn switch_showers(is_on: Bool) { change_evening((edit it) => it.showers.switch(is_on)) }

pub fn switch_tipping(is_on: Bool) { change_evening((edit it) => it.tipper.switch(is_on)) }

pub fn end_rain_in(length: Length) {
  change_evening((edit it) => { it.countdown = Countdown(length) })
}

pub fn set_wind(wind: Percent) { @shelter.weather.wind = wind }

pub fn aim_broom(place: Place) { @shelter.broom.aim_at(place) }

pub fn push_broom() {
  @shelter.broom.push()
  @has_poked = true
  speaker.turn_on_unless_muted()
  play([thump(@shelter)])
}

pub fn let_broom_down() { @shelter.broom.let_down() }

pub fn haul(corner: Corner, tightness: Percent) { @shelter.ropes.set(corner, tightness) }

pub fn hold_bucket(bucket: Bucket, is_held: Bool) { @evening.tipper.hold(bucket, is_held) }

pub fn move_bucket(bucket: Bucket, spot: Spot) { @shelter.lineup.move(bucket, spot) }

pub fn nudge_bucket(bucket: Bucket, is_rightward: Bool) {
  @shelter.lineup.nudge(bucket, is_rightward)
}

pub fn tune(bucket: Bucket, direction: Direction) {
  // The wait for a bucket to tip is brought up to date first, so that it begins or ends just now.
  advance_evening()
  if @shelter.lacks_water_for(bucket, direction) {
    show_shortage_notice()
  } else {
    show_shortage_notice.stop()
  }

  @shelter.tune(bucket, direction)
  play(chime(@shelter, bucket))
  @figures = current_figures()
}

// The notice says that the ground has too little water for a step. It shows while this action runs.
pub live is_shortage_notice_showing = show_shortage_notice.running

action show_shortage_notice() {
  restart if running

  await sleep(3s)
}

pub fn tip_out(bucket: Bucket) {
  if @shelter.water.held_by(bucket) == 0 { return }
  play(slosh(@shelter, bucket))
  @shelter.tip_out(bucket)
  @traces.start_tipping(bucket)
  @figures = current_figures()
}
