import ./grid { cell_at }
import ./numbers { Percent }
import ./pouring { pour }
import ./ropes { Corner }
import ./tone { Timbre }

fn Shelter.run(edit self, seconds: Int) -> Happenings {
  var all = Happenings { impacts: [], landings: [] }
  for _ in 0..seconds * 60 {
    happenings = @tick()
    all.impacts.extend(happenings.impacts)
    all.landings.extend(happenings.landings)
  }

  all
}

fn calm() -> Shelter {
  Shelter { ..Shelter(1), weather: Weather { rain: 0, wind: 0 } }
}

// A dry awning, and this much in one bucket. score.tests uses it too, but it has to be here, since
// only a Shelter's own module can reach its water.
pub fn with_water_in(bucket: Bucket, amount: Milliliters) -> Shelter {
  var shelter = calm()
  pour(edit shelter.water, amount, bucket)
  shelter
}

const pocket = cell_at(24, 9)

fn with_puddle() -> Shelter {
  var shelter = calm()
  for _ in 0..100 {
    shelter.water.rain_on(pocket, 20)
    _ = shelter.tick()
  }

  shelter
}

fn percent_that_are(timbre: Timbre, happenings: Happenings) -> Int {
  100 * happenings.impacts.count(it => it.tone.timbre == timbre) / happenings.impacts.size
}

test "tight ropes drum brightly, and slack ones dully" {
  (tightness, timbre) = each((100, Timbre.bright), (10, Timbre.dull))
  var shelter = Shelter { ..Shelter(1), ropes: Ropes(tightness) }
  expect percent_that_are(timbre, shelter.run(2)) > 90
}

test "a drop sounds of the water that was there before it, and only in its own cell" {
  var shelter = Shelter { ..calm(), cloth: Cloth(Ropes(100)) }
  shelter.water.rain_on(pocket, 20)
  var heard = List<Timbre>()
  for cell in [pocket, pocket, pocket + 1] {
    heard.push(shelter.strike(Drop { cell, amount: 4 }).tone.timbre)
  }

  expect heard == [:bright, :soft, :bright]
}

test "the drumming softens as puddles gather" {
  var shelter = Shelter { ..Shelter(1), weather: Weather { rain: 70 } }
  expect percent_that_are(:soft, shelter.run(1)) < 3
  _ = shelter.run(12)
  expect percent_that_are(:soft, shelter.run(3)) > 7
}

test "a puddle stays in its pocket until the broom pushes it out" {
  var shelter = with_puddle()
  _ = shelter.run(3)
  expect shelter.tone_at(pocket).timbre == :soft
  shelter.broom.aim_at(grid.place_of(pocket))
  shelter.broom.push()
  _ = shelter.run(2)
  expect shelter.tone_at(pocket).timbre == :bright
}

test "water pours off toward the corner that's let down" {
  low = each(Corner.front_left, Corner.front_right)
  var shelter = with_puddle()
  for corner in Corner.all {
    shelter.ropes.set(corner, if corner == low { 30 } else { 100 })
  }

  landings = shelter.run(10).landings
  expect landings.all(it => grid.place_of(it.cell).meters_to(low.place) < 1.4)

  // What doesn't pour off is left as a film on the cloth that it crossed.
  expect landings.sum(it => it.amount) > 1_000 and shelter.water.cells.all(depth => depth < 12)
}

test "a drip takes half a second to reach what's below it" {
  var shelter = calm()
  shelter.water.rain_on(cell_at(10, 28), 500)
  shelter.water.rain_on(cell_at(0, 14), 70)
  shelter.shed_drips()
  for _ in 0..29 { _ = shelter.tick() }
  expect shelter.water.tally().on_awning == 570
  expect shelter.tick().landings.map(it => it.bucket) == [none, :red]
  expect (shelter.water.held_by(:red), shelter.water.on_ground) == (500, 70)
}

test "a drip's half second begins when it leaves the hem, however long the awning has stood" {
  var shelter = calm()
  _ = shelter.run(10)
  shelter.water.rain_on(cell_at(10, 28), 500)
  shelter.shed_drips()
  for _ in 0..29 { _ = shelter.tick() }
  expect shelter.water.tally().on_awning == 500
  _ = shelter.tick()
  expect shelter.water.tally().on_awning == 0 and shelter.water.held_by(:red) == 500
}

fn beside_a_pool(bucket: Bucket, amount: Milliliters, on_ground: Milliliters = 50_000) -> Shelter {
  var shelter = with_water_in(bucket, amount)
  pour(edit shelter.water, on_ground, none)
  shelter
}

// Returns the bucket's new note, its water and the ground's.
fn Shelter.step(edit self, bucket: Bucket, direction: Direction) -> (Text, Int, Int) {
  @tune(bucket, direction)
  (@note_of(bucket).label(), @water.held_by(bucket), @water.on_ground)
}

test "seven steps up fill an empty bucket from the ground, and an eighth moves no water" {
  var shelter = beside_a_pool(:green, 0)
  expect shelter.step(:green, :up) == ("C4", 1_429, 48_571)
  for note in ["D4", "E4", "G4", "A4", "C5"] { expect shelter.step(:green, :up).0 == note }
  for _ in 0..2 { expect shelter.step(:green, :up) == ("D5", 10_000, 40_000) }
}

test "a step down pours the extra on the ground, and leaves the other buckets alone" {
  var shelter = beside_a_pool(:yellow, 12_000)
  for bucket in [Bucket.red, Bucket.green, Bucket.white] { pour(edit shelter.water, 700, bucket) }
  expect shelter.step(:yellow, :down) == ("G4", 10_286, 51_714)
  expect shelter.step(:yellow, :down) == ("E4", 8_572, 53_428)
  expect Bucket.all.map(it => shelter.water.held_by(it)) == [700, 8_572, 700, 700]
}

test "a step from partway through a note ends at the start of the next one" {
  var raised = beside_a_pool(:red, 5_000), lowered = beside_a_pool(:red, 5_000)
  expect raised.note_of(:red).label() == "E3"
  expect raised.step(:red, :up) == ("G3", 6_858, 48_142)
  expect lowered.step(:red, :down) == ("D3", 2_286, 52_714)
  expect lowered.step(:red, :down) == ("C3", 0, 55_000)
}

test "a step down from the lowest note moves no water" {
  var shelter = beside_a_pool(:red, 1_000)
  expect shelter.step(:red, :down) == ("C3", 1_000, 50_000)
}

test "a step up takes all that it needs from the ground, or nothing" {
  var short = beside_a_pool(:green, 400, on_ground: 1_028)
  expect short.step(:green, :up) == ("A3", 400, 1_028)
  pour(edit short.water, 1, none)
  expect short.step(:green, :up) == ("C4", 1_429, 0)
}

test "only a step up can lack water, and never on a full bucket" {
  expect beside_a_pool(:white, 0, on_ground: 1_142).lacks_water_for(:white, :up)
  expect not beside_a_pool(:white, 0, on_ground: 1_143).lacks_water_for(:white, :up)
  expect not beside_a_pool(:white, 8_000, on_ground: 0).lacks_water_for(:white, :up)
  expect not beside_a_pool(:white, each(0, 3_000), on_ground: 0).lacks_water_for(:white, :down)
}

test "the rain goes on filling a tuned bucket" {
  var shelter = beside_a_pool(:red, 0)
  shelter.tune(:red, :up)
  shelter.water.rain_on(cell_at(10, 28), 500)
  shelter.shed_drips()
  _ = shelter.run(1)
  expect shelter.water.held_by(:red) == 2_786
}

type Meddling = haul(Corner, Percent) | poke(Cell) | lower | tip(Bucket) | change(Weather)

fn Shelter.meddle(edit self, meddling: Meddling) {
  match meddling {
    :haul(corner, tightness) => @ropes.set(corner, tightness)
    :poke(cell) => {
      @broom.aim_at(grid.place_of(cell))
      @broom.push()
    }
    :lower => @broom.let_down()
    :tip(bucket) => @tip_out(bucket)
    :change(weather) => @weather = weather
  }
}

test "no meddling sends the cloth flying, or leaves a drip in the air" (meddlings: [Meddling; 6]) {
  var shelter = Shelter(1)
  shelter.water.rain_on(pocket, 3_000)
  for meddling in meddlings {
    shelter.meddle(meddling)
    for _ in 0..6 { _ = shelter.tick() }
  }

  expect shelter.cloth.offsets.all(offset => offset.abs() < 0.5)
  expect shelter.water.drips.all(drip => shelter.ticks - drip.left_at_tick < 30)
}

test "a long storm on slack ropes finds its own way off the awning" {
  set_time_limit(120s)
  storm = Weather { rain: 100, wind: each(0, 100) }
  var shelter = Shelter { ..Shelter(1), ropes: Ropes(0), weather: storm }
  _ = shelter.run(120)
  tally = shelter.water.tally()
  expect tally.on_awning < tally.fallen / 2
  expect shelter.cloth.offsets.all(offset => offset.abs() < 0.45)
}
