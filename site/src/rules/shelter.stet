// The whole world of the page, which moves on a tick at a time.
import random { Rng }
import ./broom { Broom }
import ./buckets { Bucket, Direction, Lineup, Note }
import ./cloth { Cloth }
import ./flow { Flow }
import ./grid { Cell, cell_count }
import ./ropes { Ropes }
import ./tone { Tone, tone_for }
import ./water { Milliliters, Water }
import ./wear { bagginess }
import ./weather { Drop, Weather }

// Water clings to the hem until a cell has this much.
const least_drip = 9

// The time that a drip takes to fall.
pub const falling_ticks = 30

// A raindrop that has struck the awning.
pub data Impact { drop: Drop, tone: Tone }

// A drip that has come down from the hem. With no bucket, it's on the ground.
pub data Landing { cell: Cell, amount: Milliliters, bucket: Bucket? }

// What there was to hear in one tick.
pub data Happenings { impacts: List<Impact>, landings: List<Landing> }

// With no bucket, this is what fell on the ground.
pub fn Happenings.poured_into(self, bucket: Bucket?) -> Int {
  @landings.sum(landing => if landing.bucket == bucket { landing.amount } else { 0 })
}

pub type Shelter {
  pub weather: Weather = Weather {},
  pub ropes: Ropes = Ropes(),
  pub broom: Broom = Broom(),
  pub lineup: Lineup = Lineup(),
  pub readonly water: Water = Water(),
  pub readonly cloth: Cloth = Cloth(Ropes()),
  pub readonly ticks: Int = 0,
  flow: Flow = Flow(),
  rng: Rng,
}

pub fn Shelter.new(seed: Int) -> Shelter { Shelter { rng: random.new(seed) } }

// A cloudburst has just passed, so that the page opens with puddles to play with.
pub fn Shelter.after_rain(seed: Int) -> Shelter {
  var shelter = Shelter(seed)
  for cell in 0..cell_count {
    shelter.water.rain_on(cell, (380.0 * (bagginess[cell] - 0.6)).to_int_clamped(0, 80))
  }

  for _ in 0..30 { _ = shelter.tick() }

  shelter
}

spec fn rain_onto(cell: Cell, impacts: [Impact]) -> Int {
  impacts.sum(impact => if impact.drop.cell == cell { impact.drop.amount } else { 0 })
}

// Whether each drop has the tone of its own cell, as that was just before it struck. `depths` are
// from after the last drop, so the water that this one and the later ones brought is taken off.
spec fn have_own_tones(impacts: [Impact], cloth: Cloth, depths: [Milliliters]) -> Bool {
  require depths.size == cell_count

  every i, impact in impacts {
    cell = impact.drop.cell
    depth = depths[cell] - rain_onto(cell, impacts[i..])
    0 <= depth <= depths[cell] and impact.tone == tone_for(cloth.tension_at(cell), depth)
  }
}

// Whether the buckets and the ground have gained just what these drips brought. It does its own
// sums, and doesn't call `poured_into`, so that one slip can't change both the code and its claim.
spec fn have_landed(landings: [Landing], before: Water, after: Water) -> Bool {
  landed = landings.sum(landing => landing.amount)
  after.off_awning() == before.off_awning() + landed and every bucket: Bucket {
    poured = landings.sum(landing => if landing.bucket == bucket { landing.amount } else { 0 })
    after.held_by(bucket) == min(before.held_by(bucket) + poured, bucket.capacity)
  }
}

pub fn Shelter.tick(edit self) -> Happenings {
  // The drops that are heard are exactly the drops that are counted.
  claim @water.fallen == old @water.fallen + result.impacts.sum(impact => impact.drop.amount)
  claim if @weather.rain == 0 { result.impacts.is_empty() }

  // Each one sounds of the cloth and the water that it meets.
  claim have_own_tones(result.impacts, @cloth, @water.cells)

  // Each bucket gets the drips that come down on it, until it's full, and the ground gets the rest.
  claim every landing in result.landings { landing.bucket == @lineup.bucket_below(landing.cell) }
  claim have_landed(result.landings, old @water, @water)

  @ticks += 1
  @ropes.tick()
  @broom.tick()
  @cloth.tick(@ropes, @water.cells, @weather.billows(@ticks), @broom)
  @flow.tick(edit @water, @cloth.heights)
  @shed_drips()
  landings = @land_drips()
  impacts = @catch_rain()
  Happenings { impacts, landings }
}

fn Shelter.catch_rain(edit self) -> List<Impact> {
  claim @water.fallen == old @water.fallen + result.sum(impact => impact.drop.amount)
  claim if @weather.rain == 0 { result.is_empty() }
  claim have_own_tones(result, @cloth, @water.cells)

  drops = @weather.drops(@ticks, edit @rng)
  var impacts = List<Impact>()
  for drop in drops { impacts.push(@strike(drop)) }

  impacts
}

fn Shelter.strike(edit self, drop: Drop) -> Impact {
  // A drop sounds of the cloth and the water that it meets, and is added to that same cell.
  claim result.drop == drop
  claim result.tone == tone_for((old @cloth).tension_at(drop.cell), old @water.cells[drop.cell])
  claim @water.cells[drop.cell] == old @water.cells[drop.cell] + drop.amount
  claim @water.fallen == old @water.fallen + drop.amount

  impact = Impact { drop, tone: @tone_at(drop.cell) }
  @water.rain_on(drop.cell, drop.amount)
  impact
}

pub fn Shelter.tone_at(self, cell: Cell) -> Tone {
  tone_for(@cloth.tension_at(cell), @water.cells[cell])
}

fn Shelter.shed_drips(edit self) {
  claim @water.fallen == old @water.fallen

  // Water pours off every part of the hem, and never through the cloth. The 9 is written out, so
  // that a slip in `least_drip` fails the proof.
  claim every cell: Cell {
    depth = old @water.cells[cell]
    @water.cells[cell] == if grid.is_on_hem(cell) and depth >= 9 { 0 } else { depth }
  }

  for cell in 0..cell_count {
    if @water.cells[cell] >= least_drip and grid.is_on_hem(cell) { @water.drip_from(cell, @ticks) }
  }
}

// A drip goes into whichever bucket is below it when it lands, so one can be caught in mid-air.
fn Shelter.land_drips(edit self) -> List<Landing> {
  claim @water.fallen == old @water.fallen
  claim every landing in result { landing.bucket == @lineup.bucket_below(landing.cell) }
  claim have_landed(result, old @water, @water)

  // The oldest drips land, each below the cell that it left.
  claim result.size <= old @water.drips.size and @water.drips == (old @water.drips)[result.size..]
  claim every i, landing in result { landing.cell == (old @water.drips)[i].cell }

  // None lands in under half a second, and the oldest that's left has fallen for less than that.
  // The 30 is written out, so that a slip in `falling_ticks` fails the proof.
  claim every i in 0..result.size { @ticks - (old @water.drips)[i].left_at_tick >= 30 }
  claim @water.drips.is_empty() or @ticks - @water.drips[0].left_at_tick < 30

  var landings = List<Landing>()
  while @water.drips.first() is some(drip) and @ticks - drip.left_at_tick >= falling_ticks {
    bucket = @lineup.bucket_below(drip.cell)
    landings.push(Landing { cell: drip.cell, amount: drip.amount, bucket })
    @water.land_drip(bucket)
  }

  landings
}

pub fn Shelter.tip_out(edit self, bucket: Bucket) {
  claim @water.held_by(bucket) == 0 and @water.fallen == old @water.fallen
  claim @water.on_ground == old @water.on_ground + old @water.held_by(bucket)
  claim every other: Bucket {
    other == bucket or @water.held_by(other) == old @water.held_by(other)
  }

  @water.tip_out(bucket)
}

pub fn Shelter.tune(edit self, bucket: Bucket, direction: Direction) {
  claim never panics

  // A bucket goes one note that way, unless its scale ends there or the ground can't spare enough.
  spec before = old @water.held_by(bucket)
  spec wanted = bucket.note(before).step + (if direction == :up { 1 } else { -1 })
  spec most = min(before + old @water.on_ground, bucket.capacity)
  claim if bucket.note(0).step <= wanted <= bucket.note(most).step {
    @note_of(bucket).step == wanted
      and every less in 0..@water.held_by(bucket) { bucket.note(less).step < wanted }
  } else {
    @water.held_by(bucket) == before
  }

  // The ground has too little just when Up leaves a bucket that isn't full as it was.
  claim (old self).lacks_water_for(bucket, direction)
    == (direction == :up and @water.held_by(bucket) == before and before < bucket.capacity)

  // Its water comes from the ground or goes there, and none is made, lost or taken off the awning.
  claim @water.on_ground + @water.held_by(bucket) == old @water.on_ground + before
  claim @water.fallen == old @water.fallen
  claim @water.cells == old @water.cells and @water.drips == old @water.drips

  // No bucket moves, and the rest of the chord stays as it was.
  claim identical(self, Shelter { ..old self, water: @water })
  claim every other: Bucket {
    other == bucket or @water.held_by(other) == old @water.held_by(other)
  }

  @water.fill_to(bucket, bucket.tuned(@water.held_by(bucket), direction))
}

// Whether the ground has too little for a step that way.
pub fn Shelter.lacks_water_for(self, bucket: Bucket, direction: Direction) -> Bool {
  held = @water.held_by(bucket)
  bucket.tuned(held, direction) - held > @water.on_ground
}

pub fn Shelter.note_of(self, bucket: Bucket) -> Note {
  claim never panics

  bucket.note(@water.held_by(bucket))
}
