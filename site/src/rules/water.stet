// The ledger of all the water, in whole milliliters so that rounding can't lose any. Other files
// decide where water should go, but only this one can move it.
import ./buckets { Bucket, bucket_count }
import ./grid { Cell, cell_count }

pub type Milliliters = Int where it >= 0

// Water that's trailing from the hem. It counts as the awning's until it lands.
pub data Drip { cell: Cell, amount: Milliliters, left_at_tick: Int }

pub type Water {
  pub readonly fallen: Milliliters,
  pub readonly cells: List<Milliliters>,
  pub readonly drips: List<Drip>,
  buckets: List<Milliliters>,
  pub readonly on_ground: Milliliters,
}
  claim @cells.size == cell_count and @buckets.size == bucket_count
  // Every drop that has fallen is on the awning, in a bucket or on the ground.
  claim @fallen == @cells.sum() + @drips.sum(drip => drip.amount) + @buckets.sum() + @on_ground
  claim every bucket: Bucket { @buckets[Int(bucket)] <= bucket.capacity }

pub fn Water.new() -> Water {
  claim result.fallen == 0

  Water {
    fallen: 0,
    cells: List.filled(cell_count, 0),
    drips: [],
    buckets: List.filled(bucket_count, 0),
    on_ground: 0,
  }
}

pub fn Water.held_by(self, bucket: Bucket) -> Milliliters { @buckets[Int(bucket)] }

pub spec fn Water.off_awning(self) -> Int { @buckets.sum() + @on_ground }

// The figures that the page shows.
pub data Tally { fallen: Int, on_awning: Int, in_buckets: Int, on_ground: Int }

pub fn Water.tally(self) -> Tally {
  claim result.fallen == @fallen and result.on_ground == @on_ground
  claim result.in_buckets == @buckets.sum()
  claim result.on_awning + result.in_buckets + result.on_ground == result.fallen

  Tally {
    fallen: @fallen,
    on_awning: @cells.sum() + @drips.sum(drip => drip.amount),
    in_buckets: @buckets.sum(),
    on_ground: @on_ground,
  }
}

pub fn Water.rain_on(edit self, cell: Cell, amount: Milliliters) {
  claim @fallen == old @fallen + amount
  claim @cells[cell] == old @cells[cell] + amount

  @cells[cell] += amount
  @fallen += amount
}

// Moves water along the cloth. A cell that's asked for more than it has gives what it has.
pub fn Water.shift(edit self, from: Cell, to: Cell, wanted: Milliliters) {
  claim identical(self, Water { ..old self, cells: @cells })
  spec moved = if from == to { 0 } else { min(wanted, old @cells[from]) }
  claim @cells[from] == old @cells[from] - moved and @cells[to] == old @cells[to] + moved
  claim every other: Cell {
    other == from or other == to or @cells[other] == old @cells[other]
  }

  amount = min(wanted, @cells[from])
  @cells[from] -= amount
  @cells[to] += amount
}

// All the water in a cell starts to fall.
pub fn Water.drip_from(edit self, cell: Cell, tick: Int) {
  claim @fallen == old @fallen and @cells[cell] == 0
  claim @drips == old @drips + [Drip { cell, amount: old @cells[cell], left_at_tick: tick }]

  @drips.push(Drip { cell, amount: @cells[cell], left_at_tick: tick })
  @cells[cell] = 0
}

// The oldest drip lands, in a bucket if there's one below it. What doesn't fit runs over.
pub fn Water.land_drip(edit self, below: Bucket?) {
  require not @drips.is_empty()
  claim @fallen == old @fallen and @drips == old @drips[1..] and @cells == old @cells
  claim every bucket: Bucket {
    poured = if below == bucket { old @drips[0].amount } else { 0 }
    @held_by(bucket) == min(old @held_by(bucket) + poured, bucket.capacity)
  }

  var amount = @drips.remove(0).amount
  if below is some(bucket) {
    caught = min(amount, bucket.capacity - @buckets[Int(bucket)])
    @buckets[Int(bucket)] += caught
    amount -= caught
  }

  @on_ground += amount
}

pub fn Water.tip_out(edit self, bucket: Bucket) {
  claim @fallen == old @fallen and @held_by(bucket) == 0
  claim @on_ground == old @on_ground + old @held_by(bucket)
  claim every other: Bucket { other == bucket or @held_by(other) == old @held_by(other) }

  @on_ground += @buckets[Int(bucket)]
  @buckets[Int(bucket)] = 0
}

// Tops a bucket up from the ground, or pours its extra there. If the ground has too little, no
// water moves.
pub fn Water.fill_to(edit self, bucket: Bucket, amount: Milliliters) {
  require amount <= bucket.capacity

  needed = amount - @buckets[Int(bucket)]
  if needed > @on_ground { return }
  @on_ground -= needed
  @buckets[Int(bucket)] = amount
}
