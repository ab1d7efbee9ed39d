// Where the buckets stand, and the notes that they ring.
import ./grid { Cell, cell_at, column_of, columns, row_of, rows }

// Capacities are in milliliters. A larger bucket begins on a lower step of the scale.
pub table Bucket | capacity: Int | lowest_step: Int {
  red            | 16_000        | 0
  yellow         | 12_000        | 2
  green          | 10_000        | 4
  white          | 8_000         | 6
}

pub const bucket_count = 4

// A bucket catches what falls within this many cells of its middle.
pub const reach = 3

// Buckets stand under the hem. Spots are numbered out along the left side, across the front, and
// back along the right side.
pub const last_spot = 2 * (rows - 1) + columns - 1
pub type Spot = Int where 0 <= it <= last_spot

pub fn cell_above(spot: Spot) -> Cell {
  claim grid.is_on_hem(result)

  if spot < rows { return cell_at(0, spot) }
  if last_spot - spot < rows { return cell_at(columns - 1, last_spot - spot) }
  cell_at(spot - (rows - 1), rows - 1)
}

// No part of the front or the sides is out of a bucket's reach. The last row, column and spot are
// written out, so that this doesn't share the sums that it checks.
pub proof fn spots_cover_the_hem(column: grid.Column, row: grid.Row) {
  claim cell_above(row) == cell_at(0, row)
  claim cell_above(28 + column) == cell_at(column, 28)
  claim cell_above(104 - row) == cell_at(48, row)
}

fn cells_between(a: Cell, b: Cell) -> Int {
  max((column_of(a) - column_of(b)).abs(), (row_of(a) - row_of(b)).abs())
}

fn are_apart(a: Spot, b: Spot) -> Bool { cells_between(cell_above(a), cell_above(b)) > 2 * reach }

pub type Lineup { spots: List<Spot> }
  claim @spots.size == bucket_count
  // No bucket stands in another.
  claim every a in 0..bucket_count {
    every b in 0..bucket_count { a == b or are_apart(@spots[a], @spots[b]) }
  }

// The middle two begin below the places where the awning most often pours.
pub fn Lineup.new() -> Lineup { Lineup { spots: [38, 47, 59, 67] } }

pub fn Lineup.spot_of(self, bucket: Bucket) -> Spot { @spots[Int(bucket)] }

pub fn Lineup.has_room(self, bucket: Bucket, spot: Spot) -> Bool {
  Bucket.all.all(other => other == bucket or are_apart(spot, @spot_of(other)))
}

// A bucket stays where it is if another is in the way.
pub fn Lineup.move(edit self, bucket: Bucket, spot: Spot) {
  claim @spot_of(bucket) == if old @has_room(bucket, spot) { spot } else { old @spot_of(bucket) }
  claim every other: Bucket { other == bucket or @spot_of(other) == old @spot_of(other) }

  if @has_room(bucket, spot) { @spots[Int(bucket)] = spot }
}

// Moves a bucket to the next spot that has room, stepping over any others.
pub fn Lineup.nudge(edit self, bucket: Bucket, is_rightward: Bool) {
  for distance in 1..=last_spot {
    spot = Spot.of(@spot_of(bucket) + (if is_rightward { distance } else { -distance })) else return
    if @has_room(bucket, spot) {
      @move(bucket, spot)
      return
    }
  }
}

pub fn Lineup.bucket_below(self, cell: Cell) -> Bucket? {
  // A bucket catches all that falls within three cells of it, so no other takes its drips. The 3
  // is written out, so that a slip in `reach` fails the proof.
  claim every bucket: Bucket {
    middle = cell_above(@spot_of(bucket))
    is_near =
      -3 <= column_of(cell) - column_of(middle) <= 3 and -3 <= row_of(cell) - row_of(middle) <= 3
    (result == bucket) == is_near
  }

  Bucket.all.first_where(bucket => cells_between(cell, cell_above(@spot_of(bucket))) <= reach)
}

// The notes come from the pentatonic scale on C, so any of them sound well together.
table Degree | letter: Str | semitones: Int {
  c          | "C"         | 0
  d          | "D"         | 2
  e          | "E"         | 4
  g          | "G"         | 7
  a          | "A"         | 9
}

const steps_in_octave = 5
const steps_to_brim = 7
const lowest_octave = 3
const lowest_hertz = 130.8128

pub data Note { step: Size }

// Water shortens the column of air in a bucket, so its note climbs as it fills.
pub fn Bucket.note(self, held: Int) -> Note {
  require 0 <= held <= @capacity

  Note { step: @lowest_step + held * steps_to_brim / @capacity }
}

pub proof fn notes_climb(bucket: Bucket, less: Int, more: Int) {
  require 0 <= less <= more <= bucket.capacity
  claim bucket.note(less).step <= bucket.note(more).step
  claim if more - less >= bucket.capacity / 5 { bucket.note(less).step < bucket.note(more).step }
}

pub type Direction = up | down

// The least water that rings the next note that way. At the end of its scale, it's what's held now.
pub fn Bucket.tuned(self, held: Int, direction: Direction) -> Int {
  require 0 <= held <= @capacity

  steps = @note(held).step - @lowest_step + (if direction == :up { 1 } else { -1 })
  if 0 <= steps <= steps_to_brim { (steps * @capacity).ceil_div(steps_to_brim) } else { held }
}

fn Note.degree(self) -> Degree { Degree.all[@step % steps_in_octave] }

pub fn Note.label(self) -> Text {
  "{@degree().letter}{lowest_octave + @step / steps_in_octave}"
}

pub fn Note.hertz(self) -> F64 {
  lowest_hertz * (F64(@step / steps_in_octave) + F64(@degree().semitones) / 12.0).exp2()
}
