// Decides when and where the drops fall, and how the wind blows.
import random { Rng }
import ./grid { Cell, cell_count, columns }
import ./numbers { Percent }
import ./ticks { ticks_per_second }

// On the page, `rain` is overwritten with `Evening.rain` on every frame, so change the Evening and
// not this. It may be less than the Rain slider's setting.
pub data Weather { rain: Percent = 40, wind: Percent = 25 }

// In milliliters. A drop is played lower the fatter it is, so one that's far larger would have no
// pitch left.
pub type DropSize = Int where 4 <= it <= 22
pub data Drop { cell: Cell, amount: DropSize }

pub table rain_name(rain: Percent) -> Str {
  0       => "Stopped"
  1..=24  => "Drizzle"
  25..=54 => "Shower"
  55..=84 => "Pouring"
  else    => "Downpour"
}

pub table wind_name(wind: Percent) -> Str {
  0      => "Still"
  1..=49 => "Breezy"
  else   => "Gusty"
}

pub fn Weather.drops_per_second(self) -> F64 {
  if @rain == 0 { 0.0 } else { 4.0 + 0.04 * F64(@rain * @rain) }
}

// How hard the wind is blowing, from 0 to 1. Two slow waves keep the gusts from coming regularly.
pub fn Weather.gust(self, tick: Int) -> F64 {
  seconds = F64(tick) / F64(ticks_per_second)
  F64(@wind) / 100.0 * (0.55 + 0.27 * (seconds * 0.53).sin() + 0.18 * (seconds * 1.21).sin())
}

// The wind's push on each column of the cloth, as a wave that travels to the right.
pub fn Weather.billows(self, tick: Int) -> List<F64> {
  strength = 0.0016 * @gust(tick)
  List.filled_by(columns, column => strength * (F64(column) * 0.17 - F64(tick) * 0.04).sin())
}

// A tick has this many chances of a drop, so drops come in clusters and gaps as real rain does.
const chances = 24

pub fn Weather.drops(self, tick: Int, edit rng: Rng) -> List<Drop> {
  // So every drop lands on the awning, and is a DropSize.
  claim never panics
  claim if @rain == 0 { result.is_empty() }

  if @rain == 0 { return [] }
  flurry = 1.0 + @gust(tick) - 0.55 * F64(@wind) / 100.0
  likelihood = @drops_per_second() * flurry / F64(ticks_per_second * chances)
  var drops = List<Drop>()
  for _ in 0..chances {
    if rng.float() >= likelihood { continue }

    // Most drops are small, and a few are fat.
    amount = if rng.chance(0.12) { rng.between(14, 22) } else { rng.between(4, 10) }
    drops.push(Drop { cell: rng.below(cell_count), amount })
  }

  drops
}

test "a minute and a half of downpour reaches every cell, at about 404 drops a second" {
  downpour = Weather { rain: 100, wind: 0 }
  var rng = random.new(1), counts = List.filled(cell_count, 0)
  for tick in 0..90 * 60 {
    for drop in downpour.drops(tick, edit rng) { counts[drop.cell] += 1 }
  }

  expect counts.all(count => count > 0) and 395 < counts.sum() / 90 < 413
}
