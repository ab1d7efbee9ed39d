// The sounds of the street: the hiss of distant rain, and an echo from the houses.
import ./noise { Noise, smoothing }

// Things fade to this and not to zero, since arithmetic on vanishingly small numbers is slow.
const floor = 1e-9

// One ear's hiss, which is noise with its highest and lowest parts taken out.
pub type Hiss {
  level: F64 = 0.0,
  once: F64 = 0.0,
  twice: F64 = 0.0,
  rumble: F64 = 0.0,
  high: F64,
  low: F64,
}

pub fn Hiss.new(rate: F64) -> Hiss {
  Hiss { high: smoothing(3200.0, rate), low: smoothing(220.0, rate) }
}

pub fn Hiss.next(edit self, level: F64, edit noise: Noise) -> F64 {
  @level += 0.0001 * (level + floor - @level)

  // Rare spikes make it patter.
  white = noise.next()
  @once += @high * ((if white.abs() > 0.994 { 14.0 * noise.next() } else { white }) - @once)
  @twice += @high * (@once - @twice)
  @rumble += @low * (@twice - @rumble)
  @level * (@twice - @rumble)
}

// A loop of sound that comes round quieter and duller each time.
type Loop { samples: List<F64>, position: Size = 0, dulled: F64 = 0.0 }
  claim @position < @samples.size

// One ear's echo.
pub type Echo { loops: List<Loop> }

pub fn Echo.new(delays_in_seconds: [F64], rate: F64) -> Echo {
  Echo {
    loops: delays_in_seconds.map(delay => Loop {
      samples: List.filled((delay * rate).to_int_clamped(1, 100_000), 0.0),
    }),
  }
}

pub fn Echo.next(edit self, input: F64) -> F64 {
  var total = 0.0
  for edit line in @loops {
    line.dulled += 0.35 * (line.samples[line.position] - line.dulled)
    line.samples[line.position] = input + floor - 0.62 * line.dulled
    line.position = (line.position + 1) % line.samples.size
    total += line.dulled
  }

  0.08 * total
}
