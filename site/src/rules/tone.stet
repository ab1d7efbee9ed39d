// Chooses the sound of a raindrop, from the tension and the depth of water where it lands.
import ./numbers { Percent }
import ./water { Milliliters }

pub table Timbre | label: Str | surface: Str {
  bright         | "Bright"   | "taut cloth"
  dull           | "Dull"     | "slack cloth"
  soft           | "Soft"     | "puddles"
}

// Depths are in milliliters to a cell. This one is about 6 mm.
pub const puddle_depth = 24

// More water than this makes no further difference to the ear.
const deepest_heard = 400

const taut_tension = 50

// A drop has a pitched body, and a splash of noise that's centered on `splash_hertz`.
pub data Tone {
  timbre: Timbre,
  body_hertz: Int,
  splash_hertz: Int,
  ring_ms: Int,
  loudness: Percent,
}

pub fn tone_for(tension: Percent, depth: Milliliters) -> Tone {
  // The 24 and 50 are written out, so that a slip in `puddle_depth` or `taut_tension` fails the
  // proof.
  claim (result.timbre == :soft) == (depth >= 24)
  claim (result.timbre == :bright) == (depth < 24 and tension >= 50)

  // No drop is silent, or out of the range of hearing.
  claim result.loudness >= 15 and result.ring_ms >= 10
  claim 60 <= result.body_hertz <= 1000 and 200 <= result.splash_hertz <= 6000

  if depth >= puddle_depth {
    on_water(tension, min(depth, deepest_heard))
  } else {
    on_cloth(tension, depth)
  }
}

// Cloth is a drumhead, and a film of water muffles it a little.
fn on_cloth(tension: Percent, film: Milliliters) -> Tone {
  is_taut = tension >= taut_tension
  Tone {
    timbre: if is_taut { :bright } else { :dull },
    body_hertz: (if is_taut { 4 * tension + 40 } else { 2 * tension + 90 }) - film,
    splash_hertz: (if is_taut { 50 * tension + 300 } else { 16 * tension + 650 }) - 6 * film,
    ring_ms: 14 + tension / 5,
    loudness: 60 + tension / 3 - film / 2,
  }
}

// A drop in water traps a bubble, which is larger and lower where the water is deep.
fn on_water(tension: Percent, depth: Milliliters) -> Tone {
  Tone {
    timbre: :soft,
    body_hertz: 720 + tension - depth,
    splash_hertz: 400 + tension - depth / 4,
    ring_ms: 16 + depth / 20,
    loudness: 36 - depth / 25,
  }
}

// The words mean what a listener would expect, wherever two drops land.
pub proof fn tones_compare(
  tension: Percent,
  depth: Milliliters,
  other_tension: Percent,
  other_depth: Milliliters,
) {
  spec tone = tone_for(tension, depth)
  spec other = tone_for(other_tension, other_depth)
  claim if tone.timbre == :bright and other.timbre != :bright {
    tone.splash_hertz >= other.splash_hertz + 1000
  }

  claim if tone.timbre == :soft and other.timbre != :soft { tone.loudness < other.loudness }
  claim if depth == other_depth and tension > other_tension {
    tone.body_hertz > other.body_hertz and tone.splash_hertz > other.splash_hertz
  }

  claim if tension == other_tension and depth > other_depth { tone.loudness <= other.loudness }
}

expect tone_for(50, 23).timbre == :bright
expect tone_for(49, 23).timbre == :dull
expect tone_for(each(0, 100), 24).timbre == :soft
