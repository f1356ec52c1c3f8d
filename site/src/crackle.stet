// The sound of a strike, sample by sample. It's a rain of tiny snaps, which thickens into a sizzle
// as the current grows.
import shading { random }

const most_snaps_per_second: F32 = 900

// A snap is a burst of noise that dies away at this rate, per second.
const snap_decay: F32 = 900
const volume: F32 = 0.3

// `power` runs from 0, which is silent, to 1.
pub type Crackle {
  pub power: F32 = 0,
  sample_seconds: F32,
  snap: F32 = 0,
  muffled: F32 = 0,
  seed: u32 = 0,
}

pub fn Crackle.new(sample_rate: F64) -> Crackle {
  Crackle { sample_seconds: F32(1.0 / sample_rate) }
}

pub fn Crackle.fill(edit self, edit samples: [F32]) {
  snap_chance = @power * @power * most_snaps_per_second * @sample_seconds
  for edit sample in samples {
    @seed = @seed +% 3

    // Most snaps are faint, and a few are sharp.
    if random(@seed) < snap_chance { @snap = max(@snap, random(@seed +% 1).powi(4)) }
    @snap *= 1 - snap_decay * @sample_seconds
    @muffled += ((random(@seed +% 2) * 2 - 1) * @snap - @muffled) * 0.5
    sample = @muffled * volume
  }
}
