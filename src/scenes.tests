// Random pixels for tests, as a camera sees them under each lamp.
import random
import ./light { Direction }

// One pixel under each lamp. It may be bright or nearly black, and has anything from a little noise
// to mostly shadows and glints.
pub fn any_samples(lamps: [Direction], edit rng: random.Rng) -> List<[u8; 3]> {
  (level, noise) = ([4, 10, 30, 120, 230][rng.below(5)], [1, 4, 4, 30][rng.below(4)])
  (right, up) = (rng.below(200) - 100, rng.below(200) - 100)
  (flaws, tint) = ([0, 3, 15, 40, 90][rng.below(5)], rng.below(60))
  var samples = List<[u8; 3]>()
  for lamp in lamps {
    lit = level + level * (right * lamp.u + up * lamp.v) / (150 * light.unit)
    seen = if rng.below(100) >= flaws {
      lit
    } else {
      [0, lit / 3, 2 * lit, rng.below(300)][rng.below(4)]
    }

    var rgb = [u8(0); 3]
    for c in 0..3 {
      rgb[c] = u8((seen + (1 - c) * seen * tint / 100 + rng.below(noise)).clamp(0, 255))
    }

    samples.push(rgb)
  }

  samples
}

// A background pixel under each lamp. Up to five samples are above `black`, as far as the mean
// allows, so some are clipped and some bring the mean exactly to `black`.
pub fn any_background(lamp_count: Size, black: u8, edit rng: random.Rng) -> List<[u8; 3]> {
  var samples = List.filled(lamp_count, [u8(0); 3])
  sparks = List.filled_by(rng.below(6), _ => rng.below(lamp_count))
  for c in 0..3 {
    noise = rng.below(Int(black) + 1)
    for edit rgb in samples { rgb[c] = u8(rng.below(noise + 1)) }
    for lamp in sparks {
      room = lamp_count * black - samples.sum(rgb => Int(rgb[c]))
      samples[lamp][c] = u8(min(samples[lamp][c] + room / (1 + rng.below(3)), 255))
    }
  }

  samples
}
