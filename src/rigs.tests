// Arrangements of lamps that several modules' tests share.
import crc
import random
import ./basis { Weights }
import ./light { Direction }
import ./packed
import ./pixels { Flags, Tile, Value }
import ./plain { Quality }
import ./tiles

pub fn toward(azimuth: F64, elevation: F64) -> Direction {
  light.from_angles(azimuth, elevation) else panic("the lamp is below the table")
}

pub fn ring(count: Size, elevation: F64) -> List<Direction> {
  List.filled_by(count, i => toward(elevation + 360.0 * F64(i) / F64(count), elevation))
}

// 36 lamps at four heights.
pub fn dome() -> List<Direction> {
  ring(12, 20.0) + ring(12, 35.0) + ring(8, 50.0) + ring(4, 70.0)
}

// Domes with the very low lamps that bring out lettering.
pub fn low_dome() -> List<Direction> {
  ring(12, 10.0) + ring(12, 20.0) + ring(8, 40.0) + ring(4, 65.0)
}

pub fn lower_dome() -> List<Direction> {
  ring(12, 5.0) + ring(12, 15.0) + ring(8, 30.0) + ring(4, 60.0)
}

// The fewest lamps that will do.
pub fn six() -> List<Direction> { ring(5, 30.0) + ring(1, 90.0) }

// Names the photographs 0.ppm, 1.ppm and so on.
pub fn lamp_file(lamps: [Direction]) -> Text {
  var text = "{lamps.size}\n"
  for i, lamp in lamps { text.add("{i}.ppm {vector(lamp).join(" ")}\n") }
  text
}

pub fn vector(lamp: Direction) -> List<Text> {
  z = F64(max(light.unit * light.unit - lamp.u * lamp.u - lamp.v * lamp.v, 0)).sqrt()
  ["{lamp.u}", "{lamp.v}", z.to_fixed(3)]
}

pub fn weights(lamps: [Direction]) -> List<Weights> {
  polynomials = basis.determine(lamps)
  lamps.map(lamp => polynomials.weights(lamp) else panic("a weight is too large"))
}

// At least eight lamps, in three rings.
pub fn rings(count: Size) -> List<Direction> {
  ring(count - 2 * (count / 3), 20.0)
    + ring(count / 3, 45.0)
    + ring(count / 3 - 1, 70.0)
    + ring(1, 90.0)
}

// No two lamps are at one height.
pub fn spiral(count: Size) -> List<Direction> {
  List.filled_by(count, i => toward(137.5 * F64(i), 15.0 + 60.0 * F64(i) / F64(count)))
}

// A flash that's carried once around the object, at any height.
pub fn handheld(count: Size) -> List<Direction> {
  var rng = random.new(1)
  List.filled_by(count, i => {
    toward(360.0 * (F64(i) + rng.float()) / F64(count), 15.0 + 55.0 * rng.float())
  })
}

// The least-squares quadratic's value under a lamp whose sample is 1, when the others are 0.
pub fn share_of(lamps: [Direction], lamp: Size) -> F64 {
  terms = lamps.map(direction => {
    (u, v) = (F64(direction.u) / F64(light.unit), F64(direction.v) / F64(light.unit))
    [1.0, u, v, u * u, u * v, v * v]
  })

  // These are the normal equations, with their right side last.
  var rows = [[0.0; 7]; 6]
  for k in 0..6 {
    for j in 0..6 {
      for term in terms { rows[k][j] += term[k] * term[j] }
    }

    rows[k][6] = terms[lamp][k]
  }

  for pivot in 0..6 {
    for k in 0..6 {
      factor = if k == pivot { 0.0 } else { rows[k][pivot] / rows[pivot][pivot] }
      for j in 0..7 { rows[k][j] -= factor * rows[pivot][j] }
    }
  }

  var value = 0.0
  for k, row in rows { value += terms[lamp][k] * row[6] / row[k] }
  value
}

// One pixel under each lamp. It may be bright or nearly black, and has anything from a little noise
// to mostly shadows and glints.
pub fn any_samples(lamps: [Direction], edit rng: random.Rng) -> List<[u8; 3]> {
  (level, noise) = ([4, 10, 30, 120, 230][rng.below(5)], [1, 4, 4, 30][rng.below(4)])
  (right, up) = (rng.below(200) - 100, rng.below(200) - 100)
  (flaws, tint) = ([0, 3, 15, 40, 90][rng.below(5)], rng.below(60))
  var samples = List<[u8; 3]>()
  for lamp in lamps {
    lit = level + level * (right * lamp.u + up * lamp.v) / (150 * light.unit)
    seen = if rng.below(100) >= flaws {
      lit
    } else {
      [0, lit / 3, 2 * lit, rng.below(300)][rng.below(4)]
    }

    var rgb = [u8(0); 3]
    for c in 0..3 {
      rgb[c] = u8((seen + (1 - c) * seen * tint / 100 + rng.below(noise)).clamp(0, 255))
    }

    samples.push(rgb)
  }

  samples
}

// A background pixel under each lamp. Up to five samples are above `black`, as far as the mean
// allows, so some are clipped and some bring the mean exactly to `black`.
pub fn any_background(lamp_count: Size, black: u8, edit rng: random.Rng) -> List<[u8; 3]> {
  var samples = List.filled(lamp_count, [u8(0); 3])
  sparks = List.filled_by(rng.below(6), _ => rng.below(lamp_count))
  for c in 0..3 {
    noise = rng.below(Int(black) + 1)
    for edit rgb in samples { rgb[c] = u8(rng.below(noise + 1)) }
    for lamp in sparks {
      room = lamp_count * black - samples.sum(rgb => Int(rgb[c]))
      samples[lamp][c] = u8(min(samples[lamp][c] + room / (1 + rng.below(3)), 255))
    }
  }

  samples
}

pub fn uniform_tile(values: [Value; 8], quality: Quality = :good) -> Tile {
  var tile = Tile { flags: [Flags(Int(quality)); 256] }
  for k, value in values { tile.channels[k].fill(value) }
  tile
}

pub fn packed_tile(tile: Tile, bits: tiles.PixelBits) -> List<u8> {
  // What was there before mustn't matter.
  var bytes = List.filled(tiles.packed_size(bits), u8(0xa5))
  tiles.pack(tile, bits, edit bytes)
  bytes
}

pub fn packed_file(header: packed.Header, bands: [List<u8>]) -> List<u8> {
  var file = header.encode()
  for band in bands { file.extend(band) }
  file.put_le32(crc.crc32(0, file))
  file
}
