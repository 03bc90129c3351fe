// Arrangements of lamps that several modules' tests share, and what follows from their positions.
import random
import ./basis { Weights }
import ./light { Direction }

pub fn toward(azimuth: F64, elevation: F64) -> Direction {
  light.from_angles(azimuth, elevation) else panic("the lamp is below the table")
}

pub fn ring(count: Size, elevation: F64) -> List<Direction> {
  List.filled_by(count, i => toward(elevation + 360.0 * F64(i) / F64(count), elevation))
}

// 36 lamps at four heights.
pub fn dome() -> List<Direction> {
  ring(12, 20.0) + ring(12, 35.0) + ring(8, 50.0) + ring(4, 70.0)
}

// Domes with the very low lamps that bring out lettering.
pub fn low_dome() -> List<Direction> {
  ring(12, 10.0) + ring(12, 20.0) + ring(8, 40.0) + ring(4, 65.0)
}

pub fn lower_dome() -> List<Direction> {
  ring(12, 5.0) + ring(12, 15.0) + ring(8, 30.0) + ring(4, 60.0)
}

// Each ring starts at the right. It matters to a fit such as 194.49, which integer relighting takes
// to 195 from some other sides.
pub fn aligned_dome(heights: [F64; 4]) -> List<Direction> {
  var rig = List<Direction>()
  for ring, count in [12, 12, 8, 4] {
    for i in 0..count { rig.push(toward(360.0 * F64(i) / F64(count), heights[ring])) }
  }

  rig
}

// The fewest lamps that will do.
pub fn six() -> List<Direction> { ring(5, 30.0) + ring(1, 90.0) }

// Two to spare, which is still few enough for a warning.
pub fn eight() -> List<Direction> { ring(5, 30.0) + ring(3, 65.0) }

// Names the photographs 0.ppm, 1.ppm and so on.
pub fn lamp_file(lamps: [Direction]) -> Text {
  var text = "{lamps.size}\n"
  for i, lamp in lamps { text.add("{i}.ppm {vector(lamp).join(" ")}\n") }
  text
}

pub fn vector(lamp: Direction) -> List<Text> {
  z = F64(max(light.unit * light.unit - lamp.u * lamp.u - lamp.v * lamp.v, 0)).sqrt()
  ["{lamp.u}", "{lamp.v}", z.to_fixed(3)]
}

pub fn weights(lamps: [Direction]) -> List<Weights> {
  polynomials = basis.determine(lamps)
  lamps.map(lamp => polynomials.weights(lamp) else panic("a weight is too large"))
}

// At least eight lamps, in three rings.
pub fn rings(count: Size) -> List<Direction> {
  ring(count - 2 * (count / 3), 20.0)
    + ring(count / 3, 45.0)
    + ring(count / 3 - 1, 70.0)
    + ring(1, 90.0)
}

// No two lamps are at one height.
pub fn spiral(count: Size) -> List<Direction> {
  List.filled_by(count, i => toward(137.5 * F64(i), 15.0 + 60.0 * F64(i) / F64(count)))
}

// A flash that's carried once around the object, at any height.
pub fn handheld(count: Size) -> List<Direction> {
  var rng = random.new(1)
  List.filled_by(count, i => {
    toward(360.0 * (F64(i) + rng.float()) / F64(count), 15.0 + 55.0 * rng.float())
  })
}

// The least-squares quadratic's value under a lamp whose sample is 1, when the others are 0.
pub fn lamp_share(lamps: [Direction], lamp: Size) -> F64 {
  terms = lamps.map(direction => {
    (u, v) = (F64(direction.u) / F64(light.unit), F64(direction.v) / F64(light.unit))
    [1.0, u, v, u * u, u * v, v * v]
  })

  // These are the normal equations, with their right side last.
  var rows = [[0.0; 7]; 6]
  for k in 0..6 {
    for j in 0..6 {
      for term in terms { rows[k][j] += term[k] * term[j] }
    }

    rows[k][6] = terms[lamp][k]
  }

  for pivot in 0..6 {
    for k in 0..6 {
      factor = if k == pivot { 0.0 } else { rows[k][pivot] / rows[pivot][pivot] }
      for j in 0..7 { rows[k][j] -= factor * rows[pivot][j] }
    }
  }

  var value = 0.0
  for k, row in rows { value += terms[lamp][k] * row[6] / row[k] }
  value
}
