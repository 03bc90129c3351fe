// Arrangements of lamps that several modules' tests share.
import ./basis { Weights }
import ./light { Direction }

pub fn toward(azimuth: F64, elevation: F64) -> Direction {
  light.from_angles(azimuth, elevation) else panic("the lamp is below the table")
}

pub fn ring(count: Size, elevation: F64) -> List<Direction> {
  List.filled_by(count, i => toward(elevation + 360.0 * F64(i) / F64(count), elevation))
}

// 36 lamps at four heights.
pub fn dome() -> List<Direction> {
  ring(12, 20.0) + ring(12, 35.0) + ring(8, 50.0) + ring(4, 70.0)
}

// The fewest lamps that will do.
pub fn six() -> List<Direction> { ring(5, 30.0) + ring(1, 90.0) }

// Names the photographs 0.ppm, 1.ppm and so on.
pub fn lamp_file(lamps: [Direction]) -> Text {
  var text = "{lamps.size}\n"
  for i, lamp in lamps { text.add("{i}.ppm {vector(lamp).join(" ")}\n") }
  text
}

pub fn vector(lamp: Direction) -> List<Text> {
  z = F64(max(light.unit * light.unit - lamp.u * lamp.u - lamp.v * lamp.v, 0)).sqrt()
  ["{lamp.u}", "{lamp.v}", z.to_fixed(3)]
}

pub fn weights(lamps: [Direction]) -> List<Weights> {
  polynomials = basis.determine(lamps)
  lamps.map(lamp => polynomials.weights(lamp) else panic("a weight is too large"))
}
