import ./basis
import ./fixtures { packed_tile, uniform_tile }
import ./netpbm { Dimensions }
import ./pixels { Value }
import ./rigs
import ./slow_model { Quality }

fn header_of(width: netpbm.Side, height: netpbm.Side) -> Header {
  Header { dimensions: Dimensions { width, height }, bits: 56, basis: basis.determine(rigs.six()) }
}

// The first pair of lights adds and subtracts a pixel's second coefficient. The second adds its
// third under both.
fn simple_lights() -> Lights {
  (near, far) = (Light.new([1024, 1024, 0, 0, 0, 0]), Light.new([1024, -1024, 0, 0, 0, 0]))
  both = Light.new([1024, 0, 1024, 0, 0, 0])
  Lights { first: Opposites { near, far }, second: Opposites { near: both, far: both } }
}

// Takes coefficients in sixteenths of a level.
fn tilt_with(mean: Value, slope: Value, shade: Value = 0, quality: Quality = :good) -> Tilt {
  tile = packed_tile(uniform_tile([mean, slope, shade, 0, 0, 0, 3000, 500], quality), 56)
  of_band(header_of(1, 1).band(0, tile), simple_lights())[0][0]
}

test "a tilt doesn't depend on how dark the pixel is, or on a poor fit" {
  expected = Tilt { first: unit / 4, count: 1 }
  expect tilt_with(1600, 400) == expected and tilt_with(400, 100) == expected
  expect tilt_with(1600, 400, quality: :poor) == expected
}

test "a brightness stops at black and at white" {
  expect tilt_with(1600, -2000) == Tilt { first: -unit, count: 1 }
  expect tilt_with(16 * 200, 16 * 115) == Tilt { first: unit / 2, count: 1 }
}

test "a plain pixel has no tilt, nor one whose A + B is under 32 for either pair of lights" {
  expect tilt_with(1600, 400, quality: :plain) == Tilt {}
  expect tilt_with(16 * 16, 0) == Tilt { count: 1 }
  expect tilt_with(16 * 16 - 1, 0, shade: 1600) == Tilt {}
  expect tilt_with(16 * 16, 100, shade: -1) == Tilt {}
}

test "each tilt is in its pixel's place, and the rows stop at the picture's edges" {
  var bytes = List<u8>()
  for column in 0..2 {
    var tile = uniform_tile([2048, 0, 0, 0, 0, 0, 2048, 2048])
    for at in 0..256 {
      tile.channels[1][at] = Value(at / 16 * 32 + column * 16 + at % 16)
    }

    bytes.extend(packed_tile(tile, 56))
  }

  rows = of_band(header_of(19, 3).band(0, bytes), simple_lights())
  expect rows.map(row => row.map(tilt => Int(tilt.first)))
    == List.filled_by(3, y => List.filled_by(19, x => (32 * y + x) * unit / 2048))
}

test "the opposite light is as high, on the other side" {
  header = header_of(1, 1)
  pair = Opposites.new(header, rigs.toward(25.0, 30.0))
  expect pair.near.weights == header.weights(rigs.toward(25.0, 30.0))
  expect pair.far.weights == header.weights(rigs.toward(205.0, 30.0))
}
