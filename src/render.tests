import ./basis { Weights }
import ./fixtures { packed_tile, uniform_tile }
import ./netpbm { Dimensions, Side }
import ./pixels { Value }
import ./rigs
import ./slow_model { Quality }

fn picture(width: Side, height: Side, band: [Tile], view: View) -> List<u8> {
  dimensions = Dimensions { width, height }
  header = packed.Header { dimensions, bits: 8, basis: basis.determine(rigs.six()) }
  var rgb = List.filled(3 * width * height, u8(1))
  draw(header.band(0, band.flat_map(tile => packed_tile(tile, 8))), view, edit rgb)
  rgb
}

fn pixel(values: [Value; 8], quality: Quality, view: View) -> List<u8> {
  picture(1, 1, [uniform_tile(values, quality)], view)
}

fn lit(weights: Weights) -> View { :lit(Light.new(weights)) }

fn shade_in_f64(values: [Value; 8], weights: Weights) -> List<F64> {
  var brightness = F64(values[0]) / 16.0
  for k in 1..6 {
    brightness += F64(values[k]) / 16.0 * F64(weights[k]) / 1024.0
  }

  (red, blue) = (F64(values[6]) / 2048.0, F64(values[7]) / 2048.0)
  [red, 3.0 - red - blue, blue].map(ratio => {
    (brightness.clamp(0.0, 255.0) * ratio).clamp(0.0, 255.0)
  })
}

test "integers give what floats would, rounded" (values: [Value; 8], weights: Weights) {
  rgb = pixel(values, :good, lit(weights))
  for c, expected in shade_in_f64(values, weights) { expect (F64(rgb[c]) - expected).abs() < 0.55 }
}

test "any pixel is drawn as the slow model draws it" (
  values: [Value; 8],
  quality: Quality,
  weights: Weights,
  fewer_bits: u8,
) {
  var light = weights, model = slow_model.Pixel { values: [0; 8], quality }
  for edit weight in light { weight >>= fewer_bits % 8 }
  for k, value in values { model.values[k] = value }
  expect pixel(values, quality, lit(light)) == slow_model.relight(model, light)
  expect pixel(values, quality, :map) == slow_model.map(model)
}

test "a pixel, worked by hand" {
  values: [Value; 8] = [1600, 160, 0, 0, 0, -320, 3072, 1024]

  // The brightness is 100 + 2 * 10 - 0.5 * -20, and the ratios are 1.5, 1 and 0.5.
  expect Quality.all.flat_map(quality => pixel(values, quality, lit([1024, 2048, 9, 9, 9, -512])))
    == [195, 130, 65, 195, 130, 65, 150, 100, 50]
  expect Quality.all.flat_map(quality => pixel(values, quality, :map))
    == [100, 100, 100, 255, 200, 0, 0, 90, 255]
}

test "a band stops at the picture's edges" {
  left = uniform_tile([160, 0, 0, 0, 0, 0, 2048, 2048], :good)
  right = uniform_tile([320, 0, 0, 0, 0, 0, 2048, 2048], :poor)

  row = List.filled(48, u8(10)) + List.filled(3, u8(20))
  expect picture(17, 3, [left, right], lit([1024; 6])) == row + row + row
  map_row = row[..48] + [255, 200, 0]
  expect picture(17, 2, [left, right], :map) == map_row + map_row
}
