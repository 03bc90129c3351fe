import crc
import ./netpbm { Dimensions }
import ./pixels { Value }
import ./rigs
import ./tiles

fn uniform(values: [Value; 8], quality: Quality) -> Strip {
  var strip = Strip { quality: [quality; lanes] }
  for k, value in values { strip.channels[k].fill(value) }
  strip
}

fn plain_shade(values: [Value; 8], weights: Weights) -> List<F64> {
  var brightness = F64(values[0]) / 16.0
  for k in 1..6 {
    brightness += F64(values[k]) / 16.0 * F64(weights[k]) / 1024.0
  }

  (red, blue) = (F64(values[6]) / 2048.0, F64(values[7]) / 2048.0)
  [red, 3.0 - red - blue, blue].map(ratio => {
    (brightness.clamp(0.0, 255.0) * ratio).clamp(0.0, 255.0)
  })
}

test "integers give what floats would, rounded" (values: [Value; 8], weights: Weights) {
  rgb = Band { width: 1, strips: [uniform(values, :good)] }.relight(weights)
  for c, expected in plain_shade(values, weights) { expect (F64(rgb[c]) - expected).abs() < 0.55 }
}

test "a pixel, worked by hand" {
  values: [Value; 8] = [1600, 160, 0, 0, 0, -320, 3072, 1024]
  band = Band {
    width: 1,
    strips: [Quality.good, :poor, :plain].map(quality => uniform(values, quality)),
  }

  // The brightness is 100 + 2 * 10 - 0.5 * -20, and the ratios are 1.5, 1 and 0.5.
  expect band.relight([1024, 2048, 9, 9, 9, -512]) == [195, 130, 65, 195, 130, 65, 150, 100, 50]
  expect band.map() == [100, 100, 100, 255, 200, 0, 0, 90, 255]
}

test "a band stops at the picture's edges" {
  dimensions = Dimensions { width: 17, height: 18 }
  header = packed.Header { dimensions, bits: 8, basis: basis.determine(rigs.six()) }
  left = tiles.pack([uniform([160, 0, 0, 0, 0, 0, 2048, 2048], :good); lanes], 8)
  right = tiles.pack([uniform([320, 0, 0, 0, 0, 0, 2048, 2048], :poor); lanes], 8)
  bytes = packed.encode(header, [right + left, left + right])
  band = unpack(packed.decode(bytes), 1)

  row = List.filled(48, u8(10)) + List.filled(3, u8(20))
  expect band.relight([1024; 6]) == row + row
  expect band.count(:good) == 32 and band.count(:poor) == 2
}

// A checksum only catches accidents, so this mends it after the change.
test "a forged file gives a whole picture or is refused" (at: u16, byte: u8, direction: Direction) {
  dimensions = Dimensions { width: 3, height: 2 }
  header = packed.Header { dimensions, bits: 8, basis: basis.determine(rigs.six()) }
  var bytes = packed.encode(header, [tiles.pack([Strip {}; lanes], 8)])
  end = bytes.size - 4
  bytes[Int(at) % end] = byte
  bytes.store_le32(end, crc.crc32(0, bytes[..end]))

  file = packed.decode(bytes) catch _ { return }
  pieces = relit_picture(file, direction) catch :damaged { return }
  expect pieces[1].size == 3 * file.header.dimensions.width * file.header.dimensions.height
}
