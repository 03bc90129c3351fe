import random
import ./fixtures { packed_tile }
import ./slow_model

fn random_tile(seed: u8, spread: Value) -> Tile {
  var rng = random.new(u64(seed)), tile = Tile {}
  for i in 0..tile_pixels {
    tile.flags[i] = Flags(rng.below(3))
    for k in 0..channel_count {
      tile.channels[k][i] = Value((rng.below(2 * Int(spread).abs() + 1) - spread.abs()) >> k)
    }
  }

  tile
}

fn pixels_of(tile: Tile) -> List<slow_model.Pixel> {
  List.filled_by(tile_pixels, i => {
    var values = [0; channel_count]
    for k in 0..channel_count { values[k] = tile.channels[k][i] }
    slow_model.Pixel { values, quality: slow_model.Quality.all[tile.flags[i]] }
  })
}

fn widths(tile: Tile, bits: PixelBits) -> List<Int> {
  packed = packed_tile(tile, bits)
  reader = open(packed, bits) else panic("it was just packed")
  reader.ranges.map(range => range.width)
}

test "a tile comes back to within half a step" (seed: u8, spread: Value, bits: PixelBits) {
  tile = random_tile(seed, spread)
  packed = packed_tile(tile, bits)
  expect packed.size == 32 * bits + 40
  reader = open(packed, bits) else panic("it was just packed")
  var unpacked = Tile {}
  reader.unpack(edit unpacked)
  expect unpacked.flags == tile.flags
  for k, range in reader.ranges {
    for i in 0..tile_pixels {
      if tile.flags[i] == plain_flag and 1 <= k <= 5 { continue }
      expect 2 * (Int(unpacked.channels[k][i]) - tile.channels[k][i]).abs() <= range.step()
    }
  }

  expect (packed, pixels_of(unpacked)) == slow_model.pack(pixels_of(tile), bits)
}

test "the format, worked by hand" {
  var tile = Tile {}
  tile.channels[0][0] = 7
  tile.channels[7][1] = -1
  tile.flags[1] = pixels.poor_flag
  tile.flags[2] = plain_flag
  packed = packed_tile(tile, 8)
  expect packed[..4] == [0b1_111_00, 0b0_000_01, 0b1_000_10, 0b1_000_00]
  expect packed[256..261] == [0, 0, 7, 0, 3] and packed[291..] == [255, 255, 0, 0, 1]
}

test "a plain pixel doesn't widen the ranges that it has no use for" {
  var tile = fixtures.uniform_tile([1000; channel_count])
  tile.channels[2][53] = 0
  tile.flags[53] = plain_flag
  expect widths(tile, 32) == [0; channel_count]
}

test "color gets more of the bits where the tile is bright" {
  (level, expected) = each((8, [6, 0, 0, 0, 0, 0, 2, 0]), (200, [4, 0, 0, 0, 0, 0, 4, 0]))
  var tile = Tile {}
  tile.channels[0].fill(Value(16 * level))
  tile.channels[0][0] += 255
  tile.channels[pixels.red_channel][0] = 255
  expect widths(tile, 10) == expected
}

test "impossible ranges are refused" {
  var packed = packed_tile(Tile {}, 8)
  packed[256..261].copy_from(
    each([1, 0, 0, 0, 0], [0, 0, 0, 32, 0], [0, 0, 9, 0, 7], [0, 0, 9, 0, 15])
  )
  expect open(packed, 8) is none
}
