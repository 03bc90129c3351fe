import random

fn random_tile(seed: u8, spread: Value) -> Tile {
  var rng = random.new(u64(seed)), tile = [Strip {}; lanes]
  for edit strip in tile {
    for x in 0..lanes {
      strip.quality[x] = Quality.all[rng.below(3)]
      for k in 0..channel_count {
        strip.channels[k][x] = Value((rng.below(2 * Int(spread).abs() + 1) - spread.abs()) >> k)
      }
    }
  }

  tile
}

fn widths(tile: Tile, bits: PixelBits) -> List<Int> {
  packed = pack(tile, bits)
  reader = open(packed, bits) else panic("it was just packed")
  reader.ranges.map(range => range.width)
}

test "a tile comes back to within half a step" (seed: u8, spread: Value, bits: PixelBits) {
  tile = random_tile(seed, spread)
  packed = pack(tile, bits)
  expect packed.size == 32 * bits + 40
  reader = open(packed, bits) else panic("it was just packed")
  for y, strip in tile {
    unpacked = reader.strip(y)
    expect unpacked.quality == strip.quality
    for k, range in reader.ranges {
      for x in 0..lanes {
        if strip.quality[x] is :plain and 1 <= k <= 5 { continue }
        expect 2 * (Int(unpacked.channels[k][x]) - strip.channels[k][x]).abs() <= range.step()
      }
    }
  }
}

test "the format, worked by hand" {
  var tile = [Strip {}; lanes]
  tile[0].channels[0][0] = 7
  tile[0].channels[7][1] = -1
  tile[0].quality[1] = :poor
  tile[0].quality[2] = :plain
  packed = pack(tile, 8)
  expect packed[..4] == [0b1_111_00, 0b0_000_01, 0b1_000_10, 0b1_000_00]
  expect packed[256..261] == [0, 0, 7, 0, 3] and packed[291..] == [255, 255, 0, 0, 1]
}

test "a plain pixel doesn't widen the ranges that it has no use for" {
  var tile = [Strip { channels: [[1000; lanes]; channel_count] }; lanes]
  tile[3].channels[2][5] = 0
  tile[3].quality[5] = :plain
  expect widths(tile, 32) == [0; channel_count]
}

test "color gets more of the bits where the tile is bright" {
  (level, expected) = each((8, [6, 0, 0, 0, 0, 0, 2, 0]), (200, [4, 0, 0, 0, 0, 0, 4, 0]))
  var tile = [Strip {}; lanes]
  for edit strip in tile { strip.channels[0].fill(Value(16 * level)) }
  tile[0].channels[0][0] += 255
  tile[0].channels[pixels.red_channel][0] = 255
  expect widths(tile, 10) == expected
}

test "impossible ranges are refused" {
  var packed = pack([Strip {}; lanes], 8)
  packed[256..261].copy_from(
    each([1, 0, 0, 0, 0], [0, 0, 0, 32, 0], [0, 0, 9, 0, 7], [0, 0, 9, 0, 15])
  )
  expect open(packed, 8) is none
}
