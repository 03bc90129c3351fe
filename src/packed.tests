import ./pixels { Tile, Value }
import ./rigs

// Two bands of three tiles, in each of which every value is the tile's number.
fn sample(bits: PixelBits) -> (Header, List<u8>) {
  dimensions = Dimensions { width: 33, height: 32 }
  header = Header { dimensions, bits, basis: basis.determine(rigs.dome()) }
  bands = List.filled_by(2, band => [0, 1, 2].flat_map(column => {
    rigs.packed_tile(rigs.uniform_tile([Value(3 * band + column); 8]), bits)
  }))

  (header, encode(header, bands))
}

test "a file reads back, with each tile in its place" {
  bits = PixelBits(each(8, 27, 56))
  (header, bytes) = sample(bits)
  expect bytes.size == 133 + 6 * (32 * bits + 40) + 4
  file = decode(bytes)
  expect file.header == header
  for i in 0..6 {
    var tile = Tile {}
    file.band(i / 3).tile(i % 3).unpack(edit tile)
    expect tile.channels[7][255] == i
  }
}

test "a file with any byte changed, or of any other size, is refused" {
  (_, bytes) = sample(8)
  for at in magic.size..bytes.size {
    var changed = copy bytes
    changed[at] ^= u8(1) << (at % 8)
    expect decode(changed) fails :damaged
    expect decode(bytes[..at]) fails :damaged
  }

  expect decode(bytes + [0]) fails :damaged
  expect decode(each("", "P6 1 1 255\nabc", "RLT\u{2}")) fails :wrong_format
}
