import ./fixtures
import ./pixels { Tile, Value }
import ./rigs

// Two bands of three tiles, in each of which every value is the tile's number.
fn sample(bits: PixelBits) -> (Header, List<u8>) {
  dimensions = Dimensions { width: 33, height: 32 }
  header = Header { dimensions, bits, basis: basis.determine(rigs.dome()) }
  bands = List.filled_by(2, band => [0, 1, 2].flat_map(column => {
    fixtures.packed_tile(fixtures.uniform_tile([Value(3 * band + column); 8]), bits)
  }))

  (header, fixtures.packed_file(header, bands))
}

test "a file reads back, with each tile in its place" {
  bits = PixelBits(each(8, 27, 56))
  (header, bytes) = sample(bits)
  expect bytes.size == 133 + 6 * (32 * bits + 40) + 4
  expect decode_header(bytes[..header_size], bytes.size) == header
  for i in 0..6 {
    var tile = Tile {}
    band = header.band(i / 3, bytes[header.band_offset(i / 3)..header.band_offset(i / 3 + 1)])
    band.tile(i % 3).unpack(edit tile)
    expect tile.channels[7][255] == i
  }
}
