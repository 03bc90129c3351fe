// Tiles and packed files that are made by hand, for the tests of the modules that read them.
import crc
import ./packed
import ./pixels { Flags, Tile, Value }
import ./slow_model { Quality }
import ./tiles

pub fn uniform_tile(values: [Value; 8], quality: Quality = :good) -> Tile {
  var tile = Tile { flags: [Flags(Int(quality)); 256] }
  for k, value in values { tile.channels[k].fill(value) }
  tile
}

pub fn packed_tile(tile: Tile, bits: tiles.PixelBits) -> List<u8> {
  // What was there before mustn't matter.
  var bytes = List.filled(tiles.packed_size(bits), u8(0xa5))
  tiles.pack(tile, bits, edit bytes)
  bytes
}

pub fn packed_file(header: packed.Header, bands: [List<u8>]) -> List<u8> {
  var file = header.encode()
  for band in bands { file.extend(band) }
  file.put_le32(crc.crc32(0, file))
  file
}
