// The packed file. Its numbers are little-endian.
//
//   4 bytes    "RLT" and the version, 1
//   8 bytes    the width and the height, as u32s
//   1 byte     the bits in a pixel's word
//   120 bytes  the basis, as five rows of six i32s (basis.stet)
//   the tiles  by rows, from the top left (tiles.stet). Those at the right and bottom edges are whole
//   4 bytes    the CRC-32 of everything before it
import crc
import ./basis { Basis, Weights, term_count }
import ./checksum
import ./light { Direction }
import ./netpbm { Dimensions, Side }
import ./pixels { Pixel, lanes }
import ./tile_format as format
import ./tiles { PixelBits }

pub const magic = "RLT\u{1}"
const basis_offset = 13
pub const header_size = basis_offset + 4 * term_count * (term_count - 1)
pub const checksum_size = 4

pub data Header { dimensions: Dimensions, bits: PixelBits, basis: Basis }

// The number of tiles that cover a side. A row of tiles is called a band.
pub fn tiles_along(side: Side) -> Side { side.ceil_div(lanes) }

pub fn band_numbers(dimensions: Dimensions) -> List<Int> {
  List.filled_by(tiles_along(dimensions.height), band => band)
}

// The number of the picture's rows that a band covers.
pub fn rows_in(band: Int, dimensions: Dimensions) -> Size {
  require 0 <= band < tiles_along(dimensions.height)

  min(lanes, dimensions.height - band * lanes)
}

pub fn Header.band_size(self) -> Size { tiles_along(@dimensions.width) * tiles.packed_size(@bits) }

// The checksum is where a band after the last would be.
pub fn Header.band_offset(self, band: Int) -> Size {
  require 0 <= band <= tiles_along(@dimensions.height)

  header_size + band * @band_size()
}

pub fn Header.file_size(self) -> Size {
  @band_offset(tiles_along(@dimensions.height)) + checksum_size
}

// The checksum is the exclusive or of the shares of all that comes before it.
pub fn Header.checksum_share(self, at: Size, part: [u8]) -> u32 {
  require at + part.size + checksum_size <= @file_size()
  claim result == checksum.share_of(part, @file_size() - checksum_size - at - part.size)

  checksum.share(part, @file_size() - checksum_size - at - part.size)
}

pub spec fn with_checksum(body: [u8]) -> [u8] { body + crc.crc32_of(0, body).le_bytes() }

spec fn is_spelled_by(header: Header, start: [u8]) -> Bool {
  start.size >= header_size
    and start.starts_with(magic)
    and start.load_le32(4) == header.dimensions.width
    and start.load_le32(8) == header.dimensions.height
    and start[12] == header.bits
    and has_factors(start, header.basis, 30)
}

spec fn has_factors(start: [u8], polynomials: Basis, count: Int) -> Bool {
  count <= 30 and start.size >= 13 + 4 * count and every i in 0..count {
    i32.wrap(start.load_le32(13 + 4 * i)) == polynomials.rows[i / 6][i % 6]
  }
}

pub proof fn a_header_reads_back(header: Header) {
  claim decode_header(header.encode(), header.file_size()) == header
}

pub fn Header.encode(self) -> List<u8> {
  claim result.size == header_size
  claim is_spelled_by(self, result)

  var bytes = copy magic.bytes
  bytes.put_le32(u32(@dimensions.width))
  bytes.put_le32(u32(@dimensions.height))
  bytes.push(u8(@bits))
  for row in @basis.rows {
    for factor in row { bytes.put_le32(u32.wrap(factor)) }
  }

  bytes
}

pub type Unreadable = wrong_format | damaged

Unreadable is Shown {
  fn text(self) -> Text {
    match self {
      :wrong_format => "it isn't a file that `relight fit` wrote"
      :damaged => "the file is damaged or cut short"
    }
  }
}

// Takes the start of a file, and checks the file's size against it.
pub fn decode_header(start: [u8], file_size: Int) -> Header fails Unreadable {
  claim never panics

  if not start.starts_with(magic) { fail :wrong_format }
  header = decode_fields(start) else fail :damaged
  if file_size != header.file_size() { fail :damaged }
  header
}

// Returns none unless `start` has a whole header.
pub fn promised_size(start: [u8]) -> Size? {
  if start.starts_with(magic) { decode_fields(start)?.file_size() } else { none }
}

fn decode_fields(bytes: [u8]) -> Header? {
  claim every header: Header {
    if is_spelled_by(header, bytes) { result is not none }
  }

  claim if result is some(header) and bytes.starts_with(magic) { is_spelled_by(header, bytes) }

  if bytes.size < header_size { return none }
  width = try Side.of(bytes.load_le32(4))
  height = try Side.of(bytes.load_le32(8))
  bits = try PixelBits.of(bytes[12])

  var rows = [[i32(0); term_count]; term_count - 1]
  for k in 0..term_count - 1 {
    for j in 0..term_count {
      rows[k][j] = i32.wrap(bytes.load_le32(basis_offset + 4 * (k * term_count + j)))
    }
  }

  Header { dimensions: Dimensions { width, height }, bits, basis: Basis { rows } }
}

pub fn Header.weights(self, direction: Direction) -> Weights fails Unreadable {
  @basis.weights(direction) else fail :damaged
}

pub fn Header.band(self, number: Int, bytes: [u8]) -> Band {
  require 0 <= number < tiles_along(@dimensions.height), bytes.size == @band_size()
  claim never panics

  Band { width: @dimensions.width, height: rows_in(number, @dimensions), bits: @bits, bytes }
}

// The tiles of one band, and the size of the part of the picture that they cover.
pub type Band { pub readonly width: Side, pub readonly height: Size, bits: PixelBits, bytes: [u8] }
  where height <= lanes, bytes.size == tiles_along(width) * tiles.packed_size(bits)

spec fn Band.tile_bytes(self, column: Int) -> [u8] {
  require 0 <= column < tiles_along(@width)

  @bytes[column * format.size(@bits)..(column + 1) * format.size(@bits)]
}

pub spec fn Band.has_valid_tile(self, column: Int) -> Bool {
  opaque

  require 0 <= column < tiles_along(@width)

  format.is_valid(@tile_bytes(column), @bits)
}

pub spec fn Band.pixel(self, x: Int, y: Int) -> Pixel {
  require 0 <= x < @width

  format.pixel(@tile_bytes(x / 16), @bits, 16 * y + x % 16)
}

pub fn Band.tile(self, column: Int) -> tiles.Reader fails Unreadable {
  require 0 <= column < tiles_along(@width)
  claim succeeds == @has_valid_tile(column)
  claim if succeeds {
    result.packed == @tile_bytes(column) and result.bits == @bits
  }

  size = tiles.packed_size(@bits)
  tiles.open(@bytes[column * size..(column + 1) * size], @bits) else fail :damaged
}

// Fails as drawing the band would.
pub fn Band.check(self) fails Unreadable {
  for column in 0..tiles_along(@width) { _ = @tile(column) }
}
