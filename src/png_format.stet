// What a valid PNG is, and which picture it holds, from the side of a program that reads it. This
// follows the PNG standard and RFCs 1950 and 1951, and accepts only a part of what they allow. None
// of it is built.
import crc
import ./adler

// Each row of `data` is a byte that names its filter, and then its pixels.
pub spec data Image { width: Int, height: Int, data: List<u8> }

// A pixel's red, green or blue.
pub spec fn Image.level(self, x: Int, y: Int, color: Int) -> Int {
  @data.get(y * (1 + 3 * @width) + 1 + 3 * x + color) else -1
}

// Returns none unless the file is valid, with 8 bits of each color, no transparency, no interlacing
// and no filters.
pub spec fn read(file: [u8]) -> Image? {
  opaque

  if file.size < 8 or file[..8] != [137, 80, 78, 71, 13, 10, 26, 10] { return none }
  header = try first_chunk(file[8..])
  if header.kind != "IHDR".bytes or header.body.size != 13 { return none }
  if header.body[8..] != [8, 2, 0, 0, 0] { return none }
  (width, height) = (big_endian(header.body[..4]), big_endian(header.body[4..8]))
  if not (0 < width < 1 << 31 and 0 < height < 1 << 31) { return none }

  text = try first_chunk(header.rest)
  if text.kind != "tEXt".bytes or text.body != "Software\0relight".bytes { return none }

  data = try unzipped(try stream_in(text.rest))
  if data.size != height * (1 + 3 * width) { return none }
  if any y in 0..height { data.get(y * (1 + 3 * width)) != 0 } { return none }
  Image { width, height, data }
}

pub spec data Chunk { kind: List<u8>, body: List<u8>, rest: List<u8> }

pub spec fn first_chunk(bytes: [u8]) -> Chunk? {
  opaque

  claim if result is some(chunk) { chunk.rest.size < bytes.size }

  if bytes.size < 12 { return none }
  size = big_endian(bytes[..4])
  if not (0 <= size < 1 << 31) or bytes.size < 12 + size { return none }
  if big_endian(bytes[8 + size..12 + size]) != crc.crc32_of(0, bytes[4..8 + size]) { return none }
  Chunk { kind: bytes[4..8], body: bytes[8..8 + size], rest: bytes[12 + size..] }
}

// Joins the bodies of a run of IDAT chunks. An IEND has to follow them, and end the file.
pub spec fn stream_in(bytes: [u8]) -> List<u8>? {
  decreases bytes.size

  chunk = try first_chunk(bytes)
  if chunk.kind == "IDAT".bytes { return chunk.body + try stream_in(chunk.rest) }
  if chunk.kind == "IEND".bytes and chunk.body == [] and chunk.rest == [] { [] } else { none }
}

pub spec fn unzipped(stream: [u8]) -> List<u8>? {
  // This is deflate with a window of 32 KB, and no dictionary.
  if stream.size < 6 or stream[0] != 0x78 or stream[1] >= 32 { return none }
  if (256 * stream[0] + stream[1]) % 31 != 0 { return none }

  data = try inflated(stream[2..stream.size - 4])
  sum = adler.sum_of(data)
  if big_endian(stream[stream.size - 4..]) == 65536 * sum.high + sum.low { data } else { none }
}

// Joins a run of stored blocks. The last begins with 1, and the others with 0.
pub spec fn inflated(blocks: [u8]) -> List<u8>? {
  decreases blocks.size

  if blocks.size < 5 { return none }
  size = blocks[1] + 256 * blocks[2]
  if size + blocks[3] + 256 * blocks[4] != 65535 or blocks.size < 5 + size { return none }
  if blocks[0] == 0 {
    return blocks[5..5 + size] + try inflated(blocks[5 + size..])
  }

  if blocks[0] == 1 and blocks.size == 5 + size { blocks[5..] } else { none }
}
