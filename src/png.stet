// Writes a PNG file a line at a time, with no compression. After its signature come these chunks:
//
//   IHDR   the width and the height, for 8 bits each of red, green and blue
//   tEXt   the program's name, which tells its pictures from photographs
//   IDAT   the header of a zlib stream
//   IDATs  one stored block each. Only the last isn't full, and it's followed by the Adler-32
//   IEND
//
// The blocks hold the lines one after another, each behind a 0 that says it isn't filtered.
part proofs/png, proofs/png_reading

import crc
import ./adler
import ./crops { Line }
import ./netpbm { Dimensions, Side }
import ./png_format

const signature: [u8; 8] = [0x89, 'P', 'N', 'G', '\r', '\n', 0x1a, '\n']
const zlib_header: [u8; 2] = [0x78, 0x01]
const block_size = 65535  // Deflate allows no more.

const chunk_overhead = 12
const block_overhead = chunk_overhead + 5
pub const start_size = 8 + 3 * chunk_overhead + 13 + 16 + 2

// The file's space is reserved first, so this has to be exact.
pub fn file_size(dimensions: Dimensions) -> Size {
  data_size = dimensions.height * (1 + 3 * dimensions.width)
  start_size + data_size + (data_size / block_size + 1) * block_overhead + 4 + chunk_overhead
}

// What comes before the blocks.
pub fn start(dimensions: Dimensions) -> List<u8> {
  claim never panics
  claim result == start_of(dimensions)

  var header = List<u8>(), out = copy signature[..]
  header.put_be32(u32(dimensions.width))
  header.put_be32(u32(dimensions.height))
  header.extend([8, 2, 0, 0, 0])

  put_chunk("IHDR", header, edit out)
  put_chunk("tEXt", "Software\0relight", edit out)
  put_chunk("IDAT", zlib_header, edit out)
  out
}

// Takes a file's first bytes. Another program may keep the name when it saves a picture again, but
// it won't keep all of `start`.
pub fn is_own(bytes: [u8]) -> Bool {
  claim if result { has_mark(bytes) }

  dimensions = dimensions_in(bytes) else return false
  bytes.starts_with(start(dimensions))
}

pub spec fn has_mark(bytes: [u8]) -> Bool {
  bytes.size >= 57 and bytes[1..4] == "PNG".bytes and bytes[37..57] == "tEXtSoftware\0relight".bytes
}

fn dimensions_in(bytes: [u8]) -> Dimensions? {
  Dimensions { width: try Side.of(try bytes.be32(16)), height: try Side.of(try bytes.be32(20)) }
}

// Makes what comes after `start`. It holds only the bytes that don't yet fill a block. Those that
// did are `stored`, for proofs.
pub type Encoder {
  waiting: List<u8> = [],
  sum: adler.Sum = adler.Sum {},
  stored: ProofOnly<List<u8>> = proof_only([]),
}
  claim @waiting.size < block_size and @stored.size % block_size == 0
  claim @sum == adler.sum_of(@stored)

pub spec fn Encoder.given(self) -> [u8] { @stored + @waiting }

pub spec fn Encoder.made(self) -> [u8] {
  claim result.size <= 2 * @given().size

  full_chunks(@stored)
}

pub fn Encoder.new() -> Encoder {
  claim result.given() == [] and result.made() == []

  Encoder {}
}

// Returns the blocks that the lines complete.
pub fn Encoder.add(edit self, lines: [Line]) -> List<u8> {
  claim never panics
  claim @given() == (old self).given() + data_of(lines) and @made() == (old self).made() + result

  var out = List<u8>()
  for line in lines { out.append(@add_line(line)) }

  out
}

fn Encoder.add_line(edit self, line: [u8]) -> List<u8> {
  claim never panics
  claim @given() == (old self).given() + [0] + line and @made() == (old self).made() + result

  @waiting.push(0)
  @waiting.extend(line)
  count = @waiting.size / block_size
  var out = List<u8>()
  for i in 0..count {
    invariant @stored == old @stored + @waiting[..i * block_size]

    data = @waiting.chunk(i, block_size)
    @sum.add(data, @stored)
    put_chunk("IDAT", stored_block(data, false), edit out)
    @stored = proof_only(@stored + data)
  }

  @waiting.remove_range(0, count * block_size)
  out
}

// Returns the rest of the file.
pub fn Encoder.finish(self) -> List<u8> {
  claim never panics
  claim @made() + result == rest_of(@given())

  var sum = @sum, body = stored_block(@waiting, true), out = List<u8>()
  sum.add(@waiting, @stored)
  body.put_be32(sum.value())
  put_chunk("IDAT", body, edit out)
  put_chunk("IEND", [], edit out)
  out
}

fn stored_block(data: [u8], is_last: Bool) -> List<u8> {
  require data.size <= block_size
  claim result == block_of(data, is_last)

  var block: List<u8> = [if is_last { 1 } else { 0 }]
  block.put_le16(u16(data.size))
  block.put_le16(~u16(data.size))
  block.extend(data)
  block
}

fn put_chunk(kind: [u8], body: [u8], edit out: List<u8>) {
  require kind.size == 4, body.size < 1 << 31
  claim out == old out + chunk_of(kind, body)

  out.put_be32(u32(body.size))
  out.extend(kind)
  out.extend(body)
  out.put_be32(crc.crc32(crc.crc32(0, kind), body))
}
