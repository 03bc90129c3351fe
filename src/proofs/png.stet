// The bytes that png.stet writes, and how many there are.
part of png

pub spec fn file_of(dimensions: Dimensions, lines: [Line]) -> [u8] {
  start_of(dimensions) + rest_of(data_of(lines))
}

pub spec fn data_of(lines: [Line]) -> [u8] { lines.flat_map(line => [u8(0)] + line) }

pub spec fn start_of(dimensions: Dimensions) -> [u8] {
  signature[..]
    + chunk_of("IHDR", header_of(dimensions))
    + chunk_of("tEXt", "Software\0relight")
    + chunk_of("IDAT", zlib_header)
}

spec fn header_of(dimensions: Dimensions) -> [u8] {
  big_endian_bytes(dimensions.width, 4) + big_endian_bytes(dimensions.height, 4) + [8, 2, 0, 0, 0]
}

pub spec fn rest_of(data: [u8]) -> [u8] {
  cut = data.size - data.size % block_size
  full_chunks(data[..cut]) + ending_of(data[cut..], adler.sum_of(data))
}

spec fn full_chunks(data: [u8]) -> [u8] {
  decreases data.size
  claim result.size == data.size / block_size * (block_size + block_overhead)

  if data.size < block_size { return [] }
  cut = data.size - block_size
  full_chunks(data[..cut]) + chunk_of("IDAT", block_of(data[cut..], false))
}

spec fn ending_of(data: [u8], sum: adler.Sum) -> [u8] {
  require data.size <= block_size

  chunk_of("IDAT", block_of(data, true) + big_endian_bytes(sum.value(), 4)) + chunk_of("IEND", [])
}

spec fn block_of(data: [u8], is_last: Bool) -> [u8] {
  opaque

  require data.size <= block_size
  claim result.size == 5 + data.size

  (low, high) = (u8(data.size % 256), u8(data.size / 256))
  [u8(if is_last { 1 } else { 0 }), low, high, 255 - low, 255 - high] + data
}

spec fn chunk_of(kind: [u8], body: [u8]) -> [u8] {
  opaque

  claim result.size == 8 + kind.size + body.size

  big_endian_bytes(body.size, 4) + kind + body + big_endian_bytes(crc.crc32_of(0, kind + body), 4)
}

pub proof fn data_has_its_size(lines: [Line], size: Int) {
  require every line in lines { line.size == size }
  claim data_of(lines).size == lines.size * (1 + size)
}

pub proof fn the_size_is_exact(dimensions: Dimensions, lines: [Line]) {
  require lines.size == dimensions.height, every line in lines { line.size == 3 * dimensions.width }
  claim file_of(dimensions, lines).size == file_size(dimensions)

  data_has_its_size(lines, 3 * dimensions.width)
}
