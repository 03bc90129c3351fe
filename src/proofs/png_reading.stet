// Why a reader accepts what png.stet writes, and finds the same pixels in it.
part of png

pub proof fn a_png_reads_back(dimensions: Dimensions, lines: [Line]) {
  spec (width, height) = (dimensions.width, dimensions.height)

  require lines.size == height, every line in lines { line.size == 3 * width }

  claim png_format.read(file_of(dimensions, lines)) is some(image)
    and image.width == width
    and image.height == height
    and every y in 0..height {
      every x in 0..width {
        every color in 0..3 { image.level(x, y, color) == lines[y][3 * x + color] }
      }
    }

  data = data_of(lines)
  data_has_its_size(lines, 3 * width)
  prove every y in 0..height { data.get(y * (1 + 3 * width)) == 0 } by {
    line_is_in_place(lines, 3 * width, y, 0)
  }

  file_reads_back(dimensions, data)
  prove every y in 0..height {
    every x in 0..width {
      every color in 0..3 {
        data.get(y * (1 + 3 * width) + 1 + 3 * x + color) == lines[y][3 * x + color]
      }
    }
  } by {
    line_is_in_place(lines, 3 * width, y, 3 * x + color)
  }
}

proof fn line_is_in_place(lines: [Line], size: Int, y: Int, i: Int) {
  require 0 <= y < lines.size, 0 <= i < size, every line in lines { line.size == size }
  decreases lines.size
  claim data_of(lines).get(y * (1 + size)) == 0
  claim data_of(lines).get(y * (1 + size) + 1 + i) == lines[y][i]

  earlier = lines[..lines.size - 1]
  data_has_its_size(earlier, size)
  if y < earlier.size { line_is_in_place(earlier, size, y, i) }
}

proof fn file_reads_back(dimensions: Dimensions, data: [u8]) {
  spec (width, height) = (dimensions.width, dimensions.height)

  require data.size == height * (1 + 3 * width)
  require every y in 0..height { data.get(y * (1 + 3 * width)) == 0 }

  claim png_format.read(start_of(dimensions) + rest_of(data))
    == png_format.Image { width, height, data }

  header = header_of(dimensions)
  pixels = chunk_of("IDAT", zlib_header) + rest_of(data)
  text = chunk_of("tEXt", "Software\0relight") + pixels
  prove (start_of(dimensions) + rest_of(data))[8..] == chunk_of("IHDR", header) + text
  chunk_reads_back("IHDR", header, text)
  prove header[..4] == big_endian_bytes(width, 4) and header[4..8] == big_endian_bytes(height, 4)
  chunk_reads_back("tEXt", "Software\0relight", pixels)
  data_reads_back(data)
}

proof fn data_reads_back(data: [u8]) {
  claim png_format.stream_in(chunk_of("IDAT", zlib_header) + rest_of(data)) is some(stream)
    and png_format.unzipped(stream) == data

  cut = data.size - data.size % block_size
  (stored, last) = (data[..cut], block_of(data[cut..], true))
  sum = big_endian_bytes(adler.sum_of(data).value(), 4)

  chunk_joins_stream(last + sum, chunk_of("IEND", []), [])
  chunks_join_stream(stored, ending_of(data[cut..], adler.sum_of(data)), last + sum)
  chunk_joins_stream(zlib_header, rest_of(data), full_blocks(stored) + (last + sum))

  blocks_read_back(stored, last, data[cut..])
  stream = zlib_header[..] + (full_blocks(stored) + (last + sum))
  prove stream[stream.size - 4..] == sum
  prove stored + data[cut..] == data
}

proof fn chunk_reads_back(kind: [u8], body: [u8], rest: [u8]) {
  require kind.size == 4, body.size < 1 << 31
  claim png_format.first_chunk(chunk_of(kind, body) + rest) == png_format.Chunk { kind, body, rest }
}

proof fn chunk_joins_stream(body: [u8], rest: [u8], stream: [u8]) {
  require body.size < 1 << 31, png_format.stream_in(rest) == stream
  claim png_format.stream_in(chunk_of("IDAT", body) + rest) == body + stream
}

// The bodies of `full_chunks`.
spec fn full_blocks(data: [u8]) -> [u8] {
  decreases data.size

  if data.size < block_size { return [] }
  cut = data.size - block_size
  full_blocks(data[..cut]) + block_of(data[cut..], false)
}

proof fn chunks_join_stream(data: [u8], rest: [u8], stream: [u8]) {
  require png_format.stream_in(rest) == stream
  decreases data.size
  claim png_format.stream_in(full_chunks(data) + rest) == full_blocks(data) + stream

  if data.size < block_size { return }
  cut = data.size - block_size
  block = block_of(data[cut..], false)
  chunks_join_stream(data[..cut], chunk_of("IDAT", block) + rest, block + stream)
}

proof fn blocks_read_back(data: [u8], rest: [u8], later: [u8]) {
  require data.size % block_size == 0, png_format.inflated(rest) == later
  decreases data.size
  claim png_format.inflated(full_blocks(data) + rest) == data + later

  if data.size < block_size { return }
  cut = data.size - block_size
  block = block_of(data[cut..], false)
  blocks_read_back(data[..cut], block + rest, data[cut..] + later)
}

// So the next run can replace it.
pub proof fn a_png_is_known_again(dimensions: Dimensions, bytes: [u8]) {
  require bytes == start_of(dimensions)
  claim bytes.size == start_size and is_own(bytes)
}
