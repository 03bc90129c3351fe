// A simple reader of PNG files that aren't compressed or filtered. It checks all that it reads.
import crc

// Returns the PPM file that has the same picture.
pub fn to_ppm(file: [u8]) -> List<u8> {
  expect file.starts_with([137, 80, 78, 71, 13, 10, 26, 10])
  [("IHDR", header), ("tEXt", _), ..] = chunks_in(file[8..]) else panic("it begins wrongly")
  expect header[8..] == [8, 2, 0, 0, 0]
  (width, height) = (Int(header.load_be32(0)), Int(header.load_be32(4)))

  data = inflate(chunks_in(file[8..]).filter(chunk => chunk.0 == "IDAT").flat_map(chunk => chunk.1))
  expect data.size == height * (1 + 3 * width)
  var ppm = "P6\n# drawn by relight\n{width} {height}\n255\n".into_bytes()
  for row in data.chunks(1 + 3 * width) {
    expect row[0] == 0
    ppm.extend(row[1..])
  }

  ppm
}

fn chunks_in(bytes: [u8]) -> List<(Text, List<u8>)> {
  var chunks = List<(Text, List<u8>)>(), at = 0
  while chunks.last()?.0 != "IEND" {
    end = at + 8 + bytes.load_be32(at)
    expect bytes.load_be32(end) == crc.crc32(0, bytes[at + 4..end])
    chunks.push((bytes[at + 4..at + 8].utf8_lossy(), copy bytes[at + 8..end]))
    at = end + 4
  }

  expect at == bytes.size
  chunks
}

fn inflate(stream: [u8]) -> List<u8> {
  expect stream[0] == 0x78 and stream[1] < 32 and stream.load_be16(0) % 31 == 0
  var data = List<u8>(), at = 2
  loop {
    (flags, size) = (stream[at], Int(stream.load_le16(at + 1)))
    expect flags <= 1 and size + stream.load_le16(at + 3) == 65535
    data.extend(stream[at + 5..][..size])
    at += 5 + size
    if flags == 1 { break }
  }

  var low = 1, high = 0
  for byte in data {
    low = (low + byte) % 65521
    high = (high + low) % 65521
  }

  expect stream[at..] == u32(65536 * high + low).be_bytes()
  data
}
