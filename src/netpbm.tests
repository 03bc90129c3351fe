const commented = "P5 # by hand\r\n#\n 3\t2\n65535\n"

test "a header may have comments and any blanks" {
  header = parse_header("{commented}\n\n")
  dimensions = Dimensions { width: 3, height: 2 }
  expect header == Header { dimensions, is_gray: true, white: 65535, size: commented.size }
  expect header.row_size() == 6
}

test "the header that's written reads back" (dimensions: Dimensions) {
  text = rgb_header(dimensions)
  expect parse_header(text) == Header { dimensions, is_gray: false, white: 255, size: text.size }
}

test "a header that's cut short asks for more" {
  expect parse_header(commented.bytes[..each(2..commented.size)]) fails :truncated
}

test "other formats and impossible headers are refused" {
  expect parse_header(each("", "P3 1 1 255\n", "GIF89a")) fails :wrong_format
  header = each("0 1 255", "1 -1 255", "1 1 0", "1 1 65536", "1 1 255x", "99999999999999999999 1 1")
  expect parse_header("P6 {header}\n") fails :bad_header
}

fn levels_of(header: Str, samples: [u8]) -> List<u8> {
  parsed = parse_header(header)
  var levels = List.filled(samples.size / parsed.sample_size(), u8(0))
  parsed.to_levels(samples, edit levels)
  levels
}

test "every depth becomes bytes" {
  expect levels_of("P6 1 1 255\n", [1, 2, 3]) == [1, 2, 3]
  expect levels_of("P5 2 1 15\n", [1, 15]) == [17, 255]
  expect levels_of("P6 1 1 65535\n", [0, 128, 0, 129, 255, 255]) == [0, 1, 255]
  expect levels_of("P5 1 1 1000\n", [3, 233]) fails :too_bright
}

test "every 16-bit sample is rounded to the nearest level" {
  white = each(256, 4095, 65534, 65535)
  samples = List.filled_by(white + 1, sample => u16(sample).be_bytes()).flat_map(bytes => bytes)
  expect levels_of("P5 1 1 {white}\n", samples)
    == List.filled_by(white + 1, sample => u8((2 * 255 * sample + white) / (2 * white)))
}
