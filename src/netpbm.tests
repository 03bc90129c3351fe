const commented = "P5 # by hand\r\n#\n 3\t2\n65535\n"

test "a header may have comments and any blanks" {
  header = parse_header("{commented}\n\n")
  dimensions = Dimensions { width: 3, height: 2 }
  expect header == Header { dimensions, is_gray: true, white: 65535, size: commented.size }
  expect header.row_size() == 6
}

test "the header that's written reads back" (dimensions: Dimensions) {
  text = rgb_header(dimensions)
  expect parse_header(text) == Header { dimensions, is_gray: false, white: 255, size: text.size }
}

test "a header that's cut short asks for more" {
  expect parse_header(commented.bytes[..each(2..commented.size)]) fails :truncated
}

test "other formats and impossible headers are refused" {
  expect parse_header(each("", "P3 1 1 255\n", "GIF89a")) fails :wrong_format
  header = each("0 1 255", "1 -1 255", "1 1 0", "1 1 65536", "1 1 255x", "99999999999999999999 1 1")
  expect parse_header("P6 {header}\n") fails :bad_header
}

test "every depth becomes red, green and blue bytes" {
  expect parse_header("P6 1 1 255\n").to_rgb([1, 2, 3]) == [1, 2, 3]
  expect parse_header("P5 2 1 15\n").to_rgb([1, 15]) == [17, 17, 17, 255, 255, 255]
  expect parse_header("P6 1 1 65535\n").to_rgb([0, 128, 0, 129, 255, 255]) == [0, 1, 255]
  expect parse_header("P5 1 1 1000\n").to_rgb([3, 233]) fails :too_bright
}
