import system { FakeDisk }

with Fs, Disk, FileInfo, FileControl = FakeDisk.new()

// Returns none if the file is refused.
fn first_pixel(contents: [u8]) -> List<u8>? {
  io.save("a.ppm", contents)
  photograph = open_photograph("a.ppm", "a.ppm") catch Unusable(_) { return none }
  var levels = List.filled(3, u8(0)), raw = List<u8>()
  photograph.read(0, edit levels, edit raw)
  levels
}

test "however the header's last line ends, a pixel is read right or refused" (rgb: [u8; 3]) {
  ending = each("", " ", "\t", "  ") + each("\n", "\r\n", "\r")
  if first_pixel(concat(["P6 1 1 255", ending, rgb])) is some(levels) { expect levels == rgb }
}

type Stray = space | tab | line_feed | carriage_return | form_feed | comment(List<u8>)

fn Stray.bytes(self) -> List<u8> {
  match self {
    :space => [32]
    :tab => [9]
    :line_feed => [10]
    :carriage_return => [13]
    :form_feed => [12]
    :comment(words) => concat(["#", words, "\n"])
  }
}

test "no blanks or comments after a header shift the colors, at any depth" (
  first: Stray,
  more: List<Stray>,
  rgb: [u8; 3],
  is_deep: Bool,
  spare: List<u8>,
) {
  (white, samples) = if is_deep {
    (65535, rgb.flat_map(level => [level; 2]))
  } else {
    (255, copy rgb[..])
  }

  ending = first.bytes() + more.flat_map(stray => stray.bytes())
  if first_pixel(concat(["P6 1 1 {white}", ending, samples, spare])) is some(levels) {
    expect levels == rgb
  }
}

test "after one blank, the first sample may look like another" {
  rgb = [u8(each(9, 10, 13, 32, 35)), 2, 3]
  expect first_pixel(concat(["P6 1 1 255", each(" ", "\t", "\r", "\n"), rgb])) == rgb[..]
}

// Some programs add a line end after the samples.
test "bytes to spare are ignored, unless the first sample looks like a blank or a comment" {
  rgb = [u8(each(0..256)), 2, 3]
  levels = first_pixel(concat(["P6 1 1 255\n", rgb, "\n"]))
  if rgb[0] is 9 | 10 | 12 | 13 | 32 | 35 {
    expect levels is none
  } else {
    expect levels == rgb[..]
  }
}
