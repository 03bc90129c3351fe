import system { FakeDisk }

with Fs, Disk, FileInfo, FileControl = FakeDisk.new()

// Returns none if the file is refused.
fn first_pixel(contents: [u8]) -> List<u8>? {
  io.save("a.ppm", contents)
  photograph = open_photograph("a.ppm", "a.ppm") catch Unusable(_) { return none }
  var levels = List.filled(3, u8(0)), raw = List<u8>()
  photograph.read(0, edit levels, edit raw)
  levels
}

test "however the header's last line ends, a pixel is read right or refused" (rgb: [u8; 3]) {
  ending = each("", " ", "\t", "  ") + each("\n", "\r\n", "\r")
  if first_pixel(concat(["P6 1 1 255", ending, rgb])) is some(levels) { expect levels == rgb }
}

test "after one blank, the first sample may look like another" {
  rgb = [u8(each(9, 10, 13, 32)), 2, 3]
  expect first_pixel(concat(["P6 1 1 255", each(" ", "\t", "\r", "\n"), rgb])) == rgb[..]

  // Some programs add a line end after the samples.
  expect first_pixel(concat(["P6 1 1 255\n", rgb, "\n"])) == rgb[..]
}
