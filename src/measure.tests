import ./fixtures

fn tally_against_black(photograph: Planes, is_gray: Bool, extent: Extent) -> Tally {
  packed = fixtures.packed_tile(fixtures.uniform_tile([0, 0, 0, 0, 0, 0, 2048, 2048], :poor), 8)
  reader = tiles.open(packed, 8) else panic("it was just packed")
  var gauge = Gauge.new(), tally = Tally.new(1)
  gauge.measure(
    reader,
    extent,
    Samples { photographs: [photograph], is_gray },
    [Light.new([1024; 6])],
    edit tally,
    _ => {},
  )
  tally
}

test "a difference, worked by hand" {
  var photograph: Planes = [[0; tile_pixels]; 3]
  (photograph[0][0], photograph[2][255]) = (3, 4)
  expect tally_against_black(photograph, false, Extent { width: lanes, height: lanes }).differences
    == [Difference { squares: 25, worst: 4 }]
}

test "black against white, counting only the pixels in the picture" (
  extent: Extent,
  is_gray: Bool,
) {
  for part in [extent, Extent { width: lanes, height: lanes }] {
    size = part.width * part.height
    tally = tally_against_black([[255; tile_pixels]; 3], is_gray, part)
    expect tally.differences == [Difference { squares: 3 * size * 255 * 255, worst: 255 }]
    expect (tally.poor, tally.plain) == (size, 0)
  }
}
