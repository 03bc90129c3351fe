import crc
import ./basis
import ./fixtures
import ./light { Direction }
import ./pixels { Value }
import ./rigs
import ./shading { Light }

// Each tile is as bright as its number.
fn sample(width: netpbm.Side, height: netpbm.Side) -> List<u8> {
  dimensions = Dimensions { width, height }
  header = Header { dimensions, bits: 8, basis: basis.determine(rigs.six()) }
  columns = packed.tiles_along(width)
  bands = packed.band_numbers(dimensions).map(band => {
    List
      .filled_by(columns, column => {
        values: [Value; 8] = [Value(16 * (band * columns + column)), 0, 0, 0, 0, 0, 2048, 2048]
        fixtures.packed_tile(fixtures.uniform_tile(values), 8)
      })
      .flatten()
  })

  fixtures.packed_file(header, bands)
}

fn show(
  file: [u8],
  direction: Direction = Direction { u: 0, v: 0, w: 16384 },
  piece_size: PieceSize = 1,
) -> List<u8> {
  source = Source.new(:piped(copy file), file.size)
  var sink = Sink.in_memory()
  _ = source.draw_on_all_cores(
    :lit(Light.new(source.header.weights(direction))),
    edit sink,
    piece_size,
  )
  picture = sink.held
  expect picture.size == netpbm.rgb_file_size(source.header.dimensions)
  picture
}

test "each tile is drawn in its place, however the cores share the bands" {
  (file, piece_size) = (sample(21, 70), each(1, 1009, 3000, 1 << 20))
  expected = (copy "P6\n# drawn by relight\n21 70\n255\n".bytes)
    + List.filled_by(3 * 21 * 70, i => u8(i / (3 * 21 * 16) * 2 + i / 3 % 21 / 16))
  simulate(() => { expect show(file, piece_size: piece_size) == expected })
}

test "a file with any byte changed, or of any other size, is refused" {
  bytes = sample(33, 32)
  for at in 4..bytes.size {
    var changed = copy bytes
    changed[at] ^= u8(1) << (at % 8)
    expect show(changed) fails Unreadable.damaged
    expect show(bytes[..at]) fails Unreadable.damaged
  }

  expect show(bytes + [0]) fails Unreadable.damaged
  for other in ["", "P6 1 1 255\nabc", "RLT\u{2}"] {
    expect show(other) fails Unreadable.wrong_format
  }
}

// A checksum only catches accidents, so this mends it after the change.
test "a forged file gives a whole picture or is refused" (at: u16, byte: u8, direction: Direction) {
  var bytes = sample(3, 2)
  end = bytes.size - 4
  bytes[Int(at) % end] = byte
  bytes.store_le32(end, crc.crc32(0, bytes[..end]))
  _ = show(bytes, direction) catch Unreadable(_) { return }
}

test "a forged file gives a whole relief or is refused" (at: u16, byte: u8, style: Style) {
  var bytes = sample(3, 2), sink = Sink.in_memory()
  end = bytes.size - 4
  bytes[Int(at) % end] = byte
  bytes.store_le32(end, crc.crc32(0, bytes[..end]))
  {
    source = Source.new(:piped(bytes), end + 4)
    subject = Subject.relief(style, style.lights(source.header))
    _ = source.draw_in_order(subject, crops.whole(source.header.dimensions), :ppm, edit sink)
    expect sink.size == netpbm.rgb_file_size(source.header.dimensions)
  } catch Unreadable(_) {}
}

fn map_first_pixel(file: [u8]) -> List<u8> {
  var sink = Sink.in_memory()
  crop = crops.whole(Dimensions { width: 1, height: 1 })
  _ = Source.new(:piped(copy file), file.size).draw_in_order(:view(:map), crop, :ppm, edit sink)
  sink.held
}

test "a crop is refused if any byte is changed, even outside it" {
  bytes = sample(17, 33)
  expect map_first_pixel(bytes).ends_with("\n1 1\n255\n\0\0\0")
  for at in 4..bytes.size {
    var changed = copy bytes
    changed[at] ^= u8(1) << (at % 8)
    expect map_first_pixel(changed) fails Unreadable.damaged
  }
}

test "a crop is refused if a tile outside it is impossible, whatever the checksum says" {
  var bytes = sample(17, 33)
  end = bytes.size - 4
  bytes[end - 1] = 99
  bytes.store_le32(end, crc.crc32(0, bytes[..end]))
  expect show(bytes) fails Unreadable.damaged
  expect map_first_pixel(bytes) fails Unreadable.damaged
}
