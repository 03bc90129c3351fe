import codec
import random
import ./png_reader

// Gives the encoder `step` lines at a time.
fn encode(dimensions: Dimensions, rgb: [u8], step: Size) -> List<u8> {
  var file = start(dimensions), encoder = Encoder.new()
  lines = rgb.chunks(3 * dimensions.width).map(line => copy line)
  for some_lines in lines.chunks(step) { file.append(encoder.add(some_lines)) }
  file + encoder.finish()
}

fn expect_round_trip(width: Side, height: Side, step: Size) {
  dimensions = Dimensions { width, height }
  var rng = random.new(u64(width))
  rgb = List.filled_by(3 * width * height, _ => u8(rng.below(256)))
  file = encode(dimensions, rgb, step)
  expect file.size == file_size(dimensions)
  expect png_reader.to_ppm(file) == concat([netpbm.rgb_header(dimensions), rgb])
}

test "a small picture has the bytes that Python's zlib gives" {
  expect codec.hex(encode(Dimensions { width: 1, height: 2 }, "abcdef", 1))
    == "89504e470d0a1a0a"
      + "0000000d494844520000000100000002080200000016e32170"
      + "0000001074455874536f6674776172650072656c696768743bf84d1f"
      + "00000002494441547801ec1a7ed2"
      + "0000001149444154010800f7ff0061626300646566094602561d0b8c83"
      + "0000000049454e44ae426082"
}

test "any small picture reads back" (width: u8, height: u8, step: u8) {
  expect_round_trip(1 + Int(width) % 40, 1 + Int(height) % 40, 1 + Int(step) % 20)
}

test "a picture that ends at a block's edge, or has lines longer than a block, reads back" {
  (width, height) = each(
    (10922, 2),  // This is a byte short of a block,
    (28, 771),   // this is just one,
    (28, 1542),  // this is just two,
    (21845, 1),  // and this is a byte over.
    (1, 16384),
    (50000, 3),
  )

  expect_round_trip(width, height, each(1, 16))
}

test "a PNG is known by the whole of its start" (dimensions: Dimensions) {
  bytes = start(dimensions)
  expect bytes.size == start_size and is_own(bytes)
  for at in 0..bytes.size {
    var changed = copy bytes
    changed[at] ^= u8(1) << (at % 8)
    expect not is_own(changed) and not is_own(bytes[..at])
  }
}
