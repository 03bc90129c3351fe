// A CRC-32 that's worked out in parts, in any order. The whole is the exclusive or of their shares.
import crc

// A polynomial over two elements, with its lowest power in the highest bit.
const one: u32 = 1 << 31
const modulus: u32 = 0xedb8_8320

// Takes a part, and the number of bytes that follow it.
pub fn share(part: [u8], following: Size) -> u32 {
  claim never panics

  // Each byte that follows multiplies the part's checksum by x^8.
  var product = crc.crc32(0, part), power = one >> 8
  for bit in 0..following.bit_width() {
    if ((following >> bit) & 1) == 1 { product = multiply(product, power) }
    power = multiply(power, power)
  }

  product
}

fn multiply(a: u32, b: u32) -> u32 {
  var product = u32(0), term = b
  for bit in reverse 0..32 {
    product ^= ((a >> bit) & 1) * term
    term = (term >> 1) ^ ((term & 1) * modulus)
  }

  product
}

test "the shares make up the whole" (first: List<u8>, second: List<u8>, zeros: u16) {
  last = List.filled(Int(zeros), u8(0)) + first
  expect (share(first, second.size + last.size) ^ share(second, last.size) ^ share(last, 0))
    == crc.crc32(0, first + second + last)
}
