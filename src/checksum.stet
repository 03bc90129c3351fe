// A CRC-32 that's worked out in parts, in any order. The whole is the exclusive or of their shares.
part proofs/checksum

import crc

// A polynomial over two elements, with its lowest power in the highest bit.
const one: u32 = 1 << 31
const modulus: u32 = 0xedb8_8320

pub spec fn share_of(part: [u8], following: Int) -> u32 {
  opaque

  claim if following == 0 { result == crc.crc32_of(0, part) }

  shifted(crc.crc32_of(0, part), 8 * following)
}

pub proof fn shares_join(first: [u8], second: [u8], following: Int) {
  require following >= 0
  claim (share_of(first, second.size + following) ^ share_of(second, following))
    == share_of(first + second, following)

  (earlier, later) = (crc.crc32_of(0, first), crc.crc32_of(0, second))
  register_is_linear(~u32(0), earlier, second, second.size)
  prove ~earlier == ~u32(0) ^ earlier
  prove crc.crc32_of(earlier, second) == shifted(earlier, 8 * second.size) ^ later
  crc.shift_bits_xor(shifted(earlier, 8 * second.size), later, modulus, 8 * following)
  crc.shift_bits_add(earlier, modulus, 8 * second.size, 8 * following)
}

// Takes a part, and the number of bytes that follow it.
pub fn share(part: [u8], following: Size) -> u32 {
  claim never panics
  claim result == share_of(part, following)

  // Each byte that follows multiplies the part's checksum by x^8.
  var product = crc.crc32(0, part), power = one >> 8
  for bit in 0..following.bit_width() {
    invariant power == shifted(one, 8 * (1 << bit))
    invariant product == shifted(crc.crc32_of(0, part), 8 * (following % (1 << bit)))

    proof multiplying_shifts(product, 8 * (1 << bit))
    proof multiplying_shifts(power, 8 * (1 << bit))
    proof crc.shift_bits_add(one, modulus, 8 * (1 << bit), 8 * (1 << bit))
    proof crc.shift_bits_add(
      crc.crc32_of(0, part),
      modulus,
      8 * (following % (1 << bit)),
      8 * (1 << bit),
    )
    proof one_more_bit(following, bit)
    if ((following >> bit) & 1) == 1 { product = multiply(product, power) }
    power = multiply(power, power)
  }

  product
}

fn multiply(a: u32, b: u32) -> u32 {
  claim result == partial_product(a, b, 32)

  var product = u32(0), term = b
  for bit in reverse 0..32 {
    invariant term == shifted(b, 32 - bit) and product == partial_product(a, b, 32 - bit)

    product ^= ((a >> bit) & 1) * term
    term = (term >> 1) ^ ((term & 1) * modulus)
  }

  product
}

test "the shares make up the whole" (first: List<u8>, second: List<u8>, zeros: u16) {
  last = List.filled(Int(zeros), u8(0)) + first
  expect (share(first, second.size + last.size) ^ share(second, last.size) ^ share(last, 0))
    == crc.crc32(0, first + second + last)
}
