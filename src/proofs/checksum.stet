// The algebra behind checksum.stet.
part of checksum

// Multiplies by x^count.
spec fn shifted(polynomial: u32, count: Int) -> u32 {
  crc.Crc.shift_bits(polynomial, modulus, count)
}

// Multiplies `b` by the lowest `count` terms of `a`.
spec fn partial_product(a: u32, b: u32, count: Int) -> u32 {
  require count <= 32

  if count <= 0 { return 0 }
  earlier = partial_product(a, b, count - 1)
  if ((a >> (32 - count)) & 1) == 1 { earlier ^ shifted(b, count - 1) } else { earlier }
}

proof fn one_changes_nothing(a: u32, count: Int) {
  require 0 <= count <= 32
  claim count == 32 or shifted(one, count) == one >> count
  claim partial_product(a, one, count) == a & ~u32(u64(0xffff_ffff) >> count)

  if count > 0 { one_changes_nothing(a, count - 1) }
}

proof fn shift_passes_through(a: u32, b: u32, shift: Int, count: Int) {
  require shift >= 0, 0 <= count <= 32
  claim partial_product(a, shifted(b, shift), count) == shifted(partial_product(a, b, count), shift)

  if count == 0 {
    crc.shift_bits_zero(modulus, shift)
  } else {
    shift_passes_through(a, b, shift, count - 1)
    crc.shift_bits_add(b, modulus, shift, count - 1)
    crc.shift_bits_add(b, modulus, count - 1, shift)
    crc.shift_bits_xor(partial_product(a, b, count - 1), shifted(b, count - 1), modulus, shift)
  }
}

proof fn multiplying_shifts(a: u32, shift: Int) {
  require shift >= 0
  claim partial_product(a, shifted(one, shift), 32) == shifted(a, shift)

  one_changes_nothing(a, 32)
  shift_passes_through(a, one, shift, 32)
}

proof fn one_more_bit(number: Size, bit: Int) {
  require 0 <= bit < 60
  claim number % (1 << (bit + 1))
    == number % (1 << bit) + if ((number >> bit) & 1) == 1 { 1 << bit } else { 0 }
}

proof fn register_is_linear(register: u32, change: u32, data: [u8], count: Int) {
  require 0 <= count <= data.size
  claim crc.Crc.register_after(register ^ change, modulus, data, count)
    == crc.Crc.register_after(register, modulus, data, count) ^ shifted(change, 8 * count)

  if count > 0 {
    register_is_linear(register, change, data, count - 1)
    fed = crc.Crc.register_after(register, modulus, data, count - 1) ^ u32(data[count - 1])
    carried = shifted(change, 8 * (count - 1))
    prove (crc.Crc.register_after(register ^ change, modulus, data, count - 1)
        ^ u32(data[count - 1]))
      == fed ^ carried
    crc.shift_bits_xor(fed, carried, modulus, 8)
    crc.shift_bits_add(change, modulus, 8 * (count - 1), 8)
  }
}
