// The Adler-32 checksum, which ends a PNG's pixels (RFC 1950).
const modulus = 65521

type Residue = Int where 0 <= it < modulus

// `low` is 1 plus the bytes so far, and `high` is the sum of what `low` was after each of them.
pub data Sum { low: Residue = 1, high: Residue = 0 }

pub spec fn sum_of(bytes: [u8]) -> Sum {
  decreases bytes.size

  last = bytes.last() else return Sum { low: 1, high: 0 }
  earlier = sum_of(bytes[..bytes.size - 1])
  low = (earlier.low + last) % 65521
  Sum { low, high: (earlier.high + low) % 65521 }
}

// `earlier` is for proofs.
pub fn Sum.add(edit self, bytes: [u8], earlier: ProofOnly<List<u8>>) {
  require bytes.size < 1 << 16  // Sums of so few bytes can't overflow.
  proved require self == sum_of(earlier)
  claim never panics
  claim self == sum_of(earlier + bytes)

  var low: Int = @low, high: Int = @high
  for i, byte in bytes {
    invariant 0 <= low <= 65521 + 255 * i and 0 <= high <= (1 + i) << 25

    // Dividing once at the end gives the same sums as dividing after each byte.
    invariant low % modulus == sum_of(earlier + bytes[..i]).low
    invariant high % modulus == sum_of(earlier + bytes[..i]).high

    low += byte
    high += low
  }

  (@low, @high) = (low % modulus, high % modulus)
}

pub fn Sum.value(self) -> u32 { u32(65536 * @high + @low) }
