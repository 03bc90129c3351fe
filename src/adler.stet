// The Adler-32 checksum, which ends a PNG's pixels (RFC 1950).
const modulus = 65521

type Residue = Int where 0 <= it < modulus

// `low` is 1 plus the bytes so far, and `high` is the sum of what `low` was after each of them.
pub data Sum { low: Residue = 1, high: Residue = 0 }

pub fn Sum.add(edit self, bytes: [u8]) {
  require bytes.size < 1 << 16  // So few can't overflow, and need just one division.

  var low: Int = @low, high: Int = @high
  for byte in bytes {
    low += byte
    high += low
  }

  (@low, @high) = (low % modulus, high % modulus)
}

pub fn Sum.value(self) -> u32 { u32(65536 * @high + @low) }
