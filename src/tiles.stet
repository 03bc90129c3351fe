// Packs a tile of 16 x 16 pixels. Each pixel is a word of the file's number of bits, so every tile
// has the same size, and any of them can be found without reading the others.
//
//   256 words  by rows, lowest bit first. A word has a bit for poor, a bit for plain, and then each
//              channel's code, and is padded with zeros
//   8 ranges   one for each channel: its low and high ends as little-endian i16s, and a byte for the
//              width of its codes
import ./basis { term_count }
import ./pixels { Quality, Strip, Tile, Value, channel_count, lanes }
import ./quantize { Code, Effects, Range, Ranges }

// One 64-bit load or store reaches a word of up to 56 bits, wherever in a byte it starts. The
// ranges come after the words, so that even the last one's stays inside the tile.
pub type PixelBits = Int where 8 <= it <= 56

const quality_bits = 2
const qualities: [Quality; 1 << quality_bits] = [:good, :poor, :plain, :plain]
const range_size = 5

pub fn packed_size(bits: PixelBits) -> Size { words_size(bits) + channel_count * range_size }

fn words_size(bits: PixelBits) -> Size { lanes * lanes / 8 * bits }

pub fn pack(tile: Tile, bits: PixelBits) -> List<u8> {
  claim result.size == packed_size(bits)

  var ranges = find_ranges(tile)
  quantize.share_bits(edit ranges, effects(tile), bits - quality_bits)

  var packed = List.filled(packed_size(bits), u8(0))
  for y, strip in tile {
    for x, word in to_words(strip, ranges) {
      first_bit = (y * lanes + x) * bits
      earlier_bits = u64(packed[first_bit >> 3])
      packed.store_le64(first_bit >> 3, earlier_bits | (word << (first_bit & 7)))
    }
  }

  for k, range in ranges {
    at = words_size(bits) + k * range_size
    packed.store_le16(at, u16.wrap(range.low))
    packed.store_le16(at + 2, u16.wrap(range.high))
    packed[at + 4] = u8(range.width)
  }

  packed
}

// A plain pixel stores nothing for the terms that vary with the light, so it can't widen their
// ranges.
inline fn is_stored(channel: Int, quality: Quality) -> Bool {
  (quality is not :plain) | (channel == 0) | (channel >= term_count)
}

simd fn find_ranges(tile: Tile) -> Ranges {
  var ranges = [Range { low: 0, high: 0 }; channel_count]
  for k in 0..channel_count {
    var low: Value = pixels.max_value, high: Value = -pixels.max_value
    for strip in tile {
      for x in 0..lanes {
        low = min(low, if is_stored(k, strip.quality[x]) { strip.channels[k][x] } else { low })
        high = max(high, if is_stored(k, strip.quality[x]) { strip.channels[k][x] } else { high })
      }
    }

    if low <= high { ranges[k] = Range { low, high } }
  }

  ranges
}

// The basis is orthonormal, so every coefficient has the same effect, on all three of red, green
// and blue. A color's ratio moves that color and green, by as much as the pixel is bright, and the
// mean square of that brightness over the lamps is the sum of the coefficients' squares.
fn effects(tile: Tile) -> Effects {
  var squares = 0
  for strip in tile {
    for coefficients in strip.channels[..term_count] {
      for value in coefficients { squares += Int(value) * value }
    }
  }

  mean_square = (squares / (lanes * lanes)) >> (2 * pixels.coefficient_bits)
  var result = [u32(3 << (2 * (pixels.ratio_bits - pixels.coefficient_bits))); channel_count]
  result[term_count..].fill(u32(2 * mean_square))
  result
}

fn to_words(strip: Strip, ranges: Ranges) -> [u64; lanes] {
  var words = [u64(0); lanes], shift = quality_bits
  for x, quality in strip.quality { words[x] = u64(Int(quality)) }
  for k, range in ranges {
    for x, value in strip.channels[k] {
      if is_stored(k, strip.quality[x]) { words[x] |= u64(range.encode(value)) << shift }
    }

    shift += range.width
  }

  words
}

// A packed tile whose ranges have been checked.
pub type Reader { packed: [u8], bits: PixelBits, ranges: Ranges }
  where packed.size == packed_size(bits)
  claim quality_bits + @ranges.sum(range => range.width) <= @bits

// Returns none if a range is impossible, or the codes wouldn't fit in a word.
pub fn open(packed: [u8], bits: PixelBits) -> Reader? {
  require packed.size == packed_size(bits)

  var ranges = [Range { low: 0, high: 0 }; channel_count]
  for k in 0..channel_count {
    at = words_size(bits) + k * range_size
    low = try Value.of(i16.wrap(packed.load_le16(at)))
    high = try Value.of(i16.wrap(packed.load_le16(at + 2)))
    if low > high { return none }
    ranges[k] = Range { low, high, width: try quantize.Width.of(packed[at + 4]) }
  }

  if quality_bits + ranges.sum(range => range.width) > bits { return none }
  Reader { packed, bits, ranges }
}

pub inline fn Reader.strip(self, y: Int) -> Strip {
  require 0 <= y < lanes

  var words = [u64(0); lanes]
  for x in 0..lanes {
    first_bit = (y * lanes + x) * @bits
    words[x] = @packed.load_le64(first_bit >> 3) >> (first_bit & 7)
  }

  var strip = Strip {}, shift = quality_bits
  for x in 0..lanes { strip.quality[x] = qualities[words[x] & 3] }
  for k, range in @ranges {
    invariant shift == quality_bits + @ranges[..k].sum(earlier => earlier.width)

    // The codes are narrowed in a loop of their own, so that both loops become vector code.
    var codes = [u32(0); lanes]
    for x in 0..lanes { codes[x] = u32.wrap(words[x] >> shift) }
    mask = (u32(1) << range.width) - 1
    for x in 0..lanes { strip.channels[k][x] = range.decode(Code(codes[x] & mask)) }
    shift += range.width
  }

  strip
}
