// Packs a tile of 16 x 16 pixels. Each pixel is a word of the file's number of bits, so every tile
// has the same size, and any of them can be found without reading the others.
//
//   256 words  by rows, lowest bit first. A word has a bit for poor, a bit for plain, and then each
//              channel's code, and is padded with zeros
//   8 ranges   one for each channel: its low and high ends as little-endian i16s, and a byte for the
//              width of its codes
import ./basis { term_count }
import ./pixels { Flags, Tile, Value, channel_count, max_value, plain_flag, tile_pixels }
import ./quantize { Code, Effects, Range, Ranges }

// One 64-bit load or store reaches a word of up to 56 bits, wherever in a byte it starts. The
// ranges come after the words, so that even the last one's stays inside the tile.
pub type PixelBits = Int where 8 <= it <= 56

const quality_bits = 2
const range_size = 5

pub fn packed_size(bits: PixelBits) -> Size { words_size(bits) + channel_count * range_size }

fn words_size(bits: PixelBits) -> Size { tile_pixels / 8 * bits }

pub simd fn pack(tile: Tile, bits: PixelBits, edit packed: [u8]) {
  require packed.size == packed_size(bits)

  var ranges = find_ranges(tile)
  quantize.share_bits(edit ranges, effects(tile), bits - quality_bits)

  words = to_words(tile, ranges)
  if bits == 32 {
    for i, word in words { packed.store_le32(4 * i, u32.wrap(word)) }
  } else {
    var pending = u64(0)
    for i, word in words {
      first_bit = i * bits
      pending |= word << (first_bit & 7)
      packed.store_le64(first_bit >> 3, pending)
      pending >>= ((first_bit & 7) + bits) & ~7
    }
  }

  for k, range in ranges {
    at = words_size(bits) + k * range_size
    packed.store_le16(at, u16.wrap(range.low))
    packed.store_le16(at + 2, u16.wrap(range.high))
    packed[at + 4] = u8(range.width)
  }
}

// A plain pixel stores nothing for the terms that vary with the light, so it can't widen their
// ranges.
inline fn is_stored(channel: Int, flags: Flags) -> Bool {
  (flags != plain_flag) | (channel == 0) | (channel >= term_count)
}

inline fn find_ranges(tile: Tile) -> Ranges {
  var ranges = [Range { low: 0, high: 0 }; channel_count]
  for k in 0..channel_count {
    var lows: [Value; 32] = [max_value; 32], highs: [Value; 32] = [-max_value; 32]
    for first in 0..tile_pixels by 32 {
      for x in 0..32 {
        (value, counts) = (tile.channels[k][first + x], is_stored(k, tile.flags[first + x]))
        lows[x] = min(lows[x], if counts { value } else { max_value })
        highs[x] = max(highs[x], if counts { value } else { -max_value })
      }
    }

    var low: Value = max_value, high: Value = -max_value
    for x in 0..32 { (low, high) = (min(low, lows[x]), max(high, highs[x])) }
    if low <= high { ranges[k] = Range { low, high } }
  }

  ranges
}

// The basis is orthonormal, so every coefficient has the same effect, on all three of red, green
// and blue. A color's ratio moves that color and green, by as much as the pixel is bright, and the
// mean square of that brightness over the lamps is the sum of the coefficients' squares.
inline fn effects(tile: Tile) -> Effects {
  var squares = 0
  for k in 0..term_count {
    var sums = [i32(0); 16]
    for row in 0..tile_pixels / 32 {
      invariant every x in 0..16 { 0 <= sums[x] <= row * 2 * max_value * max_value }

      for x in 0..16 {
        (even, odd) =
          (i32(tile.channels[k][32 * row + 2 * x]), i32(tile.channels[k][32 * row + 2 * x + 1]))
        sums[x] += even * even + odd * odd
      }
    }

    for sum in sums { squares += Int(sum) }
  }

  mean_square = (squares / tile_pixels) >> (2 * pixels.coefficient_bits)
  var result = [u32(3 << (2 * (pixels.ratio_bits - pixels.coefficient_bits))); channel_count]
  result[term_count..].fill(u32(2 * mean_square))
  result
}

inline fn to_words(tile: Tile, ranges: Ranges) -> [u64; tile_pixels] {
  var words = [u64(0); tile_pixels], shift = quality_bits
  for i, flags in tile.flags { words[i] = u64(flags) }
  for k, range in ranges {
    if range.width > 0 { add_codes(tile, k, range, Shift(shift), edit words) }
    shift += range.width
  }

  words
}

simd fn add_codes(
  tile: Tile,
  channel: Int,
  range: Range,
  shift: Shift,
  edit words: [u64; tile_pixels],
) {
  require 0 <= channel < channel_count, shift + range.width <= 56

  for first in 0..tile_pixels by 32 {
    var values: [Value; 32] = [0; 32], codes = [u64(0); 32]
    for x in 0..32 {
      value = tile.channels[channel][first + x]
      values[x] = if is_stored(channel, tile.flags[first + x]) { value } else { range.low }
    }

    for x in 0..32 { codes[x] = u64(range.encode(values[x])) }

    // A code is proved to fit its width, so this loses no bits. Vectors can't test that it doesn't.
    for x in 0..32 { words[first + x] |= codes[x] <<% shift }
  }
}

// A packed tile whose ranges have been checked.
pub type Reader { packed: [u8], bits: PixelBits, ranges: Ranges }
  where packed.size == packed_size(bits)
  claim quality_bits + @ranges.sum(range => range.width) <= @bits

// Returns none if a range is impossible, or the codes wouldn't fit in a word.
pub fn open(packed: [u8], bits: PixelBits) -> Reader? {
  require packed.size == packed_size(bits)

  var ranges = [Range { low: 0, high: 0 }; channel_count]
  for k in 0..channel_count {
    at = words_size(bits) + k * range_size
    low = try Value.of(i16.wrap(packed.load_le16(at)))
    high = try Value.of(i16.wrap(packed.load_le16(at + 2)))
    if low > high { return none }
    ranges[k] = Range { low, high, width: try quantize.Width.of(packed[at + 4]) }
  }

  if quality_bits + ranges.sum(range => range.width) > bits { return none }
  Reader { packed, bits, ranges }
}

pub simd fn Reader.unpack(self, edit tile: Tile) {
  claim never panics

  if @bits == 32 {
    words = @packed[..4 * tile_pixels]
    @decode(edit tile, (i, shift) => words.load_le32(4 * i) >> (shift & 31))
  } else {
    var words = [u64(0); tile_pixels]
    for i in 0..tile_pixels {
      first_bit = i * @bits
      words[i] = @packed.load_le64(first_bit >> 3) >> (first_bit & 7)
    }

    @decode(edit tile, (i, shift) => u32.wrap(words[i] >> shift))
  }
}

type Place = Int where 0 <= it < tile_pixels
type Shift = Int where 0 <= it <= 56

// `bits_from` gives a pixel's word without its lowest bits.
inline fn Reader.decode(self, edit tile: Tile, bits_from: fn(Place, Shift) -> u32) {
  // A pixel with both flags is plain.
  for i in 0..tile_pixels { tile.flags[i] = Flags(min(bits_from(i, 0) & 3, plain_flag)) }

  var shift = quality_bits
  for k, range in @ranges {
    invariant shift == quality_bits + @ranges[..k].sum(earlier => earlier.width)

    (mask, start) = ((u32(1) << range.width) - 1, Shift(shift))
    for first in 0..tile_pixels by 16 {
      var codes = [u32(0); 16]
      for x in 0..16 { codes[x] = bits_from(first + x, start) & mask }
      for x in 0..16 { tile.channels[k][first + x] = range.decode(Code(codes[x])) }
    }

    shift += range.width
  }
}
