// Packs a tile of 16 x 16 pixels. Each pixel is a word of the file's number of bits, so every tile
// has the same size, and any of them can be found without reading the others.
//
//   256 words  by rows, lowest bit first. A word has a bit for poor, a bit for plain, and then each
//              channel's code, and is padded with zeros
//   8 ranges   one for each channel: its low and high ends as little-endian i16s, and a byte for the
//              width of its codes
part proofs/tiles

import cursor/low_bits { bit_at, is_clean_word, word_matches }
import ./basis { term_count }
import ./pixels { Flags, Tile, Value, channel_count, max_value, plain_flag, tile_pixels }
import ./quantize { Code, Effects, Range, Ranges }
import ./tile_format as format

// One 64-bit load or store reaches a word of up to 56 bits, wherever in a byte it starts. The
// ranges come after the words, so that even the last one's stays inside the tile.
pub type PixelBits = Int where 8 <= it <= 56

const quality_bits = 2
const range_size = 5

pub fn packed_size(bits: PixelBits) -> Size {
  claim result == format.size(bits)

  words_size(bits) + channel_count * range_size
}

fn words_size(bits: PixelBits) -> Size { tile_pixels / 8 * bits }

// This isn't a `simd fn`, which would have a copy of each helper for each channel, and overflow the
// processor's cache of instructions. Nor is `unpack`.
pub fn pack(tile: Tile, bits: PixelBits, edit packed: [u8]) {
  require packed.size == packed_size(bits)
  claim never panics
  claim format.holds(packed, bits, tile)

  // The steps are no coarser than they have to be.
  claim every k in 0..channel_count {
    format.is_tight(tile, k, format.low(packed, bits, k), format.high(packed, bits, k))
  }

  claim format.start(packed, bits, channel_count) == bits
    or every k in 0..channel_count { format.step(packed, bits, k) == 1 }

  ranges = choose_ranges(tile, bits)
  store_words(codes_of(tile, ranges), tile.flags, bits, edit packed)
  store_ranges(ranges, bits, edit packed)
  proof starts_add_up(packed, bits, ranges, channel_count)
  proof tile_is_held(tile, ranges, codes_of(tile, ranges), packed, bits)
}

inline fn choose_ranges(tile: Tile, bits: PixelBits) -> Ranges {
  claim every k in 0..channel_count { covers(result[k], tile, k) }
  claim every k in 0..channel_count { format.is_tight(tile, k, result[k].low, result[k].high) }
  claim start_of(result, channel_count) <= bits
  claim start_of(result, channel_count) == bits or result.all(range => range.step() == 1)

  var ranges = [Range { low: 0, high: 0 }; channel_count]
  for k in 0..channel_count { ranges[k] = find_range(tile, k) }

  quantize.share_bits(edit ranges, effects(tile), bits - quality_bits)
  ranges
}

// Returns each pixel's word, without its flags.
inline fn codes_of(tile: Tile, ranges: Ranges) -> [u64; tile_pixels] {
  proved require start_of(ranges, channel_count) <= 56
  proved require every k in 0..channel_count { covers(ranges[k], tile, k) }
  claim every at in 0..tile_pixels { has_codes(result[at], tile, ranges, at, channel_count) }

  var words = [u64(0); tile_pixels], shift = quality_bits
  for k, range in ranges {
    invariant shift == start_of(ranges, k)
    invariant every at in 0..tile_pixels { has_codes(words[at], tile, ranges, at, k) }

    spec earlier = words
    if range.width > 0 { add_codes(tile, k, range, Shift(shift), edit words) }
    prove every at in 0..tile_pixels { has_codes(words[at], tile, ranges, at, k + 1) } by {
      code_is_added(earlier[at], words[at], tile, ranges, at, k)
    }

    shift += range.width
  }

  words
}

inline fn store_ranges(ranges: Ranges, bits: PixelBits, edit packed: [u8]) {
  require packed.size == packed_size(bits)
  claim every k in 0..channel_count { has_range(packed, bits, k, ranges[k]) }
  claim every i in 0..32 * bits { packed[i] == (old packed)[i] }

  for k, range in ranges {
    at = words_size(bits) + k * range_size
    packed.store_le16(at, u16.wrap(range.low))
    packed.store_le16(at + 2, u16.wrap(range.high))
    packed[at + 4] = u8(range.width)
  }
}

// A plain pixel stores nothing for the terms that vary with the light, so it can't widen their
// ranges.
inline fn is_stored(channel: Int, flags: Flags) -> Bool {
  claim result == (flags != plain_flag or not (1 <= channel <= 5))

  unstored = if 0 < channel < term_count { u16(plain_flag) } else { 0 }
  (flags & unstored) == 0
}

type Channel = Int where 0 <= it < channel_count

simd fn find_range(tile: Tile, channel: Channel) -> Range {
  claim result.width == 0 and covers(result, tile, channel)
  claim format.is_tight(tile, channel, result.low, result.high)

  var lows: [Value; 32] = [max_value; 32], highs: [Value; 32] = [-max_value; 32]
  for first in 0..tile_pixels by 32 {
    invariant every x in 0..32 { are_values(tile, channel, lows[x], highs[x]) }

    for x in 0..32 {
      invariant every at in 0..first + x {
        is_between(tile, channel, at, lows[at % 32], highs[at % 32])
      }

      invariant every y in 0..32 { are_values(tile, channel, lows[y], highs[y]) }

      (value, counts) =
        (tile.channels[channel][first + x], is_stored(channel, tile.flags[first + x]))
      lows[x] = min(lows[x], if counts { value } else { max_value })
      highs[x] = max(highs[x], if counts { value } else { -max_value })
    }
  }

  var low: Value = max_value, high: Value = -max_value
  for x in 0..32 {
    invariant every y in 0..x { low <= lows[y] and highs[y] <= high }
    invariant are_values(tile, channel, low, high)

    (low, high) = (min(low, lows[x]), max(high, highs[x]))
  }

  if low <= high { Range { low, high } } else { Range { low: 0, high: 0 } }
}

// The basis is orthonormal, so every coefficient has the same effect, on all three of red, green
// and blue. A color's ratio moves that color and green, by as much as the pixel is bright, and the
// mean square of that brightness over the lamps is the sum of the coefficients' squares.
simd fn effects(tile: Tile) -> Effects {
  var squares = 0
  for k in 0..term_count {
    var sums = [i32(0); 16]
    for row in 0..tile_pixels / 32 {
      // With this, the sums need no guard against overflow.
      invariant every x in 0..16 { 0 <= sums[x] <= row * 2 * max_value * max_value }

      for x in 0..16 {
        (even, odd) =
          (i32(tile.channels[k][32 * row + 2 * x]), i32(tile.channels[k][32 * row + 2 * x + 1]))
        sums[x] += even * even + odd * odd
      }
    }

    for sum in sums { squares += Int(sum) }
  }

  mean_square = (squares / tile_pixels) >> (2 * pixels.coefficient_bits)
  var result = [u32(3 << (2 * (pixels.ratio_bits - pixels.coefficient_bits))); channel_count]
  result[term_count..].fill(u32(2 * mean_square))
  result
}

simd fn add_codes(
  tile: Tile,
  channel: Channel,
  range: Range,
  shift: Shift,
  edit words: [u64; tile_pixels],
) {
  require shift + range.width <= 56
  proved require covers(range, tile, channel)
  claim never panics
  claim every at in 0..tile_pixels {
    words[at] == (old words)[at] | (code_of(tile, channel, range, at) <<% shift)
  }

  for first in 0..tile_pixels by 32 {
    invariant every at in 0..first {
      words[at] == (old words)[at] | (code_of(tile, channel, range, at) <<% shift)
    }

    var values: [Value; 32] = [0; 32], codes = [u64(0); 32]
    for x in 0..32 {
      value = tile.channels[channel][first + x]
      values[x] = if is_stored(channel, tile.flags[first + x]) { value } else { range.low }
    }

    for x in 0..32 { codes[x] = u64(range.encode(values[x])) }

    // A code is proved to fit its width, so this loses no bits. Vectors can't test that it doesn't.
    for x in 0..32 { words[first + x] |= codes[x] <<% shift }
  }
}

simd fn store_words(
  codes: [u64; tile_pixels],
  flags: [Flags; tile_pixels],
  bits: PixelBits,
  edit packed: [u8],
) {
  require packed.size == packed_size(bits)
  proved require every at in 0..tile_pixels { is_clean_word(codes[at], bits) }
  claim never panics
  claim every at in 0..tile_pixels {
    word_matches(codes[at] | u64(flags[at]), packed, at * bits, 0, bits)
  }

  if bits == 32 {
    for i in 0..tile_pixels {
      invariant every at in 0..i {
        packed.load_le32(4 * at) == u32.wrap(codes[at]) | u32(flags[at])
      }

      packed.store_le32(4 * i, u32.wrap(codes[i]) | u32(flags[i]))
    }

    prove every at in 0..tile_pixels {
      word_matches(codes[at] | u64(flags[at]), packed, at * bits, 0, bits)
    } by {
      narrow_word_matches(packed, at)
    }

    return
  }

  var pending = u64(0)
  for i in 0..tile_pixels {
    invariant every at in 0..i {
      word_matches(codes[at] | u64(flags[at]), packed, at * bits, 0, bits)
    }

    store_word(codes[i] | u64(flags[i]), bits, i * bits, edit pending, edit packed)
  }
}

// `pending` has the bits that come before the word in its first byte.
inline fn store_word(
  word: u64,
  bits: PixelBits,
  first_bit: Size,
  edit pending: u64,
  edit packed: [u8],
) {
  proved require first_bit / 8 + 8 <= packed.size
  proved require is_clean_word(word, bits) and is_pending(pending, packed, first_bit)
  claim never panics
  claim word_matches(word, packed, first_bit, 0, bits)
  claim is_pending(pending, packed, first_bit + bits)
  claim every i in 0..first_bit { bit_at(packed, i) == bit_at(old packed, i) }

  prove first_bit >> 3 == first_bit / 8 and (first_bit & 7) == first_bit % 8
  spec offset = first_bit % 8
  proof bits_are_joined(pending, offset, word, bits)
  pending |= word << (first_bit & 7)
  packed.store_le64(first_bit >> 3, pending)
  proof low_bits.stored_word_matches(pending, packed, first_bit / 8)

  spec whole = 8 * ((offset + bits) / 8)
  proof shift_keeps_clean(pending, offset + bits, whole)
  pending >>= ((first_bit & 7) + bits) & ~7
}

// A packed tile whose ranges have been checked.
pub type Reader { pub readonly packed: [u8], pub readonly bits: PixelBits, ranges: Ranges }
  where packed.size == packed_size(bits)
  claim quality_bits + @ranges.sum(range => range.width) <= @bits
  claim every k in 0..channel_count { has_range(@packed, @bits, k, @ranges[k]) }

spec fn has_range(packed: [u8], bits: Int, channel: Int, range: Range) -> Bool {
  range.low == format.low(packed, bits, channel)
    and range.high == format.high(packed, bits, channel)
    and range.width == format.width(packed, bits, channel)
}

// Returns none if a range is impossible, or the codes wouldn't fit in a word.
pub fn open(packed: [u8], bits: PixelBits) -> Reader? {
  require packed.size == packed_size(bits)
  claim (result is not none) == format.is_valid(packed, bits)
  claim if result is some(reader) { reader.packed == packed and reader.bits == bits }

  var ranges = [Range { low: 0, high: 0 }; channel_count]
  for k in 0..channel_count {
    invariant every j in 0..k { has_range(packed, bits, j, ranges[j]) }

    at = words_size(bits) + k * range_size
    prove i16.wrap(packed.load_le16(at)) == format.low(packed, bits, k)
    prove i16.wrap(packed.load_le16(at + 2)) == format.high(packed, bits, k)
    low = try Value.of(i16.wrap(packed.load_le16(at)))
    high = try Value.of(i16.wrap(packed.load_le16(at + 2)))
    if low > high { return none }
    ranges[k] = Range { low, high, width: try quantize.Width.of(packed[at + 4]) }
  }

  if quality_bits + ranges.sum(range => range.width) > bits { return none }
  Reader { packed, bits, ranges }
}

pub fn Reader.unpack(self, edit tile: Tile) {
  claim never panics
  claim every at in 0..tile_pixels { tile.pixel(at) == format.pixel(@packed, @bits, at) }

  if @bits == 32 {
    prove every at in 0..tile_pixels {
      word_matches(word_in(@packed[..4 * tile_pixels], at), @packed, at * @bits, 0, @bits)
    } by {
      narrow_word_matches(@packed, at)
    }

    @unpack_from(@packed[..4 * tile_pixels], edit tile)
  } else {
    @unpack_from(@spread_words(), edit tile)
  }
}

// Gives each word 64 bits. As a `simd fn` this stays out of line. Inlined, it had all its offsets
// worked out before the caller's loop, even for words of 32 bits.
simd fn Reader.spread_words(self) -> [u8; 8 * tile_pixels] {
  claim every at in 0..tile_pixels {
    word_matches(word_in(result, at), @packed, at * @bits, 0, @bits)
  }

  var words = [u8(0); 8 * tile_pixels]
  for i in 0..tile_pixels {
    invariant every at in 0..i {
      word_matches(words.load_le64(8 * at), @packed, at * @bits, 0, @bits)
    }

    first_bit = i * @bits
    proof low_bits.shifted_load_matches(@packed, first_bit)
    prove word_matches(
      @packed.load_le64(first_bit >> 3) >> (first_bit & 7),
      @packed,
      first_bit,
      0,
      @bits,
    )
    words.store_le64(8 * i, @packed.load_le64(first_bit >> 3) >> (first_bit & 7))
  }

  words
}

inline fn Reader.unpack_from(self, words: [u8], edit tile: Tile) {
  require words.size == 4 * tile_pixels or words.size == 8 * tile_pixels
  proved require every at in 0..tile_pixels {
    word_matches(word_in(words, at), @packed, at * @bits, 0, @bits)
  }

  proved require words.size == 8 * tile_pixels or @bits == 32
  claim every at in 0..tile_pixels { tile.flags[at] == format.flags(@packed, @bits, at) }
  claim every k in 0..channel_count {
    every at in 0..tile_pixels { tile.channels[k][at] == format.value(@packed, @bits, k, at) }
  }

  unpack_flags(words, edit tile.flags)
  prove every at in 0..tile_pixels { tile.flags[at] == format.flags(@packed, @bits, at) } by {
    low_bits.field_is_number(word_in(words, at), @packed, at * @bits, 0, quality_bits)
  }

  var shift = quality_bits
  for k, range in @ranges {
    invariant shift == start_of(@ranges, k)
    invariant every j in 0..k {
      every at in 0..tile_pixels { tile.channels[j][at] == format.value(@packed, @bits, j, at) }
    }

    proof starts_add_up(@packed, @bits, @ranges, k)
    prove every at in 0..tile_pixels {
      field_of(word_in(words, at), Shift(shift), range.width) == format.code(@packed, @bits, k, at)
    } by {
      low_bits.field_is_number(word_in(words, at), @packed, at * @bits, shift, range.width)
    }

    unpack_channel(words, Shift(shift), range, edit tile.channels[k])
    shift += range.width
  }
}

// A pixel with both flags is plain.
simd fn unpack_flags(words: [u8], edit flags: [Flags; tile_pixels]) {
  require words.size == 4 * tile_pixels or words.size == 8 * tile_pixels
  claim every at in 0..tile_pixels { flags[at] == min(field_of(word_in(words, at), 0, 2), 2) }

  for_each_field(words, 0, quality_bits, (i, field) => { flags[i] = min(field, plain_flag) })
}

simd fn unpack_channel(words: [u8], shift: Shift, range: Range, edit values: [Value; tile_pixels]) {
  require words.size == 4 * tile_pixels or words.size == 8 * tile_pixels
  proved require words.size == 8 * tile_pixels or shift + range.width <= 32
  claim every at in 0..tile_pixels {
    code = field_of(word_in(words, at), shift, range.width)
    values[at] == min(range.low + code * range.step() + range.step() / 2, range.high)
  }

  for_each_field(words, shift, range.width, (i, field) => {
    prove field == field_of(word_in(words, i), shift, range.width)
    values[i] = range.decode(Code(field))
  })
}

type Place = Int where 0 <= it < tile_pixels
type Shift = Int where 0 <= it <= 56
type Field = u16 where it < 1 << quantize.max_width

// Takes words of 32 or 64 bits.
inline fn for_each_field(
  words: [u8],
  shift: Shift,
  width: quantize.Width,
  visit: fn(Place, Field),
) {
  require words.size == 4 * tile_pixels or words.size == 8 * tile_pixels

  mask = (u16(1) << width) - 1
  for first in 0..tile_pixels by 32 {
    var fields = [u16(0); 32]
    if words.size == 4 * tile_pixels {
      // Only a field with no bits can start at the end of its word.
      for x in 0..32 {
        fields[x] = u16.wrap(words.load_le32(4 * (first + x)) >> min(shift, 31))
      }
    } else {
      for x in 0..32 {
        fields[x] = u16.wrap(words.load_le64(8 * (first + x)) >> shift)
      }
    }

    for x in 0..32 { visit(first + x, Field(fields[x] & mask)) }
  }
}
