// The terms and lemmas that tie tiles.stet to tile_format.stet.
part of tiles

spec fn start_of(ranges: Ranges, channel: Int) -> Int {
  require 0 <= channel <= channel_count
  claim result >= quality_bits

  quality_bits + ranges[..channel].sum(range => range.width)
}

proof fn starts_add_up(packed: [u8], bits: Int, ranges: Ranges, count: Int) {
  require 0 <= count <= channel_count
  require every k in 0..channel_count { has_range(packed, bits, k, ranges[k]) }
  decreases count
  claim format.start(packed, bits, count) == start_of(ranges, count)

  if count > 0 { starts_add_up(packed, bits, ranges, count - 1) }
}

// Takes words of 32 or 64 bits.
spec fn word_in(words: [u8], at: Int) -> u64 {
  require words.size == 4 * tile_pixels or words.size == 8 * tile_pixels, 0 <= at < tile_pixels

  if words.size == 4 * tile_pixels { u64(words.load_le32(4 * at)) } else { words.load_le64(8 * at) }
}

spec fn field_of(word: u64, shift: Int, width: Int) -> Int {
  if 0 <= shift < 64 { (word >> shift) & low_bits.low_mask(width) } else { 0 }
}

proof fn narrow_word_matches(packed: [u8], at: Int) {
  require 0 <= at, 4 * at + 8 <= packed.size
  claim word_matches(u64(packed.load_le32(4 * at)), packed, 32 * at, 0, 32)

  wide = packed.load_le64(4 * at)
  prove u64(packed.load_le32(4 * at)) == wide & 0xffff_ffff
}

spec fn is_between(tile: Tile, channel: Int, at: Int, low: Int, high: Int) -> Bool {
  require 0 <= channel < channel_count, 0 <= at < tile_pixels

  if format.counts(tile, channel, at) { low <= tile.channels[channel][at] <= high }
}

spec fn covers(range: Range, tile: Tile, channel: Int) -> Bool {
  require 0 <= channel < channel_count

  every at in 0..tile_pixels { is_between(tile, channel, at, range.low, range.high) }
}

spec fn is_a_value(tile: Tile, channel: Int, value: Int) -> Bool {
  require 0 <= channel < channel_count

  any at in 0..tile_pixels {
    format.counts(tile, channel, at) and tile.channels[channel][at] == value
  }
}

// Each end is a value that counts, or is still where the search began.
spec fn are_values(tile: Tile, channel: Int, low: Int, high: Int) -> Bool {
  require 0 <= channel < channel_count

  (low == max_value or is_a_value(tile, channel, low))
    and (high == -max_value or is_a_value(tile, channel, high))
}

spec fn code_of(tile: Tile, channel: Int, range: Range, at: Int) -> u64 {
  require 0 <= channel < channel_count, 0 <= at < tile_pixels
  claim result < 1 << range.width

  value = if format.counts(tile, channel, at) { tile.channels[channel][at] } else { range.low }
  if range.low <= value <= range.high { u64(range.encode(value)) } else { 0 }
}

// The word has the codes of a pixel's first `count` channels, and no other bits.
spec fn has_codes(word: u64, tile: Tile, ranges: Ranges, at: Int, count: Int) -> Bool {
  require 0 <= count <= channel_count, 0 <= at < tile_pixels

  (word & 3) == 0 and is_clean_word(word, start_of(ranges, count)) and every k in 0..count {
    field_of(word, start_of(ranges, k), ranges[k].width) == code_of(tile, k, ranges[k], at)
  }
}

proof fn field_is_added(word: u64, shift: Int, code: u64, width: Int) {
  require 2 <= shift, 0 <= width <= 14, shift + width <= 56
  require is_clean_word(word, shift), code < 1 << width
  claim field_of(word | (code <<% shift), shift, width) == code
  claim is_clean_word(word | (code <<% shift), shift + width)
  claim ((word | (code <<% shift)) & 3) == (word & 3)
}

proof fn masked_bits_vanish(word: u64, added: u64, mask: u64) {
  require (added & mask) == 0
  claim ((word | added) & mask) == (word & mask)
}

proof fn lower_field_is_kept(word: u64, shift: Int, code: u64, start: Int, width: Int) {
  require 0 <= start, 0 <= width <= 14, start + width <= shift <= 56
  claim field_of(word | (code <<% shift), start, width) == field_of(word, start, width)

  (added, mask) = (code <<% shift, low_bits.low_mask(width))
  prove (word | added) >> start == (word >> start) | (added >> start)
  masked_bits_vanish(word >> start, added >> start, mask)
}

proof fn code_is_added(word: u64, next: u64, tile: Tile, ranges: Ranges, at: Int, k: Int) {
  require 0 <= k < channel_count, 0 <= at < tile_pixels, start_of(ranges, k + 1) <= 56
  require has_codes(word, tile, ranges, at, k)
  require next
    == if ranges[k].width == 0 {
      word
    } else {
      word | (code_of(tile, k, ranges[k], at) <<% start_of(ranges, k))
    }

  claim has_codes(next, tile, ranges, at, k + 1)

  (code, shift) = (code_of(tile, k, ranges[k], at), start_of(ranges, k))
  field_is_added(word, shift, code, ranges[k].width)
  prove every j in 0..k {
    field_of(next, start_of(ranges, j), ranges[j].width) == code_of(tile, j, ranges[j], at)
  } by {
    lower_field_is_kept(word, shift, code, start_of(ranges, j), ranges[j].width)
  }
}

spec fn is_pending(pending: u64, packed: [u8], end: Int) -> Bool {
  is_clean_word(pending, end % 8) and word_matches(pending, packed, 8 * (end / 8), 0, end % 8)
}

proof fn bits_are_joined(low: u64, count: Int, high: u64, bits: Int) {
  require 0 <= count < 8, 0 <= bits <= 56, is_clean_word(low, count), is_clean_word(high, bits)
  claim high << count == high <<% count
  claim is_clean_word(low | (high <<% count), count + bits)
  claim every i in 0..count { has_bit(low | (high <<% count), i) == has_bit(low, i) }
  claim every i in 0..bits {
    has_bit(low | (high <<% count), count + i) == has_bit(high, i)
  }
}

proof fn shift_keeps_clean(word: u64, count: Int, shift: Int) {
  require is_clean_word(word, count), 0 <= shift <= count
  claim is_clean_word(word >> shift, count - shift)
}

proof fn flags_leave_fields(word: u64, flags: Flags, start: Int, width: Int) {
  require 2 <= start <= 56, 0 <= width <= 14
  claim field_of(word | u64(flags), start, width) == field_of(word, start, width)
}

proof fn code_reads_back(
  tile: Tile,
  ranges: Ranges,
  word: u64,
  packed: [u8],
  bits: PixelBits,
  at: Int,
  k: Int,
) {
  require 0 <= at < tile_pixels, 0 <= k < channel_count, start_of(ranges, channel_count) <= bits
  require every j in 0..channel_count { has_range(packed, bits, j, ranges[j]) }
  require has_codes(word, tile, ranges, at, channel_count)
  require word_matches(word | u64(tile.flags[at]), packed, at * bits, 0, bits)
  claim format.code(packed, bits, k, at) == code_of(tile, k, ranges[k], at)

  (start, width) = (start_of(ranges, k), ranges[k].width)
  starts_add_up(packed, bits, ranges, k)
  flags_leave_fields(word, tile.flags[at], start, width)
  low_bits.field_is_number(word | u64(tile.flags[at]), packed, at * bits, start, width)
}

proof fn tile_is_held(
  tile: Tile,
  ranges: Ranges,
  words: [u64; tile_pixels],
  packed: [u8],
  bits: PixelBits,
) {
  require packed.size == format.size(bits), start_of(ranges, channel_count) <= bits
  require every k in 0..channel_count {
    has_range(packed, bits, k, ranges[k]) and covers(ranges[k], tile, k)
  }

  require every at in 0..tile_pixels {
    has_codes(words[at], tile, ranges, at, channel_count)
      and word_matches(words[at] | u64(tile.flags[at]), packed, at * bits, 0, bits)
  }

  claim format.holds(packed, bits, tile)

  prove format.is_valid(packed, bits)
  prove every at in 0..tile_pixels { format.flags(packed, bits, at) == tile.flags[at] } by {
    prove (words[at] & 3) == 0
    low_bits.field_is_number(words[at] | u64(tile.flags[at]), packed, at * bits, 0, 2)
  }

  prove every at in 0..tile_pixels {
    every k in 0..channel_count {
      if format.counts(tile, k, at) {
        2 * (format.value(packed, bits, k, at) - tile.channels[k][at]).abs()
          <= format.step(packed, bits, k)
      }
    }
  } by {
    code_reads_back(tile, ranges, words[at], packed, bits, at, k)
  }
}
