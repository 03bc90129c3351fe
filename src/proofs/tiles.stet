// The terms and lemmas that tie tiles.stet to tile_format.stet.
part of tiles

proof fn starts_add_up(packed: [u8], bits: Int, ranges: Ranges, count: Int) {
  require 0 <= count <= channel_count
  require every k in 0..channel_count { has_range(packed, bits, k, ranges[k]) }
  decreases count
  claim format.start(packed, bits, count)
    == quality_bits + ranges[..count].sum(range => range.width)

  if count > 0 { starts_add_up(packed, bits, ranges, count - 1) }
}

// Takes words of 32 or 64 bits.
spec fn word_in(words: [u8], at: Int) -> u64 {
  require words.size == 4 * tile_pixels or words.size == 8 * tile_pixels, 0 <= at < tile_pixels

  if words.size == 4 * tile_pixels { u64(words.load_le32(4 * at)) } else { words.load_le64(8 * at) }
}

spec fn field_of(word: u64, shift: Shift, width: Int) -> Int {
  (word >> shift) & low_bits.low_mask(width)
}

proof fn narrow_word_matches(packed: [u8], at: Int) {
  require 0 <= at, 4 * at + 8 <= packed.size
  claim word_matches(u64(packed.load_le32(4 * at)), packed, 32 * at, 0, 32)

  low_bits.load_matches(packed, 4 * at)
  wide = packed.load_le64(4 * at)
  prove u64(packed.load_le32(4 * at)) == wide & 0xffff_ffff
  prove every i in 0..32 { has_bit(wide & 0xffff_ffff, i) == has_bit(wide, i) }
}
