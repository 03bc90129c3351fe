// What a packed tile's bytes mean, a bit at a time and in exact arithmetic. None of this is built.
// tiles.stet describes the layout in words, and is proved to write it and to read it.
import cursor/low_bits { number_at }
import ./pixels { Pixel, Tile }

pub spec fn size(bits: Int) -> Int { 256 * bits / 8 + 40 }

spec fn byte_at(packed: [u8], at: Int) -> Int { packed.get(at) else 0 }

spec fn signed_at(packed: [u8], at: Int) -> Int {
  unsigned = byte_at(packed, at) + 256 * byte_at(packed, at + 1)
  if unsigned < 32768 { unsigned } else { unsigned - 65536 }
}

pub spec fn low(packed: [u8], bits: Int, channel: Int) -> Int {
  signed_at(packed, 32 * bits + 5 * channel)
}

pub spec fn high(packed: [u8], bits: Int, channel: Int) -> Int {
  signed_at(packed, 32 * bits + 5 * channel + 2)
}

pub spec fn width(packed: [u8], bits: Int, channel: Int) -> Int {
  claim 0 <= result <= 255

  byte_at(packed, 32 * bits + 5 * channel + 4)
}

pub spec fn step(packed: [u8], bits: Int, channel: Int) -> Int {
  ((high(packed, bits, channel) - low(packed, bits, channel)) >> width(packed, bits, channel)) + 1
}

// How many of a word's bits come before a channel's code.
pub spec fn start(packed: [u8], bits: Int, channel: Int) -> Int {
  decreases channel

  if channel <= 0 {
    2
  } else {
    start(packed, bits, channel - 1) + width(packed, bits, channel - 1)
  }
}

pub spec fn is_valid(packed: [u8], bits: Int) -> Bool {
  start(packed, bits, 8) <= bits and every k in 0..8 {
    -8191 <= low(packed, bits, k) <= high(packed, bits, k) <= 8191 and width(packed, bits, k) <= 14
  }
}

pub spec fn flags(packed: [u8], bits: Int, at: Int) -> Int {
  min(number_at(packed, at * bits, 2), 2)
}

pub spec fn code(packed: [u8], bits: Int, channel: Int, at: Int) -> Int {
  number_at(packed, at * bits + start(packed, bits, channel), width(packed, bits, channel))
}

pub spec fn value(packed: [u8], bits: Int, channel: Int, at: Int) -> Int {
  gap = step(packed, bits, channel)
  middle = low(packed, bits, channel) + code(packed, bits, channel, at) * gap + gap / 2
  min(middle, high(packed, bits, channel))
}

pub spec fn pixel(packed: [u8], bits: Int, at: Int) -> Pixel {
  opaque

  Pixel {
    values: [
      value(packed, bits, 0, at),
      value(packed, bits, 1, at),
      value(packed, bits, 2, at),
      value(packed, bits, 3, at),
      value(packed, bits, 4, at),
      value(packed, bits, 5, at),
      value(packed, bits, 6, at),
      value(packed, bits, 7, at),
    ],
    flags: flags(packed, bits, at),
  }
}

// A plain pixel has no use for the five terms that vary with the light.
pub spec fn counts(tile: Tile, channel: Int, at: Int) -> Bool {
  require 0 <= at < 256

  tile.flags[at] != 2 or not (1 <= channel <= 5)
}

// The bytes give back every flag, and every value that counts to within half of its step.
pub spec fn holds(packed: [u8], bits: Int, tile: Tile) -> Bool {
  packed.size == size(bits) and is_valid(packed, bits) and every at in 0..256 {
    flags(packed, bits, at) == tile.flags[at] and every k in 0..8 {
      if counts(tile, k, at) {
        2 * (value(packed, bits, k, at) - tile.channels[k][at]).abs() <= step(packed, bits, k)
      }
    }
  }
}

// A range is no wider than the values that count need it to be.
pub spec fn is_tight(tile: Tile, channel: Int, least: Int, most: Int) -> Bool {
  require 0 <= channel < 8

  least == most
    or ((any at in 0..256 {
      counts(tile, channel, at) and tile.channels[channel][at] == least
    })
      and any at in 0..256 {
        counts(tile, channel, at) and tile.channels[channel][at] == most
      })
}
