// What's known about a pixel once it has been fitted.
//
// A pixel has eight channels. The first six are coefficients, which give its brightness (the mean
// of red, green and blue, from 0 to 255) when they're multiplied by a light's weights. The last two
// are its red and its blue divided by that brightness. Its green is what's left.
import ./basis { term_count }

pub const red_channel = term_count
pub const blue_channel = term_count + 1
pub const channel_count = term_count + 2

// A coefficient counts in steps of 2^-4 of a level, and a color's ratio in steps of 2^-11. With 14
// bits for either, relighting fits in 32-bit lanes.
pub const coefficient_bits = 4
pub const ratio_bits = 11
pub const max_value = 8191
pub type Value = i16 where -max_value <= it <= max_value

// A plain pixel has one color under every light, so only its first coefficient and its color count.
// That's because its samples were too few, or too bunched to determine the polynomial, or gave a
// coefficient that's too large to store. A good pixel has neither flag.
pub const poor_flag = 1
pub const plain_flag = 2
pub type Flags = u16 where it <= plain_flag

// Pixels are handled in strips, one in each lane of a vector, and a tile is a square of strips.
pub const lanes = 16

pub const tile_pixels = lanes * lanes

// Each channel has the tile's pixels by rows.
pub data Tile {
  channels: [[Value; tile_pixels]; channel_count] = [[0; tile_pixels]; channel_count],
  flags: [Flags; tile_pixels] = [0; tile_pixels],
}

// One pixel, as claims speak of it.
pub spec data Pixel { values: [Int; channel_count], flags: Int }

pub spec fn Tile.pixel(self, at: Int) -> Pixel {
  require 0 <= at < tile_pixels

  [a, b, c, d, e, f, red, blue] = @channels
  Pixel { values: [a[at], b[at], c[at], d[at], e[at], f[at], red[at], blue[at]], flags: @flags[at] }
}

// A tile of one photograph: the red of each pixel, then the green and then the blue.
pub type Planes = [[u8; tile_pixels]; 3]

// The same tile of each photograph, in the order of the lamps. If they're all gray, only their
// first planes count.
pub data Samples { photographs: List<Planes>, is_gray: Bool = false }

pub spec fn Samples.level(self, lamp: Int, color: Int, at: Int) -> Int {
  require 0 <= lamp < @photographs.size, 0 <= color < 3, 0 <= at < tile_pixels

  @photographs[lamp][if @is_gray { 0 } else { color }][at]
}

pub fn Samples.new(count: Size) -> Samples {
  Samples { photographs: List.filled(count, [[0; tile_pixels]; 3]) }
}

// How much of a tile is inside the picture.
pub data Extent { width: TileSide, height: TileSide }
pub type TileSide = Int where 1 <= it <= lanes
