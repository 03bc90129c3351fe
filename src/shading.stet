// Relights pixels in integer arithmetic, a patch of 32 at a time. The pictures that `show` draws
// and the errors that `fit` reports both come from here.
import ./basis { Weights, term_count }
import ./pixels {
  Pixel, Tile, Value, blue_channel, max_value, plain_flag, red_channel, tile_pixels,
}

// A patch is two of a tile's rows, which fill a vector of 16-bit lanes.
pub const patch_pixels = 32
pub const patch_count = tile_pixels / patch_pixels
const half = patch_pixels / 2

// A processor can multiply two neighboring 16-bit lanes by two others and add the products in one
// step, so coefficients and weights are laid out in pairs.
const pair_count = term_count / 2

const ratios_total = 3 << pixels.ratio_bits
type Ratio = u16 where it <= ratios_total + 2 * max_value

// What a pixel looks like, in exact arithmetic. The rest of this module is proved to agree.
pub spec fn level_of(pixel: Pixel, light: Weights, color: Int) -> Int {
  scaled(brightness_of(pixel, light), ratio_of(pixel, color))
}

pub spec fn brightness_of(pixel: Pixel, light: Weights) -> Int {
  [a, b, c, d, e, f, _, _] = pixel.values
  varying = b * light[1] + c * light[2] + d * light[3] + e * light[4] + f * light[5]
  sum = a * 1024 + if pixel.flags == plain_flag { 0 } else { varying }
  (sum >> 6).clamp(0, 255 * 256)
}

pub spec fn ratio_of(pixel: Pixel, color: Int) -> Int {
  [_, _, _, _, _, _, red, blue] = pixel.values
  max(if color == 0 { red } else if color == 1 { 3 * 2048 - red - blue } else { blue }, 0)
}

pub spec fn is_gray(pixel: Pixel) -> Bool {
  ratio_of(pixel, 0) == ratio_of(pixel, 1) and ratio_of(pixel, 0) == ratio_of(pixel, 2)
}

pub spec fn scaled(brightness: Int, ratio: Int) -> Int {
  min((brightness * ratio + (1 << 18)) >> 19, 255)
}

pub proof fn a_plain_pixel_ignores_the_light(pixel: Pixel, one: Weights, other: Weights) {
  require pixel.flags == plain_flag
  claim every color in 0..3 { level_of(pixel, one, color) == level_of(pixel, other, color) }
}

// Each half of the patch has a row for each pair of coefficients. The ratios are those of red,
// green and blue.
pub type Patch {
  pairs: [[[Value; patch_pixels]; pair_count]; 2] = [[[0; patch_pixels]; pair_count]; 2],
  ratios: [[Ratio; patch_pixels]; 3] = [[0; patch_pixels]; 3],
}

pub fn Patch.blank() -> Patch { Patch {} }

pub spec fn Patch.term(self, k: Int, x: Int) -> Int {
  require 0 <= k < term_count, 0 <= x < patch_pixels

  @pairs[x / half][k / 2][2 * (x % half) + k % 2]
}

pub spec fn Patch.ratio(self, color: Int, x: Int) -> Int {
  require 0 <= color < 3, 0 <= x < patch_pixels

  @ratios[color][x]
}

pub spec fn Patch.brightness_at(self, x: Int, light: Weights) -> Int {
  require 0 <= x < patch_pixels

  varying = @term(1, x) * light[1]
    + @term(2, x) * light[2]
    + @term(3, x) * light[3]
    + @term(4, x) * light[4]
    + @term(5, x) * light[5]
  ((@term(0, x) * 1024 + varying) >> 6).clamp(0, 255 * 256)
}

pub spec fn Patch.is_part_of(self, tile: Tile, number: Int) -> Bool {
  require 0 <= number < patch_count

  every x in 0..patch_pixels {
    at = number * patch_pixels + x
    (every color in 0..3 { @ratio(color, x) == ratio_of(tile.pixel(at), color) })
      and every k in 0..term_count {
        @term(k, x) == if k > 0 and tile.flags[at] == plain_flag { 0 } else { tile.channels[k][at] }
      }
  }
}

pub inline fn Patch.new(tile: Tile, number: Int) -> Patch {
  require 0 <= number < patch_count
  claim result.is_part_of(tile, number)

  first = number * patch_pixels
  var patch = Patch {}, terms: [[Value; patch_pixels]; term_count] = [[0; patch_pixels]; term_count]
  for k in 0..term_count {
    for x in 0..patch_pixels {
      (value, is_plain) = (tile.channels[k][first + x], tile.flags[first + x] == plain_flag)
      terms[k][x] = if is_plain & (k > 0) { 0 } else { value }
    }
  }

  for h in 0..2 {
    for p in 0..pair_count {
      for x in 0..half {
        patch.pairs[h][p][2 * x] = terms[2 * p][h * half + x]
        patch.pairs[h][p][2 * x + 1] = terms[2 * p + 1][h * half + x]
      }
    }
  }

  // A ratio below zero gives black, as zero does.
  for x in 0..patch_pixels {
    (red, blue) = (tile.channels[red_channel][first + x], tile.channels[blue_channel][first + x])
    patch.ratios[0][x] = Ratio(max(red, 0))
    patch.ratios[1][x] = Ratio(max(ratios_total - red - blue, 0))
    patch.ratios[2][x] = Ratio(max(blue, 0))
  }

  patch
}

// Whether red, green and blue are the same under any light.
pub inline fn Patch.is_gray(self) -> Bool {
  claim if result {
    every x in 0..patch_pixels {
      @ratio(0, x) == @ratio(1, x) and @ratio(0, x) == @ratio(2, x)
    }
  }

  var differences = u16(0)
  for x in 0..patch_pixels {
    differences |= (@ratios[0][x] ^ @ratios[1][x]) | (@ratios[0][x] ^ @ratios[2][x])
  }

  differences == 0
}

pub proof fn gray_patch_has_gray_pixels(patch: Patch, tile: Tile, number: Int, x: Int) {
  require 0 <= number < patch_count, 0 <= x < patch_pixels
  require patch.is_part_of(tile, number), patch.is_gray()
  claim is_gray(tile.pixel(number * patch_pixels + x))
}

pub proof fn patch_has_its_pixels(
  patch: Patch,
  tile: Tile,
  number: Int,
  x: Int,
  light: Weights,
  color: Int,
) {
  require 0 <= number < patch_count, 0 <= x < patch_pixels, 0 <= color < 3
  require patch.is_part_of(tile, number)
  claim scaled(patch.brightness_at(x, light), patch.ratio(color, x))
    == level_of(tile.pixel(number * patch_pixels + x), light, color)
}

// A light's weights, and the same in pairs for each pixel. They only need more than 16 bits far
// from the lamps of a capture that barely passed, and then there are no pairs.
pub type Light { pub readonly weights: Weights, pairs: Box<[[i16; patch_pixels]; pair_count]>? }
  claim if @pairs is some(rows) {
    every k in 0..term_count {
      every x in 0..half {
        rows[k / 2][2 * x + k % 2] == if k == 0 { 1024 } else { @weights[k] }
      }
    }
  }

pub fn Light.new(weights: Weights) -> Light {
  claim never panics
  claim result.weights == weights

  var pairs = [[i16(1 << basis.weight_bits); patch_pixels]; pair_count]
  for k in 1..term_count {
    weight = i16.of(weights[k]) else return Light { weights, pairs: none }
    for x in 0..half { pairs[k / 2][2 * x + k % 2] = weight }
  }

  Light { weights, pairs: Box.of(pairs) }
}

// A brightness counts in steps of 2^-8 of a level.
const brightness_bits = 8
pub type Brightness = [u16; patch_pixels]

pub inline fn Patch.brightness(self, light: Light) -> Brightness {
  // No values and no light can overflow a 32-bit lane.
  claim never panics
  claim every x in 0..patch_pixels { result[x] == @brightness_at(x, light.weights) }

  var brightness: Brightness = [0; patch_pixels]
  for h in 0..2 {
    var sums = [i32(0); half]
    [first, second, third] = @pairs[h]
    if light.pairs is some(weights) {
      for x in 0..half {
        sums[x] = pair_sum(first, weights[0], x)
          + pair_sum(second, weights[1], x)
          + pair_sum(third, weights[2], x)
      }
    } else {
      for x in 0..half {
        var sum = i32(first[2 * x]) * (1 << basis.weight_bits)
        for k in 1..term_count {
          sum += i32(@pairs[h][k / 2][2 * x + k % 2]) * light.weights[k]
        }

        sums[x] = sum
      }
    }

    // The polynomial goes below zero in a shadow, and may go above white.
    shift = pixels.coefficient_bits + basis.weight_bits - brightness_bits
    for x in 0..half {
      brightness[h * half + x] = u16((sums[x] >> shift).clamp(0, 65535))
    }
  }

  for x in 0..patch_pixels { brightness[x] = min(brightness[x], 255 << brightness_bits) }
  brightness
}

inline fn pair_sum(values: [Value; patch_pixels], weights: [i16; patch_pixels], x: Int) -> i32 {
  require 0 <= x < half

  i32(values[2 * x]) * i32(weights[2 * x]) + i32(values[2 * x + 1]) * i32(weights[2 * x + 1])
}

pub type Level = i16 where 0 <= it <= 255

// The level of red, green or blue. Rounding needs only the upper half of the product.
pub inline fn Patch.levels(self, brightness: Brightness, color: Int) -> [Level; patch_pixels] {
  require 0 <= color < 3
  claim never panics
  claim every x in 0..patch_pixels { result[x] == scaled(brightness[x], @ratio(color, x)) }

  shift = brightness_bits + pixels.ratio_bits - 16
  var levels: [Level; patch_pixels] = [0; patch_pixels]
  for x in 0..patch_pixels {
    upper = u16((u32(brightness[x]) * u32(@ratios[color][x])) >> 16)
    levels[x] = Level(min((upper + (1 << (shift - 1))) >> shift, 255))
  }

  levels
}
