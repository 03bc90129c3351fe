// Draws pictures from a packed file, a band at a time, in integer arithmetic.
import parallel
import ./basis { Weights, term_count }
import ./light { Direction }
import ./netpbm { Side }
import ./packed
import ./pixels { Colors, Quality, Strip, blue_channel, lanes, red_channel }

// Returns a PPM file, in pieces.
pub fn relit_picture(file: packed.File, direction: Direction) -> List<List<u8>> {
  weights = file.weights(direction)
  picture(file, band => band.relight(weights))
}

pub fn map_picture(file: packed.File) -> List<List<u8>> { picture(file, band => band.map()) }

fn picture(file: packed.File, draw: pure fn(Band) -> List<u8>) -> List<List<u8>> {
  dimensions = file.header.dimensions
  var pieces = parallel.map(packed.band_numbers(dimensions), band => draw(unpack(file, band)))
  pieces.insert(0, netpbm.rgb_header(dimensions).into_bytes())
  pieces
}

// A row of tiles, unpacked. Its strips are in the picture's order, and stop at its bottom edge.
pub type Band { width: Side, strips: List<Strip> }

pub simd fn unpack(file: packed.File, band: Int) -> Band {
  require 0 <= band < packed.tiles_along(file.header.dimensions.height)
  claim never panics

  dimensions = file.header.dimensions
  readers = List.filled_by(packed.tiles_along(dimensions.width), column => file.tile(band, column))
  var strips = List<Strip>()
  strips.reserve(lanes * readers.size)
  for y in 0..packed.rows_in(band, dimensions) {
    for reader in readers { strips.push(reader.strip(y)) }
  }

  Band { width: dimensions.width, strips }
}

// Returns red, green and blue for each pixel.
pub simd fn Band.relight(self, weights: Weights) -> List<u8> {
  claim never panics

  @paint(strip => {
    var colors: Colors = [0; 3 * lanes]
    for x in 0..lanes {
      (colors[3 * x], colors[3 * x + 1], colors[3 * x + 2]) = shade(strip, x, weights)
    }

    colors
  })
}

// The map of poor fits. A good pixel is gray, so that the object can be made out.
pub fn Band.map(self) -> List<u8> {
  claim never panics

  @paint(strip => {
    var colors: Colors = [0; 3 * lanes]
    for x, quality in strip.quality {
      gray = u8((strip.channels[0][x] >> pixels.coefficient_bits).clamp(0, 255))
      (colors[3 * x], colors[3 * x + 1], colors[3 * x + 2]) = match quality {
        :good => (gray, gray, gray)
        :poor => (255, 200, 0)
        :plain => (0, 90, 255)
      }
    }

    colors
  })
}

pub fn Band.count(self, quality: Quality) -> Int {
  var count = 0
  for row in @strips.chunks(packed.tiles_along(@width)) {
    for x in 0..@width { count += Int(row[x / lanes].quality[x % lanes] == quality) }
  }

  count
}

inline fn Band.paint(self, colors_of: fn(Strip) -> Colors) -> List<u8> {
  var rgb = List<u8>()
  rgb.reserve(3 * lanes * @strips.size)
  for row in @strips.chunks(packed.tiles_along(@width)) {
    end = rgb.size + 3 * @width
    for strip in row { rgb.extend(colors_of(strip)) }
    rgb.truncate(end)
  }

  rgb
}

// A brightness counts in steps of 2^-8 of a level.
const brightness_bits = 8
type Brightness = i32 where 0 <= it <= 255 << brightness_bits

inline fn shade(strip: Strip, x: Int, weights: Weights) -> (u8, u8, u8) {
  require 0 <= x < lanes

  // No values and no light can overflow a 32-bit lane.
  claim never panics

  var varying = i32(0)
  for k in 1..term_count { varying += i32(strip.channels[k][x]) * weights[k] }
  constant = i32(strip.channels[0][x]) * (1 << basis.weight_bits)
  sum = constant + (if strip.quality[x] is :plain { 0 } else { varying })

  // The polynomial goes below zero in a shadow, and may go above white.
  shift = pixels.coefficient_bits + basis.weight_bits - brightness_bits
  brightness = Brightness((sum >> shift).clamp(0, 255 << brightness_bits))
  (red, blue) = (i32(strip.channels[red_channel][x]), i32(strip.channels[blue_channel][x]))
  green = (3 << pixels.ratio_bits) - red - blue
  (level(brightness, red), level(brightness, green), level(brightness, blue))
}

inline fn level(brightness: Brightness, ratio: i32) -> u8 {
  shift = brightness_bits + pixels.ratio_bits
  u8(((brightness * ratio + (1 << (shift - 1))) >> shift).clamp(0, 255))
}

pub proof fn a_plain_pixel_ignores_the_light(strip: Strip, x: Int, one: Weights, other: Weights) {
  require 0 <= x < lanes and strip.quality[x] is :plain
  claim shade(strip, x, one) == shade(strip, x, other)
}
