// Draws pictures from a packed file, a band at a time.
import ./packed { Band }
import ./pixels { Pixel, Tile, lanes, plain_flag, poor_flag }
import ./shading { Light, Patch, patch_count, patch_pixels }

// The object under a light, or the map of its poor fits.
pub type View = lit(Light) | map

// A pixel's red, green or blue.
pub spec fn View.level_of(self, pixel: Pixel, color: Int) -> Int {
  opaque

  require 0 <= color < 3

  match self {
    :lit(light) => shading.level_of(pixel, light.weights, color)
    :map => map_level_of(pixel, color)
  }
}

spec fn map_level_of(pixel: Pixel, color: Int) -> Int {
  require 0 <= color < 3

  if pixel.flags == poor_flag { return [255, 200, 0][color] }
  if pixel.flags == plain_flag { return [0, 90, 255][color] }
  (pixel.values[0] >> 4).clamp(0, 255)
}

// `rgb` has red, green and blue for each of the band's pixels, by rows.
pub spec fn shows(rgb: [u8], band: Band, view: View) -> Bool {
  every y in 0..band.height { shows_row(rgb, band, view, y, band.width) }
}

// The same, for the pixels of one row that are left of `end`.
spec fn shows_row(rgb: [u8], band: Band, view: View, y: Int, end: Int) -> Bool {
  every x in 0..min(end, band.width) {
    every color in 0..3 {
      rgb.get(3 * (y * band.width + x) + color) is some(level)
        and level == view.level_of(band.pixel(x, y), color)
    }
  }
}

pub simd fn draw(band: Band, view: View, edit rgb: [u8]) {
  require rgb.size == 3 * band.width * band.height
  claim never panics
  claim if succeeds { shows(rgb, band, view) }
  claim succeeds
    == every column in 0..packed.tiles_along(band.width) { band.has_valid_tile(column) }

  var tile = Tile {}
  for column in 0..packed.tiles_along(band.width) {
    // A tile's stores only spill to its right, so what's to the left is finished.
    invariant every y in 0..band.height { shows_row(rgb, band, view, y, column * lanes) }

    band.tile(column).unpack(edit tile)
    draw_tile(band, view, tile, column, edit rgb)
  }
}

inline fn draw_tile(band: Band, view: View, tile: Tile, column: Size, edit rgb: [u8]) {
  require rgb.size == 3 * band.width * band.height, column * lanes < band.width
  proved require every x in column * lanes..min((column + 1) * lanes, band.width) {
    every y in 0..lanes { band.pixel(x, y) == tile.pixel(lanes * y + x % lanes) }
  }

  proved require is_drawn_to(rgb, band, view, column, 0)
  claim is_drawn_to(rgb, band, view, column, band.height)

  for number in 0..band.height.ceil_div(2) {
    planes = view.shade(tile, number)
    for row in 0..2 {
      invariant is_drawn_to(rgb, band, view, column, 2 * number + row)

      y = 2 * number + row
      if y >= band.height { break }
      store_row(
        planes,
        row,
        3 * (y * band.width + column * lanes),
        3 * (y + 1) * band.width,
        edit rgb,
      )
      prove every x in column * lanes..min((column + 1) * lanes, band.width) {
        every color in 0..3 {
          rgb[3 * (y * band.width + x) + color] == view.level_of(band.pixel(x, y), color)
        }
      } by {
        prove band.pixel(x, y) == tile.pixel(number * patch_pixels + (row * lanes + x % lanes))
      }
    }
  }
}

// The tiles before `column` have been drawn, and so have that one's first rows.
spec fn is_drawn_to(rgb: [u8], band: Band, view: View, column: Int, rows: Int) -> Bool {
  every y in 0..band.height {
    if y < rows {
      shows_row(rgb, band, view, y, (column + 1) * lanes)
    } else {
      shows_row(rgb, band, view, y, column * lanes)
    }
  }
}

// A whole vector is stored if there's room before `end`, and the next tile overwrites the rest of
// it.
inline fn store_row(planes: Planes, row: Int, start: Int, end: Int, edit rgb: [u8]) {
  require 0 <= row < 2, 0 <= start <= end <= rgb.size
  claim every i in start..min(start + 3 * lanes, end) {
    rgb[i] == planes[(i - start) % 3][row * lanes + (i - start) / 3]
  }

  claim every i in 0..rgb.size { start <= i < end or rgb[i] == (old rgb)[i] }

  [red, green, blue] = planes
  var colors = [u8(0); 64]
  for x in 0..lanes {
    i = row * lanes + x
    (colors[3 * x], colors[3 * x + 1], colors[3 * x + 2]) = (red[i], green[i], blue[i])
  }

  edit rest = rgb[start..end]
  if rest.size >= colors.size {
    rest[..colors.size].copy_from(colors)
  } else {
    rest.copy_from(colors[..rest.size])
  }
}

inline fn View.shade(self, tile: Tile, number: Int) -> Planes {
  require 0 <= number < patch_count
  claim every color in 0..3 {
    every x in 0..patch_pixels {
      result[color][x] == @level_of(tile.pixel(number * patch_pixels + x), color)
    }
  }

  match self {
    :lit(light) => relight(tile, number, light)
    :map => map(tile, number)
  }
}

type Planes = [[u8; patch_pixels]; 3]

inline fn relight(tile: Tile, number: Int, light: Light) -> Planes {
  require 0 <= number < patch_count
  claim every color in 0..3 {
    every x in 0..patch_pixels {
      result[color][x]
        == shading.level_of(tile.pixel(number * patch_pixels + x), light.weights, color)
    }
  }

  patch = Patch.new(tile, number)
  brightness = patch.brightness(light)
  var planes: Planes = [[0; patch_pixels]; 3]
  for color in 0..3 {
    levels = patch.levels(brightness, color)
    for x in 0..patch_pixels { planes[color][x] = u8(levels[x]) }
  }

  planes
}

const poor_color: [u8; 3] = [255, 200, 0]
const plain_color: [u8; 3] = [0, 90, 255]

// A good pixel is gray, so that the object can be made out.
inline fn map(tile: Tile, number: Int) -> Planes {
  require 0 <= number < patch_count
  claim every color in 0..3 {
    every x in 0..patch_pixels {
      result[color][x] == map_level_of(tile.pixel(number * patch_pixels + x), color)
    }
  }

  var planes: Planes = [[0; patch_pixels]; 3]
  for color in 0..3 {
    (poor, plain) = (poor_color[color], plain_color[color])
    for x in 0..patch_pixels {
      i = number * patch_pixels + x
      gray = u8((tile.channels[0][i] >> pixels.coefficient_bits).clamp(0, 255))
      flagged = if tile.flags[i] == poor_flag { poor } else { plain }
      planes[color][x] = if tile.flags[i] == 0 { gray } else { flagged }
    }
  }

  planes
}
